{
  "columns": [
    { "name": "id", "type": "integer" },
    { "name": "amount", "type": "decimal" },
    { "name": "due", "type": "date" },
    { "name": "note", "type": "text", "optional": true }
  ]
}
