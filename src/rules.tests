fn problem(source: Str) -> Text {
  _ = parse(source) catch e { return "{e}" }
  "none"
}

test "rules have defaults" {
  expect parse(`{"columns": [{"name": "id", "type": "integer"}]}`)
    == Rules { columns: [Column { name: "id", kind: :integer }], delimiter: ",", has_header: true }
}

test "every default can be changed" {
  rules = parse(
    `{"delimiter": "\t", "header": false, "columns": [{"name": "a", "type": "date", "optional": true}]}`
  )
  expect rules.delimiter_byte() == '\t' and not rules.has_header and rules.columns[0].is_optional
}

test "mistakes in the rules are refused" {
  column = `{"name": "a", "type": "text"}`
  expect problem(`{"columns": []}`).contains("at least one column")
  expect problem("\{\"columns\": [{column}, {column}]}").contains("no name twice")
  expect problem(`{"columns": [{"name": "", "type": "text"}]}`).contains("can't be empty")
  expect problem(`{"columns": [{"name": "a", "type": "int"}]}`).contains("columns[0].type")
  expect problem(`{"columns": [{"name": "a", "type": "text", "optinal": true}]}`)
    .contains("optinal")

  delimiter = json.quote(each("", ",,", "\"", "\n", "\r", "é"))
  expect problem("\{\"columns\": [{column}], \"delimiter\": {delimiter}}").contains("one ASCII")
}

fn with_max_lines(value: Str) -> Text {
  `{"columns": [{"name": "a", "type": "text"}], "max_lines": ` + value + "}"
}

test "max_lines may be any whole number from 0 up" (limit: u64) {
  expect parse(with_max_lines("{limit}")).for_new_job().max_lines == limit
}

test "max_lines may be nothing else" {
  value = each("-1", "1.5", `"2"`, "null", "true", "[1]")
  expect problem(with_max_lines(value)).contains("max_lines")
}
