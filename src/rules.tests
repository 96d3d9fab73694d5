fn problem(source: Str) -> Text {
  _ = parse(source) catch e { return "{e}" }
  "none"
}

test "rules have defaults" {
  expect parse(`{"columns": [{"name": "id", "type": "integer"}]}`)
    == Rules { columns: [Column { name: "id", kind: :integer }], delimiter: ",", has_header: true }
}

test "every default can be changed" {
  rules = parse(
    `{"delimiter": "\t", "header": false, "columns": [{"name": "a", "type": "date", "optional": true}]}`
  )
  expect rules.delimiter_byte() == '\t' and not rules.has_header and rules.columns[0].is_optional
}

test "mistakes in the rules are refused" {
  column = `{"name": "a", "type": "text"}`
  expect problem(`{"columns": []}`).contains("at least one column")
  expect problem("\{\"columns\": [{column}, {column}]}").contains("no name twice")
  expect problem(`{"columns": [{"name": "", "type": "text"}]}`).contains("can't be empty")
  expect problem(`{"columns": [{"name": "a", "type": "int"}]}`).contains("columns[0].type")
  expect problem(`{"columns": [{"name": "a", "type": "text", "optinal": true}]}`)
    .contains("optinal")

  delimiter = json.quote(each("", ",,", "\"", "\n", "\r", "é"))
  expect problem("\{\"columns\": [{column}], \"delimiter\": {delimiter}}").contains("one ASCII")
}

fn with_max_lines(value: Str) -> Text {
  `{"columns": [{"name": "a", "type": "text"}], "max_lines": ` + value + "}"
}

test "max_lines may be any whole number from 0 up" (limit: u64) {
  expect parse(with_max_lines("{limit}")).for_new_job().max_lines == limit
}

test "max_lines may be nothing else" {
  value = each("-1", "1.5", `"2"`, "null", "true", "[1]")
  expect problem(with_max_lines(value)).contains("max_lines")
}

// Rules with one column, which has the settings `own`, and the settings `shared` beside it.
fn with_settings(kind: ColumnType, own: Str = "", shared: Str = "") -> Text {
  column = object(["\"name\": \"a\", \"type\": \"{kind.name}\"", own])
  object(["\"columns\": [{column}]", shared])
}

fn object(members: [Text]) -> Text {
  "\{" + members.filter(member => not member.is_empty()).join(", ") + "}"
}

// Each setting with another value than its default, and with its default.
table Example | changed: Str          | unchanged: Str {
  trim        | `"trim": true`        | `"trim": false`
  null_words  | `"null_words": ["x"]` | `"null_words": []`
}

test "a shared setting covers a column that it fits, unless the column has its own" {
  (example, kind) = (each(Example.all), each(ColumnType.all))
  plain = parse(with_settings(kind))
  shared = parse(with_settings(kind, shared: example.changed))
  expect shared != plain
  expect parse(with_settings(kind, example.changed, each("", example.unchanged))) == shared
  expect parse(with_settings(kind, example.unchanged, example.changed)) == plain
  expect parse(with_settings(kind, shared: example.unchanged)) == plain
}

test "settings are compared by meaning" {
  (kind, first, second, is_same) = each(
    (ColumnType.text, `"null_words": ["a", "b"]`, `"null_words": ["b", "a", "b"]`, true),
    (ColumnType.text, `"null_words": ["a"]`, `"null_words": ["A"]`, false),
    (ColumnType.text, `"null_words": ["a"]`, `"null_words": ["a", "b"]`, false),
  )
  expect (parse(with_settings(kind, first)) == parse(with_settings(kind, second))) == is_same
}

test "a setting with a wrong value is refused, wherever it is" {
  (kind, name, values) = each(
    (ColumnType.text, "trim", `null|1|"true"`),
    (ColumnType.text, "null_words", `null|"x"|[""]|["x", ""]|[1]|[null]`),
  )
  for value in values.split('|') {
    setting = "\"{name}\": {value}"
    expect problem(with_settings(kind, setting)).contains("columns[0].{name}")
    expect problem(with_settings(:text, shared: setting)).contains(name)
  }
}

test "a setting that's misspelled or given twice is refused" {
  setting = each(`"trimmed": true`, `"trim": true, "trim": false`)
  expect problem(with_settings(:text, setting)).contains("trim")
  expect problem(with_settings(:text, shared: setting)).contains("trim")
}
