fn problem(source: Str) -> Text {
  _ = parse(source) catch e { return "{e}" }
  "none"
}

test "rules have defaults" {
  given = parse(`{"columns": [{"name": "id", "type": "integer"}]}`)
  columns: List<Column> = [Column { name: "id", kind: :integer }]
  expect given.rules == Rules { columns, delimiter: ',', has_header: true, source_field: none }
  expect given.max_lines is none
}

test "every default can be changed" {
  rules = parse(
    `{"delimiter": "\t", "header": false, "columns": [{"name": "a", "type": "date", "optional": true}]}`
  ).rules
  expect rules.delimiter == '\t' and not rules.has_header and rules.columns[0].is_optional
}

test "mistakes in the rules are refused" {
  column = `{"name": "a", "type": "text"}`
  expect problem(`{"columns": []}`).contains("at least one column")
  expect problem("\{\"columns\": [{column}, {column}]}").contains("no name twice")
  expect problem(`{"columns": [{"name": "", "type": "text"}]}`).contains("can't be empty")
  expect problem(`{"columns": [{"name": "a", "type": "int"}]}`).contains("columns[0].type")
  expect problem(`{"columns": [{"name": "a", "type": "text", "optinal": true}]}`)
    .contains("optinal")

  delimiter = json.quote(each("", ",,", "\"", "\n", "\r", "é"))
  expect problem("\{\"columns\": [{column}], \"delimiter\": {delimiter}}").contains("one ASCII")
}

fn with_max_lines(value: Str) -> Text {
  `{"columns": [{"name": "a", "type": "text"}], "max_lines": ` + value + "}"
}

test "max_lines may be any whole number from 0 up" (limit: u64) {
  expect parse(with_max_lines("{limit}")).max_lines == limit
}

test "max_lines may be nothing else" {
  value = each("-1", "1.5", `"2"`, "null", "true", "[1]")
  expect problem(with_max_lines(value)).contains("max_lines")
}

// Rules with one column, which has the settings `own`, and the settings `shared` beside it.
fn with_settings(kind: ColumnType, own: Str = "", shared: Str = "") -> Text {
  column = object(["\"name\": \"a\", \"type\": \"{kind.name}\"", own])
  object(["\"columns\": [{column}]", shared])
}

fn object(members: [Text]) -> Text {
  "\{" + members.filter(member => not member.is_empty()).join(", ") + "}"
}

// Each setting with another value than its default, with its default, and the types that it fits.
table Example   | changed: Str | unchanged: Str          | kinds: Str {
  trim          | `true`       | `false`                 | "any"
  null_words    | `["x"]`      | `[]`                    | "any"
  true_words    | `["y"]`      | `["TRUE", "1", "true"]` | "boolean"
  false_words   | `["n"]`      | `["False", "0"]`        | "boolean"
  thousands     | `" "`        | `""`                    | "integer decimal float"
  decimal_mark  | `","`        | `"."`                   | "decimal float"
  date_format   | `"YYYY-M-D"` | `"YYYY-MM-DD"`          | "date timestamp"
  assume_offset | `"-23:59"`   | `""`                    | "timestamp"
}

test "a shared setting covers a column that it fits, unless the column has its own" {
  (example, kind) = (each(Example.all), each(ColumnType.all))
  changed = "\"{example.name}\": {example.changed}"
  unchanged = "\"{example.name}\": {example.unchanged}"
  plain = parse(with_settings(kind))
  shared = parse(with_settings(kind, shared: changed))
  expect parse(with_settings(kind, shared: unchanged)) == plain
  if example.kinds == "any" or example.kinds.contains(kind.name) {
    expect shared != plain
    expect parse(with_settings(kind, changed, each("", unchanged))) == shared
    expect parse(with_settings(kind, unchanged, changed)) == plain
  } else {
    expect shared == plain
    expect parse(with_settings(kind, each(changed, unchanged))) fails BadColumn {
      mistake: :misfit,
      ..,
    }
  }
}

test "settings are compared by meaning" {
  (kind, first, second, is_same) = each(
    (ColumnType.text, `"null_words": ["a", "b"]`, `"null_words": ["b", "a", "b"]`, true),
    (ColumnType.text, `"null_words": ["a"]`, `"null_words": ["A"]`, false),
    (ColumnType.text, `"null_words": ["a"]`, `"null_words": ["a", "b"]`, false),
    (ColumnType.boolean, `"true_words": ["a", "B"]`, `"true_words": ["b", "A", "a"]`, true),
    (ColumnType.boolean, `"false_words": ["a", "B"]`, `"false_words": ["b", "A", "a"]`, true),
    (ColumnType.boolean, `"true_words": ["é"]`, `"true_words": ["É"]`, false),
    (ColumnType.boolean, `"true_words": ["a"]`, `"false_words": ["a"]`, false),
    (ColumnType.timestamp, `"assume_offset": "Z"`, `"assume_offset": "+00:00"`, true),
    (ColumnType.timestamp, `"assume_offset": "Z"`, `"assume_offset": "-00:00"`, true),
    (ColumnType.timestamp, `"assume_offset": "Z"`, `"assume_offset": ""`, false),
    (ColumnType.timestamp, `"assume_offset": "+00:01"`, `"assume_offset": "-00:01"`, false),
  )
  expect (parse(with_settings(kind, first)) == parse(with_settings(kind, second))) == is_same
}

test "a setting with a wrong value is refused, wherever it is" {
  (kind, name, values) = each(
    (ColumnType.text, "trim", `null|1|"true"`),
    (ColumnType.text, "null_words", `null|"x"|[""]|["x", ""]|[1]|[null]`),
    (ColumnType.boolean, "true_words", `null|"x"|[]|["x", ""]|[true]`),
    (ColumnType.boolean, "false_words", `null|"x"|[]|["x", ""]|[0]`),
    (ColumnType.integer, "thousands", `null|"_"|",,"|"\u00a0"|"\t"|0`),
    (ColumnType.float, "decimal_mark", `null|""|"'"|" "|",,"`),
    (ColumnType.date, "date_format", `null|""|"YYYYMD"|"DD.MM.YYYY."|"YYYY-MM-DD HH"|20270131`),
    (ColumnType.timestamp, "assume_offset", `null|0|"z"|"UTC"|"05:30"|"+0530"|"+05"|"+5:30"`),
    (ColumnType.timestamp, "assume_offset", `"+24:00"|"-30:00"|"+05:60"|"+05:30 "|"+05.30"`),
  )
  for value in values.split('|') {
    setting = "\"{name}\": {value}"
    expect problem(with_settings(kind, setting)).contains("columns[0].{name}")
    expect problem(with_settings(:text, shared: setting)).contains(name)
  }
}

test "a setting that's misspelled or given twice is refused" {
  setting = each(`"trimmed": true`, `"trim": true, "trim": false`)
  expect problem(with_settings(:text, setting)).contains("trim")
  expect problem(with_settings(:text, shared: setting)).contains("trim")
}

test "a column's words for true and false can't overlap, wherever they come from" {
  (own, shared) = each(
    (`"true_words": ["y", "x"], "false_words": ["X"]`, ""),
    (`"true_words": ["x"]`, `"false_words": ["x"]`),
    (`"true_words": ["0"]`, ""),
    ("", `"false_words": ["TRUE"]`),
  )
  expect parse(with_settings(:boolean, own, shared)) fails BadColumn { mistake: :shared_word, .. }
  expect problem(with_settings(:text, shared: shared)) == "none"
  expect problem(with_settings(:boolean, `"false_words": ["n"]`, shared)) == "none"
}

test "a column's two marks have to differ, but an integer has only one" {
  (own, shared) = each(("", `"thousands": "."`), (`"thousands": ","`, `"decimal_mark": ","`))
  kind = each(ColumnType.decimal, ColumnType.float)
  expect parse(with_settings(kind, own, shared)) fails BadColumn { mistake: :same_mark, .. }
  expect problem(with_settings(:integer, own, shared)) == "none"
}

fn with_source_field(value: Str) -> Text {
  with_settings(:text, shared: "\"trim\": true, \"source_field\": {value}")
}

test "source_field may be any name that isn't exactly a column's" {
  name = each("source", "A", "a ", " ", "\"\n")
  expect parse(with_source_field(json.quote(name))).rules.source_field == name
}

test "source_field may be nothing else, and can't go on a column" {
  for value in [`""`, `"a"`, `"\u0061"`, "null", "1", "true", `["source"]`] {
    expect problem(with_source_field(value)).contains("source_field")
  }

  expect problem(with_settings(:text, `"source_field": "source"`))
    == `"columns[0]": line 1: the name at column 44 isn't allowed here`
}
