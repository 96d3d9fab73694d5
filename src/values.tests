// Returns the cell as JSON, or none if it has the wrong type.
fn converted(kind: ColumnType, cell: Str) -> Text? {
  var out = ""
  problem = add_standard_cell(edit out, Column { name: "a", kind }, cell)
  if problem is none { return out }
  expect problem == :wrong_type and out == ""
  none
}

test "an empty cell is null if its column is optional, and otherwise missing" {
  kind = each(ColumnType.all)
  var out = ""
  expect add_standard_cell(edit out, Column { name: "a", kind }, "") == :missing
  expect add_standard_cell(edit out, Column { name: "a", kind, is_optional: true }, "") is none
  expect out == "null"
}

expect converted(:text, " é\"\n\\") == `" é\"\n\\"`

test "integers" {
  expect converted(:integer, "+007") == "7"
  expect converted(:integer, "-9223372036854775808") == "-9223372036854775808"
  expect converted(:integer, each("9223372036854775808", "1.0", " 1", "1_0", "0x1", "-")) is none
}

test "decimals keep every place" {
  expect converted(:decimal, "+0012.50") == "12.50"
  expect converted(:decimal, "-.5") == "-0.5"
  expect converted(:decimal, "000") == "0"
  expect converted(:decimal, "98765432109876543210.0123456789") == "98765432109876543210.0123456789"
  expect converted(:decimal, each(".", "-", "1.", "1.2.3", "1e3", "1,5", "--1", "é", "a.5")) is none
}

test "floats" {
  expect converted(:float, "+1.5e3") == "1500"
  expect converted(:float, each("nan", "inf", "1e999", "1e")) is none
}

test "booleans" {
  expect converted(:boolean, each("true", "TRUE", "1")) == "true"
  expect converted(:boolean, each("false", "False", "0")) == "false"
  expect converted(:boolean, each("yes", "2", "t")) is none
}

test "dates have to exist" {
  expect converted(:date, "2024-02-29") == `"2024-02-29"`
  expect converted(:date, each("2023-02-29", "2024-2-9", "2024-02-29T00:00:00Z")) is none
}

test "timestamps need an offset, and come out in UTC" {
  expect converted(:timestamp, "2027-01-01 00:30:00.25+01:00") == `"2026-12-31T23:30:00.25Z"`
  expect converted(:timestamp, each("2027-01-01T00:30:00", "2027-01-01T24:00:01Z")) is none
}

test "timestamps may have the forms that exports use, beside RFC 3339's" {
  expect converted(:timestamp, "2027-01-01T10:00:00+05:30") == `"2027-01-01T04:30:00Z"`
  expect converted(:timestamp, "2027-01-01T10:00:00+0530") == `"2027-01-01T04:30:00Z"`
  expect converted(:timestamp, "2027-01-01 10:00:00+00") == `"2027-01-01T10:00:00Z"`
  expect converted(:timestamp, "2027-01-01 10:00:00-08") == `"2027-01-01T18:00:00Z"`
  expect converted(:timestamp, "2027-01-01t10:00:00z") == `"2027-01-01T10:00:00Z"`

  ending = each("+5", "+530", "+05:3", "+05:", "+0560", "+24", "+053000", " +00", " UTC")
  expect converted(:timestamp, "2027-01-01 10:00:00{ending}") is none
}

test "a timestamp keeps nine places, and a leap second becomes the next second" {
  expect converted(:timestamp, "2027-01-01T10:00:00.1234567899Z")
    == `"2027-01-01T10:00:00.123456789Z"`
  expect converted(:timestamp, "2016-12-31T23:59:60Z") == `"2017-01-01T00:00:00Z"`
  expect converted(:timestamp, each("2027-01-01T10:00:60Z", "9999-12-31T23:59:60-05")) is none
}

test "a timestamp has to be in the years 0000 to 9999 in UTC" {
  expect converted(:timestamp, "0000-01-01T01:00:00+01") == `"0000-01-01T00:00:00Z"`
  expect converted(:timestamp, "9999-12-31T22:59:59.9999999999-01")
    == `"9999-12-31T23:59:59.999999999Z"`
  expect converted(:timestamp, "10000-01-01T00:00:00Z") is none

  var out = ""
  column = Column { name: "a", kind: :timestamp, style: Style { assume_offset: "+05:30" } }
  cell = each("9999-12-31T23:00:00-01", "9999-12-31T23:59:60Z", "0000-01-01 00:00:00")
  expect add_styled_cell(edit out, column, cell, false) == :year_out_of_range and out == ""
}

table Symbol | text: Str {
  zero       | "0"
  seven      | "7"
  point      | "."
  plus       | "+"
  minus      | "-"
  exponent   | "e"
}

test "a number that's accepted is a JSON number of the same value" (
  symbols: [Symbol; 5],
  size: u8,
) {
  cell = symbols[..1 + Int(size) % 5].map(symbol => symbol.text).join("")
  kinds: List<ColumnType> = [:integer, :decimal, :float]
  for kind in kinds {
    value = converted(kind, cell) else continue
    expect some(json.decode<F64>(value)) == cell.to_float()
  }
}

test "any text reads back from its JSON" (cell: Text) {
  if not cell.is_empty() {
    expect json.decode<Text>(converted(:text, cell) else "") == cell
  }
}

// Returns the cell as JSON, or none if it has the wrong type, in an optional column of this style.
fn styled(kind: ColumnType, style: Style, cell: Str, is_quoted: Bool = false) -> Text? {
  var out = ""
  column = Column { name: "a", kind, is_optional: true, style: style }
  problem = add_styled_cell(edit out, column, cell, is_quoted)
  if problem is none { return out }
  expect problem == :wrong_type and out == ""
  none
}

test "trim drops only spaces and tabs, and only from the ends" {
  (style, is_quoted) = (Style { trim: true }, each(false, true))
  expect styled(:text, style, " \ta b\t ", is_quoted) == `"a b"`
  expect styled(:text, style, " \na\u{a0} ", is_quoted) == "\"\\na\u{a0}\""
  expect styled(each(ColumnType.all), style, " \t", is_quoted) == "null"
}

test "a null word has to be exact and unquoted" {
  style = Style { null_words: ["NULL", "-1"] }
  expect styled(each(ColumnType.all), style, each("NULL", "-1")) == "null"
  expect styled(:integer, style, "-1", is_quoted: true) == "-1"
  expect styled(:integer, style, "-01") == "-1"
  expect styled(:text, style, "null") == `"null"`
  expect styled(:text, style, " NULL") == `" NULL"`
  expect styled(:text, Style { ..style, trim: true }, " NULL") == "null"
}

test "a column's words are the only booleans, in any ASCII case" {
  style = Style { true_words: ["t", "sí"], false_words: ["f", "true"] }
  expect styled(:boolean, style, each("t", "T", "Sí")) == "true"
  expect styled(:boolean, style, each("F", "true")) == "false"
  expect styled(:boolean, style, each("1", "0", "false", "SÍ", " t", "tt")) is none
}

test "one list of words leaves the other's default" {
  expect styled(:boolean, Style { true_words: ["y"] }, each("0", "FALSE")) == "false"
  expect styled(:boolean, Style { false_words: ["n"] }, each("1", "TRUE")) == "true"
}

test "thousands are in groups of three, after a first that doesn't start with 0" {
  (kind, mark) =
    (each(ColumnType.integer, ColumnType.decimal, ColumnType.float), each(",", "'", " "))
  style = Style { thousands: Ascii(mark[0]) }
  for cell in ["1,000", "-12,345", "+123,456,789", "1234567", "007", "0"] {
    expect styled(kind, style, cell.replace(",", mark)) is some(value)
      and converted(kind, cell.replace(",", "")) == value
  }

  for cell in ", ,123 -,123 1, 1,23 1,2345 1234,567 0,123 01,234 1,,234 1,23,456 1,234, ,-123".words() {
    expect styled(kind, style, cell.replace(",", mark)) is none
  }
}

test "a decimal comma replaces the point, and only the whole part is grouped" {
  style = Style { thousands: '.', decimal_mark: ',' }
  expect styled(:decimal, style, "1.234,50") == "1234.50"
  expect styled(:decimal, style, "-,5") == "-0.5"
  expect styled(:float, style, each("1.234,5e1", "12.345E0", "1,2345e+4")) == "12345"

  kind = each(ColumnType.decimal, ColumnType.float)
  for cell in ["12.50", "0.123", "1,234.567", "1.234,567.890", "1,2,3", "1e0.001", "1.23é"] {
    expect styled(kind, style, cell) is none
  }

  expect styled(kind, Style { decimal_mark: ',' }, "1,5") == "1.5"
  expect styled(kind, Style { decimal_mark: ',' }, each("1.5", "1.000")) is none
}

test "a timestamp's format covers just its date" {
  style = Style { date_format: dates.DateFormat.read("YYYYMMDD") else panic("it's a format") }
  expect styled(:timestamp, style, "20270101{each("T", "t", " ")}00:30:00.25+01")
    == `"2026-12-31T23:30:00.25Z"`

  cell = each("2027-01-01T00:30:00Z", "20270101T003000Z", "2027010100:30:00Z", "20270101T00:30:00")
  expect styled(:timestamp, style, cell) is none
}

test "an assumed offset applies only to a time with none of its own" {
  style = Style { assume_offset: "+05:30" }
  expect styled(:timestamp, style, "2027-01-01 00:30:00.25") == `"2026-12-31T19:00:00.25Z"`
  expect styled(:timestamp, style, "2017-01-01 05:29:60") == `"2017-01-01T00:00:00Z"`
  for own in ["Z", "z", "+00", "-0000", "+00:00"] {
    expect styled(:timestamp, style, "2027-01-01 10:00:00{own}") == `"2027-01-01T10:00:00Z"`
  }

  for rest in ["", "T", " 10:00", " 10:00:00.", " 10:00:00 ", " 10:00:00+", " 10:00:00 UTC"] {
    expect styled(:timestamp, style, "2027-01-01{rest}") is none
  }
}
