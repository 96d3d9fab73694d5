fn is_repeat(names: [Text], row: Str) -> Bool {
  columns = names.map(name => Column { name, kind: :text })
  text_rules = Rules { columns, delimiter: ',', has_header: true, source_field: none }
  is_repeated_by(row, Outline(text_rules), text_rules)
}

test "a row that only has the header's outline doesn't repeat it" {
  expect is_repeat(["a,b", "c"], `"a,b",c`)
  expect not is_repeat(["a,b", "c"], each(`a,"b,c"`, "a,b,c", `"a,b,c"`, `"a,""b",c`))
  expect not is_repeat(["a", "b"], "a,\u{feff}b")
}

test "a name may share bytes with the byte-order mark" {
  expect is_repeat(["¿»", "\u{ff21}"], each("¿»,\u{ff21}", "\"\u{feff}¿»\",\"\u{ff21}\""))
  expect not is_repeat(["¿»", "\u{ff21}"], "»¿,\u{ff21}")
}
