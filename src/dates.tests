// Every valid format, built from the words of the README.
fn valid_formats() -> List<Text> {
  var formats = List<Text>()
  for order in ["y-m-d", "y-d-m", "m-y-d", "m-d-y", "d-y-m", "d-m-y"] {
    for (month, day) in [("MM", "DD"), ("M", "DD"), ("MM", "D"), ("M", "D")] {
      dashed = order.replace("y", "YYYY").replace("m", month).replace("d", day)
      for joiner in ["-", "/", "."] { formats.push(dashed.replace("-", joiner)) }
      if (month, day) == ("MM", "DD") { formats.push(dashed.replace("-", "")) }
    }
  }

  formats
}

fn format_of(text: Str) -> DateFormat { DateFormat.read(text) else panic("it's valid") }

test "just the valid formats are read, and each is shown as it was written" {
  valid = Set.of(valid_formats())
  fields = ["YYYY", "MM", "M", "DD", "D", "YY", "MMM", "dd", ""]
  joiners = ["-", "/", ".", "", " ", "--"]
  (first, left) = (each(fields), each(joiners))
  for second in fields {
    for right in joiners {
      for third in fields {
        text = "{first}{left}{second}{right}{third}"
        expect (DateFormat.read(text) is not none) == valid.has(text)
        if valid.has(text) { expect "{format_of(text)}" == text }
      }
    }
  }
}

test "any date reads back from any format, but not with more around it" (date: Date) {
  for pattern in valid_formats() {
    cell = pattern
      .replace("YYYY", date.year.zero_pad(4))
      .replace("MM", date.month.zero_pad(2))
      .replace("DD", date.day.zero_pad(2))
      .replace("M", "{date.month}")
      .replace("D", "{date.day}")
    expect format_of(pattern).parse(cell) == date
    expect format_of(pattern).parse("00{cell}") is none
    expect format_of(pattern).parse("{cell} ") is none
  }
}

test "only M and D may have one digit or two" {
  expect standard_date(each("2/1/2027", "02/01/2027"), format_of("M/D/YYYY")) == "2027-02-01"
  expect standard_date(each("2/01/2027", "02/1/2027"), format_of("MM/DD/YYYY")) is none
}

test "a date in another form, or one that doesn't exist, is refused" {
  cell = each(
    "2/29/2027",
    "31/1/2027",
    "0/1/2027",
    "1/1/27",
    "1-1-2027",
    "1/1.2027",
    "+1/1/2027",
    "1//2027",
    "é",
  )
  expect standard_date(cell, format_of("M/D/YYYY")) is none
}
