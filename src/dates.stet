// Reads the dates that an export writes in a format of its own.
import time { Date }

pub type Unit = year | month | day

// A longer pattern comes before a shorter one that it starts with.
pub table Field | pattern: Str | unit: Unit | min_digits: Size | max_digits: Size {
  year          | "YYYY"       | :year      | 4                | 4
  month         | "MM"         | :month     | 2                | 2
  short_month   | "M"          | :month     | 1                | 2
  day           | "DD"         | :day       | 2                | 2
  short_day     | "D"          | :day       | 1                | 2
}

pub table Joiner | text: Str {
  dash           | "-"
  slash          | "/"
  point          | "."
  nothing        | ""
}

pub data DateFormat { first: Field, second: Field, third: Field, joiner: Joiner }
  where are_usable(first, second, third, joiner)

pub const standard_format = DateFormat { first: :year, second: :month, third: :day, joiner: :dash }

// Without a joiner, only a fixed width tells where a field ends.
fn are_usable(first: Field, second: Field, third: Field, joiner: Joiner) -> Bool {
  first.unit != second.unit
    and second.unit != third.unit
    and third.unit != first.unit
    and (joiner is not :nothing or first.min_digits + second.min_digits + third.min_digits == 8)
}

pub DateFormat is Shown {
  fn text(self) -> Text {
    "{@first.pattern}{@joiner.text}{@second.pattern}{@joiner.text}{@third.pattern}"
  }
}

pub DateFormat is FromText {
  misfit = "has to be a format such as DD.MM.YYYY, M/D/YYYY or YYYYMMDD"

  fn read(text: Str) -> DateFormat? {
    first = try field_starting(text)
    after_first = text[first.pattern.size..]
    joiner = try Joiner.all.first_where(choice => after_first.starts_with(choice.text))
    from_second = after_first[joiner.text.size..]
    second = try field_starting(from_second)
    from_third = try from_second[second.pattern.size..].strip_prefix(joiner.text)
    third = try Field.all.first_where(field => from_third == field.pattern)
    if not are_usable(first, second, third, joiner) { return none }
    DateFormat { first, second, third, joiner }
  }
}

fn field_starting(text: Str) -> Field? {
  Field.all.first_where(field => text.starts_with(field.pattern))
}

// Whether the text is this field of the date.
spec fn Field.spells(self, text: [u8], date: Date) -> Bool {
  (every byte in text { byte is '0'..='9' }) and match self {
    :year => text.size == 4 and parsed_int(text) == date.year
    :month => text.size == 2 and parsed_int(text) == date.month
    :short_month => 1 <= text.size <= 2 and parsed_int(text) == date.month
    :day => text.size == 2 and parsed_int(text) == date.day
    :short_day => 1 <= text.size <= 2 and parsed_int(text) == date.day
  }
}

// Whether the text is the date, in this format.
pub spec fn DateFormat.spells(self, text: [u8], date: Date) -> Bool {
  any first: List<u8>, second: List<u8>, third: List<u8> {
    text == first + @joiner.text.bytes + second + @joiner.text.bytes + third
      and @first.spells(first, date)
      and @second.spells(second, date)
      and @third.spells(third, date)
  }
}

// Returns none if the text has another form, or the date doesn't exist.
pub fn DateFormat.parse(self, text: [u8]) -> Date? {
  claim if result is some(date) { @spells(text, date) }

  (first, after_first) = try @first.split_number(text)
  (second, after_second) = try @second.split_number(try after_first.strip_prefix(@joiner.text))
  (third, rest) = try @third.split_number(try after_second.strip_prefix(@joiner.text))
  if not rest.is_empty() { return none }

  var by_unit = [0; 3]
  by_unit[Int(@first.unit)] = first
  by_unit[Int(@second.unit)] = second
  by_unit[Int(@third.unit)] = third
  Date.of(by_unit[0], by_unit[1], by_unit[2])
}

const digits = ascii_set("0123456789")

// Returns the field's number at the start of the text, and what follows it.
fn Field.split_number(self, text: [u8]) -> (Int, [u8])? {
  size = min(text.skip(0, digits), @max_digits)
  if size < @min_digits { return none }
  (try text[..size].to_int(), text[size..])
}

// Whether the cell, in this format, is the same date as `standard` is in YYYY-MM-DD.
pub spec fn is_same_date(cell: [u8], format: DateFormat, standard: [u8]) -> Bool {
  time.parsed_date(standard) is some(date) and format.spells(cell, date)
}

pub fn standard_date(cell: Str, format: DateFormat) -> Text? {
  claim if result is some(standard) { is_same_date(cell, format, standard) }

  "{try format.parse(cell)}"
}

const time_separators = ascii_set("Tt ")
const offset_starts = ascii_set("Zz+-")

// Whether both have the same date and the same text after it, but for an offset that the cell
// lacks.
pub spec fn is_same_timestamp(
  cell: [u8],
  format: DateFormat,
  assumed_offset: [u8],
  standard: [u8],
) -> Bool {
  any date_size in 0..=cell.size {
    rest = cell[date_size..]
    has_offset = any byte in rest { byte is 'Z' | 'z' | '+' | '-' }
    standard.size >= 10
      and is_same_date(cell[..date_size], format, standard[..10])
      and standard[10..] == if has_offset { rest } else { rest + assumed_offset }
  }
}

// Rewrites the date, and adds `assumed_offset` if the time has no offset. Whether the rest is a
// time is left to the standard form's reader.
pub fn standard_timestamp(cell: Str, format: DateFormat, assumed_offset: Str) -> Text? {
  claim if result is some(standard) { is_same_timestamp(cell, format, assumed_offset, standard) }

  date_size = cell.bytes.find_in_or_end(time_separators)
  date = try format.parse(cell[..date_size])
  rest = cell[date_size..]
  "{date}{rest}{if rest.bytes.find_in(offset_starts) is none { assumed_offset } else { "" }}"
}
