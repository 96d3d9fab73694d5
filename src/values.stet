// Checks a cell against its column's type, and writes it as a JSON value.
import json
import time
import ./dates
import ./numbers
import ./rules { Column, ColumnType }
import ./styles { Style, Word }

pub type Problem = missing | wrong_type | year_out_of_range

const digits = ascii_set("0123456789")
const zero = ascii_set("0")
const blanks = ascii_set(" \t")

// Whether `standard` is how this cell would be written for a column with no settings.
spec fn is_standard_form(column: Column, cell: [u8], is_quoted: Bool, standard: [u8]) -> Bool {
  style = column.style
  value = if style.trim { cell.trim_chars(ascii_set(" \t")) } else { cell }
  if value.size == 0 or (not is_quoted and any word in style.null_words { word.bytes == value }) {
    return standard.size == 0
  }

  standard.size > 0 and is_same_value(column.kind, style, value, standard)
}

spec fn is_same_value(kind: ColumnType, style: Style, value: [u8], standard: [u8]) -> Bool {
  match kind {
    :integer | :decimal | :float if style.thousands is not none or style.decimal_mark != '.' => {
      numbers.spells(value, style.thousands, style.decimal_mark, standard)
    }
    :boolean if style.true_words is not none or style.false_words is not none => {
      (standard == "true".bytes and styles.is_word_for(true, style.true_words, value))
        or (standard == "false".bytes and styles.is_word_for(false, style.false_words, value))
    }
    :date if style.date_format != dates.standard_format =>
      dates.is_same_date(value, style.date_format, standard)
    :timestamp if style.date_format != dates.standard_format or style.assume_offset != "" => {
      dates.is_same_timestamp(value, style.date_format, style.assume_offset, standard)
    }
    else => standard == value
  }
}

// Applies the column's settings to the cell, and adds its value to `out`. If the cell has a
// problem, it adds nothing and returns that.
pub fn add_styled_cell(edit out: Text, column: Column, cell: Str, is_quoted: Bool) -> Problem? {
  claim out.bytes.starts_with((old out).bytes)
  claim out.bytes.count_of('\n') == (old out).bytes.count_of('\n')
  claim if result is none {
    any standard: Text {
      is_standard_form(column, cell, is_quoted, standard)
        and is_value_for(column, standard, out.bytes[old out.size..])
    }
  } else {
    out == old out
  }

  style = column.style
  value = apply_trim_and_null_words(style, cell, is_quoted)
  if value.is_empty() { return add_standard_cell(edit out, column, value) }

  standard = match column.kind {
    :integer | :decimal | :float if style.has_marks() => {
      numbers.standard(value, style.thousands, style.decimal_mark)
    }
    :boolean if style.has_boolean_words() => standard_boolean(style, value)
    :date if style.has_date_format() => dates.standard_date(value, style.date_format)
    :timestamp if style.has_date_format() or not style.assume_offset.is_empty() => {
      dates.standard_timestamp(value, style.date_format, style.assume_offset)
    }
    else => return add_standard_cell(edit out, column, value)
  }

  add_standard_cell(edit out, column, standard else return :wrong_type)
}

// Returns the cell as `trim` leaves it, or nothing if it's a word for null.
fn apply_trim_and_null_words(style: Style, cell: Str, is_quoted: Bool) -> Str {
  trimmed = if style.trim { cell.trim_chars(blanks) } else { cell }
  is_null = not is_quoted and style.null_words.any(word => word == trimmed)
  if is_null { "" } else { trimmed }
}

fn standard_boolean(style: Style, cell: Str) -> Text? {
  if is_among(style.true_words else styles.default_true_words, cell) { return "true" }
  if is_among(style.false_words else styles.default_false_words, cell) { return "false" }
  none
}

fn is_among(words: [Word], cell: Str) -> Bool {
  words.any(word => cell.bytes.equals_no_case_ascii(word))
}

// Whether `value` is JSON that the column may have for this cell.
spec fn is_value_for(column: Column, cell: Str, value: [u8]) -> Bool {
  if cell.is_empty() { return column.is_optional and value == "null".bytes }
  match column.kind {
    :text => value == json.quoted(cell)
    :integer => {
      parsed_int(cell) is some(number)
        and Int.min_value() <= number <= Int.max_value()
        and value == signed_decimal(number)
    }
    :decimal => value.size > 0 and every byte in value { byte is '0'..='9' | '-' | '.' }
    :float => cell.to_float() is some(number) and number.is_finite() and json.spells(value, number)
    :boolean => {
      (value == "true".bytes and (cell == "1" or cell.bytes.equals_no_case_ascii(value)))
        or (value == "false".bytes and (cell == "0" or cell.bytes.equals_no_case_ascii(value)))
    }
    :date => time.parsed_date(cell) is not none and value == `"`.bytes + cell.bytes + `"`.bytes
    :timestamp => {
      time.Timestamp.parse(cell) returns timestamp
        and value == `"`.bytes + timestamp.printed() + `"`.bytes
    }
  }
}

// Whether the cell is what its type's description says. Decimals are only tested.
spec fn is_as_described(kind: ColumnType, cell: Str) -> Bool {
  match kind {
    :text => true
    :integer => parsed_int(cell) is some(number) and Int.min_value() <= number <= Int.max_value()
    :decimal => false
    :float => cell.to_float() is some(number) and number.is_finite()
    :boolean => styles.is_word_for(true, none, cell) or styles.is_word_for(false, none, cell)
    :date => time.parsed_date(cell) is not none
    :timestamp => time.parsed_timestamp(cell) is not none
  }
}

// Does the same as `add_styled_cell` for a cell in the standard form, that of a column with no
// settings. This and `parse_decimal` are inline because a call for each cell slows a whole job by
// about 5%.
pub inline fn add_standard_cell(edit out: Text, column: Column, cell: Str) -> Problem? {
  claim out.bytes.starts_with((old out).bytes)
  claim out.bytes.count_of('\n') == (old out).bytes.count_of('\n')
  claim if result is none {
    is_value_for(column, cell, out.bytes[old out.size..])
  } else {
    out == old out
  }

  // No cell is blamed for a fault that it doesn't have.
  claim if result is some(:missing) { cell.is_empty() and not column.is_optional }
  claim if result is some(:wrong_type) {
    not cell.is_empty() and not is_as_described(column.kind, cell)
  }

  claim (result is some(:year_out_of_range))
    == (column.kind is :timestamp
      and is_as_described(:timestamp, cell)
      and not time.is_valid_timestamp(cell))

  if cell.is_empty() {
    if not column.is_optional { return :missing }
    out.add("null")
    return none
  }

  match column.kind {
    :text => json.quote_into(edit out, cell)
    :integer => out.add_int(cell.to_int() else return :wrong_type)
    :decimal => {
      number = parse_decimal(cell) else return :wrong_type
      if number.is_negative { out.push('-') }
      out.add(number.whole)
      if number.fraction is some(fraction) { out.add(".{fraction}") }
    }
    :float => json.encode_to(cell.to_float() else return :wrong_type, edit out)
    :boolean => out.add(if parse_boolean(cell) else return :wrong_type { "true" } else { "false" })
    :date => {
      if time.Date.parse(cell) is none { return :wrong_type }
      out.add("\"{cell}\"")
    }
    :timestamp => {
      timestamp = time.Timestamp.parse(cell) catch e {
        return if e is :too_large { :year_out_of_range } else { :wrong_type }
      }

      out.add("\"{timestamp}\"")
    }
  }

  none
}

// A decimal stays as digits, so that no amount is rounded, however long it is.
type DecimalDigits { is_negative: Bool, whole: Str, fraction: Str? }

// Drops a plus sign and leading zeros, which JSON doesn't allow.
inline fn parse_decimal(cell: Str) -> DecimalDigits? {
  unsigned = if cell.get(0) is some('+' | '-') { cell[1..] } else { cell }
  (whole, fraction) = unsigned.cut('.')
  if fraction is some(part) and not is_digits(part) { return none }
  if not (is_digits(whole) or (whole.is_empty() and fraction is not none)) { return none }

  significant = whole.trim_start_chars(zero)
  DecimalDigits {
    is_negative: cell.get(0) == '-',
    whole: if significant.is_empty() { "0" } else { significant },
    fraction,
  }
}

fn is_digits(text: Str) -> Bool {
  not text.is_empty() and text.bytes.skip(0, digits) == text.size
}

// The default words are spelled out here, since searching their lists takes a job of booleans about
// 20% more instructions. The claims keep the two in step.
fn parse_boolean(cell: Str) -> Bool? {
  claim (result is some(true)) == is_among(styles.default_true_words, cell)
  claim (result is some(false)) == is_among(styles.default_false_words, cell)

  if cell == "1" or cell.bytes.equals_no_case_ascii("true") { return true }
  if cell == "0" or cell.bytes.equals_no_case_ascii("false") { return false }
  none
}
