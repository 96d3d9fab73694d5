// Checks the input's header against the rules, and recognizes a later row that repeats it.
import ./input { Input }
import ./progress { Progress }
import ./rows { byte_order_mark }
import ./rules { Column, Rules }

pub data BadHeader { reason: Text }

const max_shown_chars = 80

// Checks the header, if there should be one, and returns the progress before the first row.
pub fn skip(input: Input, rules: Rules) -> Progress {
  start = if input.starts_with(byte_order_mark) { byte_order_mark.size } else { 0 }
  if not rules.has_header { return Progress { offset: start } }
  if start == input.stamp.size { fail BadHeader { reason: "is missing" } }

  row = input.scan_row(start, rules.delimiter)
  if row.flaw is some(flaw) { fail BadHeader { reason: "has {flaw.message}" } }
  check_names(input.read_row(start, row, rules.delimiter), rules)
  Progress { offset: start + row.size, line_feeds: row.line_feeds }
}

fn check_names(header: [u8], rules: Rules) {
  text = header.utf8() else fail BadHeader { reason: "isn't valid UTF-8" }
  var mismatch: Text? = none
  count = rows.each_cell(text, rules.delimiter, (index, name, _) => {
    if mismatch is none and rules.columns.get(index) is some(column) and column.name != name {
      shown = shortened(name)
      mismatch = "has \"{shown}\" in column {index + 1}, where the rules have \"{column.name}\""
    }
  })

  if count != rules.columns.size {
    fail BadHeader {
      reason: "has {count.with_noun("column", "columns")}, where the rules have {rules.columns.size}",
    }
  }

  if mismatch is some(reason) { fail BadHeader { reason } }
}

// A stray quote can put most of the input in one of the header's cells.
fn shortened(cell: Str) -> Text {
  if cell.char_count() > max_shown_chars { "{cell.first_chars(max_shown_chars)}..." } else { cell }
}

// What all the ways to write the header have in common. Nearly every row differs from it in its
// first bytes, and so needn't be split into cells again.
pub type Outline { bytes: List<u8> }

pub fn Outline.new(rules: Rules) -> Outline {
  names = rules.columns.map(column => column.name[..]).join("{Char(rules.delimiter)}")
  Outline { bytes: names.bytes.filter(is_in_outline) }
}

// Quotes and the bytes of a byte-order mark are left out.
fn is_in_outline(byte: u8) -> Bool { byte is not '"' | 0xef | 0xbb | 0xbf }

fn Outline.fits(self, row: [u8]) -> Bool {
  var at = 0
  for byte in row {
    if @bytes.get(at) == byte { at += 1 } else if is_in_outline(byte) { return false }
  }

  at == @bytes.size
}

// Whether the row's cells are exactly the columns' names. `outline` was made from these rules.
pub fn is_repeated_by(row: Str, outline: Outline, rules: Rules) -> Bool {
  if not outline.fits(row) { return false }

  var names = 0
  count = rows.each_cell(row, rules.delimiter, (index, cell, _) => {
    if rules.columns.get(index) is some(column) and is_name(cell, column, index) { names += 1 }
  })

  count == rules.columns.size and names == count
}

// An export that was joined onto another may have brought its own byte-order mark.
fn is_name(cell: Str, column: Column, index: Int) -> Bool {
  cell == column.name or (index == 0 and cell.trim_prefix(byte_order_mark) == column.name)
}
