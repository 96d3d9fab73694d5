// Rewrites a number that has an export's own marks in the standard form.

// Whether the cell's whole part ends at `end`, and the mark is just between its groups of digits.
spec fn is_grouped_to(cell: [u8], mark: u8, end: Int) -> Bool {
  start = if cell.starts_with("+") or cell.starts_with("-") { 1 } else { 0 }
  start < end <= cell.size
    and cell[start] is '1'..='9'
    and (every at in start..end {
      if (end - at) % 4 == 0 { cell[at] == mark } else { cell[at] is '0'..='9' }
    })
    and cell.get(end) is not some('0'..='9')
    and not cell[end..].has(mark)
}

spec fn without_style(cell: [u8], thousands: u8?, decimal_mark: u8) -> [u8] {
  ungrouped = cell.filter(byte => byte != thousands)
  ungrouped.map(byte => if byte == decimal_mark { u8('.') } else { byte })
}

// Whether the cell has its marks in their places, and is `number` but for those.
pub spec fn spells(cell: [u8], thousands: u8?, decimal_mark: u8, number: [u8]) -> Bool {
  number == without_style(cell, thousands, decimal_mark)
    and (decimal_mark == '.' or thousands == '.' or not cell.has('.'))
    and if thousands is some(mark) and cell.has(mark) {
      any end in 0..=cell.size { is_grouped_to(cell, mark, end) }
    } else {
      true
    }
}

// Returns the cell with no thousands marks, and a point for its decimal mark, or none if it has a
// mark out of place. Whether that's a number is left to its type.
pub fn standard(cell: Str, thousands: u8?, decimal_mark: u8) -> Text? {
  require thousands is not some('0'..='9')
  claim if result is some(text) { spells(cell, thousands, decimal_mark, text) }

  // A cell of nothing but marks doesn't become an empty one, which could pass for null.
  claim if result is some(text) and text.is_empty() { cell.is_empty() }

  if thousands is some(mark) and cell.bytes.has(mark) and not is_grouped(cell, mark) { return none }
  if decimal_mark != '.' and thousands != '.' and cell.has('.') { return none }
  with_standard_marks(cell, thousands, decimal_mark).into_text()
}

fn is_grouped(cell: [u8], mark: u8) -> Bool {
  claim if result {
    any end in 0..=cell.size { is_grouped_to(cell, mark, end) }
  }

  start = if cell.get(0) is some('+' | '-') { 1 } else { 0 }
  var end = start
  while end < cell.size and (cell[end].is_digit() or cell[end] == mark) { end += 1 }
  if cell.get(start) is not some('1'..='9') or cell[end..].has(mark) { return false }

  // Counting back from the end of the whole part, every fourth byte is a mark.
  for at in start..end {
    if (cell[at] == mark) != ((end - at) % 4 == 0) { return false }
  }

  true
}

fn with_standard_marks(cell: [u8], thousands: u8?, decimal_mark: u8) -> List<u8> {
  claim result == without_style(cell, thousands, decimal_mark)

  var number = List<u8>()
  number.reserve(cell.size)
  for byte in cell {
    if byte != thousands {
      number.push(if byte == decimal_mark { '.' } else { byte })
    }
  }

  number
}
