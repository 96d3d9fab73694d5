// Rewrites a number that has an export's own marks in the standard form.

// Returns the cell with no thousands marks, and a point for its decimal mark, or none if it has a
// mark out of place. Whether that's a number is left to its type.
pub fn standard(cell: Str, thousands: u8?, decimal_mark: u8) -> Text? {
  start = if cell.get(0) is some('+' | '-') { 1 } else { 0 }
  var end = start
  while end < cell.size and (cell[end].is_digit() or cell[end] == thousands) { end += 1 }
  if thousands is some(mark) and cell.bytes.has(mark) {
    if not is_grouped(cell.bytes[start..end], mark) or cell.bytes[end..].has(mark) { return none }
  }

  var number = List<u8>()
  number.reserve(cell.size)
  for byte in cell.bytes {
    if byte == thousands { continue }
    if byte == '.' and decimal_mark != '.' { return none }
    number.push(if byte == decimal_mark { '.' } else { byte })
  }

  number.into_text()
}

// Whether every fourth byte from the right is the mark, no other is, and the first is 1 to 9.
fn is_grouped(whole: [u8], mark: u8) -> Bool {
  for at, byte in whole {
    if (byte == mark) != ((whole.size - at) % 4 == 0) { return false }
  }

  whole.first() is some('1'..='9')
}
