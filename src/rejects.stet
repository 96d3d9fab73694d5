// Writes the rejects, as CSV. Unlike JSON, that can hold a row's exact bytes even if they aren't
// UTF-8, and can be written a piece at a time.
import ./progress { Progress }

pub const header = "row,line,reason,text\n"
pub const closing = "\"\n"

// Text as it stands between CSV's quotes.
pub spec fn escaped(text: [u8]) -> [u8] {
  text.flat_map(byte => if byte == '"' { [byte, byte] } else { [byte] })
}

// All of a reject that comes before its text.
pub spec fn opening(row: Int, line: Int, reason: [u8]) -> [u8] {
  signed_decimal(row)
    + ",".bytes
    + signed_decimal(line)
    + `,"`.bytes
    + escaped(reason)
    + `","`.bytes
}

// Starts the reject for the row that comes after `before`. Its text follows, and then `finish`.
pub fn start(edit out: List<u8>, before: Progress, reason: Str) {
  claim out == old out + opening(before.records + before.rejects + 1, before.line_feeds + 1, reason)

  out.extend("{before.rows() + 1},{before.line_feeds + 1},\"")
  add_text(edit out, reason)
  out.extend(`","`)
}

pub fn add_text(edit out: List<u8>, text: [u8]) {
  claim out == old out + escaped(text)

  for byte in text {
    out.push(byte)
    if byte == '"' { out.push('"') }
  }
}

pub fn finish(edit out: List<u8>) { out.extend(closing) }
