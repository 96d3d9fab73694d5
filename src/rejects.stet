// Writes the rejects, as CSV. Unlike JSON, that can hold a row's exact bytes even if they aren't
// UTF-8, and can be written a piece at a time.
import ./progress { Progress }

pub const header = "row,line,reason,text\n"

// Starts the reject for the row that comes after `before`. Its text follows, and then `finish`.
pub fn start(edit out: List<u8>, before: Progress, reason: Str) {
  out.extend("{before.rows() + 1},{before.line_feeds + 1},\"")
  add_text(edit out, reason)
  out.extend(`","`)
}

pub fn add_text(edit out: List<u8>, text: [u8]) {
  for byte in text {
    out.push(byte)
    if byte == '"' { out.push('"') }
  }
}

pub fn finish(edit out: List<u8>) { out.extend("\"\n") }
