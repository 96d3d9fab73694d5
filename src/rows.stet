// Finds where the rows and cells of delimited text end. Quoting follows RFC 4180.
part proofs/rows

pub type Delimiter = Ascii where it != '"' and it != '\r' and it != '\n'

// The ways in which a row can be broken, whatever its cells hold.
pub table Flaw     | message: Str {
  bare_quote       | "a quote in a cell that doesn't start with one"
  text_after_quote | "text after a cell's closing quote"
  bare_cr          | "a carriage return with no line feed after it"
  unclosed_quote   | "a quote that is never closed"
  too_many_lines   | "more lines than max_lines allows"
}

// Where a scan stands in its row.
pub type Place = cell_start | unquoted | quoted | after_quote | after_cr | after_lf | after_crlf

// A scan of one row. It keeps none of the row's bytes, so a row of any size can be fed in pieces.
pub data Scan {
  place: Place = :cell_start,
  flaw: Flaw? = none,  // the first one
  size: Int = 0,       // with the line ending
  line_feeds: Int = 0,
  carriage_returns: Int = 0,
}

pub const byte_order_mark = "\u{feff}"
const special = ascii_set("\"\r\n")

pub fn Scan.has_ended(self) -> Bool { @place is :after_lf | :after_crlf }

// The row's size without its line ending.
pub fn Scan.text_size(self) -> Int {
  @size - match @place {
    :after_lf => 1
    :after_crlf => 2
    else => 0
  }
}

// How many lines end in the row, whether they end with LF, CR LF or CR alone.
pub fn Scan.lines(self) -> Int { max(@line_feeds, @carriage_returns) }

// How many lines the row's text has. That leaves out its line ending.
fn Scan.text_lines(self) -> Int {
  1 + match @place {
    :after_lf => max(@line_feeds - 1, @carriage_returns)
    :after_crlf => @lines() - 1
    else => @lines()
  }
}

// The grammar: where one more byte leads, and the flaw that it shows.
fn next_place(place: Place, byte: u8, delimiter: Delimiter) -> (Place, Flaw?) {
  if place is :quoted {
    return (if byte == '"' { :after_quote } else { :quoted }, none)
  }

  if byte == '\n' {
    return (if place is :after_cr { :after_crlf } else { :after_lf }, none)
  }

  if byte == '"' and place is :cell_start | :after_quote { return (:quoted, none) }

  next: Place = if byte == '\r' {
    :after_cr
  } else if byte == delimiter {
    :cell_start
  } else {
    :unquoted
  }

  if place is :after_cr { return (next, :bare_cr) }
  if place is :after_quote and next is :unquoted { return (next, :text_after_quote) }
  (next, if byte == '"' { :bare_quote } else { none })
}

fn Scan.add_byte(edit self, byte: u8, delimiter: Delimiter) {
  (place, flaw) = next_place(@place, byte, delimiter)
  @place = place
  if @flaw is none { @flaw = flaw }
  @size += 1
  if byte == '\n' { @line_feeds += 1 }
  if byte == '\r' { @carriage_returns += 1 }
}

// Passes over the bytes at the start of `piece` that can't open or close a quote or end a line, as
// `add_byte` would one at a time. Returns how many there are.
fn Scan.add_ordinary_bytes(edit self, piece: [u8], delimiter: Delimiter) -> Int {
  var count = 0
  if @place is :quoted {
    count = piece.find_in_or_end(special)
  } else if @place is :cell_start | :unquoted {
    count = piece.find_in_or_end(special)
    if count > 0 {
      @place = if piece[count - 1] == delimiter { :cell_start } else { :unquoted }
    }
  }

  @size += count
  count
}

// The plain version of a scan, which takes one byte at a time from `at`. It returns the last place,
// the first flaw, and where it stopped.
spec fn plain_scan(
  place: Place,
  flaw: Flaw?,
  piece: [u8],
  at: Int,
  delimiter: Delimiter,
) -> (Place, Flaw?, Int) {
  require 0 <= at <= piece.size
  decreases piece.size - at
  claim at <= result.2 <= piece.size
  claim result.2 == piece.size or result.0 is :after_lf | :after_crlf
  claim result.1 == flaw or result.1 is not some(:too_many_lines)

  if at == piece.size or place is :after_lf | :after_crlf { return (place, flaw, at) }
  (next, found) = next_place(place, piece[at], delimiter)
  plain_scan(next, if flaw is none { found } else { flaw }, piece, at + 1, delimiter)
}

// What a scan of the whole input finds out about one row.
pub spec data Row { text: [u8], flaw: Flaw?, size: Int, line_feeds: Int }

spec fn ending_size(place: Place) -> Int {
  if place is :after_crlf { 2 } else if place is :after_lf { 1 } else { 0 }
}

// The row that starts at `start`, by the plain version.
pub spec fn row_at(input: [u8], start: Int, delimiter: Delimiter) -> Row {
  require 0 <= start < input.size
  claim result.text.size <= result.size and 0 < result.size <= input.size - start

  (place, flaw, end) = plain_scan(:cell_start, none, input, start, delimiter)
  Row {
    text: input[start..max(end - ending_size(place), start)],
    flaw: if place is :quoted {
      some(Flaw.unclosed_quote)
    } else if place is :after_cr and flaw is none {
      some(Flaw.bare_cr)
    } else {
      flaw
    },
    size: end - start,
    line_feeds: input[start..end].count_of('\n'),
  }
}

// Whether a row with this text has more lines than a job with this `max_lines` allows.
pub spec fn is_over_limit(text: [u8], max_lines: u64) -> Bool {
  0 < max_lines < 1 + max(text.count_of('\n'), text.count_of('\r'))
}

// The row as a job with this `max_lines` sees it. Any other flaw comes first.
pub spec fn Row.with_limit(self, max_lines: u64) -> Row {
  if @flaw is none and is_over_limit(@text, max_lines) {
    Row { ..self, flaw: some(Flaw.too_many_lines) }
  } else {
    self
  }
}

pub spec fn Scan.with_text(self, text: [u8]) -> Row {
  Row { text, flaw: @flaw, size: @size, line_feeds: @line_feeds }
}

// Whether this scan has taken the first bytes of the row that starts at `start`, in any pieces.
pub spec fn Scan.is_within(self, input: [u8], start: Int, delimiter: Delimiter) -> Bool {
  0 <= start <= start + @size <= input.size
    and plain_scan(@place, @flaw, input, start + @size, delimiter)
      == plain_scan(:cell_start, none, input, start, delimiter)
    and @line_feeds == input[start..start + @size].count_of('\n')
    and @carriage_returns == input[start..start + @size].count_of('\r')
}

// Whether this scan has found the row that starts at `start`.
pub spec fn Scan.has_found(self, input: [u8], start: Int, delimiter: Delimiter) -> Bool {
  if not 0 <= start < input.size { return false }
  row = row_at(input, start, delimiter)
  @size == row.size
    and @flaw == row.flaw
    and @line_feeds == row.line_feeds
    and @carriage_returns == input[start..start + @size].count_of('\r')
    and @place == plain_scan(:cell_start, none, input, start, delimiter).0
    and row.text == input[start..start + max(@size - ending_size(@place), 0)]
}

// Scans `piece` up to the end of the row, or all of it if the row goes on.
pub fn Scan.add(edit self, piece: [u8], delimiter: Delimiter) {
  claim (@place, @flaw, @size - old @size) == plain_scan(old @place, old @flaw, piece, 0, delimiter)
  claim @line_feeds == old @line_feeds + piece[..@size - old @size].count_of('\n')
  claim @carriage_returns == old @carriage_returns + piece[..@size - old @size].count_of('\r')
  claim every input: List<u8>, start: Int {
    if (old self).is_within(input, start, delimiter)
        and appears_at(input, piece, start + old @size) {
      @is_within(input, start, delimiter)
    }
  } by {
    piece_is_part(old @place, old @flaw, piece, 0, input, start + old @size, delimiter)
    line_breaks_add_up(input, start, start + old @size, piece, @size - old @size)
  }

  var at = 0
  while at < piece.size and not @has_ended() {
    invariant @size == old @size + at
    invariant plain_scan(@place, @flaw, piece, at, delimiter)
      == plain_scan(old @place, old @flaw, piece, 0, delimiter)

    spec place = @place
    spec from = at
    at += @add_ordinary_bytes(piece[at..], delimiter)
    proof passes_ordinary_bytes(place, @flaw, piece, from, at, delimiter)

    if at == piece.size { break }
    @add_byte(piece[at], delimiter)
    at += 1
  }
}

// Ends a row that the end of the input has cut off. The last row needs no line ending.
pub fn Scan.end_input(edit self) {
  if @place is :quoted { @flaw = :unclosed_quote }
  if @place is :after_cr and @flaw is none { @flaw = :bare_cr }
}

// Gives a row that has been scanned to its end a flaw if it has too many lines. Two stray quotes
// make sound CSV of all the rows between them, and this is the only sign of it.
pub fn Scan.apply_limit(edit self, max_lines: u64) {
  claim every input: List<u8>, start: Int, delimiter: Delimiter {
    if (old self).has_found(input, start, delimiter) {
      @flaw == row_at(input, start, delimiter).with_limit(max_lines).flaw
    }
  } by {
    ends_as_its_place_says(:cell_start, none, input, start, start, delimiter)
  }

  if @flaw is none and 0 < max_lines < @text_lines() { @flaw = :too_many_lines }
}

// Calls `visit` with each cell's position, its value and whether it's quoted, and returns the
// number of cells. `row` has no line ending, and its scan found no flaw.
pub fn each_cell(row: Str, delimiter: Delimiter, visit: fn(Int, Str, Bool)) -> Int {
  var at = 0, count = 0
  while at <= row.size {
    var end = at
    if row.get(at) == '"' {
      // A doubled quote reads as a quoted part that starts where another ended.
      var parts = 0
      while row.get(end) == '"' {
        end += 2 + (row.bytes[end + 1..].find('"') else panic("the scan found the closing quote"))
        parts += 1
      }

      value = row[at + 1..end - 1]
      if parts == 1 {
        visit(count, value, true)
      } else {
        visit(count, value.replace(`""`, `"`), true)
      }
    } else {
      end += row.bytes[at..].find_or_end(delimiter)
      visit(count, row[at..end], false)
    }

    at = end + 1
    count += 1
  }

  count
}
