// Lemmas for the claims on `Scan.add` and `Scan.apply_limit`.
part of rows

// The plain version passes over ordinary bytes as `add_ordinary_bytes` does.
proof fn passes_ordinary_bytes(
  place: Place,
  flaw: Flaw?,
  piece: [u8],
  from: Int,
  to: Int,
  delimiter: Delimiter,
) {
  require 0 <= from <= to <= piece.size
  require from == to or place is :quoted | :cell_start | :unquoted
  require every i in from..to { piece[i] != '"' and piece[i] != '\n' and piece[i] != '\r' }

  decreases to - from
  claim from == to
    or plain_scan(place, flaw, piece, from, delimiter)
      == plain_scan(next_place(place, piece[to - 1], delimiter).0, flaw, piece, to, delimiter)
  claim piece[..to].count_of('\n') == piece[..from].count_of('\n')
  claim piece[..to].count_of('\r') == piece[..from].count_of('\r')

  if from < to {
    passes_ordinary_bytes(place, flaw, piece, from, to - 1, delimiter)
  }
}

// Scanning a piece of the input is a start on scanning the input from there.
proof fn piece_is_part(
  place: Place,
  flaw: Flaw?,
  piece: [u8],
  at: Int,
  input: [u8],
  offset: Int,
  delimiter: Delimiter,
) {
  require 0 <= at <= piece.size, appears_at(input, piece, offset)
  decreases piece.size - at

  spec scanned = plain_scan(place, flaw, piece, at, delimiter)
  claim plain_scan(scanned.0, scanned.1, input, offset + scanned.2, delimiter)
    == plain_scan(place, flaw, input, offset + at, delimiter)

  if at < piece.size and place is not :after_lf | :after_crlf {
    (next, found) = next_place(place, piece[at], delimiter)
    first = if flaw is none { found } else { flaw }
    piece_is_part(next, first, piece, at + 1, input, offset, delimiter)
  }
}

proof fn line_breaks_add_up(input: [u8], start: Int, offset: Int, piece: [u8], count: Int) {
  require 0 <= start <= offset, 0 <= count <= piece.size, appears_at(input, piece, offset)
  claim input[start..offset + count].count_of('\n')
    == input[start..offset].count_of('\n') + piece[..count].count_of('\n')
  claim input[start..offset + count].count_of('\r')
    == input[start..offset].count_of('\r') + piece[..count].count_of('\r')
}

// Whether the bytes from `start` to `at` end with as much of a line ending as `place` says.
spec fn has_ending(place: Place, input: [u8], start: Int, at: Int) -> Bool {
  0 <= start <= at <= input.size and match place {
    :after_cr => at - start >= 1 and input[at - 1] == '\r'
    :after_lf => at - start >= 1 and input[at - 1] == '\n'
    :after_crlf => at - start >= 2 and input[at - 2] == '\r' and input[at - 1] == '\n'
    else => true
  }
}

proof fn ends_as_its_place_says(
  place: Place,
  flaw: Flaw?,
  input: [u8],
  start: Int,
  at: Int,
  delimiter: Delimiter,
) {
  require has_ending(place, input, start, at)
  decreases input.size - at

  spec scanned = plain_scan(place, flaw, input, at, delimiter)
  claim has_ending(scanned.0, input, start, scanned.2)

  if at < input.size and place is not :after_lf | :after_crlf {
    (next, found) = next_place(place, input[at], delimiter)
    first = if flaw is none { found } else { flaw }
    ends_as_its_place_says(next, first, input, start, at + 1, delimiter)
  }
}
