import csv

fn scan_of(input: [u8]) -> Scan {
  var scan = Scan {}
  scan.add(input, ',')
  if not scan.has_ended() { scan.end_input() }
  scan
}

fn first_row(input: Str) -> (Str, Flaw?) {
  scan = scan_of(input)
  (input[..scan.text_size()], scan.flaw)
}

fn cells_of(row: Str) -> List<Text> {
  var cells = List<Text>()
  count = each_cell(row, ',', (_, cell, _) => cells.push(cell))
  expect count == cells.size
  cells
}

test "a row ends at a line ending outside quotes, or with the input" {
  expect first_row("a,b\nc") == ("a,b", none)
  expect first_row("a,b\r\nc") == ("a,b", none)
  expect first_row("a,b") == ("a,b", none)
  expect first_row("\nb") == ("", none)
  expect first_row("a,\"b\r\n\"\"\n\"\r\nc") == ("a,\"b\r\n\"\"\n\"", none)
  expect scan_of("\"a\nb\"\nc\n").line_feeds == 2
}

test "a misplaced quote or carriage return spoils only its own row" {
  expect first_row("5\" nail,b\nc\n") == ("5\" nail,b", :bare_quote)
  expect first_row("\"a\"b,\"c\nd\"\ne\n") == ("\"a\"b,\"c\nd\"", :text_after_quote)
  expect first_row("a\rb\nc\n") == ("a\rb", :bare_cr)
  expect first_row("a\r") == ("a\r", :bare_cr)
}

test "a quote that's never closed takes the rest of the input" {
  expect first_row("a\",\"b\nc\n") == ("a\",\"b\nc\n", :unclosed_quote)
}

test "cells lose their quotes" {
  expect cells_of("") == [""]
  expect cells_of(`é,,"b,""c""","",`) == ["é", "", `b,"c"`, "", ""]
}

table Symbol | text: Str {
  letter     | "a"
  comma      | ","
  quote      | "\""
  cr         | "\r"
  lf         | "\n"
}

test "a scan in two pieces agrees with one that takes a byte at a time" (
  symbols: List<Symbol>,
  cut: u8,
) {
  input = symbols.map(symbol => symbol.text).join("")
  var plain = Scan {}
  for byte in input.bytes {
    if not plain.has_ended() { plain.add_byte(byte, ',') }
  }

  at = Int(cut) % (input.size + 1)
  var scan = Scan {}
  scan.add(input[..at], ',')
  scan.add(input[at..], ',')
  expect scan == plain
}

test "what the library's writer writes is one row with the same cells" (cells: List<List<Symbol>>) {
  if cells.is_empty() { return }
  values = cells.map(cell => cell.map(symbol => symbol.text).join(""))
  var writer = csv.Writer.for_programs(',')
  writer.write_row(values)
  input = writer.take_text() + "next\n"
  (row, flaw) = first_row(input)
  expect flaw is none and cells_of(row) == values
}
