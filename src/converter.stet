// Turns rows into records and rejects. It uses no files: what it writes for a row depends only on
// the row and on what a checkpoint holds, which is why a resumed job writes the same bytes.
import json
import ./header
import ./ledger { Entry, Fate, are_from, is_chain, position_of, records_of, rejects_of }
import ./progress { Progress }
import ./rejects
import ./rows { Scan }
import ./rules { Column }
import ./styles { Style }
import ./terms { Terms }
import ./values

// Output that hasn't been written to its files yet.
pub data Batch {
  records: Text = "",
  rejects: List<u8> = [],
  entries: ProofOnly<List<Entry>> = proof_only([]),
}

pub spec fn Batch.is_empty(self) -> Bool {
  @records.size == 0 and @rejects.size == 0 and @entries.size == 0
}

// Whether the batch has one entry for each row between two points, and the bytes of just those.
pub spec fn Batch.covers(self, from: Progress, to: Progress) -> Bool {
  is_chain(@entries, position_of(from), position_of(to))
    and @records.bytes == records_of(@entries)
    and @rejects == rejects_of(@entries)
}

pub type Converter {
  pub readonly terms: Terms,
  pub readonly pause_after: Size,
  keys: List<Text>,                 // what comes before each column's value in a record
  source_json: Text?,               // the source_field, as it follows the last column's value
  has_styles: Bool,                 // If not, no cell has to look at its column's settings.
  header_outline: header.Outline?,  // only if a second header is to be rejected
}
  claim every key in @keys { key.bytes.count_of('\n') == 0 }
  claim @has_styles or every column in @terms.rules.columns { column.style == Style {} }
  claim if @source_json is some(source) { source.bytes.count_of('\n') == 0 }
  claim match (@terms.rules.source_field, @terms.source_name, @source_json) {
    (some(field), some(name), some(source)) => source.bytes == text_field(field, name)
    (none, _, none) => true
    else => false
  }

// A field of a record, other than its first, that holds text.
spec fn text_field(name: [u8], value: [u8]) -> [u8] {
  ",".bytes + json.quoted(name) + ":".bytes + json.quoted(value)
}

pub fn Converter.new(terms: Terms, pause_after: Size) -> Converter {
  rules = terms.rules
  var keys = List<Text>()
  for index, column in rules.columns {
    keys.push("{if index == 0 { "\{" } else { "," }}{json.quote(column.name)}:")
  }

  source_json = rules.source_field.map(field => {
    name = terms.source_name else panic("a job with a source_field has a name for it")
    ",{json.quote(field)}:{json.quote(name)}"
  })

  has_styles = rules.columns.any(column => column.style != Style {})
  header_outline = if rules.has_header and not terms.predates(:second_header_check) {
    some(header.Outline(rules))
  } else {
    none
  }

  Converter { terms, pause_after, keys, source_json, has_styles, header_outline }
}

// Converts the rows that end within `block`, which starts at `progress.offset`. It stops at the
// very row that calls for a pause, so where a job pauses doesn't depend on where its blocks fall.
pub fn Converter.add_rows(self, block: [u8], edit progress: Progress, edit batch: Batch) {
  proved require batch.is_empty()
  claim batch.covers(old progress, progress)
  claim old progress.offset <= progress.offset <= old progress.offset + block.size
  claim if progress.offset == old progress.offset { progress == old progress and batch.is_empty() }
  claim every input: List<u8> {
    if appears_at(input, block, old progress.offset) { are_from(batch.entries, input, @terms) }
  }

  var at = 0
  while not progress.must_pause(@pause_after) {
    invariant progress.offset == old progress.offset + at
    invariant batch.covers(old progress, progress)  // Each row so far has its one entry.
    invariant every input: List<u8> {
      if appears_at(input, block, old progress.offset) { are_from(batch.entries, input, @terms) }
    }

    var row = Scan {}
    row.add(block[at..], @terms.rules.delimiter)
    if not row.has_ended() { return }
    row.apply_limit(@terms.max_lines)
    @add_row(row, block[at..at + row.text_size()], edit progress, edit batch)
    at += row.size
  }
}

// Converts one row. `text` is its bytes without the line ending.
pub fn Converter.add_row(self, row: Scan, text: [u8], edit progress: Progress, edit batch: Batch) {
  // Only a flaw, or a reason from `add_record`, keeps the row from being a record.
  claim (row.flaw is none) == (Converter.add_record(text: text) called)
  claim (progress.records > old progress.records)
    == (Converter.add_record(text: text) returned none)

  // It makes one entry. So the row is counted once, and goes to just the output that it's counted
  // for.
  claim batch.entries.last() is some(entry)
    and batch.entries == old batch.entries + [entry]
    and entry.at == position_of(old progress)
    and entry.end() == position_of(progress)
    and entry.row == row.with_text(text)
    and entry.is_sound()
    and batch.records.bytes == (old batch.records).bytes + entry.record()
    and batch.rejects == old batch.rejects + entry.reject()

  size_before = batch.records.size
  reason = if row.flaw is some(flaw) {
    some(copy flaw.message)
  } else {
    @add_record(text, edit batch.records)
  }

  spec fate = if reason is some(why) {
    Fate.reject(why.bytes)
  } else {
    Fate.record(batch.records.bytes[size_before..])
  }

  spec entry = Entry { at: position_of(progress), row: row.with_text(text), fate }
  batch.entries = proof_only(batch.entries + [entry])
  if reason is some(why) {
    batch.records.truncate(size_before)
    rejects.start(edit batch.rejects, progress, why)
    rejects.add_text(edit batch.rejects, text)
    rejects.finish(edit batch.rejects)
    prove batch.rejects == old batch.rejects + entry.reject()  // This shortens the search.
    progress.pass(row, :reject)
  } else {
    progress.pass(row, :record)
  }
}

// Adds the row as a line of JSON. If the row has bad cells or repeats the header, it returns why,
// and leaves what it added for the caller to drop.
fn Converter.add_record(self, text: [u8], edit out: Text) -> Text? {
  claim out.bytes.starts_with((old out).bytes)
  claim if result is none {
    out.bytes.count_of('\n') == (old out).bytes.count_of('\n') + 1
      and out.bytes.last() == some('\n')
  }

  claim if result is none and @terms.rules.source_field is some(field) {
    @terms.source_name is some(name)
      and out.bytes[old out.size..].ends_with(text_field(field, name) + "}\n".bytes)
  }

  row = text.utf8() else return "not valid UTF-8"
  var reasons = List<Text>()
  count = rows.each_cell(row, @terms.rules.delimiter, (index, cell, is_quoted) => {
    invariant out.bytes.starts_with((old out).bytes)
    invariant out.bytes.count_of('\n') == (old out).bytes.count_of('\n')

    column = @terms.rules.columns.get(index) else return
    out.add(@keys[index])
    outcome = if @has_styles {
      values.add_styled_cell(edit out, column, cell, is_quoted)
    } else {
      values.add_standard_cell(edit out, column, cell)
    }

    if outcome is some(problem) { reasons.push(@describe(column, problem)) }
  })

  if @source_json is some(source) { out.add(source) }
  out.add("}\n")
  if count != @terms.rules.columns.size {
    return "expected {@terms.rules.columns.size.with_noun("cell", "cells")}, found {count}"
  }

  if not reasons.is_empty() { return reasons.join("; ") }
  if @header_outline is some(outline) and header.is_repeated_by(row, outline, @terms.rules) {
    return "repeats the header"
  }

  none
}

fn Converter.describe(self, column: Column, problem: values.Problem) -> Text {
  match problem {
    :missing => "{column.name}: is empty"
    :year_out_of_range if not @terms.predates(:year_reason) => {
      "{column.name}: is outside the years 0000 to 9999 in UTC"
    }
    :wrong_type | :year_out_of_range => "{column.name}: expected {expected_form(column)}"
  }
}

fn expected_form(column: Column) -> Text {
  style = column.style
  if style.has_boolean_words() { return "a word for true or false" }
  if style.has_date_format() { return "a {column.kind.name} ({style.date_format})" }
  column.kind.description
}
