// What "every row exactly once" means. This is only for proofs, and none of it runs.
//
// Converting a row makes one entry. The claims say that the entries are the input's rows, with no
// gap or overlap, and that the outputs have the entries' bytes and no others.
import ./progress { Progress }
import ./rejects
import ./rows { Flaw, Row, is_over_limit }
import ./terms { Terms }

// A job's progress, without its run of bad rows.
pub spec data Position { offset: Int, line_feeds: Int, records: Int, rejects: Int }

pub spec fn position_of(progress: Progress) -> Position {
  Position {
    offset: progress.offset,
    line_feeds: progress.line_feeds,
    records: progress.records,
    rejects: progress.rejects,
  }
}

pub spec type Fate = record(line: [u8]) | reject(reason: [u8])
pub spec data Entry { at: Position, row: Row, fate: Fate }

// The position after the row, which is counted once.
pub spec fn Entry.end(self) -> Position {
  Position {
    offset: @at.offset + @row.size,
    line_feeds: @at.line_feeds + @row.line_feeds,
    records: @at.records + if @fate is :record(_) { 1 } else { 0 },
    rejects: @at.rejects + if @fate is :reject(_) { 1 } else { 0 },
  }
}

// What the row adds to the records.
pub spec fn Entry.record(self) -> [u8] {
  match @fate {
    :record(line) => line
    :reject(_) => []
  }
}

// What the row adds to the rejects.
pub spec fn Entry.reject(self) -> [u8] {
  match @fate {
    :record(_) => []
    :reject(reason) => {
      rejects.opening(@at.records + @at.rejects + 1, @at.line_feeds + 1, reason)
        + rejects.escaped(@row.text)
        + rejects.closing.bytes
    }
  }
}

// A record is exactly one line, a row with a flaw is rejected for it, and no other row is rejected
// for its lines.
pub spec fn Entry.is_sound(self) -> Bool {
  match @fate {
    :record(line) => @row.flaw is none and line.count_of('\n') == 1 and line.last() == some('\n')
    :reject(reason) => match @row.flaw {
      some(flaw) => reason == flaw.message.bytes
      none => reason != Flaw.too_many_lines.message.bytes
    }
  }
}

pub spec fn records_of(entries: [Entry]) -> [u8] { entries.flat_map(entry => entry.record()) }
pub spec fn rejects_of(entries: [Entry]) -> [u8] { entries.flat_map(entry => entry.reject()) }

// Whether the entries are sound, and lead from one position to the other with no gap or overlap.
pub spec fn is_chain(entries: [Entry], from: Position, to: Position) -> Bool {
  last = entries.last() else return from == to
  is_chain(entries[..entries.size - 1], from, last.at) and last.is_sound() and last.end() == to
}

// Whether the entry has the row that the input has at its position.
pub spec fn Entry.is_from(self, input: [u8], terms: Terms) -> Bool {
  0 <= @at.offset < input.size
    and @row == rows.row_at(input, @at.offset, terms.rules.delimiter).with_limit(terms.max_lines)
}

pub spec fn are_from(entries: [Entry], input: [u8], terms: Terms) -> Bool {
  every entry in entries { entry.is_from(input, terms) }
}

// No record comes from a row with more lines than its job's limit, and the limit rejects no other.
pub proof fn limit_is_exact(entry: Entry, input: [u8], terms: Terms) {
  require entry.is_sound(), entry.is_from(input, terms)
  claim if is_over_limit(entry.row.text, terms.max_lines) {
    entry.fate is :reject(_)
  } else {
    entry.fate != Fate.reject("more lines than max_lines allows".bytes)
  }
}

pub proof fn entries_join(
  first: [Entry],
  second: [Entry],
  from: Position,
  middle: Position,
  to: Position,
) {
  require is_chain(first, from, middle), is_chain(second, middle, to)
  decreases second.size
  claim is_chain(first + second, from, to)
  claim records_of(first + second) == records_of(first) + records_of(second)
  claim rejects_of(first + second) == rejects_of(first) + rejects_of(second)

  if second.last() is some(last) {
    entries_join(first, second[..second.size - 1], from, middle, last.at)
  }
}
