// How far a conversion has come. It always stands between two rows.
import ./rows { Scan }

pub data Progress {
  offset: Size = 0,      // where the next row starts in the input
  line_feeds: Size = 0,  // before `offset`
  records: Size = 0,
  rejects: Size = 0,
  bad_run: Size = 0,  // bad rows since the last good one, or since the last pause
}

pub type Outcome = record | reject

// Rows are numbered from 1, without the header.
pub fn Progress.rows(self) -> Int { @records + @rejects }

// Moves past a row, and counts it once.
pub fn Progress.pass(edit self, row: Scan, outcome: Outcome) {
  claim @offset == old @offset + row.size
  claim @line_feeds == old @line_feeds + row.line_feeds
  claim @records == old @records + if outcome is :record { 1 } else { 0 }
  claim @rejects == old @rejects + if outcome is :reject { 1 } else { 0 }
  claim if outcome is :record { @bad_run == 0 } else { @bad_run > old @bad_run }
  claim if outcome is :reject and row.flaw is none { @bad_run == old @bad_run + 1 }

  @offset += row.size
  @line_feeds += row.line_feeds
  match outcome {
    :record => {
      @records += 1
      @bad_run = 0
    }
    :reject => {
      @rejects += 1

      // A broken row may have swallowed many others, so each of its lines counts as one.
      @bad_run += if row.flaw is none { 1 } else { max(row.lines(), 1) }
    }
  }
}

// A `pause_after` of 0 never pauses.
pub fn Progress.must_pause(self, pause_after: Size) -> Bool {
  claim result == (pause_after != 0 and @bad_run >= pause_after)

  0 < pause_after <= @bad_run
}
