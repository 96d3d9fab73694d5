// How far a conversion has come. It always stands between two rows.
import ./rows { Scan }

pub data Progress {
  offset: Size = 0,      // where the next row starts in the input
  line_feeds: Size = 0,  // before `offset`
  records: Size = 0,
  rejects: Size = 0,
}

pub type Outcome = record | reject

// Rows are numbered from 1, without the header.
pub fn Progress.rows(self) -> Int { @records + @rejects }

// Moves past a row, and counts it once.
pub fn Progress.pass(edit self, row: Scan, outcome: Outcome) {
  claim @offset == old @offset + row.size
  claim @records == old @records + if outcome is :record { 1 } else { 0 }
  claim @rejects == old @rejects + if outcome is :reject { 1 } else { 0 }

  @offset += row.size
  @line_feeds += row.line_feeds
  match outcome {
    :record => @records += 1
    :reject => @rejects += 1
  }
}
