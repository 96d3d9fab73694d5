// Runs a conversion, whose files are all in one folder.
import io
import ./converter { Batch, Converter }
import ./input { Input }
import ./progress { Progress }
import ./rejects
import ./rules { Rules }

pub const records_name = "records.jsonl"
pub const rejects_name = "rejects.csv"

type Job {
  input: Input,
  converter: Converter,
  records: io.File,
  rejects: io.File,
  progress: Progress,
}

pub fn run(take input: Input, rules: Rules, folder_path: Path) -> Progress {
  progress = input.skip_header(rules)
  folder = io.Folder.open_or_create(folder_path)
  var job = Job {
    input,
    converter: Converter(rules),
    records: folder.create_new(records_name, none),
    rejects: folder.create_new(rejects_name, none),
    progress,
  }

  job.rejects.add(rejects.header)
  var batch = Batch {}
  while job.progress.offset < job.input.size { job.convert_block(edit batch) }
  job.progress
}

// Converts at least one row. The row that the block cuts off is read again with the next block, so
// that nothing but the progress is carried from one call to the next.
fn Job.convert_block(edit self, edit batch: Batch) {
  start = @progress.offset
  @converter.add_rows(@input.read_block(start, @input.size), edit @progress, edit batch)
  if @progress.offset == start { @convert_long_row(edit batch) }
  @write(edit batch)
}

// Converts a row that is longer than a block, or is the last and has no line ending.
fn Job.convert_long_row(edit self, edit batch: Batch) {
  start = @progress.offset
  row = @input.scan_row(start, @converter.rules.delimiter_byte())
  flaw = row.flaw else return @converter.add_row(
    row,
    @input.read(start, row.text_size()),
    edit @progress,
    edit batch,
  )

  // One stray quote can make a row of the whole input, so this is copied without being held.
  rejects.start(edit batch.rejects, @progress, flaw.message)
  end = start + row.text_size()
  var at = start
  while at < end {
    block = @input.read_block(at, end)
    rejects.add_text(edit batch.rejects, block)
    @write(edit batch)
    at += block.size
  }

  rejects.finish(edit batch.rejects)
  @progress.pass(row, :reject)
}

fn Job.write(edit self, edit batch: Batch) {
  @records.add(batch.records)
  @rejects.add(batch.rejects)
  batch.records.clear()
  batch.rejects.clear()
}
