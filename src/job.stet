// Runs a conversion, whose files are all in one folder.
//
// The checkpoint is the only record of what has been done. The outputs are synced before it's
// saved, so they always have at least what it counts, and whatever else they have is dropped.
import io
import ./checkpoint { Checkpoint, State }
import ./converter { Batch, Converter }
import ./input { Input, Stamp }
import ./output { Output }
import ./progress { Progress }
import ./rejects
import ./rules { Rules }

pub const records_name = "records.jsonl"
pub const rejects_name = "rejects.csv"

// What may differ from one run of a job to the next, since it doesn't affect the output.
pub data Settings {
  checkpoint_every: Size,  // bytes of input
  pause_after: Size,       // bad rows in a run
  continue_after: Size?,   // the row of a pause that has been inspected
}

pub data Busy {}
pub data OutputWithoutCheckpoint { name: Text }

type Job {
  folder: io.Folder,
  input: Input,
  converter: Converter,
  records: Output,
  rejects: Output,
  progress: Progress,
}

// Whether the checkpoint has been looked for, and either is missing or has these rules and input.
spec fn found_no_other_job(rules: Rules, input: Stamp) -> Bool {
  checkpoint.load returned _
    and (every checkpoint.load(_) returned loaded {
      if loaded is some(saved) { saved.rules == rules and saved.input == input }
    })
}

// Whether the job was found paused.
spec fn found_pause() -> Bool {
  any checkpoint.load(_) returned some(saved) { saved.state is :paused }
}

// Whether the job was found neither finished nor at a pause other than the one that's named.
spec fn found_work_to_do(continue_after: Size?) -> Bool {
  every checkpoint.load(_) returned loaded {
    if loaded is some(saved) {
      saved.state is :unfinished
        or (saved.state is :paused and continue_after is some(row) and row == saved.progress.rows())
    }
  }
}

// Starts the job or resumes it, and returns its last checkpoint.
pub fn run(take input: Input, rules: Rules, folder_path: Path, settings: Settings) -> Checkpoint {
  claim never uses Checkpoint.save except [begin, Job.save_checkpoint]
  claim before checkpoint.load(_) { io.Folder.lock(shared: false) returned _ }

  // Nothing is written if the folder has a checkpoint for other rules or another input.
  claim before Output.open(_, _, _) { found_no_other_job(rules, (old input).stamp) }
  claim before Checkpoint.save(_, _) { found_no_other_job(rules, (old input).stamp) }

  // Nor if the job has finished, or is at a pause that hasn't been named.
  claim before io.File.write_at(_, _, _) { found_work_to_do(settings.continue_after) }
  claim before io.File.resize(_, _) { found_work_to_do(settings.continue_after) }
  claim before Checkpoint.save(_, _) { found_work_to_do(settings.continue_after) }

  // The end of a pause is saved before any more is converted.
  claim before Job.convert(_, _) {
    if found_pause() {
      last Checkpoint.save(saved) returned _
        and saved.state is :unfinished
        and saved.progress.bad_run == 0
    }
  }

  folder = io.Folder.open_or_create(folder_path)
  _lock = folder.lock(wait: 0s) catch io.Error { reason: :busy, .. } { fail Busy {} }
  saved = checkpoint.load(folder) else begin(folder, input, rules)
  if saved.find_change(rules, input.stamp) is some(change) { fail change }

  // The last run may have died before its checkpoint's name was durable.
  folder.sync()

  // Both outputs are checked before either is trimmed.
  records = Output.open(folder, records_name, saved.records)
  rejects = Output.open(folder, rejects_name, saved.rejects)
  if saved.state is :finished {
    records.check_nothing_follows()
    rejects.check_nothing_follows()
  }

  if not saved.may_go_on(settings.continue_after) { return saved }

  var job = Job {
    folder,
    input,
    converter: Converter(rules, settings.pause_after),
    records,
    rejects,
    progress: saved.progress,
  }

  job.trim_outputs()
  if saved.state is :paused { job.end_pause() }
  job.convert(settings.checkpoint_every)
}

// Saves a new job's first checkpoint, before there are any outputs.
fn begin(folder: io.Folder, input: Input, rules: Rules) -> Checkpoint {
  for name in [records_name, rejects_name] {
    if folder.exists(name) { fail OutputWithoutCheckpoint { name } }
  }

  first = Checkpoint {
    state: :unfinished,
    progress: input.skip_header(rules),
    records: output.empty,
    rejects: output.empty,
    input: input.stamp,
    rules,
  }

  first.save(folder)
  first
}

fn Job.trim_outputs(edit self) {
  @records.trim()
  @rejects.trim()
  if @rejects.size == 0 { @rejects.add(rejects.header) }
}

// This is saved at once, so that the pause doesn't come back after a kill.
fn Job.end_pause(edit self) {
  @progress.bad_run = 0
  _ = @save_checkpoint(:unfinished)
}

// Whether a kill at `offset` would lose less than `limit` bytes of work, in a run that began at
// `start`.
spec fn loses_less_than(limit: Int, start: Int, offset: Int) -> Bool {
  (Checkpoint.save never called and offset - start < limit)
    or (last Checkpoint.save(saved) returned _ and offset - saved.progress.offset < limit)
}

// Converts rows until the job pauses or finishes.
fn Job.convert(edit self, checkpoint_every: Size) -> Checkpoint {
  // No block is begun once an interval has gone by without a checkpoint.
  claim before Job.convert_block(job, _) {
    loses_less_than(max(checkpoint_every, 1), old @progress.offset, job.progress.offset)
  }

  // No row is converted after a run of bad ones, and the job pauses then and only then.
  claim before Progress.pass(before, _, _) { not before.must_pause(old @converter.pause_after) }
  claim if succeeds {
    (last Checkpoint.save(saved) returned _ and saved == result)
      and result.progress == @progress
      and if 0 < @converter.pause_after <= @progress.bad_run {
        result.state is :paused
      } else {
        result.state is :finished and @progress.offset == @input.stamp.size
      }
  }

  var batch = Batch {}, saved_offset = @progress.offset
  loop {
    invariant batch.is_empty()
    invariant loses_less_than(1, old @progress.offset, saved_offset)

    if @progress.must_pause(@converter.pause_after) { return @save_checkpoint(:paused) }
    if @progress.offset == @input.stamp.size { return @save_checkpoint(:finished) }
    if @progress.offset - saved_offset >= checkpoint_every {
      saved_offset = @save_checkpoint(:unfinished).progress.offset
    }

    @convert_block(edit batch)
  }
}

fn Job.save_checkpoint(self, state: State) -> Checkpoint {
  // A checkpoint counts all of each output, once that's been synced and the input is seen
  // unchanged.
  claim before Checkpoint.save(saved, _) {
    saved.progress == @progress
      and saved.records.size == @records.size
      and saved.rejects.size == @rejects.size
      and (any io.File.sync(file) returned _ { file.name == @records.file.name })
      and (any io.File.sync(file) returned _ { file.name == @rejects.file.name })
      and Input.check_unchanged returned _
  }

  @input.check_unchanged()
  next = Checkpoint {
    state,
    progress: @progress,
    records: @records.sync(@folder),
    rejects: @rejects.sync(@folder),
    input: @input.stamp,
    rules: @converter.rules,
  }

  next.save(@folder)
  next
}

// Converts at least one row. The row that the block cuts off is read again with the next block, so
// that nothing but the progress is carried from one call to the next.
fn Job.convert_block(edit self, edit batch: Batch) {
  proved require batch.is_empty()
  claim if succeeds { batch.is_empty() }

  start = @progress.offset
  @converter.add_rows(@input.read_block(start, @input.stamp.size), edit @progress, edit batch)
  if @progress.offset == start { @convert_long_row(edit batch) }
  @write(edit batch)
}

// Converts a row that is longer than a block, or is the last and has no line ending.
fn Job.convert_long_row(edit self, edit batch: Batch) {
  start = @progress.offset
  delimiter = @converter.rules.delimiter_byte()
  row = @input.scan_row(start, delimiter)
  flaw = row.flaw else {
    text = @input.read_row(start, row, delimiter)
    return @converter.add_row(row, text, edit @progress, edit batch)
  }

  // One stray quote can make a row of the whole input, so this is copied without being held.
  rejects.start(edit batch.rejects, @progress, flaw.message)
  end = start + row.text_size()
  var at = start
  while at < end {
    block = @input.read_block(at, end)
    rejects.add_text(edit batch.rejects, block)
    @write(edit batch)
    at += block.size
  }

  rejects.finish(edit batch.rejects)
  @progress.pass(row, :reject)
}

fn Job.write(edit self, edit batch: Batch) {
  @records.add(batch.records)
  @rejects.add(batch.rejects)
  batch.records.clear()
  batch.rejects.clear()
  batch.entries = proof_only([])
}
