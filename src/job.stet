// Runs a conversion, whose files are all in one folder.
//
// The checkpoint is the only record of what has been done. The outputs are synced before it's
// saved, so they always have at least what it counts, and whatever else they have is dropped.
import io
import ./checkpoint { Checkpoint, State }
import ./converter { Batch, Converter }
import ./header
import ./input { Input }
import ./ledger { Entry, Fate, are_from, is_chain, position_of, records_of, rejects_of }
import ./output { Output }
import ./progress { Progress }
import ./rejects
import ./rows { Scan }
import ./rules { Rules }

pub const records_name = "records.jsonl"
pub const rejects_name = "rejects.csv"

// What may differ from one run of a job to the next, since it doesn't affect the output.
pub data Settings {
  checkpoint_every: Size,  // bytes of input
  pause_after: Size,       // bad rows in a run
  continue_after: Size?,   // the row of a pause that has been inspected
}

pub data Busy {}
pub data OutputWithoutCheckpoint { name: Text }

type Job {
  folder: io.Folder,
  folder_path: Path,
  input: Input,
  ends_digest: Text?,  // as its checkpoints have it
  converter: Converter,
  records: Output,
  rejects: Output,
  progress: Progress,
  start: ProofOnly<Progress>,                        // where this run began
  entries: ProofOnly<List<Entry>> = proof_only([]),  // the rows that it has written
}

// Whether this run has written one entry for each row that it has passed, and nothing else but a
// new job's header.
spec fn Job.is_in_step(self) -> Bool {
  first_line: [u8] = if @rejects.kept() == 0 { rejects.header.bytes } else { [] }
  is_chain(@entries, position_of(@start), position_of(@progress))
    and @progress.offset <= @input.stamp.size
    and @records.added == records_of(@entries)
    and @rejects.added == first_line + rejects_of(@entries)
}

// Whether those rows are the input's, if the input is `contents`.
spec fn Job.has_rows_of(self, contents: [u8]) -> Bool {
  not @input.holds(contents) or are_from(@entries, contents, @converter.rules)
}

// Whether the checkpoint has been looked for, and either is missing or has these rules and input.
spec fn found_no_other_job(rules: Rules, input: Input) -> Bool {
  checkpoint.load returned _
    and (every checkpoint.load(_) returned loaded {
      if loaded is some(saved) { saved.is_for(rules, input.stamp, input.ends_digest) }
    })
}

// Whether the job began at the checkpoint's position and in its run of bad rows, with both outputs
// cut to its lengths.
spec fn Job.has_resumed_from(self, saved: Checkpoint) -> Bool {
  @start == saved.progress
    and (saved.state is :paused or @progress.bad_run == saved.progress.bad_run)
    and @converter.rules == saved.rules
    and @converter.source_name == saved.source_name
    and @records.kept() == saved.records.size
    and @rejects.kept() == saved.rejects.size
    and (any io.File.resize(file, size) returned _ {
      file.name == @records.file.name and size == saved.records.size
    })
    and (any io.File.resize(file, size) returned _ {
      file.name == @rejects.file.name and size == saved.rejects.size
    })
}

// Whether the job was found paused.
spec fn found_pause() -> Bool {
  any checkpoint.load(_) returned some(saved) { saved.state is :paused }
}

// Whether the job was found neither finished nor at a pause other than the one that's named.
spec fn found_work_to_do(continue_after: Size?) -> Bool {
  every checkpoint.load(_) returned loaded {
    if loaded is some(saved) {
      saved.state is :unfinished
        or (saved.state is :paused and continue_after is some(row) and row == saved.progress.rows())
    }
  }
}

// Starts the job or resumes it, and returns its last checkpoint.
pub fn run(take input: Input, rules: Rules, folder_path: Path, settings: Settings) -> Checkpoint {
  claim never uses Checkpoint.save except [begin, Job.save_checkpoint]
  claim never uses io.File.write_at except [Output.add]
  claim never uses io.File.resize except [Output.trim]
  claim never uses io.Folder.save except [Checkpoint.save]
  claim never uses files except [
    files.read,
    io.Folder.open_or_create,
    io.Folder.lock,
    io.Folder.open_to_write,
    io.Folder.save,
    io.Folder.sync,
    io.File.write_at,
    io.File.resize,
    io.File.sync,
  ]

  claim before checkpoint.load(_) { io.Folder.lock(shared: false) returned _ }

  // Nothing is written if the folder has a checkpoint for other rules or another input.
  claim before Output.open(_, _, _) { found_no_other_job(rules, old input) }
  claim before Checkpoint.save(_, _) { found_no_other_job(rules, old input) }

  // Nor is such a job reported as finished or paused.
  claim if succeeds { found_no_other_job(rules, old input) }

  // Nothing is written if the job has finished, or is at a pause that hasn't been named.
  claim before io.File.write_at(_, _, _) { found_work_to_do(settings.continue_after) }
  claim before io.File.resize(_, _) { found_work_to_do(settings.continue_after) }
  claim before Checkpoint.save(_, _) { found_work_to_do(settings.continue_after) }

  // A kill can make any checkpoint the last, so each says that the job has finished or paused only
  // if it has.
  claim before Checkpoint.save(saved, _) {
    match saved.state {
      :finished => saved.progress.offset == (old input).stamp.size
      :paused => 0 < settings.pause_after <= saved.progress.bad_run
      :unfinished => true
    }
  }

  // The limit and the interval that `convert` keeps to are the ones that were asked for.
  claim before Job.convert(job, checkpoint_every) {
    job.converter.pause_after == settings.pause_after
      and checkpoint_every == settings.checkpoint_every
  }

  // A job goes on from just what its checkpoint counts.
  claim before Job.convert(job, _) {
    every checkpoint.load(_) returned loaded {
      if loaded is some(saved) { job.has_resumed_from(saved) }
    }
  }

  // A new job has the rules that were given, and a limit of 1000 lines if they set none.
  claim before Job.convert(job, _) {
    if checkpoint.load returned none {
      job.converter.rules == Rules { ..rules, max_lines: rules.max_lines else 1000 }
    }
  }

  // A new job's source_field holds the input's name.
  claim before Job.convert(job, _) {
    if checkpoint.load returned none and rules.source_field is not none {
      job.converter.source_name == (old input).name
    }
  }

  // No run gives a job another name, whatever its input is called now.
  claim before Checkpoint.save(next, _) {
    every checkpoint.load(_) returned loaded {
      if loaded is some(saved) { next.source_name == saved.source_name }
    }
  }

  // Each of a job's checkpoints has the ends of the input that it began with, unless it's from an
  // earlier release.
  claim before Checkpoint.save(next, _) {
    every checkpoint.load(_) returned loaded {
      match loaded {
        some(saved) => next.ends_digest == saved.ends_digest
        none => next.ends_digest == (old input).ends_digest
      }
    }
  }

  // Rows are converted as they were by an earlier release only if that began the job.
  claim before Job.convert(job, _) {
    job.converter.is_earlier_job
      == any checkpoint.load(_) returned some(saved) { saved.ends_digest is none }
  }

  // The end of a pause is saved before any more is converted.
  claim before Job.convert(_, _) {
    if found_pause() {
      last Checkpoint.save(saved) returned _
        and saved.state is :unfinished
        and saved.progress.bad_run == 0
    }
  }

  folder = io.Folder.open_or_create(folder_path)
  _lock = folder.lock(wait: 0s) catch io.Error { reason: :busy, .. } { fail Busy {} }
  saved = checkpoint.load(folder) else begin(folder, input, rules)
  if saved.find_change(rules, input.stamp, input.ends_digest) is some(change) { fail change }

  // The last run may have died before its checkpoint's name was durable.
  folder.sync()

  // Both outputs are checked before either is trimmed.
  records = Output.open(folder, records_name, saved.records)
  rejects = Output.open(folder, rejects_name, saved.rejects)
  if saved.state is :finished {
    records.check_nothing_follows()
    rejects.check_nothing_follows()
  }

  if not saved.may_go_on(settings.continue_after) { return saved }

  var job = Job {
    folder,
    folder_path,
    input,
    ends_digest: saved.ends_digest,
    converter: Converter(
      saved.rules,
      saved.source_name,
      saved.is_earlier_job(),
      settings.pause_after,
    ),
    records,
    rejects,
    progress: saved.progress,
    start: proof_only(saved.progress),
  }

  job.trim_outputs()
  if saved.state is :paused { job.end_pause() }
  job.convert(settings.checkpoint_every)
}

// Saves a new job's first checkpoint, before there are any outputs.
fn begin(folder: io.Folder, input: Input, rules: Rules) -> Checkpoint {
  for name in [records_name, rejects_name] {
    if folder.exists(name) { fail OutputWithoutCheckpoint { name } }
  }

  first = Checkpoint {
    state: :unfinished,
    progress: header.skip(input, rules),
    records: output.empty,
    rejects: output.empty,
    input: input.stamp,
    ends_digest: input.ends_digest,
    rules: rules.for_new_job(),
    source_name: if rules.source_field is none { none } else { input.name },
  }

  first.save(folder)
  first
}

fn Job.trim_outputs(edit self) {
  @records.trim()
  @rejects.trim()
  if @rejects.size == 0 { @rejects.add(rejects.header) }
}

// This is saved at once, so that the pause doesn't come back after a kill.
fn Job.end_pause(edit self) {
  proved require @is_in_step()

  @progress.bad_run = 0
  _ = @save_checkpoint(:unfinished)
}

// Whether a kill at `offset` would lose less than `limit` bytes of work, in a run that began at
// `start`.
spec fn loses_less_than(limit: Int, start: Int, offset: Int) -> Bool {
  (Checkpoint.save never called and offset - start < limit)
    or (last Checkpoint.save(saved) returned _ and offset - saved.progress.offset < limit)
}

// Converts rows until the job pauses or finishes.
fn Job.convert(edit self, checkpoint_every: Size) -> Checkpoint {
  proved require @entries.size == 0 and @is_in_step()

  // The rows that each checkpoint counts are the input's.
  claim before Job.save_checkpoint(job, _) {
    every contents: List<u8> { job.has_rows_of(contents) }
  }

  // No block is begun once an interval has gone by without a checkpoint.
  claim before Job.convert_block(job, _) {
    loses_less_than(max(checkpoint_every, 1), old @progress.offset, job.progress.offset)
  }

  // No row is converted after a run of bad ones, and the job pauses then and only then.
  claim before Progress.pass(before, _, _) { not before.must_pause(old @converter.pause_after) }
  claim if succeeds {
    (last Checkpoint.save(saved) returned _ and saved == result)
      and result.progress == @progress
      and if 0 < @converter.pause_after <= @progress.bad_run {
        result.state is :paused
      } else {
        result.state is :finished and @progress.offset == @input.stamp.size
      }
  }

  var batch = Batch {}, saved_offset = @progress.offset
  loop {
    invariant batch.is_empty() and @is_in_step()
    invariant every contents: List<u8> { @has_rows_of(contents) }
    invariant loses_less_than(1, old @progress.offset, saved_offset)  // It's the last saved.

    if @progress.must_pause(@converter.pause_after) { return @save_checkpoint(:paused) }
    if @progress.offset == @input.stamp.size { return @save_checkpoint(:finished) }
    if @progress.offset - saved_offset >= checkpoint_every {
      saved_offset = @save_checkpoint(:unfinished).progress.offset
    }

    @convert_block(edit batch)
  }
}

fn Job.save_checkpoint(self, state: State) -> Checkpoint {
  proved require @is_in_step()

  // A checkpoint counts all of each output, once that's been synced and the input is seen
  // unchanged.
  claim before Checkpoint.save(saved, _) {
    saved.state == state
      and saved.progress == @progress
      and saved.input == @input.stamp
      and saved.ends_digest == @ends_digest
      and saved.rules == @converter.rules
      and saved.source_name == @converter.source_name
      and saved.records.size == @records.size
      and saved.rejects.size == @rejects.size
      and (any io.File.sync(file) returned _ { file.name == @records.file.name })
      and (any io.File.sync(file) returned _ { file.name == @rejects.file.name })
      and Input.check_unchanged returned _
      and (@ends_digest is none or Input.check_same_ends returned _)
  }

  @input.check_unchanged()
  if @ends_digest is not none { @input.check_same_ends() }
  @check_not_moved()
  next = Checkpoint {
    state,
    progress: @progress,
    records: @records.sync(@folder),
    rejects: @rejects.sync(@folder),
    input: @input.stamp,
    ends_digest: @ends_digest,
    rules: @converter.rules,
    source_name: @converter.source_name,
  }

  next.save(@folder)
  next
}

// The open folder follows a rename, but whoever started the run will look for the outputs by its
// path.
fn Job.check_not_moved(self) {
  is_there = io.stat(@folder_path) is some(named)
    and @folder.stat() is some(opened)
    and named.is_same_file(opened)
  if not is_there { fail io.error(@folder_path, :changed) }
}

// Converts at least one row. The row that the block cuts off is read again with the next block, so
// that nothing but the progress is carried from one call to the next.
fn Job.convert_block(edit self, edit batch: Batch) {
  proved require batch.is_empty() and @is_in_step() and @progress.offset < @input.stamp.size
  claim if succeeds { batch.is_empty() and @is_in_step() }
  claim if succeeds { old @progress.offset < @progress.offset }
  claim every contents: List<u8> {
    if succeeds and (old self).has_rows_of(contents) { @has_rows_of(contents) }
  }

  start = @progress.offset
  block = @input.read_block(start, @input.stamp.size)
  @converter.add_rows(block, edit @progress, edit batch)
  if @progress.offset == start {
    @convert_long_row(edit batch)
  } else {
    proof ledger.entries_join(
      @entries,
      batch.entries,
      position_of(@start),
      position_of(old @progress),
      position_of(@progress),
    )
    @write(edit batch)
  }
}

// Converts a row that is longer than a block, or is the last and has no line ending.
fn Job.convert_long_row(edit self, edit batch: Batch) {
  proved require batch.is_empty() and @is_in_step() and @progress.offset < @input.stamp.size
  claim if succeeds { batch.is_empty() and @is_in_step() }
  claim if succeeds { old @progress.offset < @progress.offset }
  claim every contents: List<u8> {
    if succeeds and (old self).has_rows_of(contents) { @has_rows_of(contents) }
  }

  start = @progress.offset
  delimiter = @converter.rules.delimiter_byte()
  var row = @input.scan_row(start, delimiter)
  row.apply_limit(@converter.rules.max_lines)
  if row.flaw is some(flaw) {
    @copy_reject(row, flaw.message, edit batch)
  } else {
    text = @input.read_row(start, row, delimiter)
    @converter.add_row(row, text, edit @progress, edit batch)
    @write(edit batch)
  }
}

// One stray quote can make a row of the whole input, so this is copied without being held.
fn Job.copy_reject(edit self, row: Scan, reason: Str, edit batch: Batch) {
  proved require batch.is_empty()
  claim if succeeds {
    batch.is_empty()
      and @entries.last() is some(entry)
      and @entries == old @entries + [entry]
      and entry.at == position_of(old @progress)
      and entry.end() == position_of(@progress)
      and entry.row == row.with_text(entry.row.text)
      and entry.row.text.size == max(row.text_size(), 0)
      and entry.fate == Fate.reject(reason.bytes)
      and @records.added == old @records.added
      and @rejects.added == old @rejects.added + entry.reject()
      and @rejects.kept() == (old @rejects).kept()
      and @records.kept() == (old @records).kept()
  }

  claim every contents: List<u8> {
    if succeeds and @input.holds(contents) and old @progress.offset <= contents.size {
      @entries.last() is some(entry) and appears_at(contents, entry.row.text, old @progress.offset)
    }
  }

  rejects.start(edit batch.rejects, @progress, reason)
  spec opening = batch.rejects
  spec var text: [u8] = []
  end = @progress.offset + row.text_size()
  var at = @progress.offset
  while at < end {
    invariant batch.records.size == 0 and batch.entries.size == 0 and @entries == old @entries
    invariant @records.added == old @records.added and @records.kept() == (old @records).kept()
    invariant @rejects.kept() == (old @rejects).kept()
    invariant @rejects.added + batch.rejects == old @rejects.added + opening + rejects.escaped(text)
    invariant at == @progress.offset + text.size and (text.size == 0 or at <= end)
    invariant every contents: List<u8> {
      if @input.holds(contents) and @progress.offset <= contents.size {
        appears_at(contents, text, @progress.offset)
      }
    }

    block = @input.read_block(at, end)
    rejects.add_text(edit batch.rejects, block)
    @write(edit batch)
    spec text += block
    at += block.size
  }

  rejects.finish(edit batch.rejects)
  spec entry = Entry {
    at: position_of(@progress),
    row: row.with_text(text),
    fate: :reject(reason.bytes),
  }

  batch.entries = proof_only([entry])
  @progress.pass(row, :reject)
  @write(edit batch)
}

fn Job.write(edit self, edit batch: Batch) {
  @records.add(batch.records)
  @rejects.add(batch.rejects)
  batch.records.clear()
  batch.rejects.clear()
  @entries = proof_only(@entries + batch.entries)
  batch.entries = proof_only([])
}
