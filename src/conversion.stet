// One run's work on a job: it converts the input's blocks and long rows into the outputs, and saves
// checkpoints as it goes.
import io
import ./checkpoint { Checkpoint, State }
import ./converter { Batch, Converter }
import ./input { Input }
import ./ledger { Entry, Fate, are_from, is_chain, position_of, records_of, rejects_of }
import ./output { Output }
import ./progress { Progress }
import ./rejects
import ./rows { Scan }

pub type Conversion {
  folder: io.Folder,
  folder_path: Path,
  input: Input,
  pub readonly converter: Converter,
  pub readonly records: Output,
  pub readonly rejects: Output,
  pub readonly progress: Progress,
  pub readonly start: ProofOnly<Progress>,           // where this run began
  entries: ProofOnly<List<Entry>> = proof_only([]),  // the rows that it has written
}

// Whether this run has written one entry for each row that it has passed, and nothing else but a
// new job's header.
pub spec fn Conversion.is_in_step(self) -> Bool {
  first_line: [u8] = if @rejects.kept() == 0 { rejects.header.bytes } else { [] }
  is_chain(@entries, position_of(@start), position_of(@progress))
    and @progress.offset <= @input.stamp.size
    and @records.added == records_of(@entries)
    and @rejects.added == first_line + rejects_of(@entries)
}

// Whether those rows are the input's, if the input is `contents`.
spec fn Conversion.has_rows_of(self, contents: [u8]) -> Bool {
  not @input.holds(contents) or are_from(@entries, contents, @converter.terms)
}

// Takes up the job from its checkpoint. Call `trim_outputs` before converting.
pub fn Conversion.new(
  take folder: io.Folder,
  folder_path: Path,
  take input: Input,
  take records: Output,
  take rejects: Output,
  saved: Checkpoint,
  pause_after: Size,
) -> Conversion {
  Conversion {
    folder,
    folder_path,
    input,
    converter: Converter(saved.terms, pause_after),
    records,
    rejects,
    progress: saved.progress,
    start: proof_only(saved.progress),
  }
}

pub fn Conversion.trim_outputs(edit self) {
  @records.trim()
  @rejects.trim()
  if @rejects.size == 0 { @rejects.add(rejects.header) }
}

// This is saved at once, so that the pause doesn't come back after a kill.
pub fn Conversion.end_pause(edit self) {
  proved require @is_in_step()

  @progress.bad_run = 0
  _ = @save_checkpoint(:unfinished)
}

// Whether a kill at `offset` would lose less than `limit` bytes of work, in a run that began at
// `start`.
spec fn loses_less_than(limit: Int, start: Int, offset: Int) -> Bool {
  (Checkpoint.save never called and offset - start < limit)
    or (last Checkpoint.save(saved) returned _ and offset - saved.progress.offset < limit)
}

// Converts rows until the job pauses or finishes.
pub fn Conversion.convert(edit self, checkpoint_every: Size) -> Checkpoint {
  proved require @entries.size == 0 and @is_in_step()

  // The rows that each checkpoint counts are the input's.
  claim before Conversion.save_checkpoint(job, _) {
    every contents: List<u8> { job.has_rows_of(contents) }
  }

  // No block is begun once an interval has gone by without a checkpoint.
  claim before Conversion.convert_block(job, _) {
    loses_less_than(max(checkpoint_every, 1), old @progress.offset, job.progress.offset)
  }

  // No row is converted after a run of bad ones, and the job pauses then and only then.
  claim before Progress.pass(before, _, _) { not before.must_pause(old @converter.pause_after) }
  claim if succeeds {
    (last Checkpoint.save(saved) returned _ and saved == result)
      and result.progress == @progress
      and if 0 < @converter.pause_after <= @progress.bad_run {
        result.state is :paused
      } else {
        result.state is :finished and @progress.offset == @input.stamp.size
      }
  }

  var batch = Batch {}, saved_offset = @progress.offset
  loop {
    invariant batch.is_empty() and @is_in_step()
    invariant every contents: List<u8> { @has_rows_of(contents) }
    invariant loses_less_than(1, old @progress.offset, saved_offset)  // It's the last saved.

    if @progress.must_pause(@converter.pause_after) { return @save_checkpoint(:paused) }
    if @progress.offset == @input.stamp.size { return @save_checkpoint(:finished) }
    if @progress.offset - saved_offset >= checkpoint_every {
      saved_offset = @save_checkpoint(:unfinished).progress.offset
    }

    @convert_block(edit batch)
  }
}

fn Conversion.save_checkpoint(self, state: State) -> Checkpoint {
  proved require @is_in_step()

  // A checkpoint counts all of each output, once that's been synced and the input is seen
  // unchanged.
  claim before Checkpoint.save(saved, _) {
    saved.state == state
      and saved.progress == @progress
      and saved.terms == @converter.terms
      and saved.records.size == @records.size
      and saved.rejects.size == @rejects.size
      and (any io.File.sync(file) returned _ { file.name == @records.file.name })
      and (any io.File.sync(file) returned _ { file.name == @rejects.file.name })
      and Input.check_unchanged returned _
      and (saved.terms.ends_digest is none or Input.check_same_ends returned _)
  }

  @input.check_unchanged()
  if not @converter.terms.predates(:ends_check) { @input.check_same_ends() }
  @check_not_moved()
  next = Checkpoint {
    state,
    progress: @progress,
    records: @records.sync(@folder),
    rejects: @rejects.sync(@folder),
    terms: @converter.terms,
  }

  next.save(@folder)
  next
}

// The open folder follows a rename, but whoever started the run will look for the outputs by its
// path.
fn Conversion.check_not_moved(self) {
  is_there = io.stat(@folder_path) is some(named)
    and @folder.stat() is some(opened)
    and named.is_same_file(opened)
  if not is_there { fail io.error(@folder_path, :changed) }
}

// Converts at least one row. The row that the block cuts off is read again with the next block, so
// that nothing but the progress is carried from one call to the next.
fn Conversion.convert_block(edit self, edit batch: Batch) {
  proved require batch.is_empty() and @is_in_step() and @progress.offset < @input.stamp.size
  claim if succeeds { batch.is_empty() and @is_in_step() }
  claim if succeeds { old @progress.offset < @progress.offset }
  claim every contents: List<u8> {
    if succeeds and (old self).has_rows_of(contents) { @has_rows_of(contents) }
  }

  start = @progress.offset
  block = @input.read_block(start, @input.stamp.size)
  @converter.add_rows(block, edit @progress, edit batch)
  if @progress.offset == start {
    @convert_long_row(edit batch)
  } else {
    proof ledger.entries_join(
      @entries,
      batch.entries,
      position_of(@start),
      position_of(old @progress),
      position_of(@progress),
    )
    @write(edit batch)
  }
}

// Converts a row that is longer than a block, or is the last and has no line ending.
fn Conversion.convert_long_row(edit self, edit batch: Batch) {
  proved require batch.is_empty() and @is_in_step() and @progress.offset < @input.stamp.size
  claim if succeeds { batch.is_empty() and @is_in_step() }
  claim if succeeds { old @progress.offset < @progress.offset }
  claim every contents: List<u8> {
    if succeeds and (old self).has_rows_of(contents) { @has_rows_of(contents) }
  }

  start = @progress.offset
  delimiter = @converter.terms.rules.delimiter
  var row = @input.scan_row(start, delimiter)
  row.apply_limit(@converter.terms.max_lines)
  if row.flaw is some(flaw) {
    @copy_reject(row, flaw.message, edit batch)
  } else {
    text = @input.read_row(start, row, delimiter)
    @converter.add_row(row, text, edit @progress, edit batch)
    @write(edit batch)
  }
}

// One stray quote can make a row of the whole input, so this is copied without being held.
fn Conversion.copy_reject(edit self, row: Scan, reason: Str, edit batch: Batch) {
  proved require batch.is_empty()
  claim if succeeds {
    batch.is_empty()
      and @entries.last() is some(entry)
      and @entries == old @entries + [entry]
      and entry.at == position_of(old @progress)
      and entry.end() == position_of(@progress)
      and entry.row == row.with_text(entry.row.text)
      and entry.row.text.size == max(row.text_size(), 0)
      and entry.fate == Fate.reject(reason.bytes)
      and @records.added == old @records.added
      and @rejects.added == old @rejects.added + entry.reject()
      and @rejects.kept() == (old @rejects).kept()
      and @records.kept() == (old @records).kept()
  }

  claim every contents: List<u8> {
    if succeeds and @input.holds(contents) and old @progress.offset <= contents.size {
      @entries.last() is some(entry) and appears_at(contents, entry.row.text, old @progress.offset)
    }
  }

  rejects.start(edit batch.rejects, @progress, reason)
  spec opening = batch.rejects
  spec var text: [u8] = []
  end = @progress.offset + row.text_size()
  var at = @progress.offset
  while at < end {
    invariant batch.records.size == 0 and batch.entries.size == 0 and @entries == old @entries
    invariant @records.added == old @records.added and @records.kept() == (old @records).kept()
    invariant @rejects.kept() == (old @rejects).kept()
    invariant @rejects.added + batch.rejects == old @rejects.added + opening + rejects.escaped(text)
    invariant at == @progress.offset + text.size and (text.size == 0 or at <= end)
    invariant every contents: List<u8> {
      if @input.holds(contents) and @progress.offset <= contents.size {
        appears_at(contents, text, @progress.offset)
      }
    }

    block = @input.read_block(at, end)
    rejects.add_text(edit batch.rejects, block)
    @write(edit batch)
    spec text += block
    at += block.size
  }

  rejects.finish(edit batch.rejects)
  spec entry = Entry {
    at: position_of(@progress),
    row: row.with_text(text),
    fate: :reject(reason.bytes),
  }

  batch.entries = proof_only([entry])
  @progress.pass(row, :reject)
  @write(edit batch)
}

fn Conversion.write(edit self, edit batch: Batch) {
  @records.add(batch.records)
  @rejects.add(batch.rejects)
  batch.records.clear()
  batch.rejects.clear()
  @entries = proof_only(@entries + batch.entries)
  batch.entries = proof_only([])
}
