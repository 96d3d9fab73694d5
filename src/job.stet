// Starts a job or resumes it. Its files are all in one folder.
//
// The checkpoint is the only record of what has been done. The outputs are synced before it's
// saved, so they always have at least what it counts, and whatever else they have is dropped.
import io
import ./checkpoint { Checkpoint }
import ./conversion { Conversion }
import ./header
import ./input { Input }
import ./output { Output }
import ./rules_file { GivenRules }
import ./terms { Terms }

pub const records_name = "records.jsonl"
pub const rejects_name = "rejects.csv"

// What may differ from one run of a job to the next, since it doesn't affect the output.
pub data Settings {
  checkpoint_every: Size,  // bytes of input
  pause_after: Size,       // bad rows in a run
  continue_after: Size?,   // the row of a pause that has been inspected
}

pub data Busy {}
pub data OutputWithoutCheckpoint { name: Text }

// Whether the checkpoint has been looked for, and either is missing or has these rules and input.
spec fn found_no_other_job(given: GivenRules, input: Input) -> Bool {
  checkpoint.load returned _
    and (every checkpoint.load(_) returned loaded {
      if loaded is some(saved) { saved.terms.are_for(given, input.stamp, input.ends_digest) }
    })
}

// Whether these are the terms in the checkpoint that was found. If there was none, they have to be
// those of a new job with these rules and this input.
spec fn are_the_jobs(terms: Terms, given: GivenRules, input: Input) -> Bool {
  every checkpoint.load(_) returned loaded {
    match loaded {
      some(saved) => terms == saved.terms
      none => {
        terms.rules == given.rules
          and terms.max_lines == (given.max_lines else 1000)
          and not terms.is_before_max_lines
          and terms.input == input.stamp
          and terms.ends_digest == input.ends_digest
          and (given.rules.source_field is none or terms.source_name == input.name)
      }
    }
  }
}

// Whether the job began at the checkpoint's position and in its run of bad rows, with both outputs
// cut to its lengths.
spec fn has_resumed_from(job: Conversion, saved: Checkpoint) -> Bool {
  job.start == saved.progress
    and (saved.state is :paused or job.progress.bad_run == saved.progress.bad_run)
    and job.records.kept() == saved.records.size
    and job.rejects.kept() == saved.rejects.size
    and (any io.File.resize(file, size) returned _ {
      file.name == job.records.file.name and size == saved.records.size
    })
    and (any io.File.resize(file, size) returned _ {
      file.name == job.rejects.file.name and size == saved.rejects.size
    })
}

// Whether the job was found paused.
spec fn found_pause() -> Bool {
  any checkpoint.load(_) returned some(saved) { saved.state is :paused }
}

// Whether the job was found neither finished nor at a pause other than the one that's named.
spec fn found_work_to_do(continue_after: Size?) -> Bool {
  every checkpoint.load(_) returned loaded {
    if loaded is some(saved) {
      saved.state is :unfinished
        or (saved.state is :paused and continue_after is some(row) and row == saved.progress.rows())
    }
  }
}

// Starts the job or resumes it, and returns its last checkpoint.
pub fn run(
  take input: Input,
  given: GivenRules,
  folder_path: Path,
  settings: Settings,
) -> Checkpoint {
  claim never uses Checkpoint.save except [begin, Conversion.save_checkpoint]
  claim never uses io.File.write_at except [Output.add]
  claim never uses io.File.resize except [Output.trim]
  claim never uses io.Folder.save except [Checkpoint.save]
  claim never uses files except [
    files.read,
    io.Folder.open_or_create,
    io.Folder.lock,
    io.Folder.open_to_write,
    io.Folder.save,
    io.Folder.sync,
    io.File.write_at,
    io.File.resize,
    io.File.sync,
  ]

  claim before checkpoint.load(_) { io.Folder.lock(shared: false) returned _ }

  // Nothing is written if the folder has a checkpoint for other rules or another input.
  claim before Output.open(_, _, _) { found_no_other_job(given, old input) }
  claim before Checkpoint.save(_, _) { found_no_other_job(given, old input) }

  // Nor is such a job reported as finished or paused.
  claim if succeeds { found_no_other_job(given, old input) }

  // Nothing is written if the job has finished, or is at a pause that hasn't been named.
  claim before io.File.write_at(_, _, _) { found_work_to_do(settings.continue_after) }
  claim before io.File.resize(_, _) { found_work_to_do(settings.continue_after) }
  claim before Checkpoint.save(_, _) { found_work_to_do(settings.continue_after) }

  // A kill can make any checkpoint the last, so each says that the job has finished or paused only
  // if it has.
  claim before Checkpoint.save(saved, _) {
    match saved.state {
      :finished => saved.progress.offset == (old input).stamp.size
      :paused => 0 < settings.pause_after <= saved.progress.bad_run
      :unfinished => true
    }
  }

  // The limit and the interval that `convert` keeps to are the ones that were asked for.
  claim before Conversion.convert(job, checkpoint_every) {
    job.converter.pause_after == settings.pause_after
      and checkpoint_every == settings.checkpoint_every
  }

  // A job goes on from just what its checkpoint counts.
  claim before Conversion.convert(job, _) {
    every checkpoint.load(_) returned loaded {
      if loaded is some(saved) { has_resumed_from(job, saved) }
    }
  }

  // A job is converted by the terms that it began with, and each of its checkpoints has them.
  claim before Conversion.convert(job, _) { are_the_jobs(job.converter.terms, given, old input) }
  claim before Checkpoint.save(next, _) { are_the_jobs(next.terms, given, old input) }

  // The end of a pause is saved before any more is converted.
  claim before Conversion.convert(_, _) {
    if found_pause() {
      last Checkpoint.save(saved) returned _
        and saved.state is :unfinished
        and saved.progress.bad_run == 0
    }
  }

  folder = io.Folder.open_or_create(folder_path)
  _lock = folder.lock(wait: 0s) catch io.Error { reason: :busy, .. } { fail Busy {} }
  saved = checkpoint.load(folder) else begin(folder, input, given)
  if saved.terms.find_change(given, input.stamp, input.ends_digest) is some(change) { fail change }

  // The last run may have died before its checkpoint's name was durable.
  folder.sync()

  // Both outputs are checked before either is trimmed.
  records = Output.open(folder, records_name, saved.records)
  rejects = Output.open(folder, rejects_name, saved.rejects)
  if saved.state is :finished {
    records.check_nothing_follows()
    rejects.check_nothing_follows()
  }

  if not saved.may_go_on(settings.continue_after) { return saved }

  var job = Conversion(folder, folder_path, input, records, rejects, saved, settings.pause_after)
  job.trim_outputs()
  if saved.state is :paused { job.end_pause() }
  job.convert(settings.checkpoint_every)
}

// Saves a new job's first checkpoint, before there are any outputs.
fn begin(folder: io.Folder, input: Input, given: GivenRules) -> Checkpoint {
  for name in [records_name, rejects_name] {
    if folder.exists(name) { fail OutputWithoutCheckpoint { name } }
  }

  first = Checkpoint {
    state: :unfinished,
    progress: header.skip(input, given.rules),
    records: output.empty,
    rejects: output.empty,
    terms: Terms(given, input),
  }

  first.save(folder)
  first
}
