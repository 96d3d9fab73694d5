// Starts a job or resumes it. Its files are all in one folder.
//
// The checkpoint is the only record of what has been done. The outputs are synced before it's
// saved, so they always have at least what it counts, and whatever else they have is dropped.
part promises

import io
import ./checkpoint { Checkpoint }
import ./conversion { Conversion }
import ./header
import ./input { Input }
import ./output { Output }
import ./rules_file { GivenRules }
import ./terms { Terms }

pub const records_name = "records.jsonl"
pub const rejects_name = "rejects.csv"

// What may differ from one run of a job to the next, since it doesn't affect the output.
pub data Settings {
  checkpoint_every: Size,  // bytes of input
  pause_after: Size,       // bad rows in a run
  continue_after: Size?,   // the row of a pause that has been inspected
}

pub data Busy {}
pub data OutputWithoutCheckpoint { name: Text }

// Starts the job or resumes it, and returns its last checkpoint. Each group of claims is one
// promise, whose words are defined in promises.stet.
pub fn run(
  take input: Input,
  given: GivenRules,
  folder_path: Path,
  settings: Settings,
) -> Checkpoint {
  // One run at a time: the job is locked before it's looked at.
  claim before checkpoint.load(_) { io.Folder.lock(shared: false) returned _ }

  // A refusal: a job with other rules or another input is neither changed nor reported on.
  claim before Output.open(_, _, _) { found_no_other_job(given, old input) }
  claim before Checkpoint.save(_, _) { found_no_other_job(given, old input) }
  claim if succeeds { found_no_other_job(given, old input) }

  // A job that has finished, or is at a pause that hasn't been named, is left as it is.
  claim before io.File.write_at(_, _, _) { found_work_to_do(settings.continue_after) }
  claim before io.File.resize(_, _) { found_work_to_do(settings.continue_after) }
  claim before Checkpoint.save(_, _) { found_work_to_do(settings.continue_after) }

  // A job's terms are for life: they're what it's converted by, and what each checkpoint has.
  claim before Conversion.convert(job, _) { are_the_jobs(job.converter.terms, given, old input) }
  claim before Checkpoint.save(next, _) { are_the_jobs(next.terms, given, old input) }

  // A restart goes on from just what its checkpoint counts, and first saves the end of any pause.
  claim before Conversion.convert(job, _) { resumes_in_place(job) and has_saved_end_of_pause() }

  // The job saves, pauses and finishes when it should. `convert` claims the rest of that.
  claim before Conversion.convert(job, interval) { keeps_to(settings, job, interval) }
  claim before Checkpoint.save(next, _) { has_true_state(next, settings, old input) }

  folder = io.Folder.open_or_create(folder_path)
  _lock = folder.lock(wait: 0s) catch io.Error { reason: :busy, .. } { fail Busy {} }
  saved = checkpoint.load(folder) else begin(folder, input, given)
  if saved.terms.find_change(given, input.stamp, input.ends_digest) is some(change) { fail change }

  // The last run may have died before its checkpoint's name was durable.
  folder.sync()

  // Both outputs are checked before either is trimmed.
  records = Output.open(folder, records_name, saved.records)
  rejects = Output.open(folder, rejects_name, saved.rejects)
  if saved.state is :finished {
    records.check_nothing_follows()
    rejects.check_nothing_follows()
  }

  if not saved.may_go_on(settings.continue_after) { return saved }

  var job = Conversion(folder, folder_path, input, records, rejects, saved, settings.pause_after)
  job.trim_outputs()
  if saved.state is :paused { job.end_pause() }
  job.convert(settings.checkpoint_every)
}

// Saves a new job's first checkpoint, before there are any outputs.
fn begin(folder: io.Folder, input: Input, given: GivenRules) -> Checkpoint {
  for name in [records_name, rejects_name] {
    if folder.exists(name) { fail OutputWithoutCheckpoint { name } }
  }

  first = Checkpoint {
    state: :unfinished,
    progress: header.skip(input, given.rules),
    records: output.empty,
    rejects: output.empty,
    terms: Terms(given, input),
  }

  first.save(folder)
  first
}
