// Reads the command line, and turns each way that a run can end into a message and an exit code.
import cli
import file_details
import io
import json
import settings
import system
import ./checkpoint { Checkpoint, Unreadable }
import ./conversion { Conversion }
import ./header { BadHeader }
import ./input { Input, WrongSize }
import ./job { Busy, OutputWithoutCheckpoint }
import ./output { Altered, Output }
import ./progress { Progress }
import ./rules_file { BadColumn }
import ./terms { Change }

// These are the only ways in which the program changes a file, so that the claims on `job.run` and
// on what it calls cover every change.
claim never uses Checkpoint.save except [job.begin, Conversion.save_checkpoint]
claim never uses io.File.write_at except [Output.add]
claim never uses io.File.resize except [Output.trim]
claim never uses io.Folder.save except [Checkpoint.save]

claim never uses files except [
  files.read,
  io.Folder.open_or_create,
  io.Folder.lock,
  io.Folder.open_to_write,
  io.Folder.save,
  io.Folder.sync,
  io.File.write_at,
  io.File.resize,
  io.File.sync,
]

// Converts delimited text to typed records. After an interruption, the same command resumes.
data Options {
  input: cli.File,
  rules: cli.File,                     // the column rules, as JSON
  job: cli.File,                       // the folder for the records, the rejects and the checkpoint
  checkpoint_every: SizeText = "64M",  // how much input to convert between checkpoints
  pause_after: Size = 100,             // pause at this many bad rows in a run, or never if it's 0
  continue_after: Size?,               // go on from the pause after this row
}

Options is cli.Cli {
  input as "INPUT",
  rules as "--rules FILE",
  job as "--job FOLDER",
  checkpoint_every as "--checkpoint-every SIZE",
  pause_after as "--pause-after N",
  continue_after as "--continue-after ROW"
}

type SizeText = Text
  where parse_size(it) is not none, "has to be a size above 0, such as 4096 or 64M"

fn parse_size(text: Str) -> Size? {
  size = try Size.of(try settings.SizeBase.binary.parse_size(text))
  if size > 0 { size } else { none }
}

table Exit  | code: u8 {
  finished  | 0
  failed    | 1
  bad_usage | 2
  paused    | 3
  refused   | 4
  busy      | 5
}

// Small enough for a block and its output to stay in the processor's cache.
const max_block_size = 256 << 10

fn report(exit: Exit, message: Str) -> u8 {
  io.report(exit.code, "convert-rows: {system.unquoted_line(message)}")
}

fn refuse(reason: Str) -> u8 {
  report(:refused, "can't resume: {reason}. To start over, use a new job folder")
}

fn counts(progress: Progress) -> Text {
  rows = progress.rows().with_noun("row", "rows")
  records = progress.records.with_noun("record", "records")
  "{rows}, {records}, {progress.rejects.with_noun("reject", "rejects")}"
}

fn report_finish(progress: Progress, ends_mid_line: Bool) -> u8 {
  if ends_mid_line {
    Log.line(
      "convert-rows: warning: the input has no final line ending, so it may have been cut short"
    )
  }

  report(:finished, "finished: {counts(progress)}")
}

fn report_pause(progress: Progress) -> u8 {
  advice = "See the end of {job.rejects_name}. To go on, add --continue-after {progress.rows()}"
  report(:paused, "paused by a run of bad rows: {counts(progress)}. {advice}")
}

// Returns the name of an output that is also the input or the rules, which a restart would trim.
fn find_clash(options: Options) -> Text? {
  for name in [job.records_name, job.rejects_name] {
    // An output that's a symbolic link is refused when it's opened.
    written = file_details.metadata("{options.job.path()}/{name}", follow: false) else continue
    for given in [options.input, options.rules] {
      if file_details.metadata(given.path(), follow: true) is some(file)
          and file.is_same_file(written) {
        return name
      }
    }
  }

  none
}

fn run(options: Options) -> u8 {
  if find_clash(options) is some(name) {
    return report(:bad_usage, "the input and the rules can't be the job's own {name}")
  }

  given_rules = rules_file.parse(io.read(options.rules.path()))
  checkpoint_every = parse_size(options.checkpoint_every) else panic("its type has checked it")
  input = Input.open(options.input.path(), min(checkpoint_every, max_block_size))
  job_settings = job.Settings {
    checkpoint_every,
    pause_after: options.pause_after,
    continue_after: options.continue_after,
  }

  ends_mid_line = input.ends_mid_line()
  last = job.run(input, given_rules, options.job.path(), job_settings)
  match last.state {
    :finished => report_finish(last.progress, ends_mid_line)
    :paused => report_pause(last.progress)
    :unfinished => panic("a job returns only when it has paused or finished")
  }
}

fn main() -> u8 {
  options = cli.read<Options>("convert-rows") catch e { return cli.report(e) }
  run(options) catch failure {
    match failure {
      io.Error(e) => report(:failed, "{e}")
      WrongSize(_) => report(:failed, "the input has more bytes than its size says")
      json.Error(e) => report(:bad_usage, "the rules are invalid: {e}")
      BadColumn(e) => {
        report(:bad_usage, "the rules are invalid: column \"{e.name}\" {e.mistake.message}")
      }
      BadHeader(e) => report(:bad_usage, "the input's header {e.reason}")
      Change(change) => refuse(change.message)
      Unreadable(e) => refuse("{checkpoint.file_name} is damaged: {e.reason}")
      Altered(e) => refuse("{e.name} is missing or was altered")
      OutputWithoutCheckpoint(e) => refuse("{e.name} is there, but {checkpoint.file_name} isn't")
      Busy(_) => report(:busy, "another run is working on this job")
    }
  }
}
