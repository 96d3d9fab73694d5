// Reads the command line, and turns each way that a run can end into a message and an exit code.
import cli
import io
import json
import system
import ./input { BadHeader, Input }
import ./job
import ./progress { Progress }
import ./rules

// Converts delimited text to typed records.
data Options {
  input: cli.File,
  rules: cli.File,  // the column rules, as JSON
  job: cli.File,    // the folder for the records and the rejects
}

Options is cli.Cli {
  input as "INPUT", rules as "--rules FILE", job as "--job FOLDER"
}

table Exit  | code: u8 {
  finished  | 0
  failed    | 1
  bad_usage | 2
}

// Small enough for a block and its output to stay in the processor's cache.
const block_size = 256 << 10

fn report(exit: Exit, message: Str) -> u8 {
  io.report(exit.code, "convert-rows: {system.unquoted_line(message)}")
}

fn counts(progress: Progress) -> Text {
  rows = progress.rows().with_noun("row", "rows")
  records = progress.records.with_noun("record", "records")
  "{rows}, {records}, {progress.rejects.with_noun("reject", "rejects")}"
}

fn run(options: Options) -> u8 {
  column_rules = rules.parse(io.read(options.rules.path()))
  progress = job.run(Input.open(options.input.path(), block_size), column_rules, options.job.path())
  report(:finished, "finished: {counts(progress)}")
}

fn main() -> u8 {
  options = cli.read<Options>("convert-rows") catch e { return cli.report(e) }
  run(options) catch failure {
    match failure {
      io.Error(e) => report(:failed, "{e}")
      json.Error(e) => report(:bad_usage, "the rules are invalid: {e}")
      BadHeader(e) => report(:bad_usage, "the input's header {e.reason}")
    }
  }
}
