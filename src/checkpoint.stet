// What a job saves, so that a later run can take it up.
import crc
import io
import json { Json }
import ./input { Stamp }
import ./output { Mark }
import ./progress { Progress }
import ./rules_file { WrittenRules }
import ./terms { Change, Terms }

pub const file_name = "checkpoint.json"

pub type State = unfinished | paused | finished

pub data Checkpoint { state: State, progress: Progress, records: Mark, rejects: Mark, terms: Terms }
  where progress.offset <= terms.input.size

// A checkpoint as its file has it. The fields with defaults are missing from earlier releases'
// files, and must stay missing when those jobs are saved again.
data CheckpointFile {
  state: State,
  progress: Progress,
  records: Mark,
  rejects: Mark,
  input: Stamp,
  ends_digest: Text? = none,
  rules: WrittenRules,
  source_name: Text? = none,
  checksum: u32? = none,  // of the other fields. This one is added to a file that had none
}
  where progress.offset <= input.size, "its position is past the end of the input",
    (source_name is none) == (rules.source_field is none),
    "it has only one of source_field and source_name"

CheckpointFile is Json { is_saved = true }

pub data Unreadable { reason: Text }

// Leave to go on names the row that the job paused after. So a command that's restarted after a
// kill can't also wave through a later pause, which nobody has seen.
pub fn Checkpoint.may_go_on(self, continue_after: Size?) -> Bool {
  match @state {
    :unfinished => true
    :paused => continue_after is some(row) and row == @progress.rows()
    :finished => false
  }
}

pub fn load(folder: io.Folder) -> Checkpoint? {
  source = folder.read(file_name) catch io.Error { reason: :missing, .. } { return none }
  var file = json.decode_strict<CheckpointFile>(source) catch e {
    fail Unreadable { reason: "{e}" }
  }

  if file.checksum.take() is some(checksum) and checksum != checksum_of(file) {
    fail Unreadable { reason: "its checksum doesn't match" }
  }

  from_file(file)
}

// After a crash, the file has the old checkpoint or the new one.
pub fn Checkpoint.save(self, folder: io.Folder) {
  var file = @to_file()
  file.checksum = checksum_of(file)
  folder.save(file_name, "{json.pretty(json.encode(file))}\n")
}

// Covers the values and not their layout, so the file may be reformatted.
fn checksum_of(file: CheckpointFile) -> u32 {
  proved require file.checksum is none

  crc.crc32c(0, json.encode(file))
}

// Whether the file has this checkpoint's values. The rest of the rules are only tested.
spec fn CheckpointFile.has(self, saved: Checkpoint) -> Bool {
  @state == saved.state
    and @progress == saved.progress
    and @records == saved.records
    and @rejects == saved.rejects
    and @input == saved.terms.input
    and @ends_digest == saved.terms.ends_digest
    and @source_name == saved.terms.source_name
    and (@rules.max_lines is none) == saved.terms.is_before_max_lines
    and (@rules.max_lines else 0) == saved.terms.max_lines
}

fn Checkpoint.to_file(self) -> CheckpointFile {
  claim result.has(self)

  max_lines = if @terms.predates(:line_limit) { none } else { some(@terms.max_lines) }
  CheckpointFile {
    state: @state,
    progress: @progress,
    records: @records,
    rejects: @rejects,
    input: @terms.input,
    ends_digest: @terms.ends_digest,
    rules: WrittenRules.of(@terms.rules, max_lines),
    source_name: @terms.source_name,
  }
}

fn from_file(take file: CheckpointFile) -> Checkpoint {
  claim if succeeds { (old file).has(result) }
  claim if succeeds {
    (old file).rules == WrittenRules.of(result.terms.rules, (old file).rules.max_lines)
  }

  // Rules that no release would have written were edited by hand, and aren't those that began the
  // job. So they're refused, and not put into the usual form.
  given = file.rules.resolve() catch _ { fail Change.rules }
  if WrittenRules.of(given.rules, given.max_lines) != file.rules { fail Change.rules }

  Checkpoint {
    state: file.state,
    progress: file.progress,
    records: file.records,
    rejects: file.rejects,
    terms: Terms {
      rules: given.rules,
      max_lines: given.max_lines else terms.no_limit,
      input: file.input,
      ends_digest: file.ends_digest,
      source_name: file.source_name,
      is_before_max_lines: given.max_lines is none,
    },
  }
}
