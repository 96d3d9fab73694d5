// What a job saves, so that a later run can take it up.
import crc
import io
import json { Json }
import ./input { Stamp }
import ./output { Mark }
import ./progress { Progress }
import ./rules { Rules }

pub const file_name = "checkpoint.json"

pub type State = unfinished | paused | finished

pub data Checkpoint {
  state: State,
  progress: Progress,
  records: Mark,
  rejects: Mark,
  input: Stamp,

  // The SHA-256 of the input's ends when the job began. A job from an earlier release has none.
  ends_digest: Text? = none,
  rules: Rules,

  // What the source_field holds: the input's name when the job began, since it may be renamed.
  source_name: Text? = none,
  checksum: u32? = none,  // of the other fields. `save` fills it in, and the first release had none
}
  where progress.offset <= input.size, "its position is past the end of the input",
    (source_name is none) == (rules.source_field is none),
    "it has only one of source_field and source_name"

Checkpoint is Json { is_saved = true }

pub data Unreadable { reason: Text }

pub table Change | message: Str {
  rules          | "the column rules changed"
  input_size     | "the input's size changed"
  input_time     | "the input's modification time changed"
  input_contents | "the input's contents changed"
}

// Whether the job was begun before a repeated header or a year out of range had its own reason. It
// has to end with the bytes that it would have had then.
pub fn Checkpoint.is_earlier_job(self) -> Bool { @ends_digest is none }

// Whether these rules, as a rules file gives them, and this input are the job's.
pub spec fn Checkpoint.is_for(self, rules: Rules, input: Stamp, ends_digest: Str) -> Bool {
  input == @input
    and (@ends_digest is none or @ends_digest == ends_digest)
    and Rules { ..rules, max_lines: @rules.max_lines } == @rules
    and match (@rules.max_lines, rules.max_lines) {
      (some(kept), some(given)) => given == kept
      (some(kept), none) => kept == 1000
      (none, some(given)) => given == 0
      (none, none) => true
    }
}

fn Checkpoint.has_rules(self, rules: Rules) -> Bool {
  if @rules.max_lines is not none { return rules.for_new_job() == @rules }

  // The job was begun before there were limits, so the default doesn't apply to it.
  rules.max_lines is none | some(0) and Rules { ..rules, max_lines: none } == @rules
}

// Returns what stops this job from being resumed with these rules and this input.
pub fn Checkpoint.find_change(self, rules: Rules, input: Stamp, ends_digest: Str) -> Change? {
  claim (result is none) == @is_for(rules, input, ends_digest)

  if not @has_rules(rules) { return :rules }
  if input.size != @input.size { return :input_size }
  if input.modified != @input.modified { return :input_time }
  if @ends_digest is some(kept) and kept != ends_digest { return :input_contents }
  none
}

// Leave to go on names the row that the job paused after. So a command that's restarted after a
// kill can't also wave through a later pause, which nobody has seen.
pub fn Checkpoint.may_go_on(self, continue_after: Size?) -> Bool {
  match @state {
    :unfinished => true
    :paused => continue_after is some(row) and row == @progress.rows()
    :finished => false
  }
}

// Covers the values and not their layout, so the file may be reformatted.
fn Checkpoint.expected_checksum(self) -> u32 {
  crc.crc32c(0, json.encode(Checkpoint { ..self, checksum: none }))
}

pub fn load(folder: io.Folder) -> Checkpoint? {
  source = folder.read(file_name) catch io.Error { reason: :missing, .. } { return none }
  saved = json.decode_strict<Checkpoint>(source) catch e { fail Unreadable { reason: "{e}" } }
  if saved.checksum is some(checksum) and checksum != saved.expected_checksum() {
    fail Unreadable { reason: "its checksum doesn't match" }
  }

  saved
}

// After a crash, the file has the old checkpoint or the new one.
pub fn Checkpoint.save(self, folder: io.Folder) {
  sealed = Checkpoint { ..self, checksum: @expected_checksum() }
  folder.save(file_name, "{json.pretty(json.encode(sealed))}\n")
}
