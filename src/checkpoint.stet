// What a job saves, so that a later run can take it up.
import io
import json { Json }
import ./output { Mark }
import ./progress { Progress }

pub const file_name = "checkpoint.json"

pub type State = unfinished | finished

pub data Checkpoint { state: State, progress: Progress, records: Mark, rejects: Mark }

Checkpoint is Json { is_saved = true }

pub data Unreadable { reason: Text }

pub fn load(folder: io.Folder) -> Checkpoint? {
  source = folder.read(file_name) catch io.Error { reason: :missing, .. } { return none }
  json.decode_strict<Checkpoint>(source) catch e { fail Unreadable { reason: "{e}" } }
}

// After a crash, the file has the old checkpoint or the new one.
pub fn Checkpoint.save(self, folder: io.Folder) {
  folder.save(file_name, "{json.pretty(json.encode(self))}\n")
}
