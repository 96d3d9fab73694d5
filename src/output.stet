// One of a job's two output files.
import io

// How much of an output a checkpoint counts.
pub data Mark { size: Size }

pub type Output { file: io.File, pub readonly size: Size }

// Opens the file, to go on from the mark. Call `trim` before adding to it.
pub fn Output.open(folder: io.Folder, name: Str, mark: Mark) -> Output {
  Output { file: folder.open_to_write(name), size: mark.size }
}

// Drops what an earlier run wrote after its last checkpoint.
pub fn Output.trim(self) { @file.resize(@size) }

pub fn Output.add(edit self, bytes: [u8]) {
  if bytes.is_empty() { return }
  @file.write_at(@size, bytes)
  @size += bytes.size
}

// Makes all that was added durable, and returns the mark for it.
pub fn Output.sync(self) -> Mark {
  @file.sync()
  Mark { size: @size }
}
