// One of a job's two output files.
import crc
import io

// How much of an output a checkpoint counts. The checksum covers only the end of that, so that a
// restart needn't read hours of output. An earlier edit shows only if it shifts other bytes there.
pub data Mark { size: Size, tail_checksum: u32 }

pub const empty = Mark { size: 0, tail_checksum: 0 }
const tail_size = 4096

pub type Output {
  name: Text,
  pub readonly file: io.File,
  pub readonly size: Size,
  pub readonly added: ProofOnly<List<u8>> = proof_only([]),  // all that this run has written
}

// How many bytes were kept from earlier runs.
pub spec fn Output.kept(self) -> Int { @size - @added.size }

// The file doesn't have what the checkpoint says was written to it.
pub data Altered { name: Text }

// Opens the file, to go on from the mark. Call `trim` before adding to it.
pub fn Output.open(folder: io.Folder, name: Str, mark: Mark) -> Output {
  claim if succeeds { result.size == mark.size and result.added.size == 0 }

  file = folder.open_to_write(
    name,
    create: mark.size == 0,
  ) catch io.Error { reason: :missing, .. } {
    fail Altered { name }
  }

  if mark_at(file, mark.size) != mark { fail Altered { name } }
  Output { name, file, size: mark.size }
}

// Returns none if the file is shorter than `size`.
fn mark_at(file: io.File, size: Size) -> Mark? {
  start = max(size - tail_size, 0)
  tail = try file.read_exact(start, size - start)
  Mark { size, tail_checksum: crc.crc32c(0, tail) }
}

// For a finished job, which no run has written past its last checkpoint.
pub fn Output.check_nothing_follows(self) {
  if @file.size() != @size { fail Altered { name: @name } }
}

// Drops what an earlier run wrote after its last checkpoint.
pub fn Output.trim(self) { @file.resize(@size) }

pub fn Output.add(edit self, bytes: [u8]) {
  // The bytes are written once, at the end.
  claim before io.File.write_at(file, at, data) {
    file.name == old @file.name and at == old @size and data == bytes
  }

  claim io.File.write_at.calls.size <= 1
  claim if succeeds {
    (bytes.is_empty() or io.File.write_at returned _)
      and @added == old @added + bytes
      and @kept() == (old self).kept()
  }

  if bytes.is_empty() { return }

  // If someone has cut the file, a write at its old end would leave a hole.
  if @file.size() != @size { fail @file.error(:changed) }
  @file.write_at(@size, bytes)
  @size += bytes.size
  @added = proof_only(@added + bytes)
}

// Makes all that was added durable, and returns the mark for it.
pub fn Output.sync(self, folder: io.Folder) -> Mark {
  @file.sync()

  // If someone has renamed the file or added to it, the job mustn't finish as if they hadn't.
  named = folder.stat(@name) else fail @file.error(:changed)
  if not named.is_same_file(@file.stat()) or named.size != @size { fail @file.error(:changed) }
  mark_at(@file, @size) else fail @file.error(:changed)
}
