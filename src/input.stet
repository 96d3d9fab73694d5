// The input file: what tells it from another export, and reading its blocks and rows by offset.
import codec
import io
import sha256
import system { FileTime }
import ./rows { Delimiter, Scan }

pub type BlockSize = Size where it >= 1

// What the file system has to tell one version of the input from another.
pub data Stamp { size: Size, modified: FileTime }

pub type Input {
  pub readonly file: io.File,
  pub readonly name: Text,  // the last part of its path as that was given, even if it's a link's
  pub readonly stamp: Stamp,

  // Two exports can share a stamp, so these are its first and last bytes as it was opened.
  pub readonly ends: List<u8>,
  pub readonly ends_digest: Text,
  block_size: BlockSize,
}

// The file goes on past its size, as those in /proc do, or one that's still being written.
pub data WrongSize {}

const end_size = 64 << 10

// The first 64 KiB and then the last. They overlap in a short input.
pub spec fn ends_of(contents: [u8]) -> [u8] {
  contents[..min(contents.size, 65_536)] + contents[max(contents.size - 65_536, 0)..]
}

// Refuses a pipe or a device, which has no position to come back to.
pub fn Input.open(path: Path, block_size: BlockSize) -> Input {
  // A job ends at the stamp's size, so the file has been seen to have nothing past that.
  claim every contents: List<u8> {
    if succeeds and io.holds(result.file.name, contents) { contents.size <= result.stamp.size }
  }

  claim if succeeds { result.ends_digest == digest(result.ends) }
  claim every contents: List<u8> {
    if succeeds and result.holds(contents) { result.ends == ends_of(contents) }
  }

  file = io.open(path)
  kind = file.stat().kind
  if kind is not :file {
    fail file.error(if kind is :folder { :is_folder } else { :not_file })
  }

  stamp = stamp_of(file)
  if file.read_exact(stamp.size, 1) is not none { fail WrongSize {} }
  name = path.name() else panic("only a folder's path can end without a name")
  ends = read_ends(file, stamp.size)
  Input { file, name: name.bytes.utf8_lossy(), stamp, ends, ends_digest: digest(ends), block_size }
}

fn read_ends(file: io.File, file_size: Size) -> List<u8> {
  size = min(end_size, file_size)
  first = file.read_exact(0, size) else fail file.error(:changed)
  last = file.read_exact(file_size - size, size) else fail file.error(:changed)
  first + last
}

fn digest(bytes: [u8]) -> Text { codec.hex(sha256.sha256(bytes)) }

fn stamp_of(file: io.File) -> Stamp {
  stat = file.stat()
  Stamp { size: stat.size, modified: stat.modified }
}

pub fn Input.check_unchanged(self) {
  claim if succeeds {
    last io.File.stat(file) returned stat
      and file.name == @file.name
      and stat.size == @stamp.size
      and stat.modified == @stamp.modified
  }

  if stamp_of(@file) != @stamp { fail @file.error(:changed) }
}

pub fn Input.check_same_ends(self) {
  claim every contents: List<u8> {
    if succeeds and @holds(contents) { ends_of(contents) == @ends }
  }

  if read_ends(@file, @stamp.size) != @ends { fail @file.error(:changed) }
}

pub fn Input.ends_mid_line(self) -> Bool { @ends.last() is some(byte) and byte != '\n' }

// Whether `contents` has the stamp's size, and agrees with every read of the input so far.
pub spec fn Input.holds(self, contents: [u8]) -> Bool {
  contents.size == @stamp.size and io.holds(@file.name, contents)
}

fn Input.read(self, at: Size, size: Size) -> List<u8> {
  @file.read_exact(at, size) else fail @file.error(:changed)
}

pub fn Input.starts_with(self, prefix: [u8]) -> Bool {
  @read(0, min(prefix.size, @stamp.size)) == prefix
}

// Reads a block, or what there is of one before `end`.
pub fn Input.read_block(self, at: Size, end: Size) -> List<u8> {
  claim if succeeds { result.size == min(@block_size, end - at) }
  claim every contents: List<u8> {
    if succeeds and @holds(contents) and at <= contents.size { appears_at(contents, result, at) }
  }

  @read(at, min(@block_size, end - at))
}

// Scans the row that starts at `at` to its end, with only a block in memory.
pub fn Input.scan_row(self, at: Size, delimiter: Delimiter) -> Scan {
  claim if succeeds and at < @stamp.size { 0 < result.size <= @stamp.size - at }
  claim every contents: List<u8> {
    if succeeds and @holds(contents) and at < contents.size {
      result.has_found(contents, at, delimiter)
    }
  }

  var row = Scan {}
  while not row.has_ended() and at + row.size < @stamp.size {
    invariant every contents: List<u8> {
      if @holds(contents) and at < contents.size { row.is_within(contents, at, delimiter) }
    }

    row.add(@read_block(at + row.size, @stamp.size), delimiter)
  }

  if not row.has_ended() { row.end_input() }
  row
}

// Reads a row that `scan_row` found, without its line ending. The bytes are scanned again, since
// they may have changed, and splitting them into cells relies on the scan.
pub fn Input.read_row(self, at: Size, row: Scan, delimiter: Delimiter) -> List<u8> {
  claim every contents: List<u8> {
    if succeeds and @holds(contents) and row.has_found(contents, at, delimiter) {
      result == rows.row_at(contents, at, delimiter).text
    }
  }

  // Even if the file has changed, these are the bytes of a row that scans as `row` did.
  claim if succeeds {
    any Input.read(_, _, _) returned got {
      row.size == got.size and row.is_within(got, 0, delimiter) and got.starts_with(result)
    }
  }

  var bytes = @read(at, row.size), again = Scan {}
  again.add(bytes, delimiter)
  if again != row { fail @file.error(:changed) }
  bytes.truncate(row.text_size())
  bytes
}
