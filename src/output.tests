import system { FakeDisk }

with Fs, Disk, FileInfo, FileControl = FakeDisk.new()

fn output_with(folder: io.Folder, contents: Str) -> Output {
  var output = Output.open(folder, "out", empty)
  output.add(contents)
  output
}

test "an edit anywhere in the last 4 KB is noticed" {
  folder = io.Folder.open_or_create("job")
  mark = output_with(folder, "a".repeat(5000)).sync(folder)
  expect Output.open(folder, "out", mark).size == 5000

  folder.open_to_write("out").write_at(each(5000 - 4096, 3000, 4999), "b")
  expect Output.open(folder, "out", mark) fails Altered { .. }
}

test "nothing is added to a file that was cut, since that would leave a hole" {
  folder = io.Folder.open_or_create("job")
  var output = output_with(folder, "one\n")
  folder.open_to_write("out").resize(2)
  expect output.add("two\n") fails io.Error { reason: :changed, .. }
  expect folder.read_text("out") == "on"
}

test "a file that was replaced by another of its size gets no mark" {
  folder = io.Folder.open_or_create("job")
  output = output_with(folder, "one\n")
  folder.rename("out", "old")
  folder.save("out", "two\n")
  expect output.sync(folder) fails io.Error { reason: :changed, .. }

  // Once the first file has no name at all, the sync itself fails.
  folder.remove("old")
  expect output.sync(folder) fails io.Error { reason: :missing, .. }
}
