import system { FakeDisk }

with Fs, Disk, FileInfo, FileControl = FakeDisk.new()

test "a row that changes between its scan and its reading is noticed" {
  Fs.files["in.csv"] = "\"a\",b\n".bytes
  input = Input.open("in.csv", 2)
  row = input.scan_row(0, ',')
  expect input.read_row(0, row, ',') == `"a",b`.bytes

  Fs.files["in.csv"] = each(
    "\"aa,b\n",    // Its quote is never closed.
    "aa\",b\n",    // It has a flaw.
    "a\na,b\n",    // It ends sooner.
    "\"a\",bb\n",  // It ends later.
    "\"a\",\r\n",  // It has another line ending.
    "\"\n\",b\n",  // It has another line.
    "\"a\"",       // The file was cut.
  ).bytes
  expect input.read_row(0, row, ',') fails io.Error { reason: :changed, .. }
}
