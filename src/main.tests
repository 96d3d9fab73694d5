// What the tests in scenes/ share. They run the real main on a simulated machine.
import file_details
import json
import server/scenarios {
  CommandResult, HostProcess, kill, main_host, read_file, run_command, set_disk_fault,
  start_command, wait_for, write_file,
}

pub const convert = "in.csv --rules rules.json --job job"

pub fn with_input(contents: [u8], scene: fn()) {
  default_rules = rules_json()
  files = [("in.csv", contents), ("rules.json", default_rules.bytes)]
  scenarios.run(main, autostart: false, files: files, scene)
}

pub const id_column = `{"name": "id", "type": "integer"}`
pub const note_column = `{"name": "note", "type": "text"}`
pub const optional_note = `{"name": "note", "type": "text", "optional": true}`
pub const id_and_note: List<Text> = [id_column, note_column]

// `settings` is what stands beside the columns, as in `"trim": true`.
pub fn rules_json(settings: Str = "", columns: [Text] = id_and_note) -> Text {
  comma = if settings.is_empty() { "" } else { ", " }
  "\{{settings}{comma}\"columns\": [{columns.join(", ")}]}"
}

pub fn set_rules(settings: Str = "", columns: [Text] = id_and_note) {
  write_file("rules.json", rules_json(settings, columns))
}

// It starts with a byte-order mark, and its last row has no line ending.
pub const sample = "\u{feff}id,note\r\n1,\"two\nlines\"\r\nx,bad\n3,5\" nail\n4,last"
pub const sample_records = "\{\"id\":1,\"note\":\"two\\nlines\"}\n\{\"id\":4,\"note\":\"last\"}\n"
pub const sample_rejects = """
  row,line,reason,text
  2,4,"id: expected a 64-bit integer","x,bad"
  3,5,"a quote in a cell that doesn't start with one","3,5"" nail"

  """

pub fn expect_sample_output() {
  expect read_file("job/records.jsonl") == sample_records
  expect read_file("job/rejects.csv") == sample_rejects
}

// Leaves the sample's job as a kill might, with bytes past its checkpoint in both outputs.
pub fn leave_interrupted_job() {
  expect run_command(convert).exit_code == 0
  main_host().run_function(() => {
    folder = io.Folder.open_to_edit("job")
    saved = checkpoint.load(folder) else panic("the job has run")
    checkpoint.Checkpoint { ..saved, state: :unfinished }.save(folder)
  })

  write_file("job/records.jsonl", sample_records + "\{\"id\":")
  write_file("job/rejects.csv", sample_rejects + "5,")
}

pub const two_bad_runs = "id,note\n1,a\nx,b\nx,c\n4,d\nx,e\nx,f\n7,g\n"

pub fn ended(exit_code: Int, message: Str) -> CommandResult {
  CommandResult { exit_code, stderr: "convert-rows: {message}\n" }
}

pub const cut_warning =
  "convert-rows: warning: the input has no final line ending, so it may have been cut short\n"

pub fn finished_with_warning(counts: Str) -> CommandResult {
  CommandResult { stderr: "{cut_warning}convert-rows: finished: {counts}\n" }
}

// The run is refused, and changes none of the job's files.
pub fn expect_refusal(reason: Str, command: Str = convert) {
  before = job_files()
  expect run_command(command)
    == ended(4, "can't resume: {reason}. To start over, use a new job folder")
  expect job_files() == before
}

pub fn expect_pause(options: Str, row: Int) {
  result = run_command("{convert} {options}")
  expect result.exit_code == 3 and result.stderr.ends_with("add --continue-after {row}\n")
}

// An entry of rejects.csv, without its line ending.
pub fn reject(row: Int, line: Int, reason: Str, text: Str) -> Text {
  "{row},{line},\"{reason}\",\"{text.replace(`"`, `""`)}\""
}

fn as_lines(lines: [Text]) -> Text { lines.map(line => "{line}\n").join("") }

pub fn expect_records(records: [Text], folder: Str = "job") {
  expect read_file("{folder}/records.jsonl") == as_lines(records)
}

pub fn expect_rejects(rejects: [Text]) {
  expect read_file("job/rejects.csv") == "row,line,reason,text\n" + as_lines(rejects)
}

pub fn job_files(folder: Str = "job") -> List<Text?> {
  ["checkpoint.json", "records.jsonl", "rejects.csv"].map(name => read_file("{folder}/{name}"))
}

// Returns the number of rows that the checkpoint counts.
pub fn saved_rows() -> Int {
  source = read_file("job/checkpoint.json") else return 0
  saved = json.parse(source)
  saved.at("progress").at("records").int() + saved.at("progress").at("rejects").int()
}

pub fn written_records() -> Int { (read_file("job/records.jsonl") else "").count("\n") }

// Starts a run on a disk that's slow enough for the test to step in once `is_reached` holds.
pub fn run_until(command: Str, is_reached: fn() -> Bool) -> HostProcess {
  set_disk_fault(:slow(1s))
  process = start_command(command)
  wait_for(5m, is_reached)
  process
}

pub fn kill_when(command: Str, is_reached: fn() -> Bool) {
  _ = run_until(command, is_reached)
  kill()
  set_disk_fault(:ok)
}

// The run that `run_until` started exits with 1, and its message has each of these words.
pub fn expect_stop(process: HostProcess, words: [Str] = []) {
  expect process.wait_for_exit(5m) == 1
  for word in words { expect process.stderr().contains(word) }
  set_disk_fault(:ok)
}

// A drawn number that's small enough for an input to reach.
pub type Few = Int where 0 <= it <= 6

// Gives `path` these contents, and the modification time that in.csv has now.
pub fn write_with_input_time(path: Str, contents: [u8]) {
  main_host().run_function(() => {
    stat = io.stat("in.csv") else panic("the test wrote it")
    file = io.open_to_write("./{path}", durable: false)
    file.write_at(0, contents)
    file_details.set_metadata(file, modified: stat.modified)
  })
}

pub const contents_changed = "the input's contents changed"

pub const end_size = 64 << 10

// Its first row is bad, and its second takes it to this size.
pub fn export_of_size(size: Int) -> List<u8> {
  concat(["id,note\nx,a\n1,", "a".repeat(size - 15), "\n"])
}

pub fn with_byte_changed(contents: [u8], at: Int) -> List<u8> {
  var changed = copy contents
  changed[at] ^= 1
  changed
}
