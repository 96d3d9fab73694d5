// These tests, and those in scenes/, run the real main on a simulated machine.
import file_details
import json
import server/scenarios {
  CommandResult, HostProcess, kill, main_host, read_file, read_file_bytes, run_command,
  set_disk_fault, start_command, wait_for, write_file,
}
import ./output

pub const id_column = `{"name": "id", "type": "integer"}`
pub const note_column = `{"name": "note", "type": "text"}`
pub const optional_note = `{"name": "note", "type": "text", "optional": true}`
pub const id_and_note: List<Text> = [id_column, note_column]

// `settings` is what stands beside the columns, as in `"trim": true`.
pub fn rules_json(settings: Str = "", columns: [Text] = id_and_note) -> Text {
  comma = if settings.is_empty() { "" } else { ", " }
  "\{{settings}{comma}\"columns\": [{columns.join(", ")}]}"
}

pub fn set_rules(settings: Str = "", columns: [Text] = id_and_note) {
  write_file("rules.json", rules_json(settings, columns))
}

pub const convert = "in.csv --rules rules.json --job job"

// It starts with a byte-order mark, and its last row has no line ending.
pub const sample = "\u{feff}id,note\r\n1,\"two\nlines\"\r\nx,bad\n3,5\" nail\n4,last"
pub const sample_records = "\{\"id\":1,\"note\":\"two\\nlines\"}\n\{\"id\":4,\"note\":\"last\"}\n"
pub const sample_rejects = """
  row,line,reason,text
  2,4,"id: expected a 64-bit integer","x,bad"
  3,5,"a quote in a cell that doesn't start with one","3,5"" nail"

  """

pub fn with_input(contents: [u8], scene: fn()) {
  default_rules = rules_json()
  files = [("in.csv", contents), ("rules.json", default_rules.bytes)]
  scenarios.run(main, autostart: false, files: files, scene)
}

pub fn ended(exit_code: Int, message: Str) -> CommandResult {
  CommandResult { exit_code, stderr: "convert-rows: {message}\n" }
}

pub const cut_warning =
  "convert-rows: warning: the input has no final line ending, so it may have been cut short\n"

pub fn finished_with_warning(counts: Str) -> CommandResult {
  CommandResult { stderr: "{cut_warning}convert-rows: finished: {counts}\n" }
}

// An entry of rejects.csv, without its line ending.
pub fn reject(row: Int, line: Int, reason: Str, text: Str) -> Text {
  "{row},{line},\"{reason}\",\"{text.replace(`"`, `""`)}\""
}

fn as_lines(lines: [Text]) -> Text { lines.map(line => "{line}\n").join("") }

pub fn expect_records(records: [Text], folder: Str = "job") {
  expect read_file("{folder}/records.jsonl") == as_lines(records)
}

pub fn expect_rejects(rejects: [Text]) {
  expect read_file("job/rejects.csv") == "row,line,reason,text\n" + as_lines(rejects)
}

pub fn expect_sample_output() {
  expect read_file("job/records.jsonl") == sample_records
  expect read_file("job/rejects.csv") == sample_rejects
}

test "good rows go to one file and bad rows to another" with scenarios {
  with_input(sample, () => {
    expect run_command(convert) == finished_with_warning("4 rows, 2 records, 2 rejects")
    expect_sample_output()
  })
}

test "an input may have another delimiter, no header and no rows" with scenarios {
  with_input("a,b\t1\n", () => {
    set_rules(`"delimiter": "\t", "header": false`, [
      `{"name": "a", "type": "text"}`,
      `{"name": "b", "type": "boolean"}`,
    ])
    expect run_command(convert).exit_code == 0
    expect_records([`{"a":"a,b","b":true}`])

    write_file("in.csv", "")
    expect run_command("{convert}2") == ended(0, "finished: 0 rows, 0 records, 0 rejects")
    expect_records([], "job2")
  })
}

test "the first row is found after a byte-order mark, or a header of two lines" with scenarios {
  (start, has_header, line) = each(("\u{feff}", false, 1), ("\"a\nb\"\n", true, 3))
  with_input("{start}x\n", () => {
    set_rules("\"header\": {has_header}", [`{"name": "a\nb", "type": "integer"}`])
    expect run_command(convert) == ended(0, "finished: 1 row, 0 records, 1 reject")
    expect_rejects([reject(1, line, "a\nb: expected a 64-bit integer", "x")])
  })
}

test "the output is the same wherever the blocks and checkpoints fall" with scenarios {
  size = each(1..sample.size)
  with_input(sample, () => {
    expect run_command("{convert} --checkpoint-every {size}").exit_code == 0
    expect_sample_output()
  })
}

// Returns the number of rows that the checkpoint counts.
pub fn saved_rows() -> Int {
  source = read_file("job/checkpoint.json") else return 0
  json.decode<checkpoint.Checkpoint>(source).progress.rows()
}

pub fn written_records() -> Int { (read_file("job/records.jsonl") else "").count("\n") }

// Starts a run on a disk that's slow enough for the test to step in once `is_reached` holds.
pub fn run_until(command: Str, is_reached: fn() -> Bool) -> HostProcess {
  set_disk_fault(:slow(1s))
  process = start_command(command)
  wait_for(5m, is_reached)
  process
}

pub fn kill_when(command: Str, is_reached: fn() -> Bool) {
  _ = run_until(command, is_reached)
  kill()
  set_disk_fault(:ok)
}

// The run that `run_until` started exits with 1, and its message has each of these words.
pub fn expect_stop(process: HostProcess, words: [Str] = []) {
  expect process.wait_for_exit(5m) == 1
  for word in words { expect process.stderr().contains(word) }
  set_disk_fault(:ok)
}

pub fn job_files(folder: Str = "job") -> List<Text?> {
  ["checkpoint.json", "records.jsonl", "rejects.csv"].map(name => read_file("{folder}/{name}"))
}

// Leaves the sample's job as a kill might, with bytes past its checkpoint in both outputs.
pub fn leave_interrupted_job() {
  expect run_command(convert).exit_code == 0
  main_host().run_function(() => {
    folder = io.Folder.open_to_edit("job")
    saved = checkpoint.load(folder) else panic("the job has run")
    checkpoint.Checkpoint { ..saved, state: :unfinished }.save(folder)
  })

  write_file("job/records.jsonl", sample_records + "\{\"id\":")
  write_file("job/rejects.csv", sample_rejects + "5,")
}

// The run is refused, and changes none of the job's files.
pub fn expect_refusal(reason: Str, command: Str = convert) {
  before = job_files()
  expect run_command(command)
    == ended(4, "can't resume: {reason}. To start over, use a new job folder")
  expect job_files() == before
}

// Saves a job's first checkpoint as earlier releases did. It has a limit only if rules.json sets
// one.
pub fn begin_earlier_job() {
  main_host().run_function(() => {
    old_rules = rules.parse(io.read("rules.json"))
    opened = Input.open("in.csv", 64)
    checkpoint.Checkpoint {
      state: :unfinished,
      progress: opened.skip_header(old_rules),
      records: output.empty,
      rejects: output.empty,
      input: opened.stamp,
      rules: old_rules,
    }.save(io.Folder.open_or_create("job"))
  })
}

pub const two_bad_runs = "id,note\n1,a\nx,b\nx,c\n4,d\nx,e\nx,f\n7,g\n"

pub fn expect_pause(options: Str, row: Int) {
  result = run_command("{convert} {options}")
  expect result.exit_code == 3 and result.stderr.ends_with("add --continue-after {row}\n")
}

// Rows whose fate is known by construction, so that the model needs no parser.
table Row      | text: Str         | note_json: Str? | reason: Str? {
  plain        | "7,a"             | `"a"`           | none
  many_lines   | "7,\"\n8,b\r\n\"" | `"\n8,b\r\n"`   | none
  quotes       | `"7",""",é"""`    | `"\",é\""`      | none
  blank        | ""                | none            | "expected 2 cells, found 1"
  extra_cell   | "7,a,"            | none            | "expected 2 cells, found 3"
  two_problems | "\"7\n\","        | none            | "id: expected a 64-bit integer; note: is empty"
  bare_quote   | `7,a"`            | none            | "a quote in a cell that doesn't start with one"
  after_quote  | "7,\"a\nb\"c"     | none            | "text after a cell's closing quote"
  bare_cr      | "7,a\rb"          | none            | "a carriage return with no line feed after it"
}

test "every row comes out once, in order, wherever the job stops" (
  rows: List<(Row, Bool)>,
  block_size: u8,
  pause_after: u8,
) with scenarios {
  var input = "id,note\n", records = List<Text>(), rejects = List<Text>()
  for index, (row, ends_with_cr) in rows {
    if row.note_json is some(note) { records.push("\{\"id\":7,\"note\":{note}}") }
    if row.reason is some(reason) {
      rejects.push(reject(index + 1, input.count("\n") + 1, reason, row.text))
    }

    input += row.text + if ends_with_cr { "\r\n" } else { "\n" }
  }

  with_input(input, () => {
    command = "{convert} --checkpoint-every {Int(block_size) + 1} --pause-after {pause_after % 4}"
    var result = run_command(command)
    while result.exit_code == 3 {
      (_, some(row)) = result.stderr.trim().cut_last(' ') else panic("a pause names its row")
      result = run_command("{command} --continue-after {row}")
    }

    expect result.exit_code == 0
    expect_records(records)
    expect_rejects(rejects)
  })
}

pub type Few = Int where 0 <= it <= 6

test "any bytes at all convert the same way in small blocks as in large" (
  bytes: List<u8>,
  block_size: u8,
) with scenarios {
  symbols = concat(["7,,\"\"\n\n\r", [0, 0xc3, 0xa9]])
  body = bytes.map(byte => symbols[Int(byte) % symbols.size])
  with_input(concat(["id,note\n", body]), () => {
    expect run_command(
      "{convert} --pause-after 0 --checkpoint-every {block_size % 8 + 1}"
    ).exit_code == 0
    expect run_command("{convert}2 --pause-after 0").exit_code == 0
    for name in ["records.jsonl", "rejects.csv", "checkpoint.json"] {
      expect read_file_bytes("job/{name}") == read_file_bytes("job2/{name}")
    }
  })
}

test "each record ends with the input's name, without its folders" with scenarios {
  path = "exports/jan/orders-01.csv"
  with_input("", () => {
    write_file(path, "id,note\n1,\"two\nlines\"\n2,x,orders-01.csv\n3,\n")
    set_rules(`"source_field": "source"`, [id_column, optional_note])
    expect run_command("{convert.replace("in.csv", path)} --checkpoint-every {each("1", "1K")}")
      == ended(0, "finished: 3 rows, 2 records, 1 reject")
    expect_records([
      `{"id":1,"note":"two\nlines","source":"orders-01.csv"}`,
      `{"id":3,"note":null,"source":"orders-01.csv"}`,
    ])
    expect_rejects([reject(2, 4, "expected 2 cells, found 3", "2,x,orders-01.csv")])
  })
}

test "the input's name is never a null word" with scenarios {
  with_input("", () => {
    write_file("NULL", "note\n NULL \n")
    set_rules(`"source_field": "source", "trim": true, "null_words": ["NULL"]`, [optional_note])
    expect run_command(convert.replace("in.csv", "NULL"))
      == ended(0, "finished: 1 row, 1 record, 0 rejects")
    expect_records([`{"note":null,"source":"NULL"}`])
  })
}

pub fn with_paused_source_job(scene: fn()) {
  with_input("id\n1\nx\ny\n4\n", () => {
    set_rules(`"source_field": "source"`, [id_column])
    expect_pause("--pause-after 2", 3)
    scene()
  })
}

pub fn expect_source_job_finishes(path: Str) {
  expect run_command("{convert.replace("in.csv", path)} --pause-after 2 --continue-after 3")
    == ended(0, "finished: 4 rows, 2 records, 2 rejects")
  expect_records([`{"id":1,"source":"in.csv"}`, `{"id":4,"source":"in.csv"}`])
  expect_rejects([
    reject(2, 3, "id: expected a 64-bit integer", "x"),
    reject(3, 4, "id: expected a 64-bit integer", "y"),
  ])
}

test "a job keeps the name that it was begun with, if its input is renamed" with scenarios {
  with_paused_source_job(() => {
    main_host().run_function(() => io.rename("in.csv", "renamed.csv"))
    expect_source_job_finishes("renamed.csv")
  })
}

test "a source_field adds itself to each record, and changes no reject or pause" (
  rows: List<Row>,
  any_name: rules.ColumnName,
  is_trimmed: Bool,
  pause_after: Few,
  block_size: u8,
) with scenarios {
  field = each(any_name, "note")
  with_input("id,note\n" + rows.map(row => row.text).join("\n"), () => {
    trim = "\"trim\": {is_trimmed}"
    set_rules(trim)
    write_file("named.json", rules_json("{trim}, \"source_field\": {json.quote(field)}"))
    loop {
      pauses = "--pause-after {pause_after} --continue-after {saved_rows()}"
      options = "--checkpoint-every {Int(block_size) + 1} {pauses}"
      named = run_command("in.csv --rules named.json --job named {options}")
      if field is "id" | "note" {
        expect named.exit_code == 2
        return
      }

      expect named == run_command("{convert} {options}")
      expect read_file("named/rejects.csv") == read_file("job/rejects.csv")
      plain = read_file("job/records.jsonl") else panic("the job has run")
      expect read_file("named/records.jsonl")
        == plain.replace("}\n", ",{json.quote(field)}:\"in.csv\"}\n")
      if named.exit_code == 0 { return }
      expect named.exit_code == 3
    }
  })
}

test "no fault or renaming gives one job's records two names" with scenarios {
  set_time_limit(120s)
  command = "{convert} --checkpoint-every 2"
  with_input("id\n1\n1\n", () => {
    set_rules(`"source_field": "source"`, [id_column])
    simulate(() => { _ = run_command(command) })

    name = if read_file("job/checkpoint.json") is none { "renamed.csv" } else { "in.csv" }
    main_host().run_function(() => io.rename("in.csv", "renamed.csv"))
    expect run_command(command.replace("in.csv", "renamed.csv")).exit_code == 0
    expect_records(List.filled(2, "\{\"id\":1,\"source\":\"{name}\"}"))
  })
}

// Gives `path` these contents, and the modification time that in.csv has now.
pub fn write_with_input_time(path: Str, contents: [u8]) {
  main_host().run_function(() => {
    stat = io.stat("in.csv") else panic("the test wrote it")
    file = io.open_to_write("./{path}", durable: false)
    file.write_at(0, contents)
    file_details.set_metadata(file, modified: stat.modified)
  })
}

pub const contents_changed = "the input's contents changed"

pub const end_size = 64 << 10

// Its first row is bad, and its second takes it to this size.
pub fn export_of_size(size: Int) -> List<u8> {
  concat(["id,note\nx,a\n1,", "a".repeat(size - 15), "\n"])
}

pub fn with_byte_changed(contents: [u8], at: Int) -> List<u8> {
  var changed = copy contents
  changed[at] ^= 1
  changed
}
