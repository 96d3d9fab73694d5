// These tests, and those in scenes/, run the real main on a simulated machine.
import file_details
import json
import server/scenarios {
  CommandResult, HostProcess, kill, main_host, read_file, read_file_bytes, run_command,
  set_disk_fault, start_command, wait_for, write_file,
}
import ./output

pub const id_column = `{"name": "id", "type": "integer"}`
pub const note_column = `{"name": "note", "type": "text"}`
pub const optional_note = `{"name": "note", "type": "text", "optional": true}`
pub const id_and_note: List<Text> = [id_column, note_column]

// `settings` is what stands beside the columns, as in `"trim": true`.
pub fn rules_json(settings: Str = "", columns: [Text] = id_and_note) -> Text {
  comma = if settings.is_empty() { "" } else { ", " }
  "\{{settings}{comma}\"columns\": [{columns.join(", ")}]}"
}

pub fn set_rules(settings: Str = "", columns: [Text] = id_and_note) {
  write_file("rules.json", rules_json(settings, columns))
}

pub const convert = "in.csv --rules rules.json --job job"

// It starts with a byte-order mark, and its last row has no line ending.
pub const sample = "\u{feff}id,note\r\n1,\"two\nlines\"\r\nx,bad\n3,5\" nail\n4,last"
pub const sample_records = "\{\"id\":1,\"note\":\"two\\nlines\"}\n\{\"id\":4,\"note\":\"last\"}\n"
pub const sample_rejects = """
  row,line,reason,text
  2,4,"id: expected a 64-bit integer","x,bad"
  3,5,"a quote in a cell that doesn't start with one","3,5"" nail"

  """

pub fn with_input(contents: [u8], scene: fn()) {
  default_rules = rules_json()
  files = [("in.csv", contents), ("rules.json", default_rules.bytes)]
  scenarios.run(main, autostart: false, files: files, scene)
}

pub fn ended(exit_code: Int, message: Str) -> CommandResult {
  CommandResult { exit_code, stderr: "convert-rows: {message}\n" }
}

const cut_warning =
  "convert-rows: warning: the input has no final line ending, so it may have been cut short\n"

pub fn finished_with_warning(counts: Str) -> CommandResult {
  CommandResult { stderr: "{cut_warning}convert-rows: finished: {counts}\n" }
}

// An entry of rejects.csv, without its line ending.
pub fn reject(row: Int, line: Int, reason: Str, text: Str) -> Text {
  "{row},{line},\"{reason}\",\"{text.replace(`"`, `""`)}\""
}

fn as_lines(lines: [Text]) -> Text { lines.map(line => "{line}\n").join("") }

pub fn expect_records(records: [Text], folder: Str = "job") {
  expect read_file("{folder}/records.jsonl") == as_lines(records)
}

pub fn expect_rejects(rejects: [Text]) {
  expect read_file("job/rejects.csv") == "row,line,reason,text\n" + as_lines(rejects)
}

pub fn expect_sample_output() {
  expect read_file("job/records.jsonl") == sample_records
  expect read_file("job/rejects.csv") == sample_rejects
}

test "good rows go to one file and bad rows to another" with scenarios {
  with_input(sample, () => {
    expect run_command(convert) == finished_with_warning("4 rows, 2 records, 2 rejects")
    expect_sample_output()
  })
}

test "an input may have another delimiter, no header and no rows" with scenarios {
  with_input("a,b\t1\n", () => {
    set_rules(`"delimiter": "\t", "header": false`, [
      `{"name": "a", "type": "text"}`,
      `{"name": "b", "type": "boolean"}`,
    ])
    expect run_command(convert).exit_code == 0
    expect_records([`{"a":"a,b","b":true}`])

    write_file("in.csv", "")
    expect run_command("{convert}2") == ended(0, "finished: 0 rows, 0 records, 0 rejects")
    expect_records([], "job2")
  })
}

test "the first row is found after a byte-order mark, or a header of two lines" with scenarios {
  (start, has_header, line) = each(("\u{feff}", false, 1), ("\"a\nb\"\n", true, 3))
  with_input("{start}x\n", () => {
    set_rules("\"header\": {has_header}", [`{"name": "a\nb", "type": "integer"}`])
    expect run_command(convert) == ended(0, "finished: 1 row, 0 records, 1 reject")
    expect_rejects([reject(1, line, "a\nb: expected a 64-bit integer", "x")])
  })
}

test "the output is the same wherever the blocks and checkpoints fall" with scenarios {
  size = each(1..sample.size)
  with_input(sample, () => {
    expect run_command("{convert} --checkpoint-every {size}").exit_code == 0
    expect_sample_output()
  })
}

// Returns the number of rows that the checkpoint counts.
pub fn saved_rows() -> Int {
  source = read_file("job/checkpoint.json") else return 0
  json.decode<checkpoint.Checkpoint>(source).progress.rows()
}

pub fn written_records() -> Int { (read_file("job/records.jsonl") else "").count("\n") }

// Starts a run on a disk that's slow enough for the test to step in once `is_reached` holds.
pub fn run_until(command: Str, is_reached: fn() -> Bool) -> HostProcess {
  set_disk_fault(:slow(1s))
  process = start_command(command)
  wait_for(5m, is_reached)
  process
}

pub fn kill_when(command: Str, is_reached: fn() -> Bool) {
  _ = run_until(command, is_reached)
  kill()
  set_disk_fault(:ok)
}

// The run that `run_until` started exits with 1, and its message has each of these words.
pub fn expect_stop(process: HostProcess, words: [Str] = []) {
  expect process.wait_for_exit(5m) == 1
  for word in words { expect process.stderr().contains(word) }
  set_disk_fault(:ok)
}

pub fn job_files(folder: Str = "job") -> List<Text?> {
  ["checkpoint.json", "records.jsonl", "rejects.csv"].map(name => read_file("{folder}/{name}"))
}

// Leaves the sample's job as a kill might, with bytes past its checkpoint in both outputs.
pub fn leave_interrupted_job() {
  expect run_command(convert).exit_code == 0
  main_host().run_function(() => {
    folder = io.Folder.open_to_edit("job")
    saved = checkpoint.load(folder) else panic("the job has run")
    checkpoint.Checkpoint { ..saved, state: :unfinished }.save(folder)
  })

  write_file("job/records.jsonl", sample_records + "\{\"id\":")
  write_file("job/rejects.csv", sample_rejects + "5,")
}

// The run is refused, and changes none of the job's files.
pub fn expect_refusal(reason: Str, command: Str = convert) {
  before = job_files()
  expect run_command(command)
    == ended(4, "can't resume: {reason}. To start over, use a new job folder")
  expect job_files() == before
}

// Saves a job's first checkpoint as earlier releases did. It has a limit only if rules.json sets
// one.
pub fn begin_earlier_job() {
  main_host().run_function(() => {
    old_rules = rules.parse(io.read("rules.json"))
    opened = Input.open("in.csv", 64)
    checkpoint.Checkpoint {
      state: :unfinished,
      progress: opened.skip_header(old_rules),
      records: output.empty,
      rejects: output.empty,
      input: opened.stamp,
      rules: old_rules,
    }.save(io.Folder.open_or_create("job"))
  })
}

pub const two_bad_runs = "id,note\n1,a\nx,b\nx,c\n4,d\nx,e\nx,f\n7,g\n"

pub fn expect_pause(options: Str, row: Int) {
  result = run_command("{convert} {options}")
  expect result.exit_code == 3 and result.stderr.ends_with("add --continue-after {row}\n")
}

// Rows whose fate is known by construction, so that the model needs no parser.
table Row      | text: Str         | note_json: Str? | reason: Str? {
  plain        | "7,a"             | `"a"`           | none
  many_lines   | "7,\"\n8,b\r\n\"" | `"\n8,b\r\n"`   | none
  quotes       | `"7",""",é"""`    | `"\",é\""`      | none
  blank        | ""                | none            | "expected 2 cells, found 1"
  extra_cell   | "7,a,"            | none            | "expected 2 cells, found 3"
  two_problems | "\"7\n\","        | none            | "id: expected a 64-bit integer; note: is empty"
  bare_quote   | `7,a"`            | none            | "a quote in a cell that doesn't start with one"
  after_quote  | "7,\"a\nb\"c"     | none            | "text after a cell's closing quote"
  bare_cr      | "7,a\rb"          | none            | "a carriage return with no line feed after it"
}

test "every row comes out once, in order, wherever the job stops" (
  rows: List<(Row, Bool)>,
  block_size: u8,
  pause_after: u8,
) with scenarios {
  var input = "id,note\n", records = List<Text>(), rejects = List<Text>()
  for index, (row, ends_with_cr) in rows {
    if row.note_json is some(note) { records.push("\{\"id\":7,\"note\":{note}}") }
    if row.reason is some(reason) {
      rejects.push(reject(index + 1, input.count("\n") + 1, reason, row.text))
    }

    input += row.text + if ends_with_cr { "\r\n" } else { "\n" }
  }

  with_input(input, () => {
    command = "{convert} --checkpoint-every {Int(block_size) + 1} --pause-after {pause_after % 4}"
    var result = run_command(command)
    while result.exit_code == 3 {
      (_, some(row)) = result.stderr.trim().cut_last(' ') else panic("a pause names its row")
      result = run_command("{command} --continue-after {row}")
    }

    expect result.exit_code == 0
    expect_records(records)
    expect_rejects(rejects)
  })
}

pub type Few = Int where 0 <= it <= 6

test "any bytes at all convert the same way in small blocks as in large" (
  bytes: List<u8>,
  block_size: u8,
) with scenarios {
  symbols = concat(["7,,\"\"\n\n\r", [0, 0xc3, 0xa9]])
  body = bytes.map(byte => symbols[Int(byte) % symbols.size])
  with_input(concat(["id,note\n", body]), () => {
    expect run_command(
      "{convert} --pause-after 0 --checkpoint-every {block_size % 8 + 1}"
    ).exit_code == 0
    expect run_command("{convert}2 --pause-after 0").exit_code == 0
    for name in ["records.jsonl", "rejects.csv", "checkpoint.json"] {
      expect read_file_bytes("job/{name}") == read_file_bytes("job2/{name}")
    }
  })
}

test "cells are trimmed and null words are empty, but a reject keeps its text" with scenarios {
  rows = " 1\t, NULL ,\"NULL\"\n-1,2,x\n3,\"NULL\",x\n4,null,x\n\" 5 \",-1,\"  \"\n6,1, \"x\"\n"
  with_input("id,stock,note\n{rows}", () => {
    set_rules(`"trim": true, "null_words": ["NULL", "-1"]`, [
      id_column,
      `{"name": "stock", "type": "integer", "optional": true}`,
      optional_note,
    ])
    expect run_command(convert) == ended(0, "finished: 6 rows, 2 records, 4 rejects")
    expect_records([`{"id":1,"stock":null,"note":"NULL"}`, `{"id":5,"stock":null,"note":null}`])
    expect_rejects([
      reject(2, 3, "id: is empty", "-1,2,x"),
      reject(3, 4, "stock: expected a 64-bit integer", `3,"NULL",x`),
      reject(4, 5, "stock: expected a 64-bit integer", "4,null,x"),
      reject(6, 7, "a quote in a cell that doesn't start with one", `6,1, "x"`),
    ])
  })
}

test "a bad boolean's reason changes only if the words mean something else" with scenarios {
  (words, reason) = each(
    (`"true_words": ["1", "TRUE"]`, "true, false, 1 or 0"),
    (`"true_words": ["1"]`, "a word for true or false"),
    (`"false_words": ["f"]`, "a word for true or false"),
  )
  with_input("paid\n1\nx\n", () => {
    set_rules(words, [`{"name": "paid", "type": "boolean"}`])
    expect run_command(convert).exit_code == 0
    expect_records([`{"paid":true}`])
    expect_rejects([reject(2, 3, "paid: expected {reason}", "x")])
  })
}

test "a grouped integer keeps its range, and a column's own settings win" with scenarios {
  rows =
    " -9.223.372.036.854.775.808 , a \n9.223.372.036.854.775.808,b\n1234.567,b\n1.2345,b\n1,a\n"
  with_input("id,code\n{rows}", () => {
    set_rules(`"trim": true, "thousands": ".", "null_words": ["NULL"], "assume_offset": "Z"`, [
      id_column,
      `{"name": "code", "type": "text", "trim": false, "null_words": ["a"]}`,
    ])
    expect run_command(convert) == ended(0, "finished: 5 rows, 1 record, 4 rejects")
    expect_records([`{"id":-9223372036854775808,"code":" a "}`])
    expect_rejects([
      reject(2, 3, "id: expected a 64-bit integer", "9.223.372.036.854.775.808,b"),
      reject(3, 4, "id: expected a 64-bit integer", "1234.567,b"),
      reject(4, 5, "id: expected a 64-bit integer", "1.2345,b"),
      reject(5, 6, "code: is empty", "1,a"),
    ])
  })
}

test "a German export is read as it's written, and no other form is guessed at" with scenarios {
  export = """
    id;amount;due;paid
    1.000;1.234,50;31.01.2027;WAHR
    2;12.50;31.01.2027;falsch
    3;0.123;31.01.2027;falsch
    4;1,5;2027-01-31;falsch
    5;1,5;29.02.2027;falsch
    6;1,5;01.02.2027;true
    7;-1234,5;01.02.2027;Falsch
    8;1,5;1.2.2027;wahr

    """
  with_input(export, () => {
    marks = `"delimiter": ";", "thousands": ".", "decimal_mark": ",", "date_format": "DD.MM.YYYY"`
    set_rules(marks + `, "true_words": ["wahr"], "false_words": ["falsch"]`, [
      id_column,
      `{"name": "amount", "type": "decimal"}`,
      `{"name": "due", "type": "date"}`,
      `{"name": "paid", "type": "boolean"}`,
    ])
    expect run_command(convert) == ended(0, "finished: 8 rows, 2 records, 6 rejects")
    expect_records([
      `{"id":1000,"amount":1234.50,"due":"2027-01-31","paid":true}`,
      `{"id":7,"amount":-1234.5,"due":"2027-02-01","paid":false}`,
    ])
    expect_rejects([
      reject(2, 3, "amount: expected a decimal number", "2;12.50;31.01.2027;falsch"),
      reject(3, 4, "amount: expected a decimal number", "3;0.123;31.01.2027;falsch"),
      reject(4, 5, "due: expected a date (DD.MM.YYYY)", "4;1,5;2027-01-31;falsch"),
      reject(5, 6, "due: expected a date (DD.MM.YYYY)", "5;1,5;29.02.2027;falsch"),
      reject(6, 7, "paid: expected a word for true or false", "6;1,5;01.02.2027;true"),
      reject(8, 9, "due: expected a date (DD.MM.YYYY)", "8;1,5;1.2.2027;wahr"),
    ])
  })
}

test "each record ends with the input's name, without its folders" with scenarios {
  path = "exports/jan/orders-01.csv"
  with_input("", () => {
    write_file(path, "id,note\n1,\"two\nlines\"\n2,x,orders-01.csv\n3,\n")
    set_rules(`"source_field": "source"`, [id_column, optional_note])
    expect run_command("{convert.replace("in.csv", path)} --checkpoint-every {each("1", "1K")}")
      == ended(0, "finished: 3 rows, 2 records, 1 reject")
    expect_records([
      `{"id":1,"note":"two\nlines","source":"orders-01.csv"}`,
      `{"id":3,"note":null,"source":"orders-01.csv"}`,
    ])
    expect_rejects([reject(2, 4, "expected 2 cells, found 3", "2,x,orders-01.csv")])
  })
}

test "the input's name is never a null word" with scenarios {
  with_input("", () => {
    write_file("NULL", "note\n NULL \n")
    set_rules(`"source_field": "source", "trim": true, "null_words": ["NULL"]`, [optional_note])
    expect run_command(convert.replace("in.csv", "NULL"))
      == ended(0, "finished: 1 row, 1 record, 0 rejects")
    expect_records([`{"note":null,"source":"NULL"}`])
  })
}

pub fn with_paused_source_job(scene: fn()) {
  with_input("id\n1\nx\ny\n4\n", () => {
    set_rules(`"source_field": "source"`, [id_column])
    expect_pause("--pause-after 2", 3)
    scene()
  })
}

pub fn expect_source_job_finishes(path: Str) {
  expect run_command("{convert.replace("in.csv", path)} --pause-after 2 --continue-after 3")
    == ended(0, "finished: 4 rows, 2 records, 2 rejects")
  expect_records([`{"id":1,"source":"in.csv"}`, `{"id":4,"source":"in.csv"}`])
  expect_rejects([
    reject(2, 3, "id: expected a 64-bit integer", "x"),
    reject(3, 4, "id: expected a 64-bit integer", "y"),
  ])
}

test "a job keeps the name that it was begun with, if its input is renamed" with scenarios {
  with_paused_source_job(() => {
    main_host().run_function(() => io.rename("in.csv", "renamed.csv"))
    expect_source_job_finishes("renamed.csv")
  })
}

test "a source_field adds itself to each record, and changes no reject or pause" (
  rows: List<Row>,
  any_name: rules.ColumnName,
  is_trimmed: Bool,
  pause_after: Few,
  block_size: u8,
) with scenarios {
  field = each(any_name, "note")
  with_input("id,note\n" + rows.map(row => row.text).join("\n"), () => {
    trim = "\"trim\": {is_trimmed}"
    set_rules(trim)
    write_file("named.json", rules_json("{trim}, \"source_field\": {json.quote(field)}"))
    loop {
      pauses = "--pause-after {pause_after} --continue-after {saved_rows()}"
      options = "--checkpoint-every {Int(block_size) + 1} {pauses}"
      named = run_command("in.csv --rules named.json --job named {options}")
      if field is "id" | "note" {
        expect named.exit_code == 2
        return
      }

      expect named == run_command("{convert} {options}")
      expect read_file("named/rejects.csv") == read_file("job/rejects.csv")
      plain = read_file("job/records.jsonl") else panic("the job has run")
      expect read_file("named/records.jsonl")
        == plain.replace("}\n", ",{json.quote(field)}:\"in.csv\"}\n")
      if named.exit_code == 0 { return }
      expect named.exit_code == 3
    }
  })
}

test "no fault or renaming gives one job's records two names" with scenarios {
  set_time_limit(120s)
  command = "{convert} --checkpoint-every 2"
  with_input("id\n1\n1\n", () => {
    set_rules(`"source_field": "source"`, [id_column])
    simulate(() => { _ = run_command(command) })

    name = if read_file("job/checkpoint.json") is none { "renamed.csv" } else { "in.csv" }
    main_host().run_function(() => io.rename("in.csv", "renamed.csv"))
    expect run_command(command.replace("in.csv", "renamed.csv")).exit_code == 0
    expect_records(List.filled(2, "\{\"id\":1,\"source\":\"{name}\"}"))
  })
}

// Gives `path` these contents, and the modification time that in.csv has now.
pub fn write_with_input_time(path: Str, contents: [u8]) {
  main_host().run_function(() => {
    stat = io.stat("in.csv") else panic("the test wrote it")
    file = io.open_to_write("./{path}", durable: false)
    file.write_at(0, contents)
    file_details.set_metadata(file, modified: stat.modified)
  })
}

pub const contents_changed = "the input's contents changed"

pub const end_size = 64 << 10

// Its first row is bad, and its second takes it to this size.
pub fn export_of_size(size: Int) -> List<u8> {
  concat(["id,note\nx,a\n1,", "a".repeat(size - 15), "\n"])
}

pub fn with_byte_changed(contents: [u8], at: Int) -> List<u8> {
  var changed = copy contents
  changed[at] ^= 1
  changed
}

test "an export that was cut in its last cell gets a warning, on each run" with scenarios {
  with_input("id,amount\n1,100.00\n2,12", () => {
    set_rules(columns: [id_column, `{"name": "amount", "type": "decimal"}`])
    for _ in 0..2 {
      expect run_command(convert) == finished_with_warning("2 rows, 2 records, 0 rejects")
      expect_records([`{"id":1,"amount":100.00}`, `{"id":2,"amount":12}`])
    }
  })
}

test "wherever an export is cut, just the runs that finish warn, unless it ends with a line feed"
    with scenarios {
  export = concat([sample, "\r\n5,\"é\"\n", [0]])
  cut = export[..each(0..=export.size)]
  (has_header, is_earlier_job) = each((true, false), (false, false), (false, true))
  with_input(cut, () => {
    set_rules("\"header\": {has_header}")
    if is_earlier_job { begin_earlier_job() }

    // That's enough runs to get past each pause, and then to find the job finished.
    for _ in 0..7 {
      result = run_command("{convert} --pause-after 1 --continue-after {saved_rows()}")
      must_warn = result.exit_code == 0 and cut.last() is some(byte) and byte != '\n'
      expect result.stderr.starts_with(cut_warning) == must_warn
      expect result.stderr.lines().size == if must_warn { 2 } else { 1 }
    }

    expect run_command(convert).exit_code == 0
      or (has_header and cut.size < "\u{feff}id,note\r\n".size)
  })
}

test "it's the last byte of a long export that decides the warning" with scenarios {
  export = export_of_size(each(end_size, end_size + 1, 3 * end_size))
  counts = "2 rows, 1 record, 1 reject"
  with_input(export, () => {
    expect run_command(convert) == ended(0, "finished: {counts}")
    write_file("in.csv", export[..export.size - 1])
    expect run_command("{convert}2") == finished_with_warning(counts)
  })
}

const out_of_years = "until: is outside the years 0000 to 9999 in UTC"
const not_a_timestamp = "until: expected an RFC 3339 timestamp"

test "a timestamp whose only fault is its year in UTC is rejected for that" with scenarios {
  export = """
    until
    9999-12-31 18:59:59
    9999-12-31 19:00:00
    9999-12-31T23:59:59-05:00
    0000-01-01T00:30:00+01:00
    9999-12-32 23:59:59
    9999-12-31T23:59:59Z

    """
  with_input(export, () => {
    set_rules(`"assume_offset": "-05:00"`, [`{"name": "until", "type": "timestamp"}`])
    expect run_command(convert) == ended(0, "finished: 6 rows, 2 records, 4 rejects")
    expect_records([`{"until":"9999-12-31T23:59:59Z"}`, `{"until":"9999-12-31T23:59:59Z"}`])
    expect_rejects([
      reject(2, 3, out_of_years, "9999-12-31 19:00:00"),
      reject(3, 4, out_of_years, "9999-12-31T23:59:59-05:00"),
      reject(4, 5, out_of_years, "0000-01-01T00:30:00+01:00"),
      reject(5, 6, not_a_timestamp, "9999-12-32 23:59:59"),
    ])
  })
}

type MinuteOfDay = Int where 0 <= it < 24 * 60

fn as_clock(minutes: Int) -> Text { "{(minutes / 60).zero_pad(2)}:{(minutes % 60).zero_pad(2)}" }

test "a new job blames the year just when that's the only fault, whatever the column's settings" (
  minute: MinuteOfDay,
  offset_minutes: MinuteOfDay,
  is_offset_assumed: Bool,
  is_trimmed: Bool,
  is_earlier_job: Bool,
) with scenarios {
  (format, wrong_form) = each(
    ("YYYY-MM-DD", not_a_timestamp),
    ("DD.MM.YYYY", "until: expected a timestamp (DD.MM.YYYY)"),
  )
  (year, month, day, sign, is_outside) = each(
    ("0000", "01", "01", "+", minute < offset_minutes),
    ("9999", "12", "31", "-", minute + offset_minutes >= 24 * 60),
  )
  date = format.replace("YYYY", year).replace("MM", month).replace("DD", day)
  offset = sign + as_clock(offset_minutes)
  ending = "{if is_offset_assumed { "" } else { offset[..] }}{if is_trimmed { " " } else { "" }}"
  malformed = "{date} {as_clock(minute)}:61{ending}"
  cell = malformed.replace(":61", ":00")
  with_input("until\n{malformed}\n{cell}\n", () => {
    assumed = if is_offset_assumed { offset[..] } else { "" }
    set_rules(
      "\"date_format\": \"{format}\", \"assume_offset\": \"{assumed}\", \"trim\": {is_trimmed}",
      [`{"name": "until", "type": "timestamp"}`],
    )
    if is_earlier_job { begin_earlier_job() }
    expect_pause("--pause-after 1", 1)
    expect run_command("{convert} --continue-after 1").exit_code == 0

    var rejects: List<Text> = [reject(1, 2, wrong_form, malformed)]
    if is_outside {
      rejects.push(reject(2, 3, if is_earlier_job { wrong_form } else { out_of_years }, cell))
    }

    expect_rejects(rejects)
  })
}

test "a null word reads a placeholder that's out of range as null, unless it's quoted"
    with scenarios {
  placeholder = "9999-12-31T23:59:59-05:00"
  with_input("until\n{placeholder}\n\"{placeholder}\"\n", () => {
    set_rules("\"null_words\": [\"{placeholder}\"]", [
      `{"name": "until", "type": "timestamp", "optional": true}`,
    ])
    expect run_command(convert).exit_code == 0
    expect_records([`{"until":null}`])
    expect_rejects([reject(2, 3, out_of_years, "\"{placeholder}\"")])
  })
}
