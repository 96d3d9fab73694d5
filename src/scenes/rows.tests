// Converting an input's rows, wherever its blocks fall.
import server/scenarios { read_file_bytes, run_command, write_file }
import /src/main {
  convert, ended, expect_records, expect_rejects, expect_sample_output, finished_with_warning,
  reject, sample, set_rules, with_input,
}

test "good rows go to one file and bad rows to another" with scenarios {
  with_input(sample, () => {
    expect run_command(convert) == finished_with_warning("4 rows, 2 records, 2 rejects")
    expect_sample_output()
  })
}

test "an input may have another delimiter, no header and no rows" with scenarios {
  with_input("a,b\t1\n", () => {
    set_rules(`"delimiter": "\t", "header": false`, [
      `{"name": "a", "type": "text"}`,
      `{"name": "b", "type": "boolean"}`,
    ])
    expect run_command(convert).exit_code == 0
    expect_records([`{"a":"a,b","b":true}`])

    write_file("in.csv", "")
    expect run_command("{convert}2") == ended(0, "finished: 0 rows, 0 records, 0 rejects")
    expect_records([], "job2")
  })
}

test "the first row is found after a byte-order mark, or a header of two lines" with scenarios {
  (start, has_header, line) = each(("\u{feff}", false, 1), ("\"a\nb\"\n", true, 3))
  with_input("{start}x\n", () => {
    set_rules("\"header\": {has_header}", [`{"name": "a\nb", "type": "integer"}`])
    expect run_command(convert) == ended(0, "finished: 1 row, 0 records, 1 reject")
    expect_rejects([reject(1, line, "a\nb: expected a 64-bit integer", "x")])
  })
}

test "floats, booleans and timestamps are written in one form, however they were given"
    with scenarios {
  export = """
    ratio,paid,at
    +1.5e3,TRUE,2016-12-31T23:59:60Z
    1e999,1,2027-01-01T10:00:00Z
    .5,0,2027-01-01 10:00:00+0530
    1,yes,2027-01-01T10:00:00


    """
  with_input(export, () => {
    set_rules(columns: [
      `{"name": "ratio", "type": "float"}`,
      `{"name": "paid", "type": "boolean"}`,
      `{"name": "at", "type": "timestamp"}`,
    ])
    expect run_command(convert) == ended(0, "finished: 5 rows, 2 records, 3 rejects")
    expect_records([
      `{"ratio":1500,"paid":true,"at":"2017-01-01T00:00:00Z"}`,
      `{"ratio":0.5,"paid":false,"at":"2027-01-01T04:30:00Z"}`,
    ])
  })
}

test "the output is the same wherever the blocks and checkpoints fall" with scenarios {
  size = each(1..sample.size)
  with_input(sample, () => {
    expect run_command("{convert} --checkpoint-every {size}").exit_code == 0
    expect_sample_output()
  })
}

// Rows whose fate is known by construction, so that the model needs no parser.
pub table Row  | text: Str         | note_json: Str? | reason: Str? {
  plain        | "7,a"             | `"a"`           | none
  many_lines   | "7,\"\n8,b\r\n\"" | `"\n8,b\r\n"`   | none
  quotes       | `"7",""",é"""`    | `"\",é\""`      | none
  blank        | ""                | none            | "expected 2 cells, found 1"
  extra_cell   | "7,a,"            | none            | "expected 2 cells, found 3"
  two_problems | "\"7\n\","        | none            | "id: expected a 64-bit integer; note: is empty"
  bare_quote   | `7,a"`            | none            | "a quote in a cell that doesn't start with one"
  after_quote  | "7,\"a\nb\"c"     | none            | "text after a cell's closing quote"
  bare_cr      | "7,a\rb"          | none            | "a carriage return with no line feed after it"
}

test "every row comes out once, in order, wherever the job stops" (
  rows: List<(Row, Bool)>,
  block_size: u8,
  pause_after: u8,
) with scenarios {
  var input = "id,note\n", records = List<Text>(), rejects = List<Text>()
  for index, (row, ends_with_cr) in rows {
    if row.note_json is some(note) { records.push("\{\"id\":7,\"note\":{note}}") }
    if row.reason is some(reason) {
      rejects.push(reject(index + 1, input.count("\n") + 1, reason, row.text))
    }

    input += row.text + if ends_with_cr { "\r\n" } else { "\n" }
  }

  with_input(input, () => {
    command = "{convert} --checkpoint-every {Int(block_size) + 1} --pause-after {pause_after % 4}"
    var result = run_command(command)
    while result.exit_code == 3 {
      (_, some(row)) = result.stderr.trim().cut_last(' ') else panic("a pause names its row")
      result = run_command("{command} --continue-after {row}")
    }

    expect result.exit_code == 0
    expect_records(records)
    expect_rejects(rejects)
  })
}

test "any bytes at all convert the same way in small blocks as in large" (
  bytes: List<u8>,
  block_size: u8,
) with scenarios {
  symbols = concat(["7,,\"\"\n\n\r", [0, 0xc3, 0xa9]])
  body = bytes.map(byte => symbols[Int(byte) % symbols.size])
  with_input(concat(["id,note\n", body]), () => {
    expect run_command(
      "{convert} --pause-after 0 --checkpoint-every {block_size % 8 + 1}"
    ).exit_code == 0
    expect run_command("{convert}2 --pause-after 0").exit_code == 0
    for name in ["records.jsonl", "rejects.csv", "checkpoint.json"] {
      expect read_file_bytes("job/{name}") == read_file_bytes("job2/{name}")
    }
  })
}
