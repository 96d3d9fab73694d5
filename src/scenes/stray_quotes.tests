// Stray quotes, and the limit on a row's lines that catches them.
import server/scenarios { run_command }
import /src/main {
  Few, convert, ended, expect_pause, expect_records, expect_refusal, expect_rejects,
  finished_with_warning, reject, set_rules, with_input, written_records,
}

const too_many_lines = "more lines than max_lines allows"
const joined_rows = "2,\"Fragile\n" + "9,ok\n".repeat(999) + "1002,pipe 12\""

test "two stray quotes that join 1,001 lines make a reject and a pause" with scenarios {
  with_input("id,note\n1,ok\n{joined_rows}\n1003,ok\n", () => {
    expect_pause(each("", "--checkpoint-every 1K"), 2)
    set_rules(`"max_lines": 1000`)
    expect run_command("{convert} --continue-after 2")
      == ended(0, "finished: 3 rows, 2 records, 1 reject")
    expect_records([`{"id":1,"note":"ok"}`, `{"id":1003,"note":"ok"}`])
    expect_rejects([reject(2, 3, too_many_lines, joined_rows)])

    set_rules(each(`"max_lines": 1001`, `"max_lines": 0`))
    expect_refusal("the column rules changed")
    expect run_command("{convert}2") == ended(0, "finished: 3 rows, 3 records, 0 rejects")
  })
}

test "a row over the limit gets only that reason, and its line ending isn't counted"
    with scenarios {
  (second, last) = ("x,\"a\nb\nc\",extra", "4,\"a\nb\nc\"")
  with_input("id,note\r\n1,\"a\r\nb\"\r\n{second}\n3,ok\n{last}", () => {
    set_rules(`"max_lines": 2`)
    expect run_command(convert) == finished_with_warning("4 rows, 2 records, 2 rejects")
    expect_records([`{"id":1,"note":"a\r\nb"}`, `{"id":3,"note":"ok"}`])
    expect_rejects([reject(2, 4, too_many_lines, second), reject(4, 8, too_many_lines, last)])
  })
}

test "the limit doesn't apply to the header" with scenarios {
  with_input("\"a\nb\"\nx\n", () => {
    set_rules(`"max_lines": 1`, [`{"name": "a\nb", "type": "text"}`])
    expect run_command(convert) == ended(0, "finished: 1 row, 1 record, 0 rejects")
  })
}

table NotePart | text: Str {
  letter       | "a"
  quote        | `""`
  lf           | "\n"
  cr           | "\r"
  crlf         | "\r\n"
}

// What's around a quoted note, and why that row is rejected if there's no limit.
table Frame   | before: Str | after: Str | reason: Str? {
  good        | `7,"a`      | `"`        | none
  bad_id      | `x,"a`      | `"`        | "id: expected a 64-bit integer"
  after_quote | `7,"a`      | `"b`       | "text after a cell's closing quote"
  bare_cr     | "7\r,\"a"   | `"`        | "a carriage return with no line feed after it"
}

test "just the rows over the limit are rejected for it, and they pause a job as broken ones do" (
  rows: List<(Frame, List<NotePart>, Bool)>,
  has_last_ending: Bool,
  limit: Few,
  pause_after: Few,
  block_size: u8,
) with scenarios {
  var input = "id,note\n", rejects = List<Text>()
  var records = 0, bad_run = 0, pauses = List<Int>()
  for index, (frame, note, ends_with_cr) in rows {
    text = frame.before + note.map(part => part.text).join("") + frame.after
    var row = copy text
    if has_last_ending or index < rows.size - 1 {
      row += if ends_with_cr { "\r\n" } else { "\n" }
    }

    is_broken = frame is :after_quote | :bare_cr
    is_too_long = limit != 0 and 1 + max(text.count("\n"), text.count("\r")) > limit
    reason: Str? = if is_too_long and not is_broken { too_many_lines } else { frame.reason }
    if reason is some(why) {
      rejects.push(reject(index + 1, input.count("\n") + 1, why, text))
      bad_run += if is_broken or is_too_long {
        max(max(row.count("\n"), row.count("\r")), 1)
      } else {
        1
      }
    } else {
      records += 1
      bad_run = 0
    }

    if 0 < pause_after <= bad_run {
      pauses.push(index + 1)
      bad_run = 0
    }

    input += row
  }

  with_input(input, () => {
    set_rules("\"max_lines\": {limit}")
    options = "--checkpoint-every {Int(block_size) + 1} --pause-after {pause_after}"
    var last_pause = 0
    for row in pauses {
      expect_pause("{options} --continue-after {last_pause}", row)
      last_pause = row
    }

    expect run_command("{convert} {options} --continue-after {last_pause}").exit_code == 0
    expect written_records() == records
    expect_rejects(rejects)
  })
}

test "a quote escaped with a backslash closes its cell, so the cell's next line is a row"
    with scenarios {
  with_input("id,note\n1,\"a 5\\\" pipe\n99,inner\nend\"\n", () => {
    expect run_command(convert) == ended(0, "finished: 3 rows, 1 record, 2 rejects")
    expect_records([`{"id":99,"note":"inner"}`])
  })
}
