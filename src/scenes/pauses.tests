// Pausing at a run of bad rows, and going on.
import server/scenarios { read_file, run_command, write_file }
import /src/main {
  convert, ended, expect_pause, expect_refusal, expect_rejects, job_files, kill_when, reject,
  saved_rows, two_bad_runs, with_input, written_records,
}

test "a run of bad rows pauses the job until that pause is named" with scenarios {
  with_input(two_bad_runs, () => {
    counts = "3 rows, 1 record, 2 rejects"
    advice = "See the end of rejects.csv. To go on, add --continue-after 3"
    expect run_command("{convert} --pause-after 2")
      == ended(3, "paused by a run of bad rows: {counts}. {advice}")
    expect (read_file("job/rejects.csv") else "").ends_with("\"x,c\"\n")

    at_pause = job_files()
    expect_pause(
      each("--pause-after 2", "--pause-after 0", "--continue-after 2", "--continue-after 4"),
      3,
    )
    expect job_files() == at_pause

    for _ in 0..2 { expect_pause("--pause-after 2 --continue-after 3", 6) }
    expect run_command("{convert} --pause-after 2 --continue-after 6").exit_code == 0

    expect run_command("{convert}2 --pause-after 0").exit_code == 0
    expect job_files() == job_files("job2")
  })
}

test "by default, it takes 100 bad rows to pause a job" with scenarios {
  with_input("id,note\n" + "x\n".repeat(99) + "1,a\n" + "x\n".repeat(101), () => {
    expect_pause("", 200)
  })
}

test "a pause that has been inspected doesn't come back after a kill" with scenarios {
  with_input(two_bad_runs, () => {
    expect_pause("--pause-after 2", 3)
    kill_when("{convert} --pause-after 2 --continue-after 3", () => written_records() == 2)
    expect saved_rows() == 3
    expect_pause("--pause-after 2", 6)
  })
}

test "a quote that swallows the rest of the input pauses the job" with scenarios {
  rest = "2,\"a\n" + "3,b\n".repeat(99)
  with_input("id,note\n1,a\n{rest}", () => {
    expect_pause("--checkpoint-every 64", 2)
    expect run_command("{convert} --continue-after 2")
      == ended(0, "finished: 2 rows, 1 record, 1 reject")
    expect_rejects([reject(2, 3, "a quote that is never closed", rest)])
  })
}

test "an unclosed quote's pause holds until its own row is named, and the input is as it was"
    with scenarios {
  with_input("id,note\n1,a\n2,\"b\n3,c\n4,d\n", () => {
    expect_pause("--pause-after 3 --checkpoint-every 4", 2)
    expect_rejects([reject(2, 3, "a quote that is never closed", "2,\"b\n3,c\n4,d\n")])

    at_pause = job_files()
    expect_pause("--pause-after 0 --continue-after 1", 2)
    expect job_files() == at_pause

    write_file("in.csv", "id,note\n1,a\n2,b\n3,c\n4,d\n")
    expect_refusal("the input's size changed", "{convert} --continue-after 2")
  })
}

test "a run of lines that end with carriage returns pauses the job" with scenarios {
  with_input("id,note\n1,a\n" + "2,b\r".repeat(1000) + "\n3,c\n", () => expect_pause("", 2))
}

// Ways to lose a run of good lines: what comes before them, their line ending, and what follows.
// Two stray quotes that make sound CSV depend on max_lines, and have their own tests.
table Damage            | before: Str | ending: Str | after: Str {
  open_quote_lf         | "\""        | "\n"        | ""
  open_quote_crlf       | "\""        | "\r\n"      | ""
  open_quote_cr         | "\""        | "\r"        | ""
  misplaced_quotes_lf   | "\""        | "\n"        | "\"x"
  misplaced_quotes_crlf | "\""        | "\r\n"      | "\"x"
  misplaced_quotes_cr   | "\""        | "\r"        | "\"x"
  lone_cr               | ""          | "\r"        | "x"
  extra_cell_lf         | ""          | ",\n"       | ""
  extra_cell_crlf       | ""          | ",\r\n"     | ""
}

test "a job pauses if enough lines in a run are lost, however few rejects they make" (
  damage: Damage,
  lines: u8,
  pause_after: u8,
  block_size: u8,
) with scenarios {
  (lost, limit) = (Int(lines) % 8 + 1, Int(pause_after) % 8 + 1)
  run_of_lines = "2,b{damage.ending}".repeat(lost)
  with_input("id,note\n1,a\n{damage.before}{run_of_lines}{damage.after}", () => {
    result = run_command("{convert} --checkpoint-every {Int(block_size) + 1} --pause-after {limit}")
    expect written_records() == 1
    expect result.exit_code == if lost >= limit { 3 } else { 0 }
  })
}

// Returns whether the run got as far as its pause.
fn expect_pause_or_fault(options: Str, row: Int) -> ignorable Bool {
  result = run_command("{convert} {options}")
  expect result.exit_code != 0
  if result.exit_code == 3 {
    expect result.stderr.ends_with("add --continue-after {row}\n")
  }

  result.exit_code == 3
}

test "no fault skips a pause or moves it" with scenarios {
  set_time_limit(120s)
  options = "--checkpoint-every 4 --pause-after 2"
  with_input(two_bad_runs, () => {
    simulate(() => {
      expect_pause_or_fault(options, 3)
      if expect_pause_or_fault(options, 3) {
        expect_pause_or_fault("{options} --continue-after 3", 6)
      }
    })

    // Leave to go on counts only once the job has paused, and the faults may have prevented that.
    expect run_command("{convert} {options}").exit_code == 3
    expect_pause("{options} --continue-after 3", 6)
    expect run_command("{convert} {options} --continue-after 6").exit_code == 0
    expect run_command("{convert}2").exit_code == 0
    expect job_files() == job_files("job2")
  })
}
