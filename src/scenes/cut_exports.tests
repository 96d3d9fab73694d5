// The warning for an input that has no final line ending.
import server/scenarios { run_command, write_file }
import /src/main {
  convert, cut_warning, end_size, ended, expect_records, export_of_size, finished_with_warning,
  id_column, reject, sample, saved_rows, set_rules, with_input,
}
import /src/terms { Addition }
import ./older_jobs { begin_job_before }

test "an export that was cut in its last cell gets a warning, on each run" with scenarios {
  with_input("id,amount\n1,100.00\n2,12", () => {
    set_rules(columns: [id_column, `{"name": "amount", "type": "decimal"}`])
    for _ in 0..2 {
      expect run_command(convert) == finished_with_warning("2 rows, 2 records, 0 rejects")
      expect_records([`{"id":1,"amount":100.00}`, `{"id":2,"amount":12}`])
    }
  })
}

test "wherever an export is cut, just the runs that finish warn, unless it ends with a line feed"
    with scenarios {
  export = concat([sample, "\r\n5,\"é\"\n", [0]])
  cut = export[..each(0..=export.size)]
  jobs: List<(Bool, Addition?)> = [(true, none), (false, none), (false, :line_limit)]
  (has_header, begun_before) = each(jobs)
  with_input(cut, () => {
    set_rules("\"header\": {has_header}")
    if begun_before is some(addition) { begin_job_before(addition) }

    // That's enough runs to get past each pause, and then to find the job finished.
    for _ in 0..7 {
      result = run_command("{convert} --pause-after 1 --continue-after {saved_rows()}")
      must_warn = result.exit_code == 0 and cut.last() is some(byte) and byte != '\n'
      expect result.stderr.starts_with(cut_warning) == must_warn
      expect result.stderr.lines().size == if must_warn { 2 } else { 1 }
    }

    expect run_command(convert).exit_code == 0
      or (has_header and cut.size < "\u{feff}id,note\r\n".size)
  })
}

test "it's the last byte of a long export that decides the warning" with scenarios {
  export = export_of_size(each(end_size, end_size + 1, 3 * end_size))
  counts = "2 rows, 1 record, 1 reject"
  with_input(export, () => {
    expect run_command(convert) == ended(0, "finished: {counts}")
    write_file("in.csv", export[..export.size - 1])
    expect run_command("{convert}2") == finished_with_warning(counts)
  })
}
