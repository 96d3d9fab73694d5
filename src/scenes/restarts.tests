// Running a job again, after a kill, a fault or its end.
import server/scenarios { check_concurrent, power_loss, run_command }
import /src/main {
  convert, ended, expect_sample_output, finished_with_warning, kill_when, leave_interrupted_job,
  sample, saved_rows, with_input, written_records,
}

test "a finished job is left as it is" with scenarios {
  with_input(sample, () => {
    first = run_command(convert)
    expect run_command(convert) == first
    expect_sample_output()
  })
}

test "a restart keeps what the checkpoint counts, and trims the rest" with scenarios {
  with_input(sample, () => {
    leave_interrupted_job()
    expect run_command(convert) == finished_with_warning("4 rows, 2 records, 2 rejects")
    expect_sample_output()
  })
}

test "kills, power cuts and disk faults don't change the output" with scenarios {
  set_time_limit(120s)
  command = "{convert} --checkpoint-every {each(8, 20)}"
  with_input(sample, () => {
    simulate(
      () => for _ in 0..2 {
        if run_command(command).exit_code == 0 { expect_sample_output() }
      }
    )

    expect run_command(command) == finished_with_warning("4 rows, 2 records, 2 rejects")
    power_loss()
    expect_sample_output()
  })
}

test "a kill loses less than two intervals' work, early or late in a job" with scenarios {
  interval = 100  // rows, of 4 bytes each
  command = "{convert} --checkpoint-every {4 * interval}"
  with_input("id,note\n" + "1,a\n".repeat(2000), () => {
    for rows in [250, 1500, 1900] {
      kill_when(command, () => written_records() >= rows)
      expect written_records() - saved_rows() < 2 * interval
    }

    expect run_command(command) == ended(0, "finished: 2,000 rows, 2,000 records, 0 rejects")
  })
}

test "two runs at once act as if one ran after the other" with scenarios {
  with_input(sample, () => {
    check_concurrent("{convert} --checkpoint-every 20", convert, busy: ["another run is working"])
  })
}
