// Jobs that an earlier release began.
import io
import server/scenarios { main_host, run_command }
import /src/checkpoint
import /src/input { Input }
import /src/main {
  convert, ended, expect_pause, expect_refusal, saved_rows, set_rules, two_bad_runs, with_input,
  write_with_input_time, written_records,
}
import /src/output
import /src/rules

// Saves a job's first checkpoint as earlier releases did. It has a limit only if rules.json sets
// one.
pub fn begin_earlier_job() {
  main_host().run_function(() => {
    old_rules = rules.parse(io.read("rules.json"))
    opened = Input.open("in.csv", 64)
    checkpoint.Checkpoint {
      state: :unfinished,
      progress: opened.skip_header(old_rules),
      records: output.empty,
      rejects: output.empty,
      input: opened.stamp,
      rules: old_rules,
    }.save(io.Folder.open_or_create("job"))
  })
}

test "a job from before there were limits has none, however often it's restarted" with scenarios {
  long_row_and_bad_row = "1,\"{"\n".repeat(1000)}\"\nx,a\n"
  with_input("id,note\n" + long_row_and_bad_row.repeat(2), () => {
    begin_earlier_job()
    for row in [0, 2, 4] {
      set_rules(each("", `"max_lines": 0`))
      result = run_command("{convert} --pause-after 1 --continue-after {row}")
      expect result.exit_code == if row == 4 { 0 } else { 3 }
      for limit in [1, 1000, 1001] {
        set_rules("\"max_lines\": {limit}")
        expect_refusal("the column rules changed")
      }
    }

    expect saved_rows() == 4 and written_records() == 2
  })
}

test "an earlier job never compares its input's contents" with scenarios {
  with_input(two_bad_runs, () => {
    set_rules(`"max_lines": 1000`)
    begin_earlier_job()
    expect_pause("--pause-after 2", 3)
    write_with_input_time("in.csv", two_bad_runs.replace("7,g", "8,h"))
    expect run_command("{convert} --continue-after 3").exit_code == 0
    write_with_input_time("in.csv", two_bad_runs)
    expect run_command(convert) == ended(0, "finished: 7 rows, 3 records, 4 rejects")
  })
}
