// Jobs that an earlier release began.
import io
import server/scenarios { main_host, run_command, write_file }
import /src/checkpoint
import /src/header
import /src/input { Input }
import /src/main {
  convert, ended, expect_pause, expect_refusal, saved_rows, set_rules, two_bad_runs, with_input,
  write_with_input_time, written_records,
}
import /src/output
import /src/rules_file
import /src/terms { Addition, Terms }

// Saves a job's first checkpoint, as a release did that came before this addition.
pub fn begin_job_before(addition: Addition) {
  main_host().run_function(() => {
    given = rules_file.parse(io.read("rules.json"))
    opened = Input.open("in.csv", 64)
    var old_terms = Terms { ..Terms(given, opened), ends_digest: none }
    if addition is :line_limit {
      old_terms = Terms { ..old_terms, max_lines: terms.no_limit, is_before_max_lines: true }
    }

    checkpoint.Checkpoint {
      state: :unfinished,
      progress: header.skip(opened, given.rules),
      records: output.empty,
      rejects: output.empty,
      terms: old_terms,
    }.save(io.Folder.open_or_create("job"))
  })
}

test "a job from before there were limits has none, however often it's restarted" with scenarios {
  long_row_and_bad_row = "1,\"{"\n".repeat(1000)}\"\nx,a\n"
  with_input("id,note\n" + long_row_and_bad_row.repeat(2), () => {
    begin_job_before(:line_limit)
    for row in [0, 2, 4] {
      set_rules(each("", `"max_lines": 0`))
      result = run_command("{convert} --pause-after 1 --continue-after {row}")
      expect result.exit_code == if row == 4 { 0 } else { 3 }
      for limit in [1, 1000, 1001] {
        set_rules("\"max_lines\": {limit}")
        expect_refusal("the column rules changed")
      }
    }

    expect saved_rows() == 4 and written_records() == 2
  })
}

test "a job from before the ends were checked never compares its input's contents" with scenarios {
  with_input(two_bad_runs, () => {
    set_rules(`"max_lines": 1000`)
    begin_job_before(:ends_check)
    expect_pause("--pause-after 2", 3)
    write_with_input_time("in.csv", two_bad_runs.replace("7,g", "8,h"))
    expect run_command("{convert} --continue-after 3").exit_code == 0
    write_with_input_time("in.csv", two_bad_runs)
    expect run_command(convert) == ended(0, "finished: 7 rows, 3 records, 4 rejects")
  })
}

// A checkpoint of the first release, for an input of 12 bytes that was last changed in 2001.
const first_release = """
  \{"state": "unfinished",
   "progress": \{"offset": 8, "line_feeds": 1, "records": 0, "rejects": 0, "bad_run": 0},
   "records": \{"size": 0, "tail_checksum": 0}, "rejects": \{"size": 0, "tail_checksum": 0},
   "input": \{"size": 12, "modified": "1000000000000000000"},
   "rules": \{"columns": [\{"name": "id", "type": "integer", "optional": false},
     \{"name": "note", "type": "text", "optional": false}], "delimiter": ",", "header": true}}
  """

test "a job of the first release is refused if its input's time changed" with scenarios {
  with_input("id,note\n1,a\n", () => {
    write_file("job/checkpoint.json", first_release)
    expect_refusal("the input's modification time changed")
  })
}

test "a setting that's edited into a checkpoint with no checksum matches no rules" with scenarios {
  (key, setting) = each(
    (`"header"`, `"trim": false`),
    (`"header"`, `"trim": true`),
    (`"optional"`, `"trim": false`),
    (`"optional"`, `"null_words": ["b", "a"]`),
    (`"optional"`, `"assume_offset": "Z"`),
  )
  with_input("id,note\n1,a\n", () => {
    write_file("job/checkpoint.json", first_release.replace(key, "{setting}, {key}"))
    set_rules(setting)
    expect_refusal("the column rules changed")
  })
}
