// What stops a job from being resumed: a change to its rules, its input, its outputs or its
// checkpoint.
import json
import sim
import server/scenarios { read_file, remove_file, run_command, wait, write_file }
import /src/checkpoint
import /src/main {
  contents_changed, convert, end_size, ended, expect_pause, expect_records, expect_refusal,
  expect_rejects, expect_sample_output, export_of_size, id_column, kill_when, leave_interrupted_job,
  optional_note, reject, rules_json, sample, sample_records, sample_rejects, set_rules,
  two_bad_runs, with_byte_changed, with_input, write_with_input_time,
}
import ./source_field { expect_source_job_finishes, with_paused_source_job }

test "resuming is refused if any rule changed" with scenarios {
  changed = each(
    rules_json().replace("integer", "decimal"),
    rules_json().replace("note", "remark"),
    rules_json(columns: [id_column, optional_note]),
    rules_json(`"delimiter": ";"`),
    rules_json(`"header": false`),
    rules_json(`"trim": true`),
    rules_json(`"source_field": "source"`),
    rules_json(columns: [id_column, `{"name": "note", "type": "text", "null_words": ["last"]}`]),
  )
  with_input(sample, () => {
    leave_interrupted_job()
    write_file("rules.json", changed)
    expect_refusal("the column rules changed")

    // The same rules, laid out differently, are no change.
    write_file("rules.json", json.pretty(rules_json().replace(" ", "")))
    expect run_command(convert).exit_code == 0
    expect_sample_output()
  })
}

test "resuming is refused if the limit changed, but not if the default is written out"
    with scenarios {
  limits = [
    ("", 1000),
    (`"max_lines": 0`, 0),
    (`"max_lines": 1000`, 1000),
    (`"max_lines": 1001`, 1001),
  ]
  (first, first_limit) = each(limits)
  (second, second_limit) = each(limits)
  with_input(sample, () => {
    set_rules(first)
    leave_interrupted_job()
    set_rules(second)
    if first_limit == second_limit {
      expect run_command(convert).exit_code == 0
      expect_sample_output()
    } else {
      expect_refusal("the column rules changed")
    }
  })
}

test "resuming is refused if the source_field was changed or removed" with scenarios {
  with_paused_source_job(() => {
    set_rules(each(`"source_field": "export"`, ""), [id_column])
    expect_refusal("the column rules changed")
    expect_refusal("the column rules changed", "{convert} --pause-after 2 --continue-after 3")

    // The order of the keys is no change.
    write_file("rules.json", "\{\"columns\": [{id_column}], \"source_field\": \"source\"}")
    expect_source_job_finishes("in.csv")
  })
}

const american_export = """
  at,due
  1/31/2027 22:00:00,20270131
  31/1/2027 22:00:00,20270131
  1/31/2027 22:00:00,1/31/2027
  02/01/2027T10:00:00Z,\\N

  """

fn set_american_rules(date_format: Str = "M/D/YYYY") {
  due_settings = `"date_format": "YYYYMMDD", "null_words": ["\\N", "00000000"]`
  set_rules("\"date_format\": \"{date_format}\", \"assume_offset\": \"-05:00\"", [
    `{"name": "at", "type": "timestamp"}`,
    `{"name": "due", "type": "date", "optional": true, ` + due_settings + "}",
  ])
}

fn reword_american_rules() {
  set_rules(`"trim": false, "date_format": "YYYYMMDD"`, [
    `{"name": "at", "type": "timestamp", "date_format": "M/D/YYYY", "assume_offset": "-05:00"}`,
    `{"name": "due", "type": "date", "optional": true, "null_words": ["00000000", "\\N", "\\N"]}`,
  ])
}

fn expect_american_output() {
  expect_records([
    `{"at":"2027-02-01T03:00:00Z","due":"2027-01-31"}`,
    `{"at":"2027-02-01T10:00:00Z","due":null}`,
  ])
  expect_rejects([
    reject(2, 3, "at: expected a timestamp (M/D/YYYY)", "31/1/2027 22:00:00,20270131"),
    reject(3, 4, "due: expected a date (YYYYMMDD)", "1/31/2027 22:00:00,1/31/2027"),
  ])
}

test "a job resumes only with settings that mean what its own do" with scenarios {
  go_on = "{convert} --pause-after 2 --continue-after 3"
  with_input(american_export, () => {
    set_american_rules()
    expect_pause("--pause-after 2", 3)

    set_american_rules("D/M/YYYY")
    expect_refusal("the column rules changed")
    expect_refusal("the column rules changed", go_on)

    reword_american_rules()
    expect run_command(go_on) == ended(0, "finished: 4 rows, 2 records, 2 rejects")
    expect_american_output()
  })
}

test "no fault or edit to the rules makes one job read a column in two ways" with scenarios {
  set_time_limit(120s)
  command = "{convert} --checkpoint-every 9"
  column = `{"name": "due", "type": "date"}`
  readings = [("M/D/YYYY", "2027-01-02"), ("D/M/YYYY", "2027-02-01")]
  with_input("due\n1/2/2027\n1/2/2027\n", () => {
    for index, (format, _) in readings {
      write_file("rules{index}.json", rules_json("\"date_format\": \"{format}\"", [column]))
    }

    simulate(() => for index in 0..2 { _ = run_command(command.replace(".json", "{index}.json")) })

    var accepted = 0
    for index, (_, date) in readings {
      exit_code = run_command(command.replace(".json", "{index}.json")).exit_code
      if exit_code == 4 { continue }
      expect exit_code == 0
      expect_records(List.filled(2, "\{\"due\":\"{date}\"}"))
      accepted += 1
    }

    expect accepted == 1
  })
}

test "resuming is refused if the input's size or time changed" with scenarios {
  with_input(sample, () => {
    leave_interrupted_job()
    wait(1s)
    write_file("in.csv", sample.replace("last", "LAST"))
    expect_refusal("the input's modification time changed")
    write_file("in.csv", sample + "\n")
    expect_refusal("the input's size changed")
  })
}

test "a finished or paused job is refused too, if its rules or its input changed" with scenarios {
  (pause_after, exit_code) = each((0, 0), (1, 3))
  (name, contents, reason) = each(
    ("rules.json", rules_json().replace("integer", "decimal"), "the column rules changed"),
    ("in.csv", sample + "\n", "the input's size changed"),
    ("in.csv", sample, "the input's modification time changed"),
  )
  with_input(sample, () => {
    expect run_command("{convert} --pause-after {pause_after}").exit_code == exit_code
    wait(1s)
    write_file(name, contents)
    expect_refusal(reason)
  })
}

test "a paused job doesn't go on with another export of the same size and time" with scenarios {
  with_input("id\n1\nx\n3\n", () => {
    set_rules(columns: [id_column])
    write_with_input_time("tue.csv", "id\n7\n8\n9\n")
    expect_pause("--pause-after 1", 2)
    expect_refusal(contents_changed, "{convert.replace("in.csv", "tue.csv")} --continue-after 2")

    expect run_command("{convert} --continue-after 2").exit_code == 0
    expect_records([`{"id":1}`, `{"id":3}`])
  })
}

type ExportSize = Int where 16 <= it <= 3 * end_size

test "a job in any state is refused if, and only if, a changed byte is in the first or last 64 KiB" (
  any_size: ExportSize,
  any_position: Size,
) with scenarios {
  set_time_limit(120s)
  size = [any_size, end_size + 1, 2 * end_size, 2 * end_size + 1, 3 * end_size][Sim.below(5)]
  export = export_of_size(size)
  edges = [0, end_size - 1, end_size, size - end_size - 1, size - end_size, size - 1]
  with_input(export, () => {
    state = sim.one_of(checkpoint.State.all)
    if state is :unfinished {
      kill_when(convert, () => read_file("job/checkpoint.json") is not none)
    } else {
      result = run_command("{convert} --pause-after {if state is :paused { 1 } else { 0 }}")
      expect result.exit_code == if state is :paused { 3 } else { 0 }
    }

    for at in [any_position % size] + edges.filter(edge => 0 <= edge < size) {
      write_with_input_time("in.csv", with_byte_changed(export, at))
      go_on = "{convert} --continue-after 1"
      if at < end_size or at >= size - end_size {
        expect_refusal(contents_changed, go_on)
      } else {
        expect run_command(go_on).exit_code == 0
      }
    }
  })
}

test "resuming is refused if an output was cut, edited or removed" with scenarios {
  (name, contents) = each(("records.jsonl", sample_records), ("rejects.csv", sample_rejects))
  with_input(sample, () => {
    leave_interrupted_job()
    write_file("job/{name}", contents[..contents.size - 1])
    expect_refusal("{name} is missing or was altered")
    write_file("job/{name}", "my note\n{contents}")
    expect_refusal("{name} is missing or was altered")
    remove_file("job/{name}")
    expect_refusal("{name} is missing or was altered")
  })
}

test "a finished job isn't reported as finished once an output has grown" with scenarios {
  (name, contents) = each(("records.jsonl", sample_records), ("rejects.csv", sample_rejects))
  with_input(sample, () => {
    expect run_command(convert).exit_code == 0
    write_file("job/{name}", contents + contents)
    expect_refusal("{name} is missing or was altered")
  })
}

test "outputs with a damaged checkpoint, or none, aren't overwritten" with scenarios {
  with_input(sample, () => {
    leave_interrupted_job()
    write_file("job/checkpoint.json", "\{}")
    expect_refusal(`checkpoint.json is damaged: "state": is needed`)
    remove_file("job/checkpoint.json")
    expect_refusal("records.jsonl is there, but checkpoint.json isn't")
    remove_file("job/records.jsonl")
    expect_refusal("rejects.csv is there, but checkpoint.json isn't")
  })
}

test "a new job doesn't overwrite records that were already in its folder" with scenarios {
  with_input("id,note\n1,a\n", () => {
    write_file("job/records.jsonl", `{"id":7,"note":"keep"}` + "\n")
    expect_refusal("records.jsonl is there, but checkpoint.json isn't")
  })
}

test "a checkpoint that was edited is refused, even if it still parses" with scenarios {
  (from, to) = each(
    (`"offset": 20`, `"offset": 12`),
    (`"offset": 20,`, ""),
    (`"paused"`, `"unfinished"`),
    (`"paused"`, `"finished"`),
    (`"rejects": 2`, `"rejects": 3`),
  )
  with_input(two_bad_runs, () => {
    expect_pause("--pause-after 2", 3)
    write_file("job/checkpoint.json", (read_file("job/checkpoint.json") else "").replace(from, to))
    expect_refusal("checkpoint.json is damaged: its checksum doesn't match")
  })
}

test "a checkpoint whose source_name was edited or removed is refused" with scenarios {
  (to, reason) = each(
    (`"source_name": "on.csv",`, "its checksum doesn't match"),
    ("", "it has only one of source_field and source_name"),
  )
  with_paused_source_job(() => {
    saved = read_file("job/checkpoint.json") else panic("the job has run")
    write_file("job/checkpoint.json", saved.replace(`"source_name": "in.csv",`, to))
    expect_refusal("checkpoint.json is damaged: {reason}")
  })
}
