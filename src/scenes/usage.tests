// Mistakes in the command, the rules or the input, which start no job.
import file_details
import io
import server/scenarios { main_host, read_file, run_command, write_file }
import /src/main {
  convert, ended, id_column, job_files, kill_when, optional_note, sample, set_rules, with_input,
}

test "a checkpoint interval has to be a size" with scenarios {
  with_input(sample, () => {
    expect run_command("{convert} --checkpoint-every {each("0", "x", "1000000T")}").exit_code == 2
  })
}

test "bad rules and an input that can't be read are reported" with scenarios {
  with_input(sample, () => {
    expect run_command(convert.replace("in.csv", "x")) == ended(1, `"x": no such file or folder`)
    expect run_command(convert.replace("in.csv", "/dev/null")).exit_code == 1
    write_file("rules.json", "\{}")
    expect run_command(convert) == ended(2, `the rules are invalid: "columns": is needed`)
  })
}

test "an input that isn't a file is reported as what it is" with scenarios {
  (path, reason) = each(
    (".", "it's a folder"),
    ("/dev/null", "it's a pipe, a socket or a device that can't be used here"),
  )
  with_input(sample, () => {
    expect run_command(convert.replace("in.csv", path)) == ended(1, "\"{path}\": {reason}")
  })
}

test "an input or rules file that's also one of the outputs isn't trimmed" with scenarios {
  given = each("in.csv", "rules.json")
  output_name = each("records.jsonl", "rejects.csv")
  is_linked = each(false, true)
  with_input(sample, () => {
    // This job stops before its second checkpoint, so a restart trims both outputs to nothing.
    kill_when(convert, () => read_file("job/rejects.csv") is not none)

    contents = read_file(given)
    main_host().run_function(() => {
      io.rename("./{given}", "job/{output_name}")
      if is_linked {
        file_details.make_symlink_below(io.Folder.open_to_edit("."), given, "job/{output_name}")
      }
    })

    result =
      run_command(if is_linked { convert } else { convert.replace(given, "job/{output_name}") })
    expect read_file("job/{output_name}") == contents
    expect result == ended(2, "the input and the rules can't be the job's own {output_name}")
  })
}

test "an input that has an output's path starts no job" with scenarios {
  with_input("", () => {
    write_file("job/rejects.csv", "id,note\n1,a\n")
    before = job_files()
    expect run_command(convert.replace("in.csv", "job/rejects.csv"))
      == ended(2, "the input and the rules can't be the job's own rejects.csv")
    expect job_files() == before
  })
}

test "a limit below 0 starts no job" with scenarios {
  with_input("id,note\n1,ok\n", () => {
    set_rules(`"max_lines": -1`)
    result = run_command(convert)
    expect result.exit_code == 2 and result.stderr.contains(`the rules are invalid: "max_lines"`)
    expect read_file("job/checkpoint.json") is none
  })
}

test "settings that clash in a column start no job" with scenarios {
  with_input("id,amount\n1,1.234\n", () => {
    set_rules(`"thousands": "."`, [id_column, `{"name": "amount", "type": "decimal"}`])
    reason = `column "amount" has the same mark for thousands and decimal_mark`
    expect run_command(convert) == ended(2, "the rules are invalid: {reason}")
    expect read_file("job/checkpoint.json") is none
  })
}

test "a setting that doesn't fit its column starts no job" with scenarios {
  with_input("id,due\n1,2027-01-31\n", () => {
    set_rules(columns: [id_column, `{"name": "due", "type": "date", "assume_offset": "Z"}`])
    reason = `column "due" has a setting that doesn't fit its type`
    expect run_command(convert) == ended(2, "the rules are invalid: {reason}")
  })
}

test "a source_field that's a column's name starts no job" with scenarios {
  with_input("id,note\n1,a\n", () => {
    set_rules(`"source_field": "note"`, [id_column, optional_note])
    expect run_command(convert)
      == ended(2, "the rules are invalid: source_field can't be a column's name")
    expect read_file("job/checkpoint.json") is none
  })
}
