// The field that names each record's input.
import io
import json
import server/scenarios { main_host, read_file, run_command, write_file }
import /src/main {
  Few, convert, ended, expect_pause, expect_records, expect_rejects, id_column, optional_note,
  reject, rules_json, saved_rows, set_rules, with_input,
}
import /src/rules
import ./rows { Row }

test "each record ends with the input's name, without its folders" with scenarios {
  path = "exports/jan/orders-01.csv"
  with_input("", () => {
    write_file(path, "id,note\n1,\"two\nlines\"\n2,x,orders-01.csv\n3,\n")
    set_rules(`"source_field": "source"`, [id_column, optional_note])
    expect run_command("{convert.replace("in.csv", path)} --checkpoint-every {each("1", "1K")}")
      == ended(0, "finished: 3 rows, 2 records, 1 reject")
    expect_records([
      `{"id":1,"note":"two\nlines","source":"orders-01.csv"}`,
      `{"id":3,"note":null,"source":"orders-01.csv"}`,
    ])
    expect_rejects([reject(2, 4, "expected 2 cells, found 3", "2,x,orders-01.csv")])
  })
}

test "the input's name is never a null word" with scenarios {
  with_input("", () => {
    write_file("NULL", "note\n NULL \n")
    set_rules(`"source_field": "source", "trim": true, "null_words": ["NULL"]`, [optional_note])
    expect run_command(convert.replace("in.csv", "NULL"))
      == ended(0, "finished: 1 row, 1 record, 0 rejects")
    expect_records([`{"note":null,"source":"NULL"}`])
  })
}

test "a source_field adds itself to each record, and changes no reject or pause" (
  rows: List<Row>,
  any_name: rules.ColumnName,
  is_trimmed: Bool,
  pause_after: Few,
  block_size: u8,
) with scenarios {
  field = each(any_name, "note")
  with_input("id,note\n" + rows.map(row => row.text).join("\n"), () => {
    trim = "\"trim\": {is_trimmed}"
    set_rules(trim)
    write_file("named.json", rules_json("{trim}, \"source_field\": {json.quote(field)}"))
    loop {
      pauses = "--pause-after {pause_after} --continue-after {saved_rows()}"
      options = "--checkpoint-every {Int(block_size) + 1} {pauses}"
      named = run_command("in.csv --rules named.json --job named {options}")
      if field is "id" | "note" {
        expect named.exit_code == 2
        return
      }

      expect named == run_command("{convert} {options}")
      expect read_file("named/rejects.csv") == read_file("job/rejects.csv")
      plain = read_file("job/records.jsonl") else panic("the job has run")
      expect read_file("named/records.jsonl")
        == plain.replace("}\n", ",{json.quote(field)}:\"in.csv\"}\n")
      if named.exit_code == 0 { return }
      expect named.exit_code == 3
    }
  })
}

pub fn with_paused_source_job(scene: fn()) {
  with_input("id\n1\nx\ny\n4\n", () => {
    set_rules(`"source_field": "source"`, [id_column])
    expect_pause("--pause-after 2", 3)
    scene()
  })
}

pub fn expect_source_job_finishes(path: Str) {
  expect run_command("{convert.replace("in.csv", path)} --pause-after 2 --continue-after 3")
    == ended(0, "finished: 4 rows, 2 records, 2 rejects")
  expect_records([`{"id":1,"source":"in.csv"}`, `{"id":4,"source":"in.csv"}`])
  expect_rejects([
    reject(2, 3, "id: expected a 64-bit integer", "x"),
    reject(3, 4, "id: expected a 64-bit integer", "y"),
  ])
}

test "a job keeps the name that it was begun with, if its input is renamed" with scenarios {
  with_paused_source_job(() => {
    main_host().run_function(() => io.rename("in.csv", "renamed.csv"))
    expect_source_job_finishes("renamed.csv")
  })
}

test "no fault or renaming gives one job's records two names" with scenarios {
  set_time_limit(120s)
  command = "{convert} --checkpoint-every 2"
  with_input("id\n1\n1\n", () => {
    set_rules(`"source_field": "source"`, [id_column])
    simulate(() => { _ = run_command(command) })

    name = if read_file("job/checkpoint.json") is none { "renamed.csv" } else { "in.csv" }
    main_host().run_function(() => io.rename("in.csv", "renamed.csv"))
    expect run_command(command.replace("in.csv", "renamed.csv")).exit_code == 0
    expect_records(List.filled(2, "\{\"id\":1,\"source\":\"{name}\"}"))
  })
}
