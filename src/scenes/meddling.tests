// Changes to the input or to the job's files while a run is under way.
import io
import server/scenarios { main_host, read_file, run_command, write_file }
import /src/main {
  contents_changed, convert, end_size, ended, expect_records, expect_refusal, expect_stop,
  export_of_size, reject, run_until, sample, with_byte_changed, with_input, write_with_input_time,
  written_records,
}

test "an input that changes during a run stops it before the next checkpoint" with scenarios {
  with_input(sample, () => {
    process = run_until("{convert} --checkpoint-every 8", () => written_records() > 0)
    write_file("in.csv", sample.replace("last", "LAST"))
    expect_stop(process, ["changed"])
    expect_refusal("the input's modification time changed")
  })
}

test "a run doesn't finish if an end of its input changes under it, whatever the time says"
    with scenarios {
  export = export_of_size(3 * end_size)
  at = each(0, end_size - 1, 2 * end_size, export.size - 2)
  with_input(export, () => {
    process = run_until(convert, () => read_file("job/rejects.csv") is not none)
    write_with_input_time("in.csv", with_byte_changed(export, at))
    expect_stop(process, ["in.csv", "changed"])

    expect_refusal(contents_changed)
    write_with_input_time("in.csv", export)
    expect run_command(convert) == ended(0, "finished: 2 rows, 1 record, 1 reject")
    expect_records(["\{\"id\":1,\"note\":\"{"a".repeat(export.size - 15)}\"}"])
  })
}

type Meddling = cut | rename | remove

test "an output that's cut, renamed or removed during a run stops it" (meddling: Meddling)
    with scenarios {
  with_input(sample, () => {
    process = run_until("{convert} --checkpoint-every 8", () => written_records() > 0)
    main_host().run_function(() => match meddling {
      :cut => io.open_to_write("job/rejects.csv", durable: false).resize(0)
      :rename => io.rename("job/rejects.csv", "job/old.csv", durable: false)
      :remove => io.remove("job/rejects.csv", durable: false)
    })

    expect_stop(process, [
      "rejects.csv",
      if meddling is :remove { "no such file" } else { "changed" },
    ])
  })
}

test "an output that grows after its last write stops the run" with scenarios {
  with_input("id,note\n1,a\nx,b\nx,c\nx,d\n", () => {
    process = run_until("{convert} --checkpoint-every 4", () => written_records() > 0)
    main_host().run_function(() => io.open_to_write("job/records.jsonl", durable: false).add("1\n"))
    expect_stop(process, ["records.jsonl", "changed"])

    expect run_command(convert).exit_code == 0
    expect_records([`{"id":1,"note":"a"}`])
  })
}

test "a run doesn't finish in a job folder that was moved aside" with scenarios {
  with_input(sample, () => {
    process = run_until("{convert} --checkpoint-every 8", () => written_records() > 0)
    main_host().run_function(() => io.rename("job", "old", durable: false))
    expect_stop(process, ["job", "changed"])
  })
}

test "a run stops if any part of an output's path is moved or replaced, and can go on later"
    with scenarios {
  moved: Path = each("a", "a/b", "a/b/job", "a/b/job/records.jsonl", "a/b/job/rejects.csv")
  is_replaced = each(false, true)
  records_before = each(1, 5)
  command = "in.csv --rules rules.json --job a/b/job --checkpoint-every 4"
  with_input("id,note\n" + "1,a\n".repeat(8), () => {
    process = run_until(
      command,
      () => (read_file("a/b/job/records.jsonl") else "").count("\n") >= records_before,
    )
    main_host().run_function(() => {
      io.rename(moved, "aside", durable: false)
      if is_replaced {
        io.make_folders("a/b/job", durable: false)
        _ = io.open_to_write("a/b/job/records.jsonl", durable: false)
        _ = io.open_to_write("a/b/job/rejects.csv", durable: false)
      }
    })

    expect_stop(process)

    main_host().run_function(() => {
      io.remove_tree(moved)
      io.rename("aside", moved)
    })

    expect run_command(command).exit_code == 0
    expect_records(List.filled(8, `{"id":1,"note":"a"}`), "a/b/job")
  })
}
