import system { FileTime }
import ./input { Stamp }
import ./rules { Rules }

const people = Rules {
  columns: [
    Column { name: "id", kind: :integer },
    Column { name: "born", kind: :date },
    Column { name: "a \"note\"", kind: :text, is_optional: true },
  ],
  delimiter: ',',
  has_header: true,
  source_field: none,
}

fn convert(block: [u8], pause_after: Size = 0) -> (Progress, Batch) {
  var progress = Progress {}, batch = Batch {}
  stamp = Stamp { size: block.size, modified: FileTime { seconds: 0, subsecond_nanos: 0 } }
  job_terms = Terms {
    rules: people,
    max_lines: terms.no_limit,
    input: stamp,
    ends_digest: "any digest",
    source_name: none,
  }

  Converter(job_terms, pause_after).add_rows(block, edit progress, edit batch)
  (progress, batch)
}

test "good rows become lines of JSON" {
  (_, batch) = convert("1,1990-01-02,\"two\nlines\"\r\n2,2000-02-29,\n")
  expect batch.rejects.is_empty()
  expect batch.records.lines() == [
    `{"id":1,"born":"1990-01-02","a \"note\"":"two\nlines"}`,
    `{"id":2,"born":"2000-02-29","a \"note\"":null}`,
  ]
}

test "bad rows get their number, their line, every reason and their text" {
  (progress, batch) = convert("x,,\"a\nb\"\n\n3,1990-01-02,c,d\r\n4,1990-01-02,5\"\n")
  expect batch.records == "" and progress.rejects == 4
  expect batch.rejects.utf8_lossy().lines() == [
    `1,1,"id: expected a 64-bit integer; born: is empty","x,,""a`,
    `b"""`,
    `2,3,"expected 3 cells, found 1",""`,
    `3,4,"expected 3 cells, found 4","3,1990-01-02,c,d"`,
    `4,5,"a quote in a cell that doesn't start with one","4,1990-01-02,5"""`,
  ]
}

test "a row that isn't UTF-8 is rejected with its exact bytes" {
  (_, batch) = convert([0xff, 0, '\n'])
  expect batch.rejects == concat([`1,1,"not valid UTF-8","`, [0xff, 0], "\"\n"])
}

test "a row that the block cuts off is left for later" {
  (progress, batch) = convert("1,1990-01-02,\n2,1990-01-02,\"a\n")
  expect progress == Progress { offset: 14, line_feeds: 1, records: 1 }
  expect batch.records.lines().size == 1 and batch.rejects.is_empty()
}

test "it stops at the row that completes a run of bad ones" {
  (progress, _) = convert("x\nx\n1,1990-01-02,\nx\nx\nx\nx\n", pause_after: 3)
  expect progress.rows() == 6 and progress.must_pause(3)
}

test "a bad row counts for each of its lines only if its quotes are broken" {
  expect convert("\"a\nb\nc\"\n").0.bad_run == 1
  expect convert("\"a\nb\nc\"d\n").0.bad_run == 3
}
