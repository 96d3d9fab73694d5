// The input's header, and the rows that repeat it.
import json
import sim
import server/scenarios { CommandResult, read_file, run_command, write_file }
import /src/main {
  convert, ended, expect_pause, expect_records, expect_rejects, id_and_note, id_column, note_column,
  optional_note, reject, saved_rows, set_rules, with_input,
}
import /src/terms { Addition }
import ./older_jobs { begin_job_before }

test "a header that doesn't match the rules starts no job" with scenarios {
  (header, reason) = each(
    ("", "is missing"),
    ("id;note\n", "has 1 column, where the rules have 2"),
    ("note,id\n", `has "note" in column 1, where the rules have "id"`),
    ("id,\"note\n", "has a quote that is never closed"),
  )
  with_input(header, () => {
    expect run_command(convert) == ended(2, "the input's header {reason}")
    expect read_file("job/records.jsonl") is none
  })
}

fn wrong_name(shown: Str, position: Int, name: Str) -> CommandResult {
  ended(
    2,
    "the input's header has \"{shown}\" in column {position}, where the rules have \"{name}\"",
  )
}

test "the header isn't trimmed" with scenarios {
  with_input("id, note\n", () => {
    set_rules(`"trim": true`)
    expect run_command(convert) == wrong_name(" note", 2, "note")
  })
}

test "the header doesn't name the source_field" with scenarios {
  with_input("id,source\n1,a\n", () => {
    set_rules(`"source_field": "source"`, [id_column])
    expect run_command(convert)
      == ended(2, "the input's header has 2 columns, where the rules have 1")
  })
}

test "a header's cell of 81 characters is shown as its first 80" with scenarios {
  with_input("id,{"é".repeat(79)}ZQ\n1,ok\n", () => {
    expect run_command(convert) == wrong_name("{"é".repeat(79)}Z...", 2, "note")
  })
}

test "a stray quote in the header doesn't put the export in the message" with scenarios {
  with_input("id,\"note\n" + "1,ok\n".repeat(1000) + "2,pipe 12\"\n", () => {
    expect run_command(convert) == wrong_name(`note\x0a` + `1,ok\x0a`.repeat(15) + "...", 2, "note")
  })
}

// One code point, as it's written in a quoted cell and as a message shows it.
table Character | written: Str | shown: Str {
  letter        | "a"          | "a"
  accent        | "\u{301}"    | "\u{301}"
  euro          | "€"          | "€"
  clef          | "𝄞"          | "𝄞"
  quote         | `""`         | `"`
  line_feed     | "\n"         | `\x0a`
}

test "a wrong header's cell is shown whole up to 80 characters, and cut short after that" (
  first: Character,
  others: List<Character>,
) with scenarios {
  pattern = [first] + others
  with_input(
    "",
    () => for size in [0, 1, 79, 80, 81, 84, 500] {
      cell = List.filled_by(size, at => pattern[at % pattern.size])
      written = cell.map(character => character.written).join("")
      var shown = cell.first_items(80).map(character => character.shown).join("")
      if size > 80 { shown += "..." }

      write_file("in.csv", "\"{written}\",note\n")
      expect run_command(convert) == wrong_name(shown, 1, "id")
    },
  )
}

const text_id_and_note: List<Text> = [`{"name": "id", "type": "text"}`, note_column]
const repeats_header = "repeats the header"

test "a second header is rejected, even if it's quoted or has a byte-order mark" with scenarios {
  repeats = "id,note\n2,b\n\u{feff}id,note\r\n\"id\",\"note\"\n"
  with_input("id,note\n1,a\n{repeats}ID,note\nid, note\nnote,id\n", () => {
    set_rules(columns: text_id_and_note)
    expect run_command(convert) == ended(0, "finished: 8 rows, 5 records, 3 rejects")
    expect_rejects([
      reject(2, 3, repeats_header, "id,note"),
      reject(4, 5, repeats_header, "\u{feff}id,note"),
      reject(5, 6, repeats_header, `"id","note"`),
    ])
  })
}

test "a second header that's bad for another reason keeps that one" with scenarios {
  (columns, header, reason) = each(
    (id_and_note, "id,note", "id: expected a 64-bit integer"),
    (text_id_and_note, "id", "expected 2 cells, found 1"),
    (text_id_and_note, "id,note,", "expected 2 cells, found 3"),
    (text_id_and_note, "\u{feff}\"id\",note", "a quote in a cell that doesn't start with one"),
  )
  with_input("id,note\n1,a\n{header}\n2,b\n", () => {
    set_rules(columns: columns)
    expect run_command(convert) == ended(0, "finished: 3 rows, 2 records, 1 reject")
    expect_rejects([reject(2, 3, reason, header)])
  })
}

test "with no header, a row of the columns' names is a record" with scenarios {
  with_input("id,note\n1,a\nid,note\n", () => {
    set_rules(`"header": false`, text_id_and_note)
    expect run_command(convert) == ended(0, "finished: 3 rows, 3 records, 0 rejects")
  })
}

test "second headers count toward a pause" with scenarios {
  with_input("id,note\n1,a\nid,note\nid,note\n2,b\n", () => {
    set_rules(`"source_field": "source"`, text_id_and_note)
    expect_pause("--pause-after 2", 3)
    expect run_command("{convert} --pause-after 2 --continue-after 3")
      == ended(0, "finished: 4 rows, 2 records, 2 rejects")
    expect_records([
      `{"id":"1","note":"a","source":"in.csv"}`,
      `{"id":"2","note":"b","source":"in.csv"}`,
    ])
    expect_rejects([
      reject(2, 3, repeats_header, "id,note"),
      reject(3, 4, repeats_header, "id,note"),
    ])
  })
}

table NamePart | text: Str {
  letter       | "a"
  space        | " "
  quote        | `"`
  comma        | ","
  line_feed    | "\n"
  mark         | "\u{feff}"
}

// What a cell has in place of its column's name.
type Likeness = same | marked | marked_twice | unmarked | padded | capitals | empty

fn Likeness.of(self, name: Str) -> Text {
  match self {
    :same => name
    :marked => "\u{feff}{name}"
    :marked_twice => "\u{feff}\u{feff}{name}"
    :unmarked => name.trim_prefix("\u{feff}")
    :padded => " {name}"
    :capitals => name.upper_ascii()
    :empty => ""
  }
}

fn written_cell(value: Str, is_quoted: Bool) -> Text {
  if is_quoted or value.chars.any(char => char is '"' | ',' | '\n') {
    "\"{value.replace(`"`, `""`)}\""
  } else {
    value
  }
}

test "just the rows that repeat a new job's header are rejected, whatever its names and settings" (
  first_name: List<NamePart>,
  other_names: [List<NamePart>; 2],
  is_trimmed: Bool,
  are_names_null: Bool,
  block_size: u8,
) with scenarios {
  var names = List<Text>()
  for index, parts in [first_name] + other_names[..Sim.below(3)] {
    names.push("{parts.map(part => part.text).join("")}n{index}")
  }

  jobs: List<(Bool, Addition?)> = [
    (true, none),
    (true, :line_limit),
    (true, :second_header_check),
    (false, none),
  ]
  (has_header, begun_before) = each(jobs)
  var input = names.map(name => written_cell(name, true)).join(",") + "\n"
  var rejects = List<Text>(), row = 0
  for changed in 0..names.size {
    for likeness in Likeness.all {
      var cells = copy names
      cells[changed] = likeness.of(names[changed])
      text = cells.map(cell => written_cell(cell, Sim.below(2) == 0)).join(",")
      row += 1
      is_repeat = cells == names or (changed == 0 and likeness is :marked)
      if is_repeat and has_header and begun_before is none {
        rejects.push(reject(row, input.count("\n") + 1, repeats_header, text))
      }

      input += text + sim.one_of(["\n", "\r\n"])
    }
  }

  with_input(input, () => {
    null_words = json.encode(if are_names_null { names } else { [] })
    columns = names.map(name => optional_note.replace(`"note"`, json.quote(name)))
    set_rules(
      "\"header\": {has_header}, \"trim\": {is_trimmed}, \"null_words\": {null_words}",
      columns,
    )
    if begun_before is some(addition) { begin_job_before(addition) }

    // Each reject pauses the job, so the later ones are found by a job that has resumed.
    options = "--checkpoint-every {Int(block_size) + 1} --pause-after 1"
    while run_command("{convert} {options} --continue-after {saved_rows()}").exit_code == 3 {}
    expect run_command(convert).exit_code == 0
    expect_rejects(rejects)
  })
}
