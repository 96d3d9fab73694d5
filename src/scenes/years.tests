// Timestamps that are outside the years 0000 to 9999.
import server/scenarios { run_command }
import /src/main {
  convert, ended, expect_pause, expect_records, expect_rejects, reject, set_rules, with_input,
}
import /src/terms { Addition }
import ./older_jobs { begin_job_before }

const out_of_years = "until: is outside the years 0000 to 9999 in UTC"
const not_a_timestamp = "until: expected an RFC 3339 timestamp"

test "a timestamp whose only fault is its year in UTC is rejected for that" with scenarios {
  export = """
    until
    9999-12-31 18:59:59
    9999-12-31 19:00:00
    9999-12-31T23:59:59-05:00
    0000-01-01T00:30:00+01:00
    9999-12-32 23:59:59
    9999-12-31T23:59:59Z

    """
  with_input(export, () => {
    set_rules(`"assume_offset": "-05:00"`, [`{"name": "until", "type": "timestamp"}`])
    expect run_command(convert) == ended(0, "finished: 6 rows, 2 records, 4 rejects")
    expect_records([`{"until":"9999-12-31T23:59:59Z"}`, `{"until":"9999-12-31T23:59:59Z"}`])
    expect_rejects([
      reject(2, 3, out_of_years, "9999-12-31 19:00:00"),
      reject(3, 4, out_of_years, "9999-12-31T23:59:59-05:00"),
      reject(4, 5, out_of_years, "0000-01-01T00:30:00+01:00"),
      reject(5, 6, not_a_timestamp, "9999-12-32 23:59:59"),
    ])
  })
}

type MinuteOfDay = Int where 0 <= it < 24 * 60

fn as_clock(minutes: Int) -> Text { "{(minutes / 60).zero_pad(2)}:{(minutes % 60).zero_pad(2)}" }

test "a new job blames the year just when that's the only fault, whatever the column's settings" (
  minute: MinuteOfDay,
  offset_minutes: MinuteOfDay,
  is_offset_assumed: Bool,
  is_trimmed: Bool,
  begun_before: Addition?,
) with scenarios {
  (format, wrong_form) = each(
    ("YYYY-MM-DD", not_a_timestamp),
    ("DD.MM.YYYY", "until: expected a timestamp (DD.MM.YYYY)"),
  )
  (year, month, day, sign, is_outside) = each(
    ("0000", "01", "01", "+", minute < offset_minutes),
    ("9999", "12", "31", "-", minute + offset_minutes >= 24 * 60),
  )
  date = format.replace("YYYY", year).replace("MM", month).replace("DD", day)
  offset = sign + as_clock(offset_minutes)
  ending = "{if is_offset_assumed { "" } else { offset[..] }}{if is_trimmed { " " } else { "" }}"
  malformed = "{date} {as_clock(minute)}:61{ending}"
  cell = malformed.replace(":61", ":00")
  with_input("until\n{malformed}\n{cell}\n", () => {
    assumed = if is_offset_assumed { offset[..] } else { "" }
    set_rules(
      "\"date_format\": \"{format}\", \"assume_offset\": \"{assumed}\", \"trim\": {is_trimmed}",
      [`{"name": "until", "type": "timestamp"}`],
    )
    if begun_before is some(addition) { begin_job_before(addition) }
    expect_pause("--pause-after 1", 1)
    expect run_command("{convert} --continue-after 1").exit_code == 0

    var rejects: List<Text> = [reject(1, 2, wrong_form, malformed)]
    if is_outside {
      rejects.push(reject(2, 3, if begun_before is none { out_of_years } else { wrong_form }, cell))
    }

    expect_rejects(rejects)
  })
}

test "a null word reads a placeholder that's out of range as null, unless it's quoted"
    with scenarios {
  placeholder = "9999-12-31T23:59:59-05:00"
  with_input("until\n{placeholder}\n\"{placeholder}\"\n", () => {
    set_rules("\"null_words\": [\"{placeholder}\"]", [
      `{"name": "until", "type": "timestamp", "optional": true}`,
    ])
    expect run_command(convert).exit_code == 0
    expect_records([`{"until":null}`])
    expect_rejects([reject(2, 3, out_of_years, "\"{placeholder}\"")])
  })
}
