// The column rules: how the input is laid out, and what each column holds.
import format { Flat }
import json { Json }
import ./rows { Delimiter }
import ./styles { Mistake, Style }

pub table ColumnType | description: Str {
  text               | "text"
  integer            | "a 64-bit integer"
  decimal            | "a decimal number"
  float              | "a finite floating-point number"
  boolean            | "true, false, 1 or 0"
  date               | "a date (YYYY-MM-DD)"
  timestamp          | "an RFC 3339 timestamp"
}

pub type ColumnName = Text where not it.is_empty(), "can't be empty"

pub data Column {
  name: ColumnName,
  kind: ColumnType,
  is_optional: Bool = false,
  style: Flat<Style> = Flat(Style {}),
}

pub Column is Json {
  kind as "type"
  is_optional as "optional"
}

pub type Columns = List<Column> where are_usable(it), "needs at least one column, and no name twice"

pub type DelimiterText = Text
  where it.size == 1 and Delimiter.of(it[0]) is not none,
    "has to be one ASCII character, other than a quote or a line break"

pub data Rules {
  columns: Columns,
  delimiter: DelimiterText = ",",
  has_header: Bool = true,

  // The most lines that a row may have, or 0 for no limit. A new job fills in the default, so a
  // job's own rules have none only if it was begun before there were limits.
  max_lines: u64? = none,

  // The settings beside `columns`. `parse` moves them onto the columns, so a job has none here.
  shared_style: Flat<Style> = Flat(Style {}),
}

pub Rules is Json {
  has_header as "header"
  null_is_none = false
}

pub data BadColumn { name: Text, mistake: Mistake }

const default_max_lines = 1000

fn are_usable(columns: [Column]) -> Bool {
  not columns.is_empty() and Set.of(columns.map(column => column.name)).size == columns.size
}

// An unknown key is refused, since a misspelled "optional" would reject good rows for hours.
pub fn parse(source: [u8]) -> Rules {
  var rules = json.decode_strict<Rules>(source)
  shared = replace(edit rules.shared_style, Flat(Style {}))
  for edit column in rules.columns {
    style = styles.resolve(column.kind, column.style.value, shared.value) catch mistake {
      fail BadColumn { name: column.name, mistake }
    }

    column.style = Flat(style)
  }

  rules
}

pub fn Rules.delimiter_byte(self) -> Delimiter { Delimiter(@delimiter[0]) }

pub fn Rules.for_new_job(self) -> Rules {
  Rules { ..self, max_lines: @max_lines else default_max_lines }
}
