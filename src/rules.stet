// The column rules: how the input is laid out, and what each column holds.
import format { Flat }
import json { Json }
import ./rows { Delimiter }
import ./styles { Mistake, Style }

pub table ColumnType | description: Str {
  text               | "text"
  integer            | "a 64-bit integer"
  decimal            | "a decimal number"
  float              | "a finite floating-point number"
  boolean            | "true, false, 1 or 0"
  date               | "a date (YYYY-MM-DD)"
  timestamp          | "an RFC 3339 timestamp"
}

pub type ColumnName = Text where not it.is_empty(), "can't be empty"

pub data Column {
  name: ColumnName,
  kind: ColumnType,
  is_optional: Bool = false,
  style: Flat<Style> = Flat(Style {}),
}

pub Column is Json {
  kind as "type"
  is_optional as "optional"
}

pub type Columns = List<Column> where are_usable(it), "needs at least one column, and no name twice"

pub type DelimiterText = Text
  where it.size == 1 and Delimiter.of(it[0]) is not none,
    "has to be one ASCII character, other than a quote or a line break"

pub data Rules {
  columns: Columns,
  delimiter: DelimiterText = ",",
  has_header: Bool = true,

  // The most lines that a row may have, or 0 for no limit. A new job fills in the default, so a
  // job's own rules have none only if it was begun before there were limits.
  max_lines: u64? = none,

  // A field that ends each record, and holds the input's file name.
  source_field: ColumnName? = none,

  // The settings beside `columns`. `parse` moves them onto the columns, so a job has none here.
  shared_style: Flat<Style> = Flat(Style {}),
} where columns.all(column => source_field != column.name), "source_field can't be a column's name"

pub Rules is Json {
  has_header as "header"
  null_is_none = false
}

pub data BadColumn { name: Text, mistake: Mistake }

const default_max_lines = 1000

fn are_usable(columns: [Column]) -> Bool {
  not columns.is_empty() and Set.of(columns.map(column => column.name)).size == columns.size
}

// An unknown key is refused, since a misspelled "optional" would reject good rows for hours.
pub fn parse(source: [u8]) -> Rules {
  given = json.decode_strict<Rules>(source)

  // Editing the columns in place would check the whole list's names again for each.
  columns = given.columns.map(column => column.resolved(given.shared_style.value))
  Rules { ..given, columns, shared_style: Flat(Style {}) }
}

fn Column.resolved(self, shared: Style) -> Column {
  style = styles.resolve(@kind, @style.value, shared) catch mistake {
    fail BadColumn { name: @name, mistake }
  }

  Column { ..self, style: Flat(style) }
}

pub fn Rules.delimiter_byte(self) -> Delimiter { Delimiter(@delimiter[0]) }

pub fn Rules.for_new_job(self) -> Rules {
  Rules { ..self, max_lines: @max_lines else default_max_lines }
}
