// The rules as JSON has them, in a user's rules file and in a checkpoint.
import format { Flat }
import json { Json }
import ./rows { Delimiter }
import ./rules { Column, ColumnName, ColumnType, Rules }
import ./styles { Mistake, WrittenStyle }

pub data WrittenColumn {
  name: ColumnName,
  kind: ColumnType,
  is_optional: Bool = false,
  style: Flat<WrittenStyle> = Flat(WrittenStyle {}),
}

pub WrittenColumn is Json {
  kind as "type"
  is_optional as "optional"
}

pub type Columns = List<WrittenColumn>
  where are_usable(it), "needs at least one column, and no name twice"

fn are_usable(columns: [WrittenColumn]) -> Bool {
  not columns.is_empty() and Set.of(columns.map(column => column.name[..])).size == columns.size
}

pub type DelimiterText = Text
  where it.size == 1 and Delimiter.of(it[0]) is not none,
    "has to be one ASCII character, other than a quote or a line break"

// None is a key that's left out.
pub data WrittenRules {
  columns: Columns,
  delimiter: DelimiterText = ",",
  has_header: Bool = true,
  max_lines: u64? = none,
  source_field: ColumnName? = none,
  shared_style: Flat<WrittenStyle> = Flat(WrittenStyle {}),  // the settings beside `columns`
} where columns.all(column => source_field != column.name), "source_field can't be a column's name"

pub WrittenRules is Json {
  has_header as "header"
  null_is_none = false
}

// What written rules mean. The limit is kept apart, since its default depends on the job's age.
pub data GivenRules { rules: Rules, max_lines: u64? }

pub data BadColumn { name: Text, mistake: Mistake }

// An unknown key is refused, since a misspelled "optional" would reject good rows for hours.
pub fn parse(source: [u8]) -> GivenRules { json.decode_strict<WrittenRules>(source).resolve() }

pub fn WrittenRules.resolve(self) -> GivenRules {
  rules = Rules {
    columns: @columns.map(column => column.resolve(@shared_style.value)),
    delimiter: Delimiter(@delimiter[0]),
    has_header: @has_header,
    source_field: @source_field,
  }

  GivenRules { rules, max_lines: @max_lines }
}

fn WrittenColumn.resolve(self, shared: WrittenStyle) -> Column {
  style = styles.resolve(@kind, @style.value, shared) catch mistake {
    fail BadColumn { name: @name, mistake }
  }

  Column { name: @name, kind: @kind, is_optional: @is_optional, style }
}

// Writes the rules in the one way that a checkpoint has them, with each setting on its column.
pub fn WrittenRules.of(rules: Rules, max_lines: u64?) -> WrittenRules {
  WrittenRules {
    columns: rules.columns.map(WrittenColumn.of),
    delimiter: "{Char(rules.delimiter)}",
    has_header: rules.has_header,
    max_lines,
    source_field: rules.source_field,
  }
}

fn WrittenColumn.of(column: Column) -> WrittenColumn {
  WrittenColumn {
    name: column.name,
    kind: column.kind,
    is_optional: column.is_optional,
    style: Flat(WrittenStyle.of(column.style)),
  }
}
