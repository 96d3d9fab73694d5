// The column rules, as a job applies them: how the input is laid out, and what each column holds.
import ./rows { Delimiter }
import ./styles { Style }

pub table ColumnType | description: Str {
  text               | "text"
  integer            | "a 64-bit integer"
  decimal            | "a decimal number"
  float              | "a finite floating-point number"
  boolean            | "true, false, 1 or 0"
  date               | "a date (YYYY-MM-DD)"
  timestamp          | "an RFC 3339 timestamp"
}

pub type ColumnName = Text where not it.is_empty(), "can't be empty"

pub data Column {
  name: ColumnName,
  kind: ColumnType,
  is_optional: Bool = false,
  style: Style = Style {},
}

pub data Rules {
  columns: List<Column>,
  delimiter: Delimiter,
  has_header: Bool,
  source_field: ColumnName?,  // a field that ends each record, and holds the input's file name
}
