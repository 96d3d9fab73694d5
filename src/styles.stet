// The settings that say how an export writes a column's values.
import json { Json }
import ./dates { DateFormat }
import ./rules { ColumnType }

pub type Word = Text where not it.is_empty(), "can't be empty"
pub type BooleanWords = List<Word> where not it.is_empty(), "needs at least one word"

pub type ThousandsMark = Text
  where it is "" | "," | "." | "'" | " ",
    "has to be a comma, a point, an apostrophe, a space or empty"

pub type DecimalMark = Text where it is "." | ",", "has to be a point or a comma"

pub type OffsetText = Text
  where it is "" | "Z" or is_signed_offset(it), "has to be Z, an offset such as +05:30, or empty"

fn is_signed_offset(text: [u8]) -> Bool {
  text is ['+' | '-', '0'..='1', '0'..='9', ':', '0'..='5', '0'..='9']
    or text is ['+' | '-', '2', '0'..='3', ':', '0'..='5', '0'..='9']
}

// The settings as JSON has them, on a column or beside the columns. None is one that's left out.
pub data WrittenStyle {
  trim: Bool? = none,
  null_words: List<Word>? = none,
  true_words: BooleanWords? = none,
  false_words: BooleanWords? = none,
  thousands: ThousandsMark? = none,
  decimal_mark: DecimalMark? = none,
  date_format: DateFormat? = none,
  assume_offset: OffsetText? = none,
}

pub WrittenStyle is Json { null_is_none = false }

// How one column's cells are read. `resolve` puts each setting in one form, so that styles with the
// same meaning are equal. `Style {}` is the standard form.
pub data Style {
  trim: Bool = false,
  null_words: List<Word> = [],
  true_words: BooleanWords? = none,   // only if they differ from `default_true_words`
  false_words: BooleanWords? = none,  // only if they differ from `default_false_words`
  thousands: Ascii? = none,           // only if numbers may be grouped
  decimal_mark: Ascii = '.',
  date_format: DateFormat = dates.standard_format,
  assume_offset: OffsetText = "",
}

// These are in the form that `as_boolean_set` gives.
pub const default_true_words: BooleanWords = ["1", "true"]
pub const default_false_words: BooleanWords = ["0", "false"]

spec fn is_lowercase(word: [u8]) -> Bool {
  every byte in word { byte is not 'A'..='Z' }
}

spec fn matches_any(words: [Word], cell: [u8]) -> Bool {
  any word in words { cell.equals_no_case_ascii(word) }
}

// Whether the cell is one of a column's words for this boolean, or a default one if it has none.
pub spec fn is_word_for(boolean: Bool, words: BooleanWords?, cell: [u8]) -> Bool {
  match words {
    some(given) => matches_any(given, cell)
    none if boolean => cell == "1".bytes or cell.equals_no_case_ascii("true")
    none => cell == "0".bytes or cell.equals_no_case_ascii("false")
  }
}

// What can be wrong with a column's settings, though each has a valid value.
pub table Mistake | message: Str {
  misfit          | "has a setting that doesn't fit its type"
  shared_word     | "has the same word in true_words and false_words"
  same_mark       | "has the same mark for thousands and decimal_mark"
}

// Whether each setting that fits the type means what the column's own does, or else the shared one.
spec fn Style.results_from(
  self,
  kind: ColumnType,
  own: WrittenStyle,
  shared: WrittenStyle,
) -> Bool {
  null_words = own.null_words else shared.null_words else []
  true_words = own.true_words else shared.true_words
  false_words = own.false_words else shared.false_words
  thousands = own.thousands else shared.thousands else ""
  decimal_mark = own.decimal_mark else shared.decimal_mark else "."
  date_format = own.date_format else shared.date_format else dates.standard_format
  offset = own.assume_offset else shared.assume_offset else ""

  @trim == (own.trim else shared.trim else false)
    and (every word: Word { @null_words.has(word) == null_words.has(word) })
    and (kind is not :boolean or every cell: List<u8> {
      is_word_for(true, @true_words, cell) == is_word_for(true, true_words, cell)
        and is_word_for(false, @false_words, cell) == is_word_for(false, false_words, cell)
    })
    and (kind is not :integer | :decimal | :float or @thousands == thousands.bytes.first())
    and (kind is not :decimal | :float or @decimal_mark == decimal_mark[0])
    and (kind is not :date | :timestamp or @date_format == date_format)
    and (kind is not :timestamp
      or @assume_offset == if offset is "+00:00" | "-00:00" { "Z" } else { offset })
}

// Returns the style that results from a column's own settings and the shared ones.
pub fn resolve(kind: ColumnType, own: WrittenStyle, shared: WrittenStyle) -> Style {
  claim if succeeds { result.results_from(kind, own, shared) }

  // No cell can be read as both true and false.
  claim every cell: List<u8> {
    if succeeds and is_word_for(true, result.true_words, cell) {
      not is_word_for(false, result.false_words, cell)
    }
  }

  if own.fitted_to(kind) != own { fail Mistake.misfit }

  style = own.over(shared.fitted_to(kind)).with_defaults()
  if style.has_boolean_words() and style.shares_a_word() { fail Mistake.shared_word }
  if kind is not :integer and style.thousands == style.decimal_mark { fail Mistake.same_mark }

  style
}

// Returns just the settings that fit a column of this type.
fn WrittenStyle.fitted_to(self, kind: ColumnType) -> WrittenStyle {
  WrittenStyle {
    ..self,
    true_words: if kind is :boolean { @true_words } else { none },
    false_words: if kind is :boolean { @false_words } else { none },
    thousands: if kind is :integer | :decimal | :float { @thousands } else { none },
    decimal_mark: if kind is :decimal | :float { @decimal_mark } else { none },
    date_format: if kind is :date | :timestamp { @date_format } else { none },
    assume_offset: if kind is :timestamp { @assume_offset } else { none },
  }
}

// Takes the settings that are left out from `shared`.
fn WrittenStyle.over(self, shared: WrittenStyle) -> WrittenStyle {
  WrittenStyle {
    trim: @trim else shared.trim,
    null_words: @null_words else shared.null_words,
    true_words: @true_words else shared.true_words,
    false_words: @false_words else shared.false_words,
    thousands: @thousands else shared.thousands,
    decimal_mark: @decimal_mark else shared.decimal_mark,
    date_format: @date_format else shared.date_format,
    assume_offset: @assume_offset else shared.assume_offset,
  }
}

// Fills in the settings that are left out, and puts the others in one form.
fn WrittenStyle.with_defaults(self) -> Style {
  claim every cell: List<u8> {
    is_word_for(true, result.true_words, cell) == is_word_for(true, @true_words, cell)
  }

  claim every cell: List<u8> {
    is_word_for(false, result.false_words, cell) == is_word_for(false, @false_words, cell)
  }

  Style {
    trim: @trim else false,
    null_words: as_set(@null_words else []),
    true_words: if @true_words is some(words) {
      unless_default(as_boolean_set(words), default_true_words)
    } else {
      none
    },
    false_words: if @false_words is some(words) {
      unless_default(as_boolean_set(words), default_false_words)
    } else {
      none
    },
    thousands: if @thousands is some(mark) and not mark.is_empty() { Ascii(mark[0]) } else { none },
    decimal_mark: if @decimal_mark == "," { ',' } else { '.' },
    date_format: @date_format else dates.standard_format,
    assume_offset: if @assume_offset is some("+00:00" | "-00:00") {
      "Z"
    } else {
      @assume_offset else ""
    },
  }
}

// Leaves out each default, so that the checkpoints from before there were styles keep their
// checksums.
pub fn WrittenStyle.of(style: Style) -> WrittenStyle {
  WrittenStyle {
    trim: unless_default(style.trim, false),
    null_words: unless_default(style.null_words, []),
    true_words: style.true_words,
    false_words: style.false_words,
    thousands: style.thousands.map(mark => "{Char(mark)}"),
    decimal_mark: if style.decimal_mark == ',' { "," } else { none },
    date_format: unless_default(style.date_format, dates.standard_format),
    assume_offset: unless_default(style.assume_offset, ""),
  }
}

fn unless_default<T: Equal>(take setting: T, default: T) -> T? {
  if setting == default { none } else { setting }
}

fn as_set(take words: List<Word>) -> List<Word> {
  words.sort()
  words.dedup()
  words
}

fn as_boolean_set(words: BooleanWords) -> BooleanWords {
  claim every word in result { is_lowercase(word) }
  claim every cell: List<u8> { matches_any(result, cell) == matches_any(words, cell) }

  as_set(words.map(word => word.lower_ascii()))
}

fn Style.shares_a_word(self) -> Bool {
  proved require if @true_words is some(words) {
    every word in words { is_lowercase(word) }
  }

  proved require if @false_words is some(words) {
    every word in words { is_lowercase(word) }
  }

  claim every cell: List<u8> {
    if is_word_for(true, @true_words, cell) and is_word_for(false, @false_words, cell) { result }
  }

  false_words = Set.of(@false_words else default_false_words)
  (@true_words else default_true_words).any(word => false_words.has(word))
}

pub fn Style.has_boolean_words(self) -> Bool { @true_words is not none or @false_words is not none }
pub fn Style.has_marks(self) -> Bool { @thousands is not none or @decimal_mark != '.' }
pub fn Style.has_date_format(self) -> Bool { @date_format != dates.standard_format }
