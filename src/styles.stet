// The settings that say how an export writes a column's values.
import json { Json }

pub type Word = Text where not it.is_empty(), "can't be empty"

// In a rules file, none is a setting that's left out. Once a style is resolved, it's the default.
// None isn't saved, so the checkpoints from before there were styles keep their checksums.
pub data Style { trim: Bool? = none, null_words: List<Word>? = none }

pub Style is Json { null_is_none = false }

// Returns the style that results from a column's own settings and the shared ones. Each setting is
// put in one form, so that styles with the same meaning are equal.
pub fn resolve(take own: Style, shared: Style) -> Style {
  Style {
    trim: unless_default(own.trim else shared.trim, false),
    null_words: unless_default(
      (own.null_words else shared.null_words).map(words => as_set(words)),
      [],
    ),
  }
}

fn unless_default<T: Equal>(take setting: T?, default: T) -> T? {
  if setting is some(value) and value == default { none } else { setting }
}

fn as_set(take words: List<Word>) -> List<Word> {
  words.sort()
  words.dedup()
  words
}
