// What a job keeps for its whole life, and what one that an earlier release began does without.
import ./input { Input, Stamp }
import ./rules { Rules }
import ./rules_file { GivenRules }

const default_max_lines = 1000
pub const no_limit = 0

// These are fixed when a job begins, and are the same in all its checkpoints.
pub data Terms {
  rules: Rules,
  max_lines: u64,  // the most lines that a row may have, or `no_limit`
  input: Stamp,
  ends_digest: Text?,                 // the SHA-256 of the input's ends
  source_name: Text?,                 // what the source_field holds, since the input may be renamed
  is_before_max_lines: Bool = false,  // Code asks `predates` for this.
}
  where (source_name is none) == (rules.source_field is none),
    not is_before_max_lines or max_lines == no_limit

pub fn Terms.new(given: GivenRules, input: Input) -> Terms {
  Terms {
    rules: given.rules,
    max_lines: given.max_lines else default_max_lines,
    input: input.stamp,
    ends_digest: input.ends_digest,
    source_name: if given.rules.source_field is none { none } else { input.name },
  }
}

// What releases have added that would change a job's result. A job that was already under way does
// without them, so that it ends with the bytes that it would have had.
pub type Addition =
  | line_limit           // rejecting a row with more lines than max_lines
  | ends_check           // refusing an input whose first or last bytes changed
  | second_header_check  // rejecting a row that repeats the header
  | year_reason          // giving a year that's out of range its own reason

// Whether the job was begun before this addition. The last three came in one release, and only the
// first of them left a trace in the checkpoint.
pub fn Terms.predates(self, addition: Addition) -> Bool {
  claim if addition is not :line_limit { result == (@ends_digest is none) }

  match addition {
    :line_limit => @is_before_max_lines
    :ends_check | :second_header_check | :year_reason => @ends_digest is none
  }
}

pub table Change | message: Str {
  rules          | "the column rules changed"
  input_size     | "the input's size changed"
  input_time     | "the input's modification time changed"
  input_contents | "the input's contents changed"
}

// Whether these rules and this input are the job's.
pub spec fn Terms.are_for(self, given: GivenRules, input: Stamp, ends_digest: Str) -> Bool {
  input == @input
    and (@ends_digest is none or @ends_digest == ends_digest)
    and given.rules == @rules
    and match given.max_lines {
      some(limit) => limit == @max_lines
      none => @is_before_max_lines or @max_lines == 1000
    }
}

// Returns what stops this job from being resumed with these rules and this input.
pub fn Terms.find_change(self, given: GivenRules, input: Stamp, ends_digest: Str) -> Change? {
  claim (result is none) == @are_for(given, input, ends_digest)

  default_limit: u64 = if @predates(:line_limit) { no_limit } else { default_max_lines }
  if given.rules != @rules or (given.max_lines else default_limit) != @max_lines { return :rules }
  if input.size != @input.size { return :input_size }
  if input.modified != @input.modified { return :input_time }
  if not @predates(:ends_check) and @ends_digest != ends_digest { return :input_contents }
  none
}
