// What a job keeps for its whole life, and what one that an earlier release began does without.
import ./input { Input, Stamp }
import ./rules { Rules }

// These are fixed when a job begins, and are the same in all its checkpoints.
pub data Terms {
  rules: Rules,
  input: Stamp,
  ends_digest: Text?,  // the SHA-256 of the input's ends
  source_name: Text?,  // what the source_field holds, since the input may be renamed
}

pub fn Terms.new(rules: Rules, input: Input) -> Terms {
  Terms {
    rules: rules.for_new_job(),
    input: input.stamp,
    ends_digest: input.ends_digest,
    source_name: if rules.source_field is none { none } else { input.name },
  }
}

// What releases have added that would change a job's result. A job that was already under way does
// without them, so that it ends with the bytes that it would have had.
pub type Addition =
  | line_limit           // rejecting a row with more lines than max_lines
  | ends_check           // refusing an input whose first or last bytes changed
  | second_header_check  // rejecting a row that repeats the header
  | year_reason          // giving a year that's out of range its own reason

// Whether the job was begun before this addition. The last three came in one release, and only the
// first of them left a trace in the checkpoint.
pub fn Terms.predates(self, addition: Addition) -> Bool {
  claim if addition is not :line_limit { result == (@ends_digest is none) }

  match addition {
    :line_limit => @rules.max_lines is none
    :ends_check | :second_header_check | :year_reason => @ends_digest is none
  }
}

pub table Change | message: Str {
  rules          | "the column rules changed"
  input_size     | "the input's size changed"
  input_time     | "the input's modification time changed"
  input_contents | "the input's contents changed"
}

// Whether these rules, as a rules file gives them, and this input are the job's.
pub spec fn Terms.are_for(self, rules: Rules, input: Stamp, ends_digest: Str) -> Bool {
  input == @input
    and (@ends_digest is none or @ends_digest == ends_digest)
    and Rules { ..rules, max_lines: @rules.max_lines } == @rules
    and match (@rules.max_lines, rules.max_lines) {
      (some(kept), some(given)) => given == kept
      (some(kept), none) => kept == 1000
      (none, some(given)) => given == 0
      (none, none) => true
    }
}

fn Terms.have_rules(self, rules: Rules) -> Bool {
  if not @predates(:line_limit) { return rules.for_new_job() == @rules }

  // The job was begun before there were limits, so the default doesn't apply to it.
  rules.max_lines is none | some(0) and Rules { ..rules, max_lines: none } == @rules
}

// Returns what stops this job from being resumed with these rules and this input.
pub fn Terms.find_change(self, rules: Rules, input: Stamp, ends_digest: Str) -> Change? {
  claim (result is none) == @are_for(rules, input, ends_digest)

  if not @have_rules(rules) { return :rules }
  if input.size != @input.size { return :input_size }
  if input.modified != @input.modified { return :input_time }
  if not @predates(:ends_check) and @ends_digest != ends_digest { return :input_contents }
  none
}
