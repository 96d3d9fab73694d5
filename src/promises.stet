// The words that the claims on `job.run` use, in the same order. None of this runs.
part of job

// Whether the checkpoint has been looked for, and either is missing or has these rules and input.
spec fn found_no_other_job(given: GivenRules, input: Input) -> Bool {
  checkpoint.load returned _
    and (every checkpoint.load(_) returned loaded {
      if loaded is some(saved) { saved.terms.are_for(given, input.stamp, input.ends_digest) }
    })
}

// Whether the job was found neither finished nor at a pause other than the one that's named.
spec fn found_work_to_do(continue_after: Size?) -> Bool {
  every checkpoint.load(_) returned loaded {
    if loaded is some(saved) {
      saved.state is :unfinished
        or (saved.state is :paused and continue_after is some(row) and row == saved.progress.rows())
    }
  }
}

// Whether these are the terms in the checkpoint that was found, or a new job's if there was none.
spec fn are_the_jobs(terms: Terms, given: GivenRules, input: Input) -> Bool {
  every checkpoint.load(_) returned loaded {
    match loaded {
      some(saved) => terms == saved.terms
      none => are_a_new_jobs(terms, given, input)
    }
  }
}

spec fn are_a_new_jobs(terms: Terms, given: GivenRules, input: Input) -> Bool {
  terms.rules == given.rules
    and terms.max_lines == (given.max_lines else 1000)
    and not terms.is_before_max_lines
    and terms.input == input.stamp
    and terms.ends_digest == input.ends_digest
    and (given.rules.source_field is none or terms.source_name == input.name)
}

// Whether a job that had a checkpoint began at its position and in its run of bad rows, with both
// outputs cut to its lengths.
spec fn resumes_in_place(job: Conversion) -> Bool {
  every checkpoint.load(_) returned loaded {
    if loaded is some(saved) {
      job.start == saved.progress
        and (saved.state is :paused or job.progress.bad_run == saved.progress.bad_run)
        and was_cut_to(job.records, saved.records.size)
        and was_cut_to(job.rejects, saved.rejects.size)
    }
  }
}

spec fn was_cut_to(output: Output, kept: Size) -> Bool {
  output.kept() == kept
    and any io.File.resize(file, size) returned _ { file.name == output.file.name and size == kept }
}

// Whether a job that was found paused has since been saved as going on, with no bad rows counted.
spec fn has_saved_end_of_pause() -> Bool {
  not (any checkpoint.load(_) returned some(found) { found.state is :paused })
    or (last Checkpoint.save(saved) returned _
      and saved.state is :unfinished
      and saved.progress.bad_run == 0)
}

// Whether the run has the limit on bad rows and the interval that were asked for.
spec fn keeps_to(settings: Settings, job: Conversion, interval: Size) -> Bool {
  job.converter.pause_after == settings.pause_after and interval == settings.checkpoint_every
}

// A kill can make any checkpoint the last, so each may say that the job has finished or paused only
// if it has.
spec fn has_true_state(saved: Checkpoint, settings: Settings, input: Input) -> Bool {
  match saved.state {
    :finished => saved.progress.offset == input.stamp.size
    :paused => 0 < settings.pause_after <= saved.progress.bad_run
    :unfinished => true
  }
}
