# Reviews

## 2027-01-07, at f6ec708
**No bug found.**

### What was tried
All of it was on the built program.
- 1,500 random inputs full of quotes, line endings and bad bytes, in blocks from 1 byte up. The records,
  the rejects' numbers and text, and the pauses all matched a model written from README.md and NOTES.md.
- A kill, an I/O error and a full disk at each file system call of a small job, before and after a pause
  (753 runs). Each then ended with the same three files as an undisturbed job. Power cuts weren't tried.
- The edges of each type and of the number and date settings, and rules with repeated keys or odd values.
- During a run on 20 million rows: a second run, the input cut, added to or replaced, an output cut, and
  the job's folder emptied or removed.
- Links, odd paths and modification times, pipes, a closed stderr, and a job's own files as its input.
- Single rows of 200 MB, which took up to 5 s and 2 to 7 times their size in memory.
- Jobs begun by the builds at 5c657be and f13bb96, which ended with the bytes that those builds give.

### For the owner to decide
None of these is counted as a bug, but each could hurt a user. The worst is first.
1. **Another export with the same size and time passes for the job's own.** SPEC.md asks for no more, but
   an archive or a copy can give many files one time, and fixed-width exports can share a size. With
   `"source_field": "s"`, `mon.csv` had the ids `1 x 3` and `tue.csv` had `7 8 9`, with the same time. A job
   paused on `mon.csv` went on with `tue.csv`, exited with 0, and had `{"id":1,"s":"mon.csv"}` and
   `{"id":9,"s":"mon.csv"}`. So a record names an export that it didn't come from. A finished job likewise
   says "finished" for the second file, and converts none of it. This bears on NOTES.md's first question:
   should a job with a `source_field` refuse an input of another name?
2. **An "end of time" timestamp is rejected west of UTC.** With `"assume_offset": "-05:00"`, the common
   placeholder `9999-12-31 23:59:59` is rejected with `expected an RFC 3339 timestamp`. So is
   `9999-12-31T23:59:59-05:00`, which is one. In UTC it falls in the year 10000, which RFC 3339 can't write,
   and a test expects the rejection. But neither the reason, README.md nor NOTES.md says so, and an export
   that marks its current rows this way has them all rejected. Should this be stated, or get its own reason?
3. **Two exports can get one source name.** Latin-1 files named `März.csv` and `Mörz.csv` both get `M`,
   U+FFFD, `rz.csv`. That's NOTES.md's second question.

### Gaps that the owner has already accepted
Each still ends with exit code 0, and no warning.
- Two stray quotes within `max_lines` made one record of three rows.
- After a stray quote, the line `99,inner` inside a later multi-line cell became a record.
- A checkpoint with its checksum removed and its offset moved on lost a row.
- An edit to the first record of a long output wasn't seen.
- A run whose input was replaced by a rename finished the old file. The next run was refused.
- `assume_offset` gave a July time the winter offset that it was set to.
