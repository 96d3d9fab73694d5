# Reviews

## 2027-01-07, at f6ec708
**No bug found.**

### What was tried
All of it was on the built program.
- 1,500 random inputs full of quotes, line endings and bad bytes, in blocks from 1 byte up. The records,
  the rejects' numbers and text, and the pauses all matched a model written from README.md and NOTES.md.
- A kill, an I/O error and a full disk at each file system call of a small job, before and after a pause
  (753 runs). Each then ended with the same three files as an undisturbed job. Power cuts weren't tried.
- The edges of each type and of the number and date settings, and rules with repeated keys or odd values.
- During a run on 20 million rows: a second run, the input cut, added to or replaced, an output cut, and
  the job's folder emptied or removed.
- Links, odd paths and modification times, pipes, a closed stderr, and a job's own files as its input.
- Single rows of 200 MB, which took up to 5 s and 2 to 7 times their size in memory.
- Jobs begun by the builds at 5c657be and f13bb96, which ended with the bytes that those builds give.

### For the owner to decide
None of these is counted as a bug, but each could hurt a user. The worst is first.
1. **Another export with the same size and time passes for the job's own.** SPEC.md asks for no more, but
   an archive or a copy can give many files one time, and fixed-width exports can share a size. With
   `"source_field": "s"`, `mon.csv` had the ids `1 x 3` and `tue.csv` had `7 8 9`, with the same time. A job
   paused on `mon.csv` went on with `tue.csv`, exited with 0, and had `{"id":1,"s":"mon.csv"}` and
   `{"id":9,"s":"mon.csv"}`. So a record names an export that it didn't come from. A finished job likewise
   says "finished" for the second file, and converts none of it. This bears on NOTES.md's first question:
   should a job with a `source_field` refuse an input of another name?
2. **An "end of time" timestamp is rejected west of UTC.** With `"assume_offset": "-05:00"`, the common
   placeholder `9999-12-31 23:59:59` is rejected with `expected an RFC 3339 timestamp`. So is
   `9999-12-31T23:59:59-05:00`, which is one. In UTC it falls in the year 10000, which RFC 3339 can't write,
   and a test expects the rejection. But neither the reason, README.md nor NOTES.md says so, and an export
   that marks its current rows this way has them all rejected. Should this be stated, or get its own reason?
3. **Two exports can get one source name.** Latin-1 files named `März.csv` and `Mörz.csv` both get `M`,
   U+FFFD, `rz.csv`. That's NOTES.md's second question.

### Gaps that the owner has already accepted
Each still ends with exit code 0, and no warning.
- Two stray quotes within `max_lines` made one record of three rows.
- After a stray quote, the line `99,inner` inside a later multi-line cell became a record.
- A checkpoint with its checksum removed and its offset moved on lost a row.
- An edit to the first record of a long output wasn't seen.
- A run whose input was replaced by a rename finished the old file. The next run was refused.
- `assume_offset` gave a July time the winter offset that it was set to.

## 2027-01-07, at 1b39e61
A second review, which looked where the first didn't. **One bug found,** which loses no data.

### The bug: an input that's reached through a link in the job's folder is refused

    mkdir job
    ln -s ../example/orders.csv job/orders.csv
    tmp/main job/orders.csv --rules example/rules.json --job job

**The right answer** is exit code 0, with 2 records and 1 reject. That's what the same link gives with
`--job other`, and what a copy in its place gives. README.md lets INPUT be a symbolic link, and NOTES.md
rules out links only for the job's own files. A link is the usual way to keep a huge export beside its job.

**The program** converted nothing, exited with 1, and told the user to edit its source:

    Limits: denied a read of "job/orders.csv", since a symbolic link leads it out of its folder, to "…".
    To allow it, list the link itself in package.stet, …
    convert-rows: "job/orders.csv": access is denied

The same happens for:
- A rules file that's such a link.
- `data/in.csv --job .`, where `data` is a link to a folder elsewhere.
- A paused job whose input is moved out of its folder, with a link left behind, though NOTES.md says that
  the input may be moved. It did resume when given the new path.

A link to a file inside the job's folder works.

### What else was tried
All of it was on the built program, and none of it showed a bug.
- Power cuts, by replaying a traced job's system calls, before and after a pause. Writes that weren't
  synced were lost, cut or garbled, and names that weren't synced were lost, at random. All 768 such
  folders ended with the same three files as an undisturbed job. No real disk lost power.
- 1,000 jobs through a pause, with odd text in their column names, words and file names, random ASCII
  delimiters, and `max_lines` up to 2^64 - 1.
- 300,000 floats, most at or beside a rounding tie, and 600,000 timestamps around each month's start and end
  in the years 1 to 9999, against Python.
- Time and memory with 200,000 columns, 20 MB numbers and timestamps, rows just over a block, CR-only
  files and 1,000 null words. No run took over about 5 s.
- Twelve signals, four of them also ignored as under `nohup`, and a 35 s stop. Too few file descriptors,
  and system calls that an old kernel or another file system lacks.
- Input and rules from /dev/stdin and /dev/fd, odd spellings of the options and of the job's folder, a
  job copied by hard links, and stderr sent to one of the outputs.

### For the owner to decide
These aren't counted as bugs, but each gave a false record with exit code 0. The first review's three
questions are still open.
1. **An export that was cut short passes for a whole one.** The last row needs no line ending, so a file
   cut at `2,12` gave `{"id":2,"amount":12}`. A download that's allocated first ends in zero bytes instead.
   With 100 MB of those after `2,b`, and a text column last, they became one record of 600 MB, which took
   700 MB of memory. Should a last row with no line ending get a warning?
2. **Joined exports make a record of the second header,** if every column is text. `id,note` in the middle
   of a file gave `{"id":"id","note":"note"}`. Should a row that repeats the header be rejected?
3. **A quote escaped as `\"` can make a record of a line in its own cell.** The three lines `1,"a 5\" pipe`,
   `99,inner` and `end"` gave two rejects and `{"id":"99","note":"inner"}`. That isn't RFC 4180, but
   README.md warns only of a *later* multi-line cell.
