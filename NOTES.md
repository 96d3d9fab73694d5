# Notes

## Open questions about the spec
None.

## Rules that must always hold
1. Every input row appears exactly once, among the records or the rejects.
2. An interrupted conversion ends with the same bytes as an uninterrupted one.
3. Resuming is refused if the rules, including `max_lines`, `source_field` and any column's resulting
   settings, or the input's size or modification time, changed.
4. A checkpoint never counts output that isn't safely on the disk.
5. No record holds a value that breaks its column's type.
6. A run of bad rows pauses the job, and it stays paused until someone says to go on.
7. Two runs never write to one job at the same time.
8. A kill loses only about one checkpoint interval's work, and never brings back a pause once the job
   has gone on from it.
9. A checkpoint that doesn't match its checksum is refused.
10. A row with broken quotes, or with more lines than its job's limit, is never held in memory.
11. No record comes from a row with more lines than its job's limit, and the limit rejects no other row.
12. A value in its column's declared form gives the same bytes in the record as it does in the standard
    form, which is that of a column with no settings. A cell in any other form is rejected.
13. One job never reads a column in two ways, however often it's killed or its rules file is edited.
14. With `source_field`, every record has that field exactly once, and is otherwise just what it would be
    without it. All of a job's records have the same name there.
15. `source_field` never changes the rejects, or where a job pauses.
16. A new job never goes on with, or reports as finished, an input whose first or last 64 KiB differ from
    those that it began with.
17. A job that an earlier release began still resumes, and ends with the bytes that it would have had. So
    "a new job" in these rules is one whose checkpoint has an `ends_digest`.
18. In a new job with a header, no record comes from a row that repeats it.
19. The program changes nothing outside the job's folder, wherever links lead.

## Other rules
- Rows are numbered from 1 without the header. Lines are numbered from 1 with it.
- The message for a wrong header shows a cell of more than 80 Unicode code points as its first 80 and
  then `...`.
- A blank line is a row with one empty cell, so it's rejected unless the only column is optional.
- A quoted empty cell is the same as an unquoted one. With `trim`, so is a quoted cell of only spaces
  and tabs.
- `trim` applies to cells and not to the rules' words, so with it a word that starts or ends with a space
  matches nothing.
- A setting beside `columns` has to have a valid value even if it covers no column, but changing it is
  then no change to the rules. Two settings clash only if one column ends up with both.
- A column's own setting that doesn't fit its type is invalid even if it's the default. No setting may
  be `null`.
- With `"decimal_mark": ","`, a point in a number is rejected unless it's the `thousands` mark. A float's
  whole part may be grouped when it has an exponent, but the exponent may not.
- `assume_offset` is spelled only as `Z`, `+HH:MM` or `-HH:MM`, so `z`, `+0530` and `+05` are invalid
  there. `-00:00` means `Z`. A date with no time is still not a timestamp.
- `assume_offset`, `thousands` and `decimal_mark` don't change the wording of a reason.
- A `source_field` of `null` is invalid. One of only spaces is a name like any other, even with `trim`.
- Two inputs whose names differ only in bytes that aren't UTF-8 can get the same name in `source_field`.
- A timestamp loses any places after the ninth, and a leap second becomes the next second. So
  `9999-12-31T23:59:60Z` is outside the years 0000 to 9999. A year of five digits is just malformed.
- A byte-order mark at the start is skipped, and the last row needs no line ending.
- A row is rejected if it has a quote in an unquoted cell, text after a closing quote, a lone carriage
  return outside quotes, bytes that aren't UTF-8, or the wrong number of cells. It then gets only
  that reason. Otherwise it gets a reason for each bad cell.
- A second header that's bad in any of those ways keeps that reason. So one with a byte-order mark before
  an opening quote is rejected for the quote.
- A quote opens a cell only at the cell's start, and the cell then runs to the next single quote,
  however far away that is. So a quote that's never closed takes the lines after it into one reject.
- A reject's text leaves out the row's line ending. rejects.csv always has its header.
- For `max_lines`, a row's lines are one more than the line feeds in its text, or than the carriage
  returns if those are more. Its text leaves out its line ending. The limit doesn't apply to the header,
  and doesn't change where a row ends.
- `max_lines` is a JSON integer of up to 64 bits, so `null`, `"5"`, `5.0` and `1e3` are all invalid.
- A row with broken quotes, a lone carriage return or too many lines may have swallowed good rows. So
  it counts toward a pause once for each of its line feeds or its carriage returns, whichever are more,
  and at least once. Here its line ending is counted, so a last row that has none can count one less.
- A job can pause at its last row. `--continue-after` does nothing unless the job is already paused
  at that row, and the count of bad rows then starts again from 0.
- Rules are compared by meaning, so reformatting the file or writing out a default is no change. The
  input may be moved, if it keeps its size, modification time and ends. Both are checked even when the job
  has finished.
- A refusal names the first that changed of the rules, the input's size, its time, its contents and the
  outputs. An end that changes during a run stops it with exit code 1, and the next run is refused.
- A checkpoint with no checksum is believed, so that an upgrade loses no job. It gets one at its next
  save.
- Bytes past an output's checkpoint are trimmed when the job goes on. If it has finished, they mean
  that the output was altered, and the run is refused.
- An output that the checkpoint counts as empty is made again if it's missing, even in a finished job.
- A job's folder may be moved between runs. Moving it during one stops that run.
- A new job is refused in a folder that has an output but no checkpoint. The input has to be a
  regular file with nothing past its size, unlike those in /proc. Neither the input nor the rules can be
  one of the job's outputs, by any name.
- The job's folder may itself be reached through a link. It's made if it's missing, and so are any missing
  folders above it. A hard link to an output is that same file, so it changes with the job.
- A signal ends the program at once, like a kill. It loses only the work since the last checkpoint.
