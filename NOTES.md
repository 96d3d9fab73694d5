# Notes

## Open questions about the spec
None.

## Rules that must always hold
1. Every input row appears exactly once, among the records or the rejects.
2. An interrupted conversion ends with the same bytes as an uninterrupted one.
3. A job has one set of rules and one input for life, so it never reads a column in two ways. It neither goes
   on nor is reported as finished if the meaning of its rules has changed, or its input's size, modification
   time, or first or last 64 KiB.
4. A checkpoint never counts output that isn't safely on the disk, and one that doesn't match its checksum is
   refused.
5. A kill loses only about one checkpoint interval's work.
6. A run of bad rows pauses the job until someone says to go on. Once it has gone on, no kill brings that
   pause back.
7. Two runs never write to one job at the same time.
8. The program changes nothing outside the job's folder, wherever links lead.
9. No record holds a value that breaks its column's type. A cell in its column's declared form gives the same
   bytes as it would in the standard form, and a cell in any other form is rejected.
10. No record comes from a row that repeats the header, or has more lines than its job's limit. The limit
    rejects no other row.
11. A row with broken quotes, or with more lines than its job's limit, is never held in memory.
12. With `source_field`, each of a job's records has that field exactly once, with the same name in it. Nothing
    else changes in the records, the rejects or the pauses.
13. A job that an earlier release began still resumes, and ends with the bytes that it would have had. So it
    goes without the parts of rules 3 and 10 that came later, which README.md lists.

## Other rules

### Rows
- Rows are numbered from 1 without the header. Lines are numbered from 1 with it.
- A byte-order mark at the start of the input is skipped.
- The message for a wrong header shows a cell of more than 80 Unicode code points as its first 80 and
  then `...`.
- A blank line is a row with one empty cell, so it's rejected unless the only column is optional.
- A quote opens a cell only at the cell's start, and the cell then runs to the next single quote,
  however far away that is. So a quote that's never closed takes the lines after it into one reject.
- A row is rejected if it has a quote in an unquoted cell, text after a closing quote, a lone carriage
  return outside quotes, bytes that aren't UTF-8, or the wrong number of cells. It then gets only that
  reason, as a second header does with a byte-order mark before its opening quote. Otherwise it gets a reason
  for each bad cell.
- A reject's text leaves out the row's line ending. rejects.csv always has its header.
- For `max_lines`, a row's lines are one more than the line feeds in its text, or than the carriage
  returns if those are more. The limit doesn't apply to the header, and doesn't change where a row ends.

### Values
- A quoted empty cell is the same as an unquoted one. With `trim`, so is a quoted cell of only spaces
  and tabs.
- `trim` applies to cells and not to the rules' words, so with it a word that starts or ends with a space
  matches nothing.
- With `"decimal_mark": ","`, a point in a number is rejected unless it's the `thousands` mark. A float's
  whole part may be grouped when it has an exponent, but the exponent may not.
- A timestamp loses any places after the ninth, and a leap second becomes the next second. So
  `9999-12-31T23:59:60Z` is outside the years 0000 to 9999. A year of five digits is just malformed, and so
  is a date with no time, even with `assume_offset`.

### The rules file
- A setting beside `columns` has to have a valid value even if it covers no column, but changing it is
  then no change to the rules. Two settings clash only if one column ends up with both.
- A column's own setting that doesn't fit its type is invalid even if it's the default. No setting may
  be `null`.
- `assume_offset` is spelled only as `Z`, `+HH:MM` or `-HH:MM`, so `z`, `+0530` and `+05` are invalid
  there. `-00:00` means `Z`.
- `max_lines` is a JSON integer of up to 64 bits, so `null`, `"5"`, `5.0` and `1e3` are all invalid.
- A `source_field` of only spaces is a name like any other, even with `trim`.

### Pauses
- The lines that a broken or overlong row counts toward a pause are its line feeds or its carriage returns,
  whichever are more. Here its line ending is counted, so a last row that has none can count one less.
- A job can pause at its last row. After `--continue-after`, the count of bad rows starts again from 0.

### A job's files
- A new job is refused in a folder that has an output but no checkpoint. The input has to be a regular
  file. Neither the input nor the rules can be one of the job's outputs, by any name.
- The job's folder may itself be reached through a link. It's made if it's missing, and so are any missing
  folders above it. A hard link to an output is that same file, so it changes with the job.
- The input and the job's folder may be moved between runs.
- A refusal names the first that changed of the rules, the input's size, its time, its contents and the
  outputs. An end of the input that changes during a run stops it with exit code 1, and the next run is
  refused.
- An output that the checkpoint counts as empty is made again if it's missing, even in a finished job.
- A signal ends the program at once, like a kill.
