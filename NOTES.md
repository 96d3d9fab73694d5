# Notes

## Open questions about the spec
- **Where does a row with broken quotes end?** Nobody can know. A quote opens a cell only at the
  cell's start, and the cell then runs to the next single quote, however far away that is. So a quote
  that's never closed takes the lines after it into one reject, with all of their text. Guessing that
  they're rows could turn text from inside a cell into records.
- **What is "a sudden run of bad rows"?** It's taken to be bad rows with no good one between them.
  An input in which every second row is bad never pauses.

## Rules that must always hold
1. Every input row appears exactly once, among the records or the rejects.
2. An interrupted conversion ends with the same bytes as an uninterrupted one.
3. Resuming is refused if the column rules, or the input's size or modification time, changed.
4. A checkpoint never counts output that isn't safely on the disk.
5. No record holds a value that breaks its column's type.
6. A run of bad rows pauses the job, and it stays paused until someone says to go on.
7. Two runs never write to one job at the same time.
