# Notes

## Rules that must always hold
1. A run is called settled only when every error measure and its watched answer meet their limits
   together, on its latest pass. An answer that moved by more than its tolerance, as printed, hasn't
   met it.
2. Passes from an abandoned attempt never enter the retry's trend. Among starred passes, that takes an
   announcement, a printed number or a log that's written afresh.
3. Stalled or worsening runs get no finishing estimate, once the trend can tell. README.md gives the
   lag.
4. A line that the solver is still writing, and so has no line break, is never read as a pass.
5. Only a hopeless run can be acknowledged, and that never hides trouble in its retry.
6. The saved list has every run that's worth continuing, and no other.
7. The monitor never changes a log.
8. Whether a pass's number fits its columns never decides whether that pass is read, unless that leaves
   a line of only stars and blanks.
9. In a table, a reading comes only from the column that has its name in the latest heading, and a row
   that doesn't fit gives none.
10. The same passes get the same outlook and estimate, whether they're printed as a table or as
    `name=value`. An empty or N/A cell is the same as a name that's absent.
11. A kept value never settles a run, and never counts as a new one in a trend, a swing or a plot.

## Other rules

### Errors
- An error counts by its size, whatever its sign. One that equals its limit meets it.
- An error has stalled if running for as long again wouldn't cut it by a fifth, or reach its limit.
- An error's repeated values are put down to rounding only after two steps down, since one drop between
  two floors is no staircase. Its steps aren't reported as a swing.
- An error that jumps to ten times its recent values is rising at once. Those values include its last
  crest if it swings, and never include a 0.

### The answer
- The answer's trend can make a run hopeless only once all its errors meet their limits.
- A repeating swing keeps a run from settling only if it's larger than the tolerance. One of exactly
  the tolerance either way doesn't.
- An answer that swings is calming down only if any drift that shows beneath the swing is too, and its
  estimate is that of the slower of the two.
- An attempt may begin partway through an overshoot, so the answer's run-up to its first turn is
  compared with only about as many passes before its second.

### Kept values
- The 50 passes for which a value is kept are those in the log, whatever their numbers. An estimate goes
  by their numbers.
- Trends and `steady_passes` skip a pass that left the reading out even if it had no value to keep. The
  values from before a long gap count again once the reading is back.

### Reading values and numbers
- A value of all stars, `1.#INF` or the like, or a number as large as `1e999` has blown up. With
  `log10`, `-1.#INF` is 0 as `-Inf` is, while `-1.#IND` and `-1e999` have blown up.
- A unit or a remark may follow a value, even in a cell such as `nan(ind)`. Fortran's `1.2D-04` and
  `1.2-104` are numbers.
- A number in pieces, such as `0,5`, `1 234.5` or `1.5 E+03`, has no value. Nor has a name that comes
  twice in a line, or a vector of logarithms that starts with `-Inf`.
- A pass's number may have commas, as in `1,200`, or be any number of stars. On a `name=value` line it
  may touch its word, as in `Iteration1000`, and a total may follow, as in `pass ***/5000`. A row's
  number can't have a total.

### Tables
- The numbers that a heading can't have are those written in digits, so a column may be named `Inf`.
  If the pass column's name comes twice, the first counts. Between blanks, names are matched from the
  left.
- The letter that marks a line as other output, and not a row, may be of any alphabet.

### Retries
- A log has been written afresh if it's a different file, is shorter, or differs in the last 64 KB that
  were read. So a tool that replaces the log with a longer copy counts as a retry each time, though
  the outlook is still right.
- An announcement is noticed on any start of a pass or a row, except a row that has a word and stops
  short of the pass column. A reading's name isn't an announcement, and nor is a remark such as
  `(restart)`.
- A heading's first word, such as `retry`, begins a listed name only if the line has that whole name
  there, exactly as it's listed.
- A starred pass that would be counted past 2^63 - 1 begins a retry, as its pass 1.

### The screen and the list
- A converging run has no estimate while its answer isn't calming down, while an error that meets its
  limit is climbing, or while a fall is too faint to confirm.
- A run whose solver has stopped keeps its last outlook. Only "Quiet" shows that it has stopped.
- An acknowledgment lapses when the run is retried or stops being hopeless, when its log can't be read
  or gains more than 1 MB between two looks, and when the monitor quits. Acknowledged runs sort last.
- The saved list replaces the earlier one whole. If it would replace a log, even through a link, the
  monitor refuses to start or to save.
- The watch list is read once, at the start. A mistake in it exits with 2, having no terminal with 1,
  and Ctrl-C with 130.
