# Notes

## Open questions
None.

## Rules that must always hold
1. A run is called settled only when every error measure and its watched answer meet their limits
   together, on its latest pass. A kept value doesn't count for that, and an answer that moved by more
   than its tolerance, as printed, hasn't met it.
2. Passes from an abandoned attempt never enter the retry's trend. Among starred passes, that takes an
   announcement, a printed number or a log that's written afresh.
3. Stalled or worsening runs get no finishing estimate, once the trend can tell. README.md gives the
   lag.
4. A line that the solver is still writing is never read as a pass.
5. Only a hopeless run can be acknowledged, and that never hides trouble in its retry.
6. The saved list has every run that's worth continuing, and no other.
7. The monitor never changes a log.
8. Whether a pass's number fits its columns never decides whether that pass is read, unless that leaves
   a line of only stars and blanks.
9. The rules for starred passes change no answer for a log that has none.
10. In a table, a reading comes only from the column that has its name in the latest heading, and a
    row that doesn't fit gives none.
11. The same passes get the same outlook and estimate, whether they're printed as a table or as
    `name=value`. An empty or N/A cell is the same as a name that's absent.
12. The rules for tables and logarithms change no answer for an entry that has neither `pass_column`
    nor `log10`.
13. A kept value never counts as a new one in a trend, a swing or a plot.
14. The rules for kept values change no answer for a log that leaves nothing out.

## Other rules
- An error counts by its size, whatever its sign. One that equals its limit meets it.
- The 50 passes for which a value is kept are those in the log, whatever their numbers. An estimate goes
  by their numbers.
- Trends and `steady_passes` skip every pass that left the reading out, even one that had no value to
  keep. The values from before a long gap count again once the reading is back.
- A value that has blown up is kept like any other, so its run stays diverging.
- A run isn't settled while its answer repeats a swing that's larger than its tolerance, even if the
  answer looks still at the turn. A swing has to repeat three times to be noticed, and one of exactly
  the tolerance either way doesn't count.
- A run isn't settled while its latest pass has a reading that the watch list doesn't mention, since
  that may be a forgotten error measure.
- An error has stalled if running for as long again wouldn't cut it by a fifth, or reach its limit.
- An error's repeated values are put down to rounding only after two steps down, since one drop between
  two floors is no staircase. Its steps aren't reported as a swing.
- An error that jumps to ten times its recent values is rising at once. If it swings, those include
  its last crest. Zeros aren't such values, so an error that's 0 on passes 1 to 99 and then 1e3 is too
  early on passes 100 to 106. An equation may have just been switched on.
- An answer that's exactly still for 99 passes and then steps by twice its tolerance is too early on
  passes 100 to 106, since it hasn't moved often enough for a trend.
- The answer's trend can make a run hopeless only once all its errors meet their limits.
- A converging run has no estimate while its answer isn't calming down, while an error that meets its
  limit is climbing, or while a fall is too faint to confirm.
- An attempt may begin partway through an overshoot, so the answer's run-up to its first turn is
  compared with only about as many passes before its second.
- An answer that swings is calming down only if any drift beneath the swing is too, and its estimate is
  that of the slower of the two.
- A run whose solver has stopped keeps its last outlook. Only "Quiet" shows that it has stopped.
- Logs are looked at once a second. A last line with no line break is never read.
- A log has been written afresh if it's a different file, is shorter, or differs in the last 64 KB that
  were read. So a tool that replaces the log with a longer copy counts as a retry each time, though
  the outlook is still right.
- A value of all stars, `1.#INF` or the like, or a number as large as `1e999` has blown up. Fortran's
  `1.2D-04` and `1.2-104` are numbers. A name that comes twice in a line has no value.
- A reading has a value only if it's one number, which a unit or a remark may follow. A vector has
  none, and nor has a number in pieces, such as `0,5`, `1 234.5` or `1.5 E+03`.
- A line that begins like a pass is a retry if an announcement comes later in it, since that's what a
  killed solver leaves. A reading's name isn't one, and nor is a remark such as `(restart)`.
- A pass's number may touch its word or have commas, as in `Iteration1000` or `pass 1,200`.
- Any number of stars will do for a pass's number, and a total may follow, as in `pass ***/5000`. A
  starred pass that would be counted past 2^63 - 1 begins a retry, as its pass 1.
- The numbers that a heading can't have are those written in digits, so a column may be named `Inf`.
  If the pass column's name comes twice, the first counts. Between blanks, names are matched from the
  left, and the longest that starts at each place wins.
- A heading's first word, such as `retry`, begins a listed name only if the line has that whole name
  there, exactly as it's listed.
- A row's number may have commas, as in `1,200`, but not a total. A letter is one of any alphabet. NaN
  and Inf may have a unit or a remark in their cell, as in `nan(ind)`.
- An announcement is noticed on any start of a row, except one that has a word and stops short of the
  pass column. A row with a remark such as `restarting` is a retry, as any other pass is.
- With `log10`, `-1.#INF` is 0 as `-Inf` is, while `-1.#IND` and `-1e999` have blown up. A vector that
  starts with `-Inf` has no value.
- A run has no outlook until its log has been read to the end, and the list can't be saved until then.
- An acknowledgment lapses when the run is retried or stops being hopeless, when its log can't be read
  or gains more than 1 MB between two looks, and when the monitor quits. Acknowledged runs sort last.
- The saved list is a CSV file in the watch list's order, and replaces the earlier one whole. If it
  would replace a log, even through a link, the monitor refuses to start or to save.
- The watch list is read once, at the start. A mistake in it exits with 2, having no terminal with 1,
  and Ctrl-C with 130.
