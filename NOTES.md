# Notes

## Open questions
- **Is `Iteration*** 12 r=…` pass 12, or a starred pass with another column?** We take it to be pass
  12, as it was before stars were read, since it looks like `**Iteration** 12`. So a solver whose stars
  touch the word and are followed by a whole number, or a time such as `12:30`, needs a filter.

## Rules that must always hold
1. A run is called settled only when every error measure and its watched answer meet their limits
   together, on its latest pass.
2. Passes from an abandoned attempt never enter the retry's trend. Among starred passes, that takes an
   announcement, a printed number or a log that's written afresh.
3. Stalled or worsening runs get no finishing estimate, once the trend can tell. README.md gives the
   lag.
4. A line that the solver is still writing is never read as a pass.
5. Only a hopeless run can be acknowledged, and that never hides trouble in its retry.
6. The saved list has every run that's worth continuing, and no other.
7. The monitor never changes a log.
8. Whether a pass's number fits its columns never decides whether that pass is read.
9. The rules for starred passes change no answer for a log that has none.

## Other rules
- An error counts by its size, whatever its sign. One that equals its limit meets it.
- A run isn't settled while its answer repeats a swing that's larger than its tolerance, even if the
  answer looks still at the turn. A swing has to repeat three times to be noticed.
- A run isn't settled while its latest pass has a reading that the watch list doesn't mention, since
  that may be a forgotten error measure.
- An error has stalled if running for as long again wouldn't cut it by a fifth, or reach its limit.
- An error that jumps to ten times its recent values is rising at once. If it swings, those include
  its last crest.
- The answer's trend can make a run hopeless only once all its errors meet their limits.
- A converging run has no estimate while its answer isn't calming down, while an error that meets its
  limit is climbing, or while a fall is too faint to confirm.
- An answer that swings is calming down only if any drift beneath the swing is too, and its estimate is
  that of the slower of the two.
- A run whose solver has stopped keeps its last outlook. Only "Quiet" shows that it has stopped.
- Logs are looked at once a second. A last line with no line break is never read.
- A log has been written afresh if it's a different file, is shorter, or differs in the last 64 KB that
  were read. So a tool that replaces the log with a longer copy counts as a retry each time, though
  the outlook is still right.
- A value of all stars, `1.#INF` or the like, or a number as large as `1e999` has blown up. Fortran's
  `1.2D-04` and `1.2-104` are numbers. A name that comes twice in a line has no value.
- A reading has a value only if it's one number, which a unit or a remark may follow. A vector has
  none, and nor has a number in pieces, such as `0,5`, `1 234.5` or `1.5 E+03`.
- A line that begins like a pass is a retry if an announcement comes later in it, since that's what a
  killed solver leaves. A reading's name isn't one, and nor is a remark such as `(restart)`.
- A pass's number may touch its word or have commas, as in `Iteration1000` or `pass 1,200`.
- Any number of stars will do for a pass's number, and a total may follow, as in `pass ***/5000`. A
  starred pass that would be counted past 2^63 - 1 begins a retry, as its pass 1.
- A run has no outlook until its log has been read to the end, and the list can't be saved until then.
- An acknowledgment lapses when the run is retried or stops being hopeless, when its log can't be read
  or gains more than 1 MB between two looks, and when the monitor quits. Acknowledged runs sort last.
- The saved list is a CSV file in the watch list's order, and replaces the earlier one whole. If it
  would replace a log, even through a link, the monitor refuses to start or to save.
- The watch list is read once, at the start. A mistake in it exits with 2, having no terminal with 1,
  and Ctrl-C with 130.
