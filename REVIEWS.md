# Reviews

## 2027-01-07, second review, at 4ad736b

The code is as it was at 26546f0, so the four bugs of the review below still stand. I ran the built
program on a terminal, with what that review doesn't list:
- errors that reach exactly 0, `within_percent`, damped and drifting swings, wide `steady_passes`, and
  logarithms that equal their limits
- about 100 logs with units, odd numbers, inner solvers' lines and words that resemble a retry
- odd watch lists, names, `--out` paths and file times, a hard link, and a lost terminal
- sorting, scrolling and acknowledging among 30 runs, and loading several large logs at once

There was no panic. There are seven new bugs. The first two call a good run hopeless, and the next
three give an estimate to a run that will never settle.

The entry is `{"log": "a.log", "limits": {"r": 1e-6, "k": 1e-6}, "answer": "s", "within": 0.01}`.
Unless a case says otherwise, pass n is `pass n r=1e-9 k=1e-9 s=100`. Errors are printed with seven
digits and answers with ten.

### Bugs

**1. An error that swings and then reaches exactly 0 keeps its run hopeless.**
- Input: r = 0.99^n. Up to pass 40, k is 4 on odd passes and 2 on even ones, as a count of changed
  contacts might be. From pass 41 on it's 0.
- Right: converging from pass 41, with 375 to go at pass 1,000. It is with 1e-12 in place of 0.
- Got: oscillating on every pass from 41 to 1,374, and not saved. It settles at 1,375. At pass 1,000 the
  details say `k  0  limit 1.00e-6  no progress, swings every 2 passes`.
- Likewise, if k = 0.001 × 1.1^n up to pass 20 and then 0, the run never gets an estimate again. With
  1e-12 it does.

**2. An answer that overshoots and dies away smoothly is called stalled.**
- Input: r = 0.8^n, k = 0.9^n and s = 100 + 50 × 0.98^n × cos(2πn/100). There's no noise.
- Right: converging, or at least not hopeless. Each swing is under a seventh of the last, and the run
  is settled for good from pass 386. Without the cosine it's converging at pass 200. README.md warns
  that a young swing can look settled, but not that it can look hopeless.
- Got: stalled, and so not worth continuing, on passes 132 to 207, 216 to 258 and 266 to 283. With
  s = 100 + 50 × 0.99^n × cos(n/30) and the usual errors, it's stalled on all of 216 to 391, and
  diverging on 202 to 215, though it's settled for good from 720.

**3. An error that keeps swinging between 0 and a large value gets an estimate.**
- Input: r = 0.99^n, and k as 4 on odd passes and 0 on even ones.
- Right: oscillating, with no estimate (rule 3). It is with 1e-12 in place of 0.
- Got: stalled at pass 191, and converging at 192, where it's saved with 1,183 to go. It goes on
  alternating, so an acknowledgment lapses after one pass. If k is 4 only on every fifth pass, the run
  has an estimate on four passes in five.

**4. An answer that drifts for ever gets an estimate, if it also has a dying swing.**
- Input: s = 100 + 0.01n + 5 × 0.999^n × sin(0.6n).
- Right: no estimate. It drifts by nine times its tolerance in every ten passes, and by NOTES.md a
  swinging answer is calming down only if the drift beneath it is too. Without the swing it's stalled.
- Got: converging with 6,121 to go at pass 700, when it has drifted by 7 and swings by 2.5 either way.
  It had an estimate on each even pass from 398 to 1,064. At pass 7,000 it's stalled.

**5. With `within_percent`, an answer that tends to 0 has the same estimate for ever.**
- Input: `"within_percent": 0.1` in place of `within`, and s = 50 × 0.98^n, like a symmetric body's lift.
- Right: no estimate (rule 3). It moves by 20% of its value in every ten passes, so it gets no nearer
  to 0.1%.
- Got: converging with 263 to go at pass 100, and still 263 at 1,000, 10,000 and 30,000.

**6. A line such as `p: restarting GMRES` is taken for a retry.**
- Input: 503 passes with r = 0.1, and that line by itself after every fifth, as from a pressure solver.
- Right: stalled, on try 1. The line doesn't start with an announcement, and no pass that's cut off
  leaves `p: `, so by README.md it's passed over. `U: restarting GMRES` is.
- Got: too early, on try 101, so it's never judged and stays worth continuing.

**7. A wordy log loads 30 times slower if a long run is listed first.**
- Input: two runs with six errors each. One log has a million passes (108 MB). The other has 50,000,
  with 100 lines of other output after each (375 MB).
- Right: about 3 s. They take 1.9 s and 1.6 s alone, and 2.6 s together if the wordy one is first.
- Got: 76 s if the long run is first, and nothing can be saved meanwhile. Pressing z at the start makes
  it 3.2 s. If the first run has just 50,000 passes, it's 6.5 s.

### For the owner to decide
These follow README.md or NOTES.md, but could hurt.
- **A slow, steady fall is hopeless at first, and again after each retry.** With r = 0.999^n it's
  stalled on passes 8 to 231. If it resumes at pass 5,001, it's stalled on 5,008 to 5,231.
- **A last pass that's printed twice unsettles a finished run.** With r = 0.8^n and k = 0.9^n, a second
  `pass 140 …` as a summary makes it too early, on try 2. One line such as `iter 3 res=1e-3` from an
  inner solver, or `Iteration 60 took time=3s`, also throws the trend away.
- **An ignored setting can hide every pass.** If each line ends in `precond=norestart`, and `precond` is
  ignored, the run is too early with no passes, even when r is NaN. `onFail=autoRetry` does it too, as
  does `NoRestart` in a table's ignored last column.
- **A table that blows up to `NaNQ` keeps its estimate.** That's how IBM's compilers print NaN. After 56
  such rows, the run is still converging at pass 63, with 69 to go.
- **A comma in a quoted cell can shift the columns with no warning.** Under `iter,note,r,k,s,time`, with
  `note` and `time` ignored, a note of `"cfl 1,5"` makes r 5, and a converging run stalled.
- **Raising `steady_passes` delays judging the answer.** At 1,000, s = 1.01^n is still too early at pass
  1,800, though README.md says that a trend takes eight printed values.

## 2027-01-07, at 26546f0

I ran the built program on a terminal, with:
- the eight cases on kept values, and readings printed at even, changing and random intervals
- about 50 made-up curves, each cut at many passes: falls, spikes, swings, drifts and rounded values
- logs that were cut short, replaced, taken away, half-written, linked, a pipe or a folder, and saving
  twice, onto a log and through links
- 720 logs of garbled text or extreme numbers, windows down to 1 by 1, and a million passes

There was no panic, lost log or long wait. There are four bugs. The first three call a good run
hopeless, so it's left off the saved list.

The entry is `{"log": "a.log", "limits": {"r": 1e-6, "k": 1e-6}, "answer": "s", "within": 0.01}`.
Unless a case says otherwise, pass n is `pass n r=1e-9 k=1e-9 s=100`.

### Bugs

**1. A steady, slow fall is called stalled when the log rounds it.**
- Input: 9,019 passes with r = 0.999^n, printed as `%.2e`. There's no noise.
- Right: converging, with about 4,790 to go, as it is with `%.4e`. By NOTES.md an error has stalled if
  running for as long again wouldn't cut it by a fifth, and this one would lose four more decades.
- Got: stalled, and not saved. That's so on 45 of the passes from 9,001 to 9,300, and likewise from
  2,106 to 2,275. With r = 0.99^n as `%.6f`, it's stalled for much of passes 1,130 to 1,330.
- The answer does it too. With s = 100 + 50 × 0.99^n as `%.2f`, pass 510 is stalled. With eight digits
  it's converging, with 103 to go.

**2. When the answer comes to be printed less often, a calming run is called diverging. When it's
printed more often, a drifting one gets an estimate.**
- Input: s = 100 + 50 × 0.98^n, printed on passes 1 to 100, and then on every tenth.
- Right: converging, since s calms down at one rate throughout. At pass 150 it's converging if s is on
  every pass, and too early if it's on every tenth from the start. Neither is hopeless.
- Got: diverging on passes 120 to 199, stalled on 200 to 259, and not saved. If s is on the first ten
  passes and then every tenth, it's hopeless on 80 to 159. If only passes 101 to 129 leave it out, it's
  diverging on 131 to 138, and has 19 to go at 143, though it settles at 342.
- The other way: s = 100 + 0.1n, printed on every tenth pass up to 300, and then on every fifth. It
  drifts at one rate for ever, so it's stalled and gets no estimate (rule 3). It's stalled up to pass
  324, but converging on 325 to 369. At 340 it's saved with 413 to go.

**3. An answer that moves by exactly its tolerance is settled or stalled, depending on its digits.**
- Input: 200 passes with r = 0.8^n and k = 0.9^n, and s alternating between 182.32 and 182.33.
- Right: settled, since every value is within 0.01 of the latest. It is with 182.31 and 182.32. A
  tolerance of one in the last printed digit is what README.md's own table has.
- Got: stalled, while the details say `moved 0.01, may 0.01  no progress`. So is a single step from
  182.32 to 182.33 at pass 193, and 182.25 and 182.30 with `"within": 0.05`.

**4. An empty last cell isn't left out, in a table that has bars only between its cells.**
- Input: `"pass_column": "iter"`, the heading `iter | r | k | s`, r = 0.8^n, k = 0.9^n, and s as 100 on
  every fifth pass. The other rows are like `63 | 7.846e-07 | 1.310e-03 |   `.
- Right: an empty cell is left out, so it's converging with 69 to go at pass 63, and settled at 140. It
  is with N/A in that cell, or with bars at both ends. README.md does say that a bar at each end is
  dropped, but this heading has none there, and the row has the same three bars.
- Got: incomplete at pass 63, and even at 65 and 140, which print everything.

### For the owner to decide
These follow README.md or NOTES.md, but could hurt. The first five come with readings that aren't on
every pass.
- **A forgotten error that isn't on every pass doesn't stop a run from settling.** With an unlisted
  `eps=5` or `eps=NaN` on every fifth pass, the run is incomplete at pass 140, and settled at 141.
- **A blank cell can shift the columns with no warning.** Under `iter r k s time/iter`, with the last
  ignored and printed as `0:00:12 59`, leave k blank on four passes in five. Then s is read as k, and
  a converging run is oscillating, and isn't saved. Without such extra cells, a blank cell between
  spaces or tabs makes the run incomplete.
- **An answer on a line of its own is a retry.** If `pass 60 s=100` follows `pass 60 r=… k=…` on every
  fifth pass, a stalled run is too early, on try 101, at pass 503.
- **A finished run may never settle.** If k and s never share a pass, it still has 1 to go at pass 1,000,
  and is saved. This is the first open question in NOTES.md.
- **A reading that has lost its equals sign is kept.** After `k: NaN` or `k *******` on passes 61 to 69,
  the run is converging on the k of pass 60.

The older limits are as README.md gives them. These gave a wrong outlook with no warning:
- Settled, and so not saved: in the trough of an error's swing, at the first turn of a slow answer, with
  `r=0, 5 N`, and with NaN in a column that has no name.
- Still converging, with its estimate: after 50 rows of only stars, and after a sentence that has a
  heading's names, which hides the rows beneath it.
- Never judged: a stalled run with `(restarting GMRES)` on every fifth pass. A second table's row can
  also begin a retry.
- Diverging: a retry from stars to stars that isn't announced.
- If continue.csv is a link to a log that doesn't exist yet, the first save writes that log.
