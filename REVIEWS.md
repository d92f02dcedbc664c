# Reviews

## 2027-01-07, at 26546f0

I ran the built program on a terminal, with:
- the eight cases on kept values, and readings printed at even, changing and random intervals
- about 50 made-up curves, each cut at many passes: falls, spikes, swings, drifts and rounded values
- logs that were cut short, replaced, taken away, half-written, linked, a pipe or a folder, and saving
  twice, onto a log and through links
- 720 logs of garbled text or extreme numbers, windows down to 1 by 1, and a million passes

There was no panic, lost log or long wait. There are four bugs. The first three call a good run
hopeless, so it's left off the saved list.

The entry is `{"log": "a.log", "limits": {"r": 1e-6, "k": 1e-6}, "answer": "s", "within": 0.01}`.
Unless a case says otherwise, pass n is `pass n r=1e-9 k=1e-9 s=100`.

### Bugs

**1. A steady, slow fall is called stalled when the log rounds it.**
- Input: 9,019 passes with r = 0.999^n, printed as `%.2e`. There's no noise.
- Right: converging, with about 4,790 to go, as it is with `%.4e`. By NOTES.md an error has stalled if
  running for as long again wouldn't cut it by a fifth, and this one would lose four more decades.
- Got: stalled, and not saved. That's so on 45 of the passes from 9,001 to 9,300, and likewise from
  2,106 to 2,275. With r = 0.99^n as `%.6f`, it's stalled for much of passes 1,130 to 1,330.
- The answer does it too. With s = 100 + 50 × 0.99^n as `%.2f`, pass 510 is stalled. With eight digits
  it's converging, with 103 to go.

**2. When the answer comes to be printed less often, a calming run is called diverging. When it's
printed more often, a drifting one gets an estimate.**
- Input: s = 100 + 50 × 0.98^n, printed on passes 1 to 100, and then on every tenth.
- Right: converging, since s calms down at one rate throughout. At pass 150 it's converging if s is on
  every pass, and too early if it's on every tenth from the start. Neither is hopeless.
- Got: diverging on passes 120 to 199, stalled on 200 to 259, and not saved. If s is on the first ten
  passes and then every tenth, it's hopeless on 80 to 159. If only passes 101 to 129 leave it out, it's
  diverging on 131 to 138, and has 19 to go at 143, though it settles at 342.
- The other way: s = 100 + 0.1n, printed on every tenth pass up to 300, and then on every fifth. It
  drifts at one rate for ever, so it's stalled and gets no estimate (rule 3). It's stalled up to pass
  324, but converging on 325 to 369. At 340 it's saved with 413 to go.

**3. An answer that moves by exactly its tolerance is settled or stalled, depending on its digits.**
- Input: 200 passes with r = 0.8^n and k = 0.9^n, and s alternating between 182.32 and 182.33.
- Right: settled, since every value is within 0.01 of the latest. It is with 182.31 and 182.32. A
  tolerance of one in the last printed digit is what README.md's own table has.
- Got: stalled, while the details say `moved 0.01, may 0.01  no progress`. So is a single step from
  182.32 to 182.33 at pass 193, and 182.25 and 182.30 with `"within": 0.05`.

**4. An empty last cell isn't left out, in a table that has bars only between its cells.**
- Input: `"pass_column": "iter"`, the heading `iter | r | k | s`, r = 0.8^n, k = 0.9^n, and s as 100 on
  every fifth pass. The other rows are like `63 | 7.846e-07 | 1.310e-03 |   `.
- Right: an empty cell is left out, so it's converging with 69 to go at pass 63, and settled at 140. It
  is with N/A in that cell, or with bars at both ends. README.md does say that a bar at each end is
  dropped, but this heading has none there, and the row has the same three bars.
- Got: incomplete at pass 63, and even at 65 and 140, which print everything.

### For the owner to decide
These follow README.md or NOTES.md, but could hurt. The first five come with readings that aren't on
every pass.
- **A forgotten error that isn't on every pass doesn't stop a run from settling.** With an unlisted
  `eps=5` or `eps=NaN` on every fifth pass, the run is incomplete at pass 140, and settled at 141.
- **A blank cell can shift the columns with no warning.** Under `iter r k s time/iter`, with the last
  ignored and printed as `0:00:12 59`, leave k blank on four passes in five. Then s is read as k, and
  a converging run is oscillating, and isn't saved. Without such extra cells, a blank cell between
  spaces or tabs makes the run incomplete.
- **An answer on a line of its own is a retry.** If `pass 60 s=100` follows `pass 60 r=… k=…` on every
  fifth pass, a stalled run is too early, on try 101, at pass 503.
- **A finished run may never settle.** If k and s never share a pass, it still has 1 to go at pass 1,000,
  and is saved. This is the first open question in NOTES.md.
- **A reading that has lost its equals sign is kept.** After `k: NaN` or `k *******` on passes 61 to 69,
  the run is converging on the k of pass 60.

The older limits are as README.md gives them. These gave a wrong outlook with no warning:
- Settled, and so not saved: in the trough of an error's swing, at the first turn of a slow answer, with
  `r=0, 5 N`, and with NaN in a column that has no name.
- Still converging, with its estimate: after 50 rows of only stars, and after a sentence that has a
  heading's names, which hides the rows beneath it.
- Never judged: a stalled run with `(restarting GMRES)` on every fifth pass. A second table's row can
  also begin a retry.
- Diverging: a retry from stars to stars that isn't announced.
- If continue.csv is a link to a log that doesn't exist yet, the first save writes that log.
