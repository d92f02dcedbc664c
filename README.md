# Solver Convergence Watch

This is a full-screen terminal program for designers who leave stress and flow calculations running
overnight. It follows the solvers' logs, plots their errors by powers of ten, and tells steady progress
from stalling, swings and runaway. It estimates the passes that each run still needs, and saves a list
of the runs that are worth continuing.

The rules for settling a run, forgetting an abandoned attempt and choosing the list are
[proved](#whats-proved). Reading a line and judging a curve are [only tested](#whats-only-tested), and
have [limits](#limits), so look at a run's plot before you stop it.

## An example

Run these commands from the project's top. They build the program, write a watch list and two logs,
and start watching them.

```sh
stet build
mkdir -p tmp/example && cd tmp/example
cat > night.json <<'END'
[
  {"name": "bracket", "log": "bracket.log", "limits": {"force": 1e-6},
   "answer": "stress", "within": 0.05},
  {"name": "gasket", "log": "gasket.log", "limits": {"force": 1e-6},
   "answer": "stress", "within": 0.05}
]
END
seq 40 | awk '{ printf "pass %d force=%.3e stress=182.31\n", $1, 0.8 ^ $1 }' > bracket.log
seq 40 | awk '{ printf "pass %d force=0.01 stress=41.07\n", $1 }' > gasket.log
../main night.json
```

The screen shows that the bracket needs about 22 more passes, and that the gasket has stalled:

    1 converging  1 stalled                                                as listed
    Run                               Outlook     Try Pass To go  Worst error Quiet
    bracket                           converging    1   40   ~22 force 1.3e-4    0s
    gasket                          ! stalled       1   40     - force 1.0e-2    0s
    ╭ bracket: errors ─────────────────────────────────────────────────────────────╮
    │ 1e0┤⠒⠒⠦⠤⠤⢤⣀⣀                                                                 │
    │    │       ⠈⠉⠙⠒⠦⠤⣄⣀⣀⣀                                                        │
    │1e-1┤                ⠈⠉⠙⠒⠲⠤⢤⣀⡀                                                │
    │    │                        ⠉⠉⠉⠉⠓⠲⠤⢤⣀⣀                                       │
    │1e-2┤                                 ⠈⠉⠉⠉⠓⠒⠦⠤⣄⣀⡀                             │
    │    │                                           ⠉⠙⠒⠒⠒⠲⠤⣄⣀⡀                    │
    │1e-3┤                                                    ⠉⠉⠓⠒⠦⠤⠤⢤⣀⣀           │
    │    │                                                             ⠈⠉⠓⠒⠦⠤⠤⠤⣄⣀  │
    │1e-4┤                                                                      ⠈⠉⠙│
    │    │                                                                         │
    │1e-5┤                                                                         │
    │    │                                                                         │
    │1e-6┤⡀ ⡀ ⡀ ⡀ ⡀ ⡀ ⡀ ⡀ ⡀ ⡀ ⡀ ⡀ ⡀ ⡀ ⡀ ⡀ ⡀ ⡀ ⡀ ⡀ ⡀ ⡀ ⡀ ⡀ ⡀ ⡀ ⡀ ⡀ ⡀ ⡀ ⡀ ⡀ ⡀ ⡀ ⡀ ⡀ ⡀│
    │     pass 1                                                                 40│
    │stress   182.31  moved 0, may 0.05  met                                       │
    │force   1.33e-4  limit 1.00e-6      improving                                 │
    ╰──────────────────────────────────────────────────────────────────────────────╯
    ! Hopeless, and not acknowledged: gasket
    o order  a acknowledge  s save list  v errors/answer  z zoom  q quit

"Try" counts a run's attempts, "To go" is the estimate in passes, and "Quiet" is the time since the log
was last written. The worst error is the one that's the most times its limit. A hopeless run is marked
`!` until you acknowledge it, and then `✓`.

Press s to save the list, and q to quit. The file continue.csv then holds:

    run,log,outlook,pass,passes_to_go
    bracket,bracket.log,converging,40,22

Its columns are the run's name, its log, its outlook, the number of its latest pass and its estimate.
Either of the last two is empty if there's none. The rows are in the watch list's order.

To see logs that grow, run `python3 ../../demo/solvers.py & sleep 1; ../main night.json` in the same
folder. That replaces the example with seven made-up solvers, which stop within five minutes.

## The keys

| Key | Action |
|-|-|
| Up, Down | Select a run |
| o | Order the runs as listed, best outlook first, or worst first |
| a | Acknowledge a hopeless run, or take that back |
| s | Save the runs worth continuing in continue.csv, or the file given by `--out` |
| v | Plot the errors or the watched answer. Dotted lines are the limits |
| z | Plot the last 100 passes or all of them |
| q | Quit |

## The watch list

The watch list is a JSON file with an entry for each run.

```json
[
  {"name": "bracket", "log": "bracket.log", "limits": {"force": 1e-6, "moment": 1e-5},
   "answer": "stress", "within": 0.05, "steady_passes": 10, "ignore": ["cpu"]},
  {"log": "valve.log", "limits": {"mass": 1e-5}, "answer": "head_loss", "within_percent": 0.1}
]
```

A run is shown by its `name`, or else by its `log`. A relative `log` is found from the folder that you
start the monitor in, and neither it nor its folder need exist yet. `limits` gives the largest size that
each error measure may have, and `ignore` names readings that aren't errors. `pass_column` is for a log
that's a [table](#tables), and `log10` is for one of [logarithms](#logarithms).

The `answer` has stopped moving when its last `steady_passes` values (10 by default) are all `within`
that amount of the latest, or `within_percent` of it. That goes by the numbers as they're printed, so
182.33 is within 0.01 of 182.32.

## Outlooks

| Outlook | Meaning | Saved by s |
|-|-|-|
| settled | Every error and the answer meet their limits together | no |
| converging | The errors that are too large are falling, or the answer is calming down | yes |
| too early | There are too few printed values for a trend, which takes eight | yes |
| reading log | The log hasn't been read to its end, so the run isn't judged yet | nothing is saved yet |
| incomplete | A reading is missing or isn't in the watch list, or the latest row doesn't fit | yes |
| no log | The log doesn't exist yet, or can't be read | yes |
| oscillating | Hopeless: an error or the answer repeats a swing without getting anywhere | no |
| stalled | Hopeless: an error has leveled off above its limit, or the answer keeps drifting | no |
| diverging | Hopeless: an error is rising, the answer is running away, or a reading is NaN or infinite | no |

A run is worth continuing when it's neither settled nor hopeless. That includes one that can't be
judged yet, since stopping a good run costs a night. Acknowledging a run doesn't change the list.

### Rounded values

A slow fall repeats each value until its last printed digit changes, and that isn't a stall. An error
that's going down such steps is converging until it has rested on one value for more than four times as
long as it did on the last few. The crests of a swing are treated alike, and the trend of an answer
allows for a few steps of its last digit. A run still has no estimate while an error above its limit
hasn't come down in its last eight printed values, so a coarse log's estimate comes and goes.

### Zeros

An error that keeps going to 0 and back is a swing like any other, and goes by its crests. Otherwise, one
whose last eight printed values are 0 has met its limit, whatever it did before. Fewer zeros than that
are left out of its trend, and all are left out of the plot.

### An answer that overshoots

A swing here runs from one turn of the answer to the next, and a turn counts once the answer has come
back by more than its tolerance. From its second turn, an answer doesn't make its run hopeless while
each swing in the later half of the attempt is at least a tenth smaller than the one before. That
includes the swing under way, which may take up to twice as long as the last. The run needn't have an
estimate meanwhile.

## The logs

    pass 41 force=3.2e-4 moment=8.0e-5 stress=182.31
    Iteration 42: force = 2.9D-04, moment = 7.7D-05, stress = 182.33 MPa
    *** Restarting with a smaller step ***

A pass is one line that has `pass`, `iter` or `iteration`, its number, and `name=value` readings. Each
value is one number, and not a vector. A retry begins at a line that starts with `retry`, `retrying` or
`restarting` or is just `restart`, at a pass number that doesn't go up or follows stars, or when the
log is written afresh. Other lines are passed over.

A Fortran solver prints stars for a number that doesn't fit, as in `pass ***` or `Iteration***`. That's
the attempt's next pass, and **its number is the monitor's own count:** the last pass's plus the step
between the last two, or plus 1 if there's only one. As the first of an attempt, it's pass 1. The
table, the plot, the estimate and the saved list all use that count, which may differ from the
solver's. A printed number after a starred pass always begins a retry.

### Readings that aren't on every pass

    pass 60 r=1.532e-06 k=1.797e-03 s=100
    pass 61 r=1.226e-06
    pass 62 r=9.808e-07

    iter, r, k, s
    60, 1.532e-06, 1.797e-03, 100
    61, 1.226e-06, ,
    62, 9.808e-07, N/A, N/A

An error or the answer is left out when its name isn't on the line, or its cell is empty or N/A. The
value last printed for it in that attempt is then kept, for up to 50 of the log's passes in a row.
After that, or if there's none, it's missing. A reading that has no value for another reason is missing
at once, and leaves nothing to keep. That goes for `k=0,5`, a row that doesn't fit and a heading that
lacks the column.

The outlook, the worst error and the details go by the kept value, and the details say which pass it's
from. Trends, swings, plots and `steady_passes` skip the passes that left it out, so a trend takes
eight printed values. An estimate counts from the latest pass, and is at least 1.

### Tables

```json
{"log": "duct.log", "pass_column": "iter", "limits": {"continuity": 1e-6, "x-velocity": 1e-6},
 "answer": "Drag (N)", "within": 0.01, "ignore": ["time/iter"]}
```

With a `pass_column`, a run's passes come only from the rows of a table, and its names may have
brackets and inner spaces. The pass column can't also be an error, the answer or ignored. That entry
reads any of these:

      iter  continuity  x-velocity    Drag (N)   time/iter
        40  1.4781e-02  1.3292e-04  1.8231e+02  0:00:12  59

    | iter| continuity| x-velocity| Drag (N)|
    +---------------------------------------+
    |   40| 1.4781e-02| 1.3292e-04|   182.31|

    # "iter", "continuity", "x-velocity", "Drag (N)"
    40, 1.4781e-02, 1.3292e-04, 182.31

**A heading** is a line whose cells include the pass column's name and an error's or the answer's,
exactly as they're listed, and no number. A leading `#` is dropped. It and its rows are parted by bars
if it has one, else by commas if it has one, else by blanks. One bar at each end is dropped, as are
blanks and double quotes around a cell. Between blanks, a listed name is one cell even if it has
spaces, the longest name first. Each heading replaces the last. It outlasts a retry, but not a log
that's written afresh. Until there's one, rows are passed over, and the run's details say which names
it awaits. A line whose first word is `retry`, `retrying` or `restarting`, in any case, is a retry and
not a heading, unless that word begins a listed name. So list or ignore a first column of such a name.

**A row** has a whole number or stars in the pass column, counting from the left, and at least one
other cell. A line of only stars and blanks is other output. So is one with a cell that begins with a
letter where an error or the answer belongs, except NaN, Inf, Infinity or N/A. Retries, starred passes
and half-written lines work as above.

A row fits if it has as many cells as its heading, or more when the last column is ignored. Its cells
are then readings. An empty cell or N/A is left out, a name that heads two columns has no value, and an
unlisted column keeps the run from settling. A row that doesn't fit, as when swelling numbers run
together or a cell between blanks is empty, is a pass with no readings. While it's the latest, the run
is incomplete, and its details give both counts of cells.

### Logarithms

    pass 50 r=-3.50 s=0.25

    | Inner_Iter| rms[Rho]|   CD|
    |         50|    -3.50| 0.25|

Some solvers print -3.5 for an error of ten to the -3.5. With `"log10": true`, in either form of log,
each error is ten to the power printed. `-Inf` is then 0, while NaN, stars and a power too large to
hold have blown up. Limits, plots and shown errors are plain sizes, such as 1e-6. The answer is read as
printed.

## What's proved

- **Settled.** A run is judged as soon as its log has been read to the end. It's called settled exactly
  when all of these hold:
  - Its latest pass prints every error and the answer, and nothing unlisted. An unlisted reading on an
    earlier pass doesn't count.
  - Every error is within its limit on that pass, even if that's only the dip of a swing.
  - The answer has stopped moving. That's worked out in exact decimals, so a move of just the tolerance
    meets it, and any more doesn't. That those decimals are the printed ones is only tested, for answers
    of up to 12 digits.
  - No swing was found in the answer. One has to repeat three times, and until then a run can be called
    settled as its answer turns.
- **Kept values.** A value is kept exactly when every pass since has left it out, and there are at most
  50 of those. A run isn't converging while an error or its answer has no value, printed or kept, and
  isn't incomplete just because a value is kept. Each point that's gathered for a trend, a swing or a
  plot is at a pass that printed its value. That each printed value is used just once is only tested.
- **Retries.** A run takes in each line once and in order. Its outlook comes only from the passes since
  the last retry, or since its log was found to be rewritten. A starred pass is counted as above,
  unless its count would pass 2^63 - 1 and so starts again. A printed number after one always begins
  a retry.
- **Tables.** With a pass column, a pass comes only from a row beneath the latest heading, which
  outlasts a retry but not a log that was found to be rewritten. In a row that fits, each error and the
  answer is read from the column that has its name, and is missing unless just one does. It's left out
  exactly when that cell is empty or N/A. A row that doesn't fit gives no readings, and its run is
  incomplete while it's the latest. That a table gets the same outlook and estimate as `name=value` is
  only tested.
- **Reading.** Only finished lines are read as passes, and a read that fails loses nothing. If a log
  holds still during a look, no byte is skipped, and one that no longer has the last 64 KB that were
  read is taken to be rewritten. Only a log that's taken to be rewritten is read again. Noticing that
  a log is another file is only tested, and so is that one which has just grown isn't read again.
- **Estimates.** Only a converging run has one. It has none if an error or its answer was judged to be
  flat or rising. Nor has it if an error above its limit hasn't come down once in its last eight printed
  values, where none of those is garbled.
- **Hopeless.** A run that isn't settled is hopeless if one of its errors was judged to be flat or
  rising. A run is diverging if an error or its answer is NaN or infinite, printed or kept. No run is
  hopeless unless an error or its answer was judged to be flat, rising or blown up.
- **Acknowledging.** Only a hopeless run can be acknowledged, and every retry that's found clears
  that.
- **The list.** What's saved is CSV with one row for each run that's neither settled nor hopeless, in
  order, which names the run and its log. Nothing is saved while a log is still being read, and the
  notice reports success exactly when the save succeeded. The other columns are only tested, except
  that a run with no estimate has none there.
- **Logs are left alone.** Saving the list is the only change that the program makes to any file.
  That the list isn't one of the logs is checked at run time, at the start and before each save. The
  comparison of paths is only tested. It would miss a link made between the check and the save, and
  the first save goes ahead if a log is a link to a list that doesn't exist yet, or the list is a link
  to a log that doesn't.

## What's only tested

The proved rules rest on work that's only tested:
- **Telling what a line says:** whether it's a pass, a heading, a retry or other output, where its cells
  are, what its numbers and logarithms are, and which names it lacks or has unlisted.
- **Judging a curve:** whether it's falling, flat, rising or swinging, which hopeless outlook that
  gives, and the size of an estimate and its counting down. An error that stays within its limit isn't
  judged flat or rising. All this is tested on made-up curves, and not on real solvers' logs, so a run
  that's called hopeless may not be, and one with an estimate may not finish. A run can be misjudged for
  a while if it's very noisy, if its values are very coarse, or if its answer comes to be printed more or
  less often. Look at its plot before you stop it.
- **The rest of the program:** the watch list, the keys, the screen, and the loop that hands each log's
  lines to its run once a second.

The proofs don't rule out a crash.

The runtime also denies any write except to continue.csv and the file given by `--out`.

## Limits

### Limits in judging an error

- **A run can be settled in the trough of an error's swing.** It's settled whenever its limits are met
  together, since a solver may stop there. A list that's saved just then leaves the run out.
- **A very slow fall is hopeless at first.** An error of 0.999^n is stalled on passes 8 to 231 of each
  attempt.
- **A real stall shows later in a rounded log.** A good run can also look hopeless on the first few
  steps of a very coarse log, such as one with a single digit.
- **A swing has to keep a rhythm,** and lone spikes more than about 40 passes apart may not be seen as
  one. A run with such an error can have an estimate on the passes where that's within its limit.
- **An error that leaves 0 isn't rising at once,** since an equation may have just been switched on. One
  that's 0 on passes 1 to 99 and then 1e3 is too early on passes 100 to 106.

### Limits in judging the answer

- **A slow answer can look still at its turns,** until it has swung three times. Raise `steady_passes`
  for it.
- **A large `steady_passes` delays judging the answer.** At 1,000, an answer of 1.01^n is still too
  early at pass 1,800.
- **With `within_percent`, an answer that tends to 0 can keep the same estimate for ever,** since its
  tolerance shrinks as fast as its movement. Use `within` for it.
- **An answer that drifts for ever can have an estimate** while a dying swing hides the drift.
- **A young swing can't always be told from a drift.** Before its second turn, an answer that will die
  away can be called stalled or diverging. So can one whose swings shrink by less than a tenth, until
  they've repeated a few times. An answer that will go on to drift, or to swing for ever, is converging
  for as long as its swings fit [the rule for overshoots](#an-answer-that-overshoots).
- **A rounded answer that stops calming down is noticed later.** A good run can also look
  hopeless once its answer has moved by just a digit or two for a long time, and that's more than its
  tolerance.
- **An answer that comes to be printed more or less often is misjudged for a while.** A calming one can
  be hopeless when it's printed less often, and a drifting one can get an estimate when it's printed
  more often.
- **An answer that has been exactly still has no trend.** One that's still for 99 passes and then steps
  by twice its tolerance is too early on passes 100 to 106.

### How long an estimate can outlast the progress

A trend takes time to see through noise, and a quicker one would call more slow, noisy runs stalled.
When a steady fall ends, the run is still called converging for a while, and keeps its estimate for up
to this many passes:

| The error fell | Its noise, in decades | Then it stays level | Or rises by 1% a pass |
|-|-|-:|-:|
| 5% a pass for 100 passes | 0.05 | 25 | 20 |
| 0.5% a pass for 1,000 passes | none | 7 | 7 |
| the same | 0.01 | 45 | 15 |
| the same | 0.05 | 180 | 55 |
| the same | 0.1 | 190 | 80 |
| the same | 0.05, and a swing of 0.3 every 18 passes | 200 | 70 |
| the same | 0.05, and a swing of 0.3 every 200 passes | 300 | 155 |
| 0.05% a pass for 10,000 passes | 0.05 | 1,800 | 80 |

So expect a noisy stall to show after about a fifth as long as the error fell, or later under a slow
swing. An answer that stops calming down lags in the same way. Noise can also bring an estimate back
for a moment later on, on up to about 2 passes in 100 under a slow swing and far fewer otherwise.

For a reading that isn't on every pass, count only the passes that print it.

An error that eases onto a floor lags even without noise. One that falls 1% a pass toward 1e-4 is
within a fifth of that by pass 1,055, and keeps a growing estimate until about pass 1,420.

Only the row without noise is proved. The others are tested on 20 made-up curves each, and aren't
guarantees: no limit is proved for the answer, or for an error that dips now and then.

### Limits in spotting a retry

Some other output is taken for a retry, which throws the trend away. A solver that prints it often is
never judged, so filter these out in its job script:
- **A pass with a remark such as `(restarting GMRES)`** counts as a retry, and so does such a row.
- **A pass's number that's printed again with a reading,** as in a summary, begins a retry.
- **The line `p: restarting GMRES`** begins one too, since the `p` looks like a pass that was cut off.
- **An ignored `precond=norestart` hides its pass** if it ends the line, which is then taken for a retry.

Some real retries are missed, and the abandoned passes then stay in the trend:
- **A retry from stars to stars** can't be seen unless it's announced or the log is written afresh.
- **A retry may land on half a line,** which a solver that's killed can leave. An announcement that
  lands on half a pass is noticed, but not one that lands on other output, nor a small-lettered `retry`
  or `restart` that stands apart, nor a new pass. Those retries show only if the pass number goes back,
  or a printed one follows stars. So have a job script print a line break before it announces a retry.

### Limits in reading a line

A solver that prints neither `name=value` lines nor a table needs a filter in its job script. So does one
that prints any of these:
- **`force=0, 5 N` is read as 0,** since it looks like `stress=182, 40 s so far`.
- **`Iteration*** 12` is pass 12,** since it looks like `**Iteration** 12`. That goes for any stars that
  touch the word and are followed by a whole number, or by a time such as `12:30`.
- **`k: NaN` counts as left out,** since it has no equals sign. The run goes by the k that's kept.

### Limits of kept values

- **A kept value never settles a run,** since it can't show that the limits are met together. A run is
  settled only on a pass that prints every error and the answer. Between such passes a finished run is
  usually converging with 1 to go, and is saved. It stays so if the solver stops there, so have the
  solver print them all on its last pass.
- **`k=N/A` or `k=` is missing,** and not left out, since its name is on the line. So it leaves nothing
  to keep, unlike an empty or N/A cell in a table.
- **`pass 63` with no readings is other output,** since it looks like `Iteration 63 begins`. A
  `name=value` line needs a reading that isn't ignored to be a pass. A row such as `63, , ,` is a pass,
  and keeps every value.

### Limits in reading a table

Each of these needs a filter in the job script:
- **A second table in one log.** If its heading lacks the listed names, its rows are taken for the first
  table's, and may look like passes or retries. So may other output, such as `*** WARNING ***` where
  the second column is ignored. If its heading has those names, it replaces the first.
- **A sentence that has a heading's names and no number.** Unless its first word announces a retry,
  it's taken for a heading, as is an announcement that lands on most of a heading. Such a retry shows
  only if the pass number goes back, or a printed one follows stars.
- **A row of only stars.** It's other output, though `999 **** ****` is read. A run that goes from
  finite values straight to such rows keeps its last outlook.
- **An error in a column with no name.** Such a column, as from a comma at the end of a heading, is
  passed over, and doesn't keep the run from settling.
- **A missing cell hidden by extra ones.** If two numbers run together in the first table above, the
  `59` makes up the count, and the cells after them are read as the wrong columns.
- **Passes spread over several lines.** Only the line that has the pass's number is read as that pass.
- **A column whose name has any of `= , ; : |`,** since it can't be listed or ignored.
- **Rows of `NaNQ`.** They're passed over as other output, so the estimate stays.
- **A comma in a quoted cell.** Between commas, it parts that cell in two and shifts the columns.
- **An empty last cell, with bars only between cells.** The row's last bar is dropped, so it doesn't fit.

### Limits of the program

- **A very long run slows the screen.** With six error measures, 50,000 passes load in 0.2 s and take
  18 MB. A million take 2.5 s and 260 MB, and a key then takes 0.3 s while that run is plotted. A table
  takes no more.
- **A large log loads far more slowly while a very long run is plotted.** Press z to plot just the last
  100 passes meanwhile.
- **A log's missing folder can leave a message.** If the log has the same name as the saved list or one
  of its folders, you may find `Limits: denied a read of …` on the terminal after quitting. That's
  harmless, and comes from checking that the list wouldn't replace the log.
