# Solver Convergence Watch

A full-screen monitor for long stress and flow calculations. It follows their logs, plots their
errors by powers of ten, tells steady progress from stalling, swings and runaway, and estimates the
passes that each run still needs.

    stet build                 # writes tmp/main
    mkdir -p tmp/demo && cd tmp/demo
    python3 ../../demo/solvers.py &
    sleep 1; ../main night.json

That watches seven made-up solvers, which stop after five minutes.

| Key | Action |
|-|-|
| Up, Down | Select a run |
| o | Order the runs as listed, best outlook first, or worst first |
| a | Acknowledge a hopeless run, or take that back |
| s | Save the runs worth continuing in continue.csv, or the file given by `--out` |
| v | Plot the errors or the watched answer. Dotted lines are the limits |
| z | Plot the last 100 passes or all of them |
| q | Quit |

"To go" is the estimate in passes, and "Quiet" is the time since the log was last written.

## The watch list

```json
[
  {"name": "bracket", "log": "bracket.log", "limits": {"force": 1e-6, "moment": 1e-5},
   "answer": "stress", "within": 0.05, "steady_passes": 10, "ignore": ["cpu"]},
  {"log": "valve.log", "limits": {"mass": 1e-5}, "answer": "head_loss", "within_percent": 0.1}
]
```

`limits` has each error measure. The `answer` has stopped moving when its last `steady_passes` values
(10 by default) are all `within` that amount of the latest, or `within_percent` of it. `ignore` names
readings that aren't errors. A relative `log` is found from the folder that you start the monitor in.

## The logs

    pass 41 force=3.2e-4 moment=8.0e-5 stress=182.31
    Iteration 42: force = 2.9D-04, moment = 7.7D-05, stress = 182.33 MPa
    *** Restarting with a smaller step ***

A pass is one line that has `pass`, `iter` or `iteration`, its number, and `name=value` readings. A
retry begins at a line that starts with `retry`, `retrying` or `restarting` or is just `restart`, at a
pass number that doesn't go up, or when the log is written afresh. Other lines are passed over.

## Outlooks

| Outlook | Meaning | Saved by s |
|-|-|-|
| settled | Every error and the answer meet their limits together | no |
| converging | The errors that are too large are falling, or the answer is calming down | yes |
| too early | There are too few passes for a trend, which takes eight | yes |
| incomplete | A reading is missing, or is in the log but not in the watch list | yes |
| no log | The log doesn't exist yet, or can't be read | yes |
| oscillating | Hopeless: an error or the answer repeats a swing without getting anywhere | no |
| stalled | Hopeless: an error has leveled off above its limit, or the answer keeps drifting | no |
| diverging | Hopeless: an error is rising, the answer is running away, or a reading is NaN or infinite | no |

## What's proved

- A run is called settled only if, on its latest pass, every error is within its limit and the answer
  has stopped moving. Once its log is read, such a run is always called settled, unless a swing was
  found in its answer.
- A retry drops all earlier passes, and an outlook comes from the remaining passes alone.
- Only a converging run has an estimate. It has none if any of its errors or its answer was judged to
  be flat or rising, or if an error above its limit hasn't come down once in the last eight passes.
- Only a hopeless run can be acknowledged, and a retry clears that.
- The runs chosen for the saved list are exactly those that are neither settled nor hopeless.

These hold for the passes and retries that were found. Finding them in a log as it grows or is
rewritten is only tested, as are the screen and writing the list. So are trends, swings and the size
of an estimate, on made-up curves with and without noise and not on real solvers' logs. They're
statistical, so a very noisy run can be misjudged for a while: look at its plot before you stop it.

The runtime lets the program write only the saved list, and it refuses to start if that's a log.

With six error measures, 50,000 passes load in 0.2 s and take 18 MB. A million take 2.5 s and 260 MB,
and a key then takes 0.3 s while that run is plotted.
