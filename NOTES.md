# Notes

## Open questions
- **What does a log look like?** The brief names no solver. A pass is a line such as
  `pass 12 force=3e-4 stress=182.4`, and the limits come from a watch list that the designer writes.
  A solver that prints something else needs a filter in its job script.
- **Which runs are worth continuing?** We take it to be every run that's neither settled nor
  hopeless. That includes one that can't be judged yet, since stopping a good run costs a night.
  Acknowledging a run silences its alarm, and doesn't change the list.

## Rules that must always hold
1. A run is called settled only when every error measure and its watched answer meet their limits
   together, on its latest pass.
2. Passes from an abandoned attempt never enter the retry's trend.
3. Stalled or worsening runs get no finishing estimate.
4. A line that the solver is still writing is never read as a pass.
5. Only a hopeless run can be acknowledged, and that never hides trouble in its retry.
6. The saved list has every run that's worth continuing, and no other.
7. The monitor never changes a log.
