// Tells how long an answer that swings has to wait for the drift beneath its swing.
import ./criteria { SteadyPasses }
import ./series { Point }
import ./swing { Swing }
import ./trend

// A swing's middle can seem to shift by up to this share of its size, when it isn't drifting.
const least_drift = 0.03

// Returns the passes until the swing's middle moves by no more than `allowed` in a window. That's 0
// if no such drift shows, and none if there's no telling.
pub fn passes_to_rest(found: Swing, answers: [Point], window: SteadyPasses, allowed: F64) -> Int? {
  // Each shift of the middle is over enough whole repeats to cover the window.
  repeats = (window - 1).ceil_div(found.repeat_size)
  middles = found.middles(answers)
  if middles.size <= repeats { return none }
  shifts = List.filled_by(middles.size - repeats, at => {
    later = middles[at + repeats]
    Point { ..later, value: (later.value - middles[at].value).abs() }
  })

  allowed_shift = allowed * F64(repeats * found.repeat_size) / F64(window - 1)
  (low, high) = series.extent(answers.last_items(found.repeat_size))
  hidden_shift = least_drift * (high - low)
  if shifts[shifts.size - 1].value <= max(allowed_shift, hidden_shift) { return 0 }

  // There's no allowance for rounding here. That only keeps a run from being called hopeless, and
  // never earns it an estimate, which is all that this decides.
  goal = allowed_shift.log10()
  :falling(descent) = trend.of_crests(series.in_decades(shifts), goal) else return none
  descent.passes_to(goal)
}
