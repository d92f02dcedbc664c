// How the watched answer is getting on.
import ./criteria { Criteria, SteadyPasses }
import ./gauge { Gauge, Progress }
import ./kept
import ./log_line { Pass }
import ./overshoot
import ./rounding
import ./series { Point }
import ./settling
import ./swing { Swing }
import ./trend

// A swing's middle can seem to shift by up to this share of its size, when it isn't drifting.
const least_drift = 0.03

// The swing finder sees the answer repeat a swing that's larger than its tolerance.
pub spec fn swings(passes: [Pass], criteria: Criteria) -> Bool {
  kept.current(passes, :answer) is some(latest)
    and swing.find(answers_of(passes), least_answer_swing(criteria, latest.value)) is not none
}

fn answers_of(passes: [Pass]) -> List<Point> { series.of(passes, :answer) }

// A swing is measured in binary, which could make one of exactly the tolerance seem a little more.
fn least_answer_swing(criteria: Criteria, answer: F64) -> F64 {
  allowed = settling.allowed_movement(criteria.tolerance, answer)
  allowed + 4.0 * F64.epsilon() * (answer.abs() + allowed)
}

// The answer is judged like an error, whose size is how far the answer moves.
pub fn of(passes: [Pass], criteria: Criteria) -> Gauge {
  claim if result.progress is :met { settling.is_answer_steady(criteria, passes) }
  claim if result.progress is not (:missing | :blown_up) {
    (result.period is not none) == swings(passes, criteria)
  }

  claim if settling.meets_every_limit(criteria, passes) {
    result.progress is not (:missing | :blown_up)
  }

  if passes.is_empty() { return Gauge { progress: :too_few } }
  latest = kept.current(passes, :answer) else return Gauge { progress: :missing }
  if not latest.value.is_finite() { return Gauge { progress: :blown_up } }
  if kept.last_readings(passes, :answer, criteria.steady_passes).any(answer => answer is :missing) {
    return Gauge { progress: :missing }
  }

  allowed = settling.allowed_movement(criteria.tolerance, latest.value)
  least_swing = least_answer_swing(criteria, latest.value)
  points = answers_of(passes)

  // This comes first, since the answer can look steady at the turn of a slow swing.
  found = swing.find(points, least_swing)
  if found is none and settling.is_answer_steady(criteria, passes) {
    return Gauge { progress: :met }
  }

  var progress = if found is some(repeating) {
    progress_of_swing(repeating, points, criteria.steady_passes, allowed)
  } else {
    progress_of_movement(points, criteria.steady_passes, allowed)
  }

  if progress is :flat | :rising and overshoot.is_dying_away(points, least_swing) {
    progress = :falling(none)
  }

  Gauge { progress: progress.after(latest.age), period: found?.period }
}

fn progress_of_movement(answers: [Point], window: SteadyPasses, allowed: F64) -> Progress {
  goal = allowed.log10()
  movements = series.in_decades(movements_of(answers, window))
  latest = movements.last() else return :too_few
  digit = rounding.of_movement(answers, 10.0.pow(latest.value))
  Progress.toward(goal, trend.of_passes(movements, goal, digit))
}

// The swing has to die away, and so does any drift beneath it.
fn progress_of_swing(
  found: Swing,
  answers: [Point],
  window: SteadyPasses,
  allowed: F64,
) -> Progress {
  goal = allowed.log10()
  sizes = found.sizes(answers)

  // A rounded drift's steps differ by a digit now and then, which mustn't pass for dying away.
  is_staircase = found.is_staircase(answers)
  digit = if is_staircase {
    0.0
  } else {
    rounding.of_movement(answers, sizes[sizes.size - 1].value)
  }

  progress = Progress.toward(goal, trend.of_crests(series.in_decades(sizes), goal, digit))

  // Nor need they shrink as a rounded answer calms down, so a staircase also goes by its movement.
  if progress is :flat | :rising
      and is_staircase
      and progress_of_movement(answers, window, allowed) is :falling(_) {
    return :falling(none)
  }

  :falling(some(for_swing)) = progress else return progress

  // Each shift of the middle is over enough whole repeats to cover the window.
  middles = found.middles(answers)
  repeats = (window - 1).ceil_div(found.repeat_size)
  if middles.size <= repeats { return :falling(none) }
  shifts = List.filled_by(middles.size - repeats, at => {
    Point {
      ..middles[at + repeats],
      value: (middles[at + repeats].value - middles[at].value).abs(),
    }
  })

  allowed_shift = allowed * F64(repeats * found.repeat_size) / F64(window - 1)
  hidden_shift = least_drift * sizes[sizes.size - 1].value
  if shifts[shifts.size - 1].value <= max(allowed_shift, hidden_shift) { return progress }

  drift_goal = allowed_shift.log10()
  :falling(descent) =
    trend.of_crests(series.in_decades(shifts), drift_goal) else return :falling(none)
  :falling(descent.passes_to(drift_goal).map(for_drift => max(for_drift, for_swing)))
}

// Returns how far the answer had lately moved, as of each pass. Wide windows overlap so much that
// most of them are skipped, which keeps the work in proportion to the passes.
fn movements_of(answers: [Point], window: SteadyPasses) -> List<Point> {
  var movements = List<Point>(), end = answers.size
  while end >= window {
    movements.push(Point { ..answers[end - 1], value: movement(answers[end - window..end]) })
    end -= max(window / 8, 1)
  }

  movements.reverse()
  movements
}

// Returns how far the last of these answers is from the one that's least like it.
fn movement(answers: [Point]) -> F64 {
  require not answers.is_empty()

  (low, high) = series.extent(answers)
  present = answers[answers.size - 1].value
  max(high - present, present - low)
}
