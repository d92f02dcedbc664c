// How the watched answer is getting on. The first of these rules that applies decides:
// 1. An answer that lacks a recent value, or whose latest isn't finite, has no trend.
// 2. One that's steady, and repeats no swing, has met its tolerance.
// 3. One that has moved on too few passes has no trend yet.
// 4. One whose swing or movement is falling is calming down. Its estimate also waits for any drift
//    beneath the swing.
// 5. So is a staircase whose movement is falling, or an overshoot that's dying away, but these get
//    no estimate.
// 6. Any other is flat or rising, as its swing or movement is.
import ./criteria { Criteria, SteadyPasses }
import ./drift
import ./gauge { Gauge, Progress }
import ./kept
import ./overshoot
import ./pass { Pass }
import ./rounding
import ./series { Point }
import ./settling
import ./swing { Swing }
import ./trend { Descent, Trend }

// The swing finder sees the answer repeat a swing that's larger than its tolerance.
pub spec fn swings(passes: [Pass], criteria: Criteria) -> Bool {
  kept.current(passes, :answer) is some(latest)
    and swing.find(answers_of(passes), least_answer_swing(criteria, latest.value)) is not none
}

fn answers_of(passes: [Pass]) -> List<Point> { series.of(passes, :answer) }

// A swing is measured in binary, which could make one of exactly the tolerance seem a little more.
fn least_answer_swing(criteria: Criteria, answer: F64) -> F64 {
  allowed = settling.allowed_movement(criteria.tolerance, answer)
  allowed + 4.0 * F64.epsilon() * (answer.abs() + allowed)
}

pub fn of(passes: [Pass], criteria: Criteria) -> Gauge {
  claim if result.progress is :met { settling.is_answer_steady(criteria, passes) }
  claim if result.progress is not (:missing | :blown_up) {
    (result.period is not none) == swings(passes, criteria)
  }

  claim if settling.meets_every_limit(criteria, passes) {
    result.progress is not (:missing | :blown_up)
  }

  if passes.is_empty() { return Gauge { progress: :too_few } }
  latest = kept.current(passes, :answer) else return Gauge { progress: :missing }
  if not latest.value.is_finite() { return Gauge { progress: :blown_up } }
  if kept.last_readings(passes, :answer, criteria.steady_passes).any(answer => answer is :missing) {
    return Gauge { progress: :missing }
  }

  allowed = settling.allowed_movement(criteria.tolerance, latest.value)
  least_swing = least_answer_swing(criteria, latest.value)
  points = answers_of(passes)

  // This comes first, since the answer can look steady at the turn of a slow swing.
  found = swing.find(points, least_swing)
  if found is none and settling.is_answer_steady(criteria, passes) {
    return Gauge { progress: :met }
  }

  progress = progress_of(points, found, criteria.steady_passes, allowed, least_swing)
  Gauge { progress: progress.after(latest.age), period: found?.period }
}

// An answer that's still moving is judged like an error, whose size is how far it swings or moves.
fn progress_of(
  answers: [Point],
  found: Swing?,
  window: SteadyPasses,
  allowed: F64,
  least_swing: F64,
) -> Progress {
  goal = allowed.log10()
  course = if found is some(repeating) {
    trend_of_swing(repeating, answers, goal)
  } else {
    trend_of_movement(answers, window, goal)
  }

  match course {
    :too_few => :too_few
    :falling(descent) => :falling(passes_needed(descent, found, answers, window, allowed))
    _ if is_calming_staircase(found, answers, window, goal) => :falling(none)
    _ if overshoot.is_dying_away(answers, least_swing) => :falling(none)
    :flat => :flat
    :rising => :rising
  }
}

// A swing has to die away, and so does any drift beneath it.
fn passes_needed(
  descent: Descent,
  found: Swing?,
  answers: [Point],
  window: SteadyPasses,
  allowed: F64,
) -> Int? {
  needed = try descent.passes_to(allowed.log10())
  repeating = found else return needed
  max(needed, try drift.passes_to_rest(repeating, answers, window, allowed))
}

// The steps of a rounded answer are found as a swing, and needn't shrink as it calms down.
fn is_calming_staircase(found: Swing?, answers: [Point], window: SteadyPasses, goal: F64) -> Bool {
  found is some(steps)
    and steps.is_staircase(answers)
    and trend_of_movement(answers, window, goal) is :falling(_)
}

fn trend_of_swing(found: Swing, answers: [Point], goal: F64) -> Trend {
  sizes = found.sizes(answers)

  // A rounded drift's steps differ by a digit now and then, which mustn't pass for dying away.
  allowance = if found.is_staircase(answers) {
    none
  } else {
    rounding.of_movement(answers, sizes[sizes.size - 1].value)
  }

  trend.of_crests(series.in_decades(sizes), goal, allowance)
}

fn trend_of_movement(answers: [Point], window: SteadyPasses, goal: F64) -> Trend {
  movements = series.in_decades(movements_of(answers, window))
  latest = movements.last() else return :too_few
  trend.of_passes(movements, goal, rounding.of_movement(answers, 10.0.pow(latest.value)))
}

// Returns how far the answer had lately moved, as of each pass. Wide windows overlap so much that
// most of them are skipped, which keeps the work in proportion to the passes.
fn movements_of(answers: [Point], window: SteadyPasses) -> List<Point> {
  var movements = List<Point>(), end = answers.size
  while end >= window {
    movements.push(Point { ..answers[end - 1], value: movement(answers[end - window..end]) })
    end -= max(window / 8, 1)
  }

  movements.reverse()
  movements
}

// Returns how far the last of these answers is from the one that's least like it.
fn movement(answers: [Point]) -> F64 {
  require not answers.is_empty()

  (low, high) = series.extent(answers)
  present = answers[answers.size - 1].value
  max(high - present, present - low)
}
