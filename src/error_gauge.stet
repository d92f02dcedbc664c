// How one error measure is getting on. The first of these rules that applies decides:
// 1. An error with no value to go by, or with one that isn't finite, has no trend.
// 2. One that keeps going to 0 and back goes by the trend of its crests.
// 3. One that has stayed at 0 has met its limit.
// 4. One that repeats any other swing goes by the trend of its crests.
// 5. Any other goes by the trend of its values.
import ./criteria { Limit }
import ./gauge { Gauge, Progress }
import ./kept
import ./pass { Pass }
import ./rounding
import ./series { Point }
import ./settling
import ./swing { Swing }
import ./trend { Trend }

// An error's swing is reported from about 6% either way. Less may just be the log's rounding.
const least_swing = 0.025

// In a swing, 0 is taken to be this many decades below both the limit and the error's other values.
const depth_of_zero = 6.0

pub fn of(passes: [Pass], measure: Size, limit: Limit) -> Gauge {
  if passes.is_empty() { return Gauge { progress: :too_few } }
  latest = kept.current(passes, :error(measure)) else return Gauge { progress: :missing }
  if not latest.value.is_finite() { return Gauge { progress: :blown_up } }

  values = series.of(passes, :error(measure))
  is_within_limit = settling.is_within_limit(latest.value, limit)
  Gauge { progress, period } = of_values(values, limit.log10(), is_within_limit)
  Gauge { progress: progress.after(latest.age), period }
}

// A lone zero says nothing of the trend, so zeros only count as the bottom of a swing, or when the
// error has stayed there. What it did before that is over.
fn of_values(values: [Point], goal: F64, is_within_limit: Bool) -> Gauge {
  if of_swing_to_zero(values, goal, is_within_limit) is some(gauge) { return gauge }
  if values.last_items(trend.fewest_passes).all(point => point.value == 0.0) {
    return Gauge { progress: :met }
  }

  points = series.in_decades(values)
  allowance = rounding.of_error(points)
  if swing.find(points, least_swing) is some(found)
      and not (allowance is not none and found.is_staircase(points)) {
    return of_swing(found, points, goal, is_within_limit)
  }

  Gauge { progress: progress_of(trend.of_passes(points, goal, allowance), goal, is_within_limit) }
}

// Returns none unless the error keeps going to 0 and back.
fn of_swing_to_zero(values: [Point], goal: F64, is_within_limit: Bool) -> Gauge? {
  last_zero = try values.find_last_where(point => point.value == 0.0)
  first_other = try values.find_where(point => point.value != 0.0)

  (lowest, _) = series.extent(series.in_decades(values))
  points = series.in_decades(values, zero: min(lowest, goal) - depth_of_zero)
  found = try swing.find(points, least_swing)
  if points.size - last_zero > 2 * found.repeat_size { return none }

  // The repeats before an equation was switched on would make its crests seem to rise.
  start = max(first_other + 1 - found.repeat_size, 0)
  of_swing(found, points[start..], goal, is_within_limit)
}

fn of_swing(found: Swing, points: [Point], goal: F64, is_within_limit: Bool) -> Gauge {
  // A swing that only dips below the limit hasn't met it.
  crests = found.crests(points)
  is_met = is_within_limit and crests.last() is some(crest) and crest.value <= goal
  course: Trend = if trend.has_jumped(points, found.period) {
    :rising
  } else {
    trend.of_crests(crests, goal, rounding.of_error(crests))
  }

  Gauge { progress: progress_of(course, goal, is_met), period: found.period }
}

fn progress_of(course: Trend, goal: F64, is_met: Bool) -> Progress {
  match course {
    :rising => if is_met { :slipping } else { :rising }
    _ if is_met => :met
    :falling(descent) => :falling(descent.passes_to(goal))
    :flat => :flat
    :too_few => :too_few
  }
}
