// Combines a run's gauges into one outlook, with an estimate of the passes that it still needs.
import ./answer_gauge
import ./criteria { Criteria }
import ./error_gauge
import ./gauge { Gauge }
import ./kept
import ./pass { Pass }
import ./reading { Reading }
import ./settling

// From best to worst, which is how the screen sorts them.
pub table Outlook | label: Str    | is_hopeless: Bool {
  settled         | "settled"     | false
  converging      | "converging"  | false
  too_early       | "too early"   | false
  reading         | "reading log" | false
  incomplete      | "incomplete"  | false
  no_log          | "no log"      | false
  oscillating     | "oscillating" | true
  stalled         | "stalled"     | true
  diverging       | "diverging"   | true
}

// The fields are read-only so that no other module can pair an estimate with the wrong outlook.
pub type Verdict {
  pub readonly outlook: Outlook,
  pub readonly passes_left: Int? = none,
  // One for each of the criteria's measures, unless the log hasn't been read.
  pub readonly errors: List<Gauge> = [],
  pub readonly answer: Gauge = Gauge { progress: :too_few },
}
  // A run isn't settled while its answer is said to swing.
  claim if @outlook is :settled { @answer.period is none }
  // Stalled or worsening runs get no finishing estimate.
  claim if @passes_left is some(left) { @outlook is :converging and left >= 1 }
  // Nor does a run of which any one part is stalled or worsening.
  claim if @passes_left is not none {
    is_on_course(@answer) and every error in @errors { is_on_course(error) }
  }
  // An error that was found stalled or worsening always gets the run flagged, unless it has
  // settled.
  claim if any error in @errors { is_in_trouble(error) } {
    @outlook is :settled | :oscillating | :stalled | :diverging
  }
  // No run is given up on unless some part of it is in trouble.
  claim if @outlook is :oscillating | :stalled | :diverging {
    is_in_trouble(@answer) or any error in @errors { is_in_trouble(error) }
  }
  // A run is only said to converge on a bad answer while its errors are still coming down.
  claim if @outlook is :converging and is_in_trouble(@answer) {
    any error in @errors { error.progress is :falling(_) }
  }

spec fn is_in_trouble(part: Gauge) -> Bool { part.progress is :flat | :rising | :blown_up }

spec fn is_on_course(part: Gauge) -> Bool { part.progress is :met | :falling(some(_)) }

pub fn Verdict.reading() -> Verdict { Verdict { outlook: :reading } }

pub fn Verdict.no_log() -> Verdict { Verdict { outlook: :no_log } }

pub spec fn has_finished(criteria: Criteria, passes: [Pass]) -> Bool {
  settling.meets_every_limit(criteria, passes) and not answer_gauge.swings(passes, criteria)
}

pub fn assess(criteria: Criteria, passes: [Pass]) -> Verdict {
  claim result.errors.size == criteria.measures.size
  claim result.outlook is not (:reading | :no_log)
  claim if passes.is_empty() { result.outlook is :too_early }
  claim (result.outlook is :settled) == has_finished(criteria, passes)
  claim if result.outlook is :settled { settling.meets_every_limit(criteria, passes) }
  claim if settling.meets_every_limit(criteria, passes) and result.answer.period is none {
    result.outlook is :settled
  }

  // A run that has blown up is never passed off as anything better.
  claim if has_blown_up(criteria, passes) { result.outlook is :diverging }

  // When every reading is missing, as in a row that doesn't fit, the outlook never stays as it was.
  claim if passes.last() is some(latest) and has_no_readings(latest) {
    result.outlook is :incomplete
  }

  // A run never seems to converge on a reading that has no value, printed or kept.
  claim if result.outlook is :converging { has_every_value(criteria, passes) }

  // Nor is it ever incomplete just because some values are kept ones.
  claim if result.outlook is :incomplete and has_every_value(criteria, passes) {
    passes.last()?.unlisted is not none
      or kept.last_readings(passes, :answer, criteria.steady_passes)
        .any(answer => answer is :missing)
  }

  // Whatever the curve fitting makes of it, an error that's plainly stuck rules out an estimate.
  claim if result.passes_left is not none {
    every measure in 0..criteria.measures.size { not has_not_fallen(criteria, passes, measure) }
  }

  errors = List.filled_by(criteria.measures.size, measure => {
    error_gauge.of(passes, measure, criteria.measures[measure].limit)
  })

  answer = answer_gauge.of(passes, criteria)
  if settling.are_limits_met(criteria, passes) and answer.period is none {
    return Verdict { outlook: :settled, errors, answer }
  }

  has_unlisted = passes.last()?.unlisted is not none
  outlook = unsettled_outlook(errors, answer, has_unlisted)
  can_estimate = outlook is :converging and not has_stuck_error(criteria, passes)
  passes_left = if can_estimate { longest_wait(errors, answer) } else { none }
  Verdict { outlook, passes_left, errors, answer }
}

// The worst error decides. An answer is expected to roam while the errors are still coming down, so
// its trend only counts once they've met their limits.
fn unsettled_outlook(errors: [Gauge], answer: Gauge, has_unlisted: Bool) -> Outlook {
  claim result is not (:settled | :reading | :no_log)

  if answer.progress is :blown_up or errors.any(error => error.progress is :blown_up | :rising) {
    return :diverging
  }

  if errors.any(error => error.progress is :flat and error.period is not none) {
    return :oscillating
  }

  if errors.any(error => error.progress is :flat) { return :stalled }
  if has_unlisted
      or answer.progress is :missing
      or errors.any(error => error.progress is :missing) {
    return :incomplete
  }

  if errors.any(error => error.progress is :too_few) { return :too_early }
  if errors.any(error => error.progress is :falling(_)) { return :converging }

  match answer.progress {
    :rising => :diverging
    :flat => if answer.period is none { :stalled } else { :oscillating }
    :too_few => :too_early
    else => :converging
  }
}

// A run finishes when its slowest part does, so there's no estimate unless every part has one.
fn longest_wait(errors: [Gauge], answer: Gauge) -> Int? {
  claim (result is not none)
    == (is_on_course(answer) and every error in errors { is_on_course(error) })
  claim if result is some(passes) { passes >= 1 }

  var longest = max(try wait_for(answer), 1)
  for error in errors { longest = max(longest, try wait_for(error)) }
  longest
}

fn wait_for(part: Gauge) -> Int? {
  match part.progress {
    :met => 0
    :falling(passes) => passes
    :slipping | :flat | :rising | :blown_up | :too_few | :missing => none
  }
}

spec fn has_no_readings(pass: Pass) -> Bool {
  pass.answer is :missing and every error in pass.errors { error is :missing }
}

spec fn has_every_value(criteria: Criteria, passes: [Pass]) -> Bool {
  kept.current(passes, :answer) is not none and every measure in 0..criteria.measures.size {
    kept.current(passes, :error(measure)) is not none
  }
}

// The answer or an error is NaN or infinite, as the latest pass printed or kept it.
spec fn has_blown_up(criteria: Criteria, passes: [Pass]) -> Bool {
  (kept.current(passes, :answer) is some(answer) and not answer.value.is_finite())
    or any measure in 0..criteria.measures.size {
      kept.current(passes, :error(measure)) is some(error) and not error.value.is_finite()
    }
}

// The error is above its limit, and hasn't come down once in its last eight values.
spec fn has_not_fallen(criteria: Criteria, passes: [Pass], measure: Size) -> Bool {
  errors = kept.readings(passes, :error(measure)).last_items(8)
  measure < criteria.measures.size
    and errors.size == 8
    and kept.current(passes, :error(measure)) is some(latest)
    and latest.value.abs() > criteria.measures[measure].limit
    and every at in 1..8 {
      errors[at - 1] is :printed(before)
        and errors[at] is :printed(after)
        and after.abs() >= before.abs()
    }
}

const stuck_readings = 8

// A trend takes some passes to notice a change, and an estimate mustn't outlast the progress.
fn has_stuck_error(criteria: Criteria, passes: [Pass]) -> Bool {
  claim result
    or every measure in 0..criteria.measures.size { not has_not_fallen(criteria, passes, measure) }

  for index, measure in criteria.measures {
    is_met = settling.is_within_limit(kept.current(passes, :error(index))?.value, measure.limit)
    recent = kept.last_readings(passes, :error(index), stuck_readings)
    if not is_met and recent.size == stuck_readings and not has_fallen(recent) { return true }
  }

  false
}

fn has_fallen(errors: [Reading]) -> Bool {
  for at in 1..errors.size {
    if errors[at - 1] is :printed(before)
        and errors[at] is :printed(after)
        and after.abs() < before.abs() {
      return true
    }
  }

  false
}
