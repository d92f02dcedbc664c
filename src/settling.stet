// Compares a run's readings with their limits, and involves no trends. Meeting them all isn't
// enough to be settled, since outlook.stet also asks that the answer repeats no swing.
import ./criteria { Criteria, Limit, Tolerance }
import ./exact_tolerance
import ./kept
import ./pass { Pass }
import ./reading { Reading }

// Rule 1 of NOTES.md, written out apart from the code that applies it.
pub spec fn meets_every_limit(criteria: Criteria, passes: [Pass]) -> Bool {
  latest = passes.last() else return false
  errors_are_small = every i in 0..criteria.measures.size {
    i < latest.errors.size
      and latest.errors[i] is :printed(error)
      and error.abs() <= criteria.measures[i].limit
  }

  errors_are_small
    and latest.answer is :printed(_)
    and has_stopped_moving(criteria, kept.readings(passes, :answer))
    and latest.unlisted is none
}

spec fn has_stopped_moving(criteria: Criteria, answers: [Reading]) -> Bool {
  recent = answers.last_items(criteria.steady_passes)
  if recent.size < criteria.steady_passes { return false }
  :printed(present) = recent[recent.size - 1] else return false
  every found in recent {
    found is :printed(answer)
      and answer.is_finite()
      and exact_tolerance.is_allowed_move(criteria.tolerance, present, answer)
  }
}

pub fn are_limits_met(criteria: Criteria, passes: [Pass]) -> Bool {
  claim result == meets_every_limit(criteria, passes)

  // A kept value can't show that the limits are met together, so this pass has to print them all.
  latest = passes.last() else return false
  for index, measure in criteria.measures {
    if not is_within_limit(latest.error(index), measure.limit) { return false }
  }

  latest.unlisted is none and latest.answer is :printed(_) and is_answer_steady(criteria, passes)
}

// Some solvers print an imbalance with its sign, so it's the size that counts.
pub fn is_within_limit(error: F64?, limit: Limit) -> Bool {
  error is some(value) and value.abs() <= limit
}

// Each recent answer is compared with the present one, and not with its neighbor, so that neither a
// slow creep nor the turn of a swing looks like rest.
pub fn is_answer_steady(criteria: Criteria, passes: [Pass]) -> Bool {
  claim result == has_stopped_moving(criteria, kept.readings(passes, :answer))

  recent = kept.last_readings(passes, :answer, criteria.steady_passes)
  if recent.size < criteria.steady_passes { return false }
  present = recent[recent.size - 1].value() else return false
  for found in recent {
    answer = found.value() else return false
    if not (answer.is_finite() and exact_tolerance.allows(criteria.tolerance, present, answer)) {
      return false
    }
  }

  true
}

// This is in binary, so it will do for a trend or a plot, but not to decide a tie.
pub fn allowed_movement(tolerance: Tolerance, answer: F64) -> F64 {
  match tolerance {
    :absolute(amount) => amount
    :percent(percent) => percent / 100.0 * answer.abs()
  }
}
