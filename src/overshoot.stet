// Tells whether an answer that overshoots is dying away. That shows in its turns, long before a
// swing has repeated often enough to be found, and while its speed is still going up and down.
import ./series { Point }

// A swing has clearly shrunk if it's at most this share of the one before.
const largest_share = 0.9

// An answer that hasn't turned in this many times the length of its last swing is drifting.
const longest_wait = 2

// A swing runs from one turn to the next. A turn counts once the answer has come back by more than
// `least_turn`.
pub fn is_dying_away(answers: [Point], least_turn: F64) -> Bool {
  turns = turns_of(answers, least_turn)
  [before, latest] = turns.last_items(2) else return false

  if answers.size - 1 - latest > longest_wait * (latest - before) { return false }
  if not has_shrunk(answers[before..=latest], answers[latest..]) { return false }

  // Noise shrinks a few times running by chance, so this goes back over half of the attempt.
  for at in reverse 2..turns.size {
    if not has_shrunk(answers[turns[at - 2]..=turns[at - 1]], answers[turns[at - 1]..=turns[at]]) {
      return false
    }

    if turns[at - 1] < answers.size / 2 { return true }
  }

  // The attempt may have begun partway through a swing, so that's held against as much of the next.
  // A turn falls between two passes, so it's given the benefit of one.
  first = answers[..=turns[0]]
  has_shrunk(first, answers[turns[0]..=turns[1]].last_items(first.size - 1))
}

fn has_shrunk(earlier: [Point], later: [Point]) -> Bool {
  range(later) <= largest_share * range(earlier)
}

fn range(points: [Point]) -> F64 {
  (low, high) = series.extent(points)
  high - low
}

// Returns the positions at which the answer turned back.
fn turns_of(answers: [Point], least_turn: F64) -> List<Size> {
  var turns = List<Size>()
  start = answers.find_where(answer => (answer.value - answers[0].value).abs() > least_turn)
    else return turns

  var farthest = start, direction = (answers[start].value - answers[0].value).sign()
  for at in start..answers.size {
    gain = direction * (answers[at].value - answers[farthest].value)
    if gain > 0.0 {
      farthest = at
    } else if gain < -least_turn {
      turns.push(farthest)
      (farthest, direction) = (at, -direction)
    }
  }

  turns
}
