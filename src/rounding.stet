// Tells how much of a slow fall the log's rounding could hide. That's called a digit here, and is
// the size of one step in the last printed digit, in decades.
import ./series { Point }

// A steady fall never rests on a value for more than this many times as long as it lately did.
const longest_rest = 4

// It takes several values to show their last digit, since zeros at the end don't survive reading.
const telling_stairs = 12

// The digit of an error or its crests, in decades. A rounded fall is a staircase, in whatever form
// it's printed. This is 0 unless the points are still going down one.
pub fn of_error(points: [Point]) -> F64 {
  stairs = last_stairs(points)
  var digit = 0.0, since = 0
  for at in reverse 2..stairs.size {
    (upper, middle, lower) = (stairs[at - 2], stairs[at - 1], stairs[at])
    since += lower.length
    is_recent = since <= longest_rest * min(upper.length, middle.length)
    if is_recent and middle.length > 1 and upper.value > middle.value {
      digit = max(digit, middle.value - lower.value)
    }
  }

  digit
}

// The digit of an answer's movement. That's two steps in the answer's last digit, since both of its
// ends are rounded.
pub fn of_movement(answers: [Point], moved: F64) -> F64 {
  place =
    last_stairs(answers).filter_map(stair => stair.value.decimal_digits()?.1).min() else return 0.0
  (1.0 + F64.from_decimal(2, place) / moved).log10()
}

// A value, and the number of points in a row that have it.
data Stair { value: F64, length: Size }

fn last_stairs(points: [Point]) -> List<Stair> {
  var stairs = List<Stair>(), end = points.size
  while end > 0 and stairs.size < telling_stairs {
    value = points[end - 1].value
    start = points[..end].find_last_where(point => point.value != value).map(at => at + 1) else 0
    stairs.push(Stair { value, length: end - start })
    end = start
  }

  stairs.reverse()
  stairs
}
