// Tells how much of a slow fall the log's rounding could hide. That's called a digit here, and is
// the size of one step in the last printed digit, in decades.
import ./series { Point }

// A steady fall never rests on a value for more than this many times as long as it lately did.
const longest_rest = 4

// Zeros at the end of a number don't survive reading, so it takes several to show their last digit.
const telling_values = 12

// The digit of an error, whose points are in decades. A rounded fall is a staircase, in whatever
// form it's printed. This is 0 unless the error is still going down one.
pub fn of_error(points: [Point]) -> F64 {
  stairs = points.chunks_by(point => point.value.bits())
  var digit = 0.0, since = 0
  for at in reverse 2..stairs.size {
    (upper, middle, lower) = (stairs[at - 2], stairs[at - 1], stairs[at])
    since += lower.size
    is_recent = since <= longest_rest * min(upper.size, middle.size)
    if is_recent and middle.size > 1 and upper[0].value > middle[0].value {
      digit = max(digit, middle[0].value - lower[0].value)
    }
  }

  digit
}

// The digit of an answer's movement. That's two steps in the answer's last digit, since both of its
// ends are rounded.
pub fn of_movement(answers: [Point], moved: F64) -> F64 {
  values = answers.chunks_by(point => point.value.bits()).last_items(telling_values)
  place = values.filter_map(same => same[0].value.decimal_digits()?.1).min() else return 0.0
  (1.0 + F64.from_decimal(2, place) / moved).log10()
}
