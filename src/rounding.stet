// Tells how much of a slow fall the log's rounding could hide.
import ./series { Point }

// `resolution` is how far rounding can shift the size that's being judged, in decades.
pub data Allowance { resolution: F64 }

// A resolution is measured on the values so far, and the next step can be larger. In decades, the
// step from 2 to 1 is nearly twice that from 3 to 2.
const margin = 2.0

// Returns whether rounding could explain a gap of this many decades from a steady fall.
pub fn Allowance.covers(self, gap: F64) -> Bool { gap < margin * @resolution }

// A steady fall never rests on a value for more than this many times as long as it lately did.
const longest_rest = 4

// It takes several values to show their last digit, since zeros at the end don't survive reading.
const telling_stairs = 12

// The allowance for an error or its crests, whose resolution is their largest recent step. A
// rounded fall is a staircase, in whatever form it's printed, so there's none unless the points are
// still going down one.
pub fn of_error(points: [Point]) -> Allowance? {
  stairs = last_stairs(points)
  var largest_step = 0.0, since = 0
  for at in reverse 2..stairs.size {
    (upper, middle, lower) = (stairs[at - 2], stairs[at - 1], stairs[at])
    since += lower.length
    is_recent = since <= longest_rest * min(upper.length, middle.length)
    if is_recent and middle.length > 1 and upper.value > middle.value {
      largest_step = max(largest_step, middle.value - lower.value)
    }
  }

  if largest_step > 0.0 { Allowance { resolution: largest_step } } else { none }
}

// The allowance for an answer's movement. Its resolution is two steps in the answer's last digit,
// since both of its ends are rounded.
pub fn of_movement(answers: [Point], moved: F64) -> Allowance? {
  place = try last_stairs(answers).filter_map(stair => stair.value.decimal_digits()?.1).min()
  Allowance { resolution: (1.0 + F64.from_decimal(2, place) / moved).log10() }
}

// A value, and the number of points in a row that have it.
data Stair { value: F64, length: Size }

fn last_stairs(points: [Point]) -> List<Stair> {
  var stairs = List<Stair>(), end = points.size
  while end > 0 and stairs.size < telling_stairs {
    value = points[end - 1].value
    start = points[..end].find_last_where(point => point.value != value).map(at => at + 1) else 0
    stairs.push(Stair { value, length: end - start })
    end = start
  }

  stairs.reverse()
  stairs
}
