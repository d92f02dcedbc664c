import random
import ./samples { points }

// Goes in a straight line from each of these values to the next, in ten passes.
fn zigzag(corners: [F64]) -> List<Point> {
  points(10 * (corners.size - 1), n => {
    (from, to) = (corners[(n - 1) / 10], corners[(n - 1) / 10 + 1])
    from + (to - from) * F64((n - 1) % 10 + 1) / 10.0
  })
}

test "it takes two turns, each by more than the tolerance" {
  expect not is_dying_away(zigzag([0.0, 100.0, 50.0]), 1.0)
  expect not is_dying_away(zigzag([0.0, 100.0, 50.0, 51.0]), 1.0)
  expect is_dying_away(zigzag([0.0, 100.0, 50.0, 52.0]), 1.0)
}

test "a swing has to be a tenth smaller than the last, and so does the one under way" {
  expect is_dying_away(zigzag([0.0, 200.0, 100.0, 189.0, 180.0]), 1.0)
  expect not is_dying_away(zigzag([0.0, 200.0, 100.0, 191.0, 180.0]), 1.0)
  expect not is_dying_away(zigzag([0.0, 200.0, 100.0, 191.0]), 1.0)
}

test "an answer that takes over twice as long to turn again is drifting" {
  answers = zigzag([0.0, 100.0, 50.0, 52.0, 54.0, 56.0])
  expect is_dying_away(answers[..40], 1.0) and not is_dying_away(answers[..41], 1.0)
}

test "noise isn't taken for a dying swing" {
  var rng = random.new(4)
  answers = points(1000, _ => rng.normal())
  for count in 30..=answers.size { expect not is_dying_away(answers[..count], 0.01) }
}
