import ./samples { points }

// Each value lasts ten passes, and is 0.25 below the last.
fn stairs(count: Size, last_step: Int) -> List<Point> {
  points(count, n => -0.25 * F64(min(n, last_step) / 10))
}

test "an error has an allowance until it has rested four times as long as it did before" {
  expect of_error(stairs(each(100..140), last_step: 100)) == Allowance { resolution: 0.25 }
  expect of_error(stairs(140, last_step: 100)) is none
}

test "a smooth fall, a rise and a single step down aren't rounding" {
  expect of_error(points(100, n => -0.25 * F64(n))) is none
  expect of_error(points(100, n => 0.25 * F64(n / 10))) is none
  expect of_error(points(100, n => if n < 90 { 0.0 } else { -0.25 })) is none
}

test "an answer's digit is that of its recent values, even if the latest ends in zeros" {
  answers = points(100, n => if n < 20 { 100.01 } else { 100.0 })
  expect of_movement(answers, moved: 0.02) is some(found)
    and found.resolution.is_near(2.0.log10(), 1e-12)
}
