import random
import ./samples { points, wave }

fn has_period(found: Swing?, period: F64) -> Bool {
  found is some(swing) and (swing.period / period - 1.0).abs() < 0.1
}

test "a swing's period is found, on a slope and through noise" {
  period = each(2.5, 3.0, 3.4, 7.0, 24.0, 61.5, 300.0)
  slope = each(0.0, -0.02)
  var rng = random.new(1)
  values =
    points(each(1000, 1777), n => slope * F64(n) + wave(F64(n), period) + 0.15 * rng.normal())
  expect has_period(find(values, 0.1), period)
}

test "a swing that has been found stays found, however many passes follow" {
  period = each(26..36)
  values = points(450, n => wave(F64(n), F64(period)))
  for count in 4 * period..=values.size {
    expect has_period(find(values[..count], 0.1), F64(period))
  }
}

test "a flip on every pass is found within twelve passes" {
  expect has_period(find(points(12, n => F64(n % 2)), 0.1), 2.0)
}

test "a sawtooth and a train of spikes are swings" {
  expect has_period(find(points(200, n => F64(n % 15)), 0.1), 15.0)
  expect has_period(find(points(200, n => if n % 9 == 0 { 1.0 } else { 0.0 }), 0.1), 9.0)
}

test "a swing is found soon after it starts" {
  values = points(530, n => if n < 500 { F64(500 - n) * 0.01 } else { wave(F64(n), 6.0) })
  expect has_period(find(values, 0.1), 6.0)
}

test "the period is in passes, even if only some are printed" {
  values =
    points(100, n => wave(F64(n), 8.0)).map(point => Point { ..point, pass: point.pass * 10.0 })
  expect has_period(find(values, 0.1), 80.0)
}

test "a swing that's small, over, or hasn't repeated yet doesn't count" {
  expect find(points(100, n => 0.09 * wave(F64(n), 8.0)), 0.1) is none
  expect find(points(120, n => if n < 100 { wave(F64(n), 8.0) } else { 0.0 }), 0.1) is none
  expect find(points(100, n => wave(F64(n), 50.0)), 0.1) is none
}

test "lines and curves don't swing" {
  size = each(0, 11, 12, 40, 500)
  expect find(points(size, _ => 3.0), 0.0) is none
  expect find(points(size, n => -0.25 * F64(n)), 0.0) is none
  expect find(points(size, n => 1.0 / F64(n)), 0.0) is none
}

test "noise is seldom taken for a swing" {
  var rng = random.new(2)
  found = List.filled_by(300, _ => find(points(60, _ => rng.normal()), 0.1))
  expect found.count(swing => swing is not none) <= 3
}

test "crests are counted back from the latest point" {
  expect Swing { period: 2.0, repeat_size: 2 }.crests(points(5, n => F64(n % 2 * n)))
    == [Point { pass: 2.5, value: 3.0 }, Point { pass: 4.5, value: 5.0 }]
}
