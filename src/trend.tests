import random
import ./samples { points }

const limit = -6.0

fn of_curve(count: Size, level: fn(F64) -> F64) -> Trend {
  of_passes(points(count, n => level(F64(n))), limit)
}

fn passes_left(trend: Trend) -> Int? {
  :falling(descent) = trend else return none
  descent.passes_to(limit)
}

// Judges 100 noisy copies of a curve. `memory` is how much of its noise a pass hands to the next.
fn noisy_trends(count: Size, memory: F64, level: fn(F64) -> F64) -> List<Trend> {
  var rng = random.new(7), noise = 0.0
  List.filled_by(100, _ => of_curve(count, n => {
    noise = memory * noise + 0.1 * (1.0 - memory * memory).sqrt() * rng.normal()
    level(n) + noise
  }))
}

test "seven passes are too few" { expect of_curve(each(0..8), n => -n) == :too_few }

test "a steady fall gives the exact number of passes" {
  count = each(8, 9, 40, 95)
  expect passes_left(of_curve(count, n => -n / 16.0)) == 96 - count
}

test "the estimate goes by the present rate, and not by a fast start" {
  expect passes_left(of_curve(120, n => max(-n / 32.0, -3.125 - (n - 100.0) / 128.0))) == 348
}

test "a fall that speeds up is a fall" {
  expect of_curve(each(8..13), n => -0.001 * 2.0.pow(n)) is :falling(_)
  expect of_curve(20, n => if n < 20.0 { -1.0 } else { -4.0 }) is :falling(_)
}

test "a floor is noticed within 16 passes, however long the fall was" {
  length = each(10, 100, 5000)
  expect of_curve(length + each(16, 30, 200), n => -4.0 * min(n / F64(length), 1.0)) == :flat
}

test "an error that creeps toward a floor is flat" {
  expect of_curve(each(150, 400), n => (1e-4 + 0.9.pow(n)).log10()) == :flat
}

test "a crawl is progress only if the limit is near" {
  expect of_curve(100, n => -2.0 - 0.0005 * n) == :flat
  expect of_curve(100, n => -5.93 - 0.0005 * n) is :falling(_)
}

test "a rise is noticed, whether it's slow, sudden or after a long fall" {
  expect of_curve(300, n => 0.001 * n) == :rising
  expect of_curve(300, n => if n < 300.0 { -0.01 * n } else { 0.0 }) == :rising
  expect of_curve(2012, n => max(-0.002 * n, -4.0 + 0.05 * (n - 2000.0))) == :rising
}

test "a jump may be spread over four passes, and is still one on the three that follow it" {
  expect has_jumped(points(40, n => 0.3 * F64(max(n - 36, 0))), period: 2.0)
  after = each(0..=4)
  expect has_jumped(points(40 + after, n => if n < 40 { 0.0 } else { 1.1 }), period: 2.0)
    == (after <= 3)
}

test "an error that falls again after a jump is falling" {
  expect of_curve(200, n => if n < 180.0 { -0.02 * n } else { 7.0 - 0.05 * n }) is :falling(_)
}

test "a fall is seen through noise, and its estimate is within a quarter" {
  count = each(100, 2000)
  trends = noisy_trends(count, each(0.0, 0.8), n => -3.0 * n / F64(count))
  estimates = trends.filter_map(trend => passes_left(trend))
  expect estimates.size >= 97
  expect estimates.count(left => (left - count).abs() <= count / 4) >= 85
}

test "noise on a floor is seldom taken for a trend" {
  count = each(60, 2000)
  trends = noisy_trends(count, each(0.0, 0.8), n => -3.0 * min(3.0 * n / F64(count), 1.0))
  expect trends.count(trend => trend == :flat) >= 85
}

test "a noisy floor is noticed when it has lasted a fifth of the run" {
  count = each(200, 2000)
  trends = noisy_trends(count, 0.0, n => -4.0 * min(1.25 * n / F64(count), 1.0))
  expect trends.count(trend => trend == :flat) >= 90
}

test "three crests are enough" {
  expect of_crests(points(2, n => -F64(n)), limit) == :too_few
  expect passes_left(of_crests(points(3, n => -F64(n)), limit)) == 3
  expect of_crests(points(3, _ => 0.0), limit) == :flat
  expect of_crests(points(3, n => F64(n)), limit) == :rising
}
