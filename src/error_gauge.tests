import random
import ./samples { has_period, wave }

// The force's limit is 1e-6.
pub fn force(count: Size, decades: fn(F64) -> F64) -> Gauge {
  of(samples.passes(count, n => (10.0.pow(decades(n)), 0.0, 0.0)), 0, 1e-6)
}

test "an error above its limit goes by its trend" {
  expect force(7, n => -0.07 * n) == Gauge { progress: :too_few }
  expect force(40, n => -0.07 * n) == Gauge { progress: :falling(46) }
  expect force(40, _ => -3.0) == Gauge { progress: :flat }
  expect force(40, n => 0.07 * n) == Gauge { progress: :rising }
}

test "an error may rest below its limit, but it's noticed if it climbs" {
  expect force(each(1, 40), _ => -9.0).progress == :met
  expect force(40, _ => -F64.infinity()).progress == :met
  expect force(40, n => -12.0 + 0.1 * n).progress == :slipping
}

test "a swing is flat at every point of its cycle, even while it's below the limit" {
  gauge = force(each(100..120), n => -6.0 + wave(n, 20.0))
  expect gauge.progress == :flat and has_period(gauge, 20.0)
}

test "a swing that sinks is falling at every point of its cycle" {
  count = each(100..120)
  gauge = force(count, n => -0.02 * n + wave(n, 20.0))

  // Its crests reach the limit at about pass 350.
  expect gauge.progress is :falling(some(left)) and (count + left - 350).abs() <= 20
  expect has_period(gauge, 20.0)
}

test "a spike that keeps repeating isn't a jump" {
  period = each(9, 17, 40)
  gauge = force(6 * period + each(0..5), n => if n % F64(period) == 0.0 { -1.0 } else { -3.0 })
  expect gauge.progress == :flat and has_period(gauge, F64(period))
}

test "a swing that grows is rising" {
  expect force(100, n => -4.0 + 0.02 * n * wave(n, 10.0)).progress == :rising
}

test "an error that's absent or not a number has no trend" {
  var passes = samples.passes(30, n => (1.0 / n, 0.0, 1.0 / n))
  passes[29].errors[0] = :missing
  expect of(passes, 0, 1e-6).progress == :missing
  expect force(30, n => if n < 30.0 { -n } else { F64.nan() }).progress == :blown_up
}

// Gauges 100 noisy copies of a force, which end at different points of any cycle.
fn noisy_forces(fewest: Size, decades: fn(F64) -> F64) -> List<Progress> {
  var rng = random.new(3)
  List.filled_by(100, copy_number => {
    force(fewest + copy_number % 18, n => decades(n) + 0.04 * rng.normal()).progress
  })
}

test "a few noisy crests aren't taken for a trend" {
  steady =
    noisy_forces(each(60, 115), n => (0.8.pow(n + 20.0) + 0.003).log10() + 0.5 * wave(n, 18.0))
  expect steady.count(progress => progress == :flat) >= 95
}

test "a noisy swing that sinks is still falling" {
  sinking = noisy_forces(each(115, 400), n => -0.008 * n + 0.5 * wave(n, 18.0))
  expect sinking.count(progress => progress is :falling(some(_))) >= 90
}

test "the tail of a fall to a noisy floor seldom gives an estimate" {
  floored = noisy_forces(each(90, 110), n => (2e-3 + 0.88.pow(n)).log10())
  expect floored.count(progress => progress is :falling(some(_))) <= 5
}
