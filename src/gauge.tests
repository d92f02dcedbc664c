import random
import ./answer_gauge
import ./error_gauge
import ./samples { Course, bracket, has_period, size_at, wave }

// The force's limit is 1e-6.
pub fn force(count: Size, decades: fn(F64) -> F64) -> Gauge {
  error_gauge.of(samples.passes(count, n => (10.0.pow(decades(n)), 0.0, 0.0)), 0, 1e-6)
}

// The stress may move by 0.5 in three passes.
fn stress(count: Size, value: fn(F64) -> F64) -> Gauge {
  answer_gauge.of(samples.passes(count, n => (0.0, 0.0, value(n))), bracket())
}

test "an error above its limit goes by its trend" {
  expect force(7, n => -0.07 * n) == Gauge { progress: :too_few }
  expect force(40, n => -0.07 * n) == Gauge { progress: :falling(46) }
  expect force(40, _ => -3.0) == Gauge { progress: :flat }
  expect force(40, n => 0.07 * n) == Gauge { progress: :rising }
}

test "an error may rest below its limit, but it's noticed if it climbs" {
  expect force(each(1, 40), _ => -9.0).progress == :met
  expect force(40, _ => -F64.infinity()).progress == :met
  expect force(40, n => -12.0 + 0.1 * n).progress == :slipping
}

test "a swing is flat at every point of its cycle, even while it's below the limit" {
  gauge = force(each(100..120), n => -6.0 + wave(n, 20.0))
  expect gauge.progress == :flat and has_period(gauge, 20.0)
}

test "a swing that sinks is falling at every point of its cycle" {
  count = each(100..120)
  gauge = force(count, n => -0.02 * n + wave(n, 20.0))

  // Its crests reach the limit at about pass 350.
  expect gauge.progress is :falling(some(left)) and (count + left - 350).abs() <= 20
  expect has_period(gauge, 20.0)
}

test "a spike that keeps repeating isn't a jump" {
  period = each(9, 17, 40)
  gauge = force(6 * period + each(0..5), n => if n % F64(period) == 0.0 { -1.0 } else { -3.0 })
  expect gauge.progress == :flat and has_period(gauge, F64(period))
}

test "a swing that grows is rising" {
  expect force(100, n => -4.0 + 0.02 * n * wave(n, 10.0)).progress == :rising
}

test "a reading that's absent or not a number has no trend" {
  var passes = samples.passes(30, n => (1.0 / n, 0.0, 1.0 / n))
  passes[29].errors[0] = :missing
  passes[28].answer = :missing
  expect error_gauge.of(passes, 0, 1e-6).progress == :missing
  expect answer_gauge.of(passes, bracket()).progress == :missing
  expect force(30, n => if n < 30.0 { -n } else { F64.nan() }).progress == :blown_up
  expect stress(30, n => if n < 30.0 { 1.0 } else { F64.infinity() }).progress == :blown_up
}

test "an answer that closes in on its value is met on the pass that was estimated" {
  expect stress(20, n => 200.0 - 900.0 * 0.9.pow(n)).progress == :falling(38)
  expect stress(57, n => 200.0 - 900.0 * 0.9.pow(n)).progress == :falling(1)
  expect stress(58, n => 200.0 - 900.0 * 0.9.pow(n)).progress == :met
}

test "an answer that drifts is flat, and one that speeds away is rising" {
  expect stress(50, n => 200.0 + n).progress == :flat
  expect stress(50, n => 1.2.pow(n)).progress == :rising
}

test "an answer at the turn of a slow swing isn't met" {
  gauge = stress(425, n => 200.0 + 5.0 * wave(n, 100.0))
  expect gauge.progress == :flat and has_period(gauge, 100.0)
}

test "an answer's swing may die away, or be too small to matter" {
  expect stress(100, n => 200.0 + 50.0 * 0.98.pow(n) * wave(n, 10.0)).progress is :falling(some(_))
  expect stress(100, n => 200.0 + 0.2 * wave(n, 10.0)) == Gauge { progress: :met }
}

type Period = Int where 2 <= it <= 60
type Multiple = Int where 2 <= it <= 20

// A swing that has shrunk to a quarter by the last pass, when it's `size` either way.
fn dying_swing(n: F64, count: Size, period: F64, size: F64) -> F64 {
  size * 4.0.pow(1.0 - n / F64(count)) * wave(n + 0.5, period)
}

test "a swinging answer is never expected to settle before its drift lets it" (
  period: Period,
  repeats: Multiple,
  excess: Multiple,
) {
  count = 40 + (repeats + 3) * period
  cycle = F64(period) + each(0.0, 0.3)

  // By the last pass it moves `excess` times as far as it may, and that halves in `half_life`.
  speed = each(0.25, -0.25) * F64(excess)
  half_life = each(1e9, 2.0 * F64(count))
  rate = 2.0.ln() / half_life
  gauge = stress(count, n => {
    drift = speed * (1.0 - (rate * (F64(count) - n)).exp()) / rate
    drift + dying_swing(n, count, cycle, size: 2.0 * speed * cycle)
  })

  if gauge.period is not none and gauge.progress is :falling(some(left)) {
    expect F64(left) >= 0.5 * half_life * F64(excess).log2()
  }
}

test "a dying swing about a fixed value has an estimate" {
  period = each(2.0, 2.5, 4.4, 6.4, 17.3, 50.0)
  count = each(400..406)
  gauge = stress(count, n => 200.0 + dying_swing(n, count, period, size: 300.0))
  expect gauge.progress is :falling(some(_))
}

// Gauges 100 noisy copies of a force, which end at different points of any cycle.
fn noisy_forces(fewest: Size, decades: fn(F64) -> F64) -> List<Progress> {
  var rng = random.new(3)
  List.filled_by(100, copy_number => {
    force(fewest + copy_number % 18, n => decades(n) + 0.04 * rng.normal()).progress
  })
}

test "a few noisy crests aren't taken for a trend" {
  steady =
    noisy_forces(each(60, 115), n => (0.8.pow(n + 20.0) + 0.003).log10() + 0.5 * wave(n, 18.0))
  expect steady.count(progress => progress == :flat) >= 95
}

test "a noisy swing that sinks is still falling" {
  sinking = noisy_forces(each(115, 400), n => -0.008 * n + 0.5 * wave(n, 18.0))
  expect sinking.count(progress => progress is :falling(some(_))) >= 90
}

test "the tail of a fall to a noisy floor seldom gives an estimate" {
  floored = noisy_forces(each(90, 110), n => (2e-3 + 0.88.pow(n)).log10())
  expect floored.count(progress => progress is :falling(some(_))) <= 5
}
