import ./samples { bracket, has_period, wave }

// The stress may move by 0.5 in three passes.
fn stress(count: Size, value: fn(F64) -> F64) -> Gauge {
  of(samples.passes(count, n => (0.0, 0.0, value(n))), bracket())
}

test "an answer that's absent or not a number has no trend" {
  var passes = samples.passes(30, n => (1.0 / n, 0.0, 1.0 / n))
  passes[28].answer = :missing
  expect of(passes, bracket()).progress == :missing
  expect stress(30, n => if n < 30.0 { 1.0 } else { F64.infinity() }).progress == :blown_up
}

test "an answer that closes in on its value is met on the pass that was estimated" {
  expect stress(20, n => 200.0 - 900.0 * 0.9.pow(n)).progress == :falling(38)
  expect stress(57, n => 200.0 - 900.0 * 0.9.pow(n)).progress == :falling(1)
  expect stress(58, n => 200.0 - 900.0 * 0.9.pow(n)).progress == :met
}

test "an answer that drifts is flat, and one that speeds away is rising" {
  expect stress(50, n => 200.0 + n).progress == :flat
  expect stress(50, n => 1.2.pow(n)).progress == :rising
}

test "an answer at the turn of a slow swing isn't met" {
  gauge = stress(425, n => 200.0 + 5.0 * wave(n, 100.0))
  expect gauge.progress == :flat and has_period(gauge, 100.0)
}

test "an answer's swing may die away, or be too small to matter" {
  expect stress(100, n => 200.0 + 50.0 * 0.98.pow(n) * wave(n, 10.0)).progress is :falling(some(_))
  expect stress(100, n => 200.0 + 0.2 * wave(n, 10.0)) == Gauge { progress: :met }
}

type Period = Int where 2 <= it <= 60
type Multiple = Int where 2 <= it <= 20

// A swing that has shrunk to a quarter by the last pass, when it's `size` either way.
fn dying_swing(n: F64, count: Size, period: F64, size: F64) -> F64 {
  size * 4.0.pow(1.0 - n / F64(count)) * wave(n + 0.5, period)
}

test "a swinging answer is never expected to settle before its drift lets it" (
  period: Period,
  repeats: Multiple,
  excess: Multiple,
) {
  count = 40 + (repeats + 3) * period
  cycle = F64(period) + each(0.0, 0.3)

  // By the last pass it moves `excess` times as far as it may, and that halves in `half_life`.
  speed = each(0.25, -0.25) * F64(excess)
  half_life = each(1e9, 2.0 * F64(count))
  rate = 2.0.ln() / half_life
  gauge = stress(count, n => {
    drift = speed * (1.0 - (rate * (F64(count) - n)).exp()) / rate
    drift + dying_swing(n, count, cycle, size: 2.0 * speed * cycle)
  })

  if gauge.period is not none and gauge.progress is :falling(some(left)) {
    expect F64(left) >= 0.5 * half_life * F64(excess).log2()
  }
}

test "a dying swing about a fixed value has an estimate" {
  period = each(2.0, 2.5, 4.4, 6.4, 17.3, 50.0)
  count = each(400..406)
  gauge = stress(count, n => 200.0 + dying_swing(n, count, period, size: 300.0))
  expect gauge.progress is :falling(some(_))
}
