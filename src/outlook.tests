import random
import ./samples { bracket, wave }

// The limits are 1e-6 for the force, 1e-4 for the moment, and 0.5 in three passes for the stress.
fn judge(count: Size, readings: fn(F64) -> (F64, F64, F64)) -> (Outlook, Int?) {
  verdict = assess(bracket(), samples.passes(count, readings))
  (verdict.outlook, verdict.passes_left)
}

test "a short run is too early to call, unless it has settled or blown up" {
  expect judge(each(0, 7), n => (1.0 / n, 1.0 / n, 5.0)) == (:too_early, none)
  expect judge(2, _ => (0.0, 0.0, 5.0)) == (:too_early, none)
  expect judge(3, _ => (0.0, 0.0, 5.0)) == (:settled, none)
  expect judge(1, _ => (0.0, F64.nan(), 5.0)) == (:diverging, none)
  expect judge(1, _ => (0.0, 0.0, F64.infinity())) == (:diverging, none)
}

test "the estimate counts down to the pass on which the slowest part settles" {
  // The force gets there on pass 62, the moment on 88 and the stress on 22.
  count = each(12..88)
  expect judge(count, n => (0.8.pow(n), 0.9.pow(n), 99.0 * 0.8.pow(n))) == (:converging, 88 - count)
  expect judge(88, n => (0.8.pow(n), 0.9.pow(n), 99.0 * 0.8.pow(n))) == (:settled, none)
}

test "the answer can be the slowest part" {
  expect judge(20, n => (0.1.pow(n), 0.0, 200.0 - 900.0 * 0.9.pow(n))) == (:converging, 38)
}

test "one bad error spoils a run whose other error is falling" {
  expect judge(60, n => (0.9.pow(n), 0.01, 5.0)) == (:stalled, none)
  expect judge(60, n => (0.9.pow(n), 2.0 + wave(n, 6.0), 5.0)) == (:oscillating, none)
  expect judge(60, n => (0.9.pow(n), 1.1.pow(n), 5.0)) == (:diverging, none)
  expect judge(60, n => (1.0, 1.1.pow(n), 5.0)) == (:diverging, none)
}

test "small errors don't save an answer that keeps moving" {
  expect judge(60, n => (0.0, 0.0, n)) == (:stalled, none)
  expect judge(60, n => (0.0, 0.0, 9.0 * wave(n, 6.0))) == (:oscillating, none)
  expect judge(60, n => (0.0, 0.0, 1.1.pow(n))) == (:diverging, none)
}

test "an answer that swings slowly is never settled, even as it turns" {
  expect judge(each(400..500), n => (0.0, 0.0, 5.0 * wave(n, 100.0))) == (:oscillating, none)
}

test "from its third repeat on, a swing of any length keeps a run from being settled" {
  (period, size) = (each(2, 7, 16, 50, 300), each(0.6, 5.0))
  var rng = random.new(1)
  passes = samples.passes(5 * period + 12, n => {
    (0.0, 0.0, 200.0 + size * wave(n + 0.5, F64(period)) + 0.02 * rng.normal())
  })

  for count in 3 * period..=passes.size by period.ceil_div(25) {
    expect assess(bracket(), passes[..count]).outlook != :settled
  }
}

test "a run whose answer has stopped swinging is settled within a cycle" {
  period = each(7, 16, 50, 300)
  stop = 4 * period + each(0..4) * period / 4
  verdict = judge(stop + period, n => { (0.0, 0.0, 5.0 * wave(min(n, F64(stop)), F64(period))) })

  expect verdict == (:settled, none)
}

test "there's no estimate while the answer roams or a small error climbs" {
  expect judge(60, n => (0.9.pow(n), 0.0, n)) == (:converging, none)
  expect judge(60, n => (0.9.pow(n), 1e-9 * 1.1.pow(n), 5.0)) == (:converging, none)
}

test "the estimate is gone after eight passes without progress" {
  stop = each(10, 40, 3000)
  (_, passes_left) = judge(stop + each(7..30), n => (0.001.pow(min(n / F64(stop), 1.0)), 0.0, 5.0))
  expect passes_left is none
}

test "a run is incomplete if a reading is absent or has no limit" {
  var passes = samples.passes(30, _ => (0.0, 0.0, 5.0))
  match each(0..3) {
    0 => passes[29].errors[1] = none
    1 => passes[29].answer = none
    else => passes[29].unlisted = "heat"
  }

  expect assess(bracket(), passes).outlook == :incomplete
}

test "any readings can be judged" (readings: List<(F64, F64, F64)>, first: log_line.PassNumber) {
  var passes = samples.passes(5 * readings.size, n => {
    readings[(n.to_int() else panic("a pass's number is whole")) % readings.size]
  })

  for at in 0..passes.size { passes[at].number = max(first - passes.size, 0) + at }
  expect assess(bracket(), passes).errors.size == 2
}
