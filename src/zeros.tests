// Errors that reach exactly 0, and an answer that doesn't move at all.
import ./criteria { Criteria }
import ./error_gauge { force }
import ./gauge { Gauge }
import ./outlook { assess }
import ./samples {
  Course, bracket, follow, has_period, in_digits, is_saved, news, pass_lines, power, pump,
  pump_line, run_of, size_at, standing,
}

test "a lone 0 doesn't disturb a falling error" {
  zero_at = each(1, 50)
  follow(
    1,
    140,
    n => {
      k = if n == zero_at { 0.0 } else { 0.9.pow(F64(n)) }
      pump_line(n, r: power(0.8, n), k: in_digits(k))
    },
    (pass, run) => {
      expect not run.verdict.outlook.is_hopeless
      if pass == 63 { expect run.verdict.passes_left == 69 }
    },
  )
}

// The error r falls throughout, and would be done on pass 1,375.
fn contacts_pass(pass: Int, contacts: F64) -> Text {
  pump_line(pass, r: power(0.99, pass), k: in_digits(contacts))
}

// The count is 4 on odd passes, or on every fifth.
fn flickering_pass(pass: Int, period: Int) -> Text {
  is_up = if period == 2 { pass % 2 == 1 } else { pass % period == 0 }
  contacts_pass(pass, if is_up { 4.0 } else { 0.0 })
}

test "an error that swings between 0 and a large value is oscillating on every pass" {
  period = each(2, 5)
  follow(
    30,
    1000,
    n => flickering_pass(n, period),
    (pass, run) => {
      expect standing(run) == (:oscillating, 1, pass, none) and not is_saved(run)
    },
  )
}

test "an acknowledgment outlasts the zeros of a swinging error" {
  period = each(2, 5)
  var run = run_of(pump(), pass_lines(1, 191, n => flickering_pass(n, period)))
  expect run.toggle_acknowledged()
  for pass in 192..=195 {
    run.take_in(news(flickering_pass(pass, period) + "\n"))
    expect run.is_acknowledged
  }
}

test "a logarithm that keeps going to -Inf and back is oscillating" {
  log = pass_lines(1, 100, n => {
    pump_line(n, r: (-0.01 * F64(n)).to_fixed(2), k: if n % 2 == 1 { "0.6" } else { "-Inf" })
  })

  run = run_of(Criteria { ..pump(), is_log10: true }, log)
  expect standing(run) == (:oscillating, 1, 100, none) and not is_saved(run)
}

type Spell = Int where 1 <= it <= 20
type Decade = Int where -5 <= it <= 6
type Repeats = Int where 4 <= it <= 10

test "an error that keeps coming back is oscillating, however low it goes in between" (
  up: Spell,
  down: Spell,
  height: Decade,
  repeats: Repeats,
) {
  set_time_limit(120s)
  period = up + down
  (high, low) = (10.0.pow(F64(height)), each(0.0, 1e-12))
  first = 24 + repeats * period

  // The moment is still on its way down, so the run can't settle in a trough.
  passes = samples.passes(first + period, n => {
    (if n % F64(period) < F64(up) { high } else { low }, 0.99.pow(n), 5.0)
  })

  for count in first..passes.size {
    verdict = assess(bracket(), passes[..count])
    expect verdict.outlook == :oscillating and verdict.passes_left is none
  }
}

test "an error that's switched on late, and sinks between zeros, is falling" {
  gauge = force(each(230..260), n => if n >= 200.0 and n % 7.0 == 0.0 {
    4.0 - 0.02 * n
  } else {
    -F64.infinity()
  })

  expect gauge.progress is :falling(_) and has_period(gauge, 7.0)
}

test "an error that swung and then stays at 0 no longer holds its run back" {
  follow(
    50,
    1000,
    n => contacts_pass(n, if n <= 40 { F64(2 + 2 * (n % 2)) } else { 0.0 }),
    (pass, run) => {
      expect run.verdict.outlook == :converging
      if pass == 1000 { expect run.verdict.passes_left == 375 }
    },
  )
}

test "an error that rose and then stays at 0 doesn't keep the estimate away" {
  log = pass_lines(
    1,
    1000,
    n => contacts_pass(n, if n <= 20 { 0.001 * 1.1.pow(F64(n)) } else { 0.0 }),
  )
  expect standing(run_of(pump(), log)) == (:converging, 1, 1000, 375)
}

test "an error that's printed on every fifth pass has met its limit at its eighth printed 0" {
  (last, left) = each<(Int, Int?)>((79, none), (80, 1295))
  log = pass_lines(1, last, n => {
    k = if n <= 40 { 0.001 * 1.1.pow(F64(n)) } else { 0.0 }
    pump_line(n, r: power(0.99, n), k: in_digits(k), left_out: if n % 5 == 0 { "" } else { "k" })
  })

  expect standing(run_of(pump(), log)) == (:converging, 1, last, left)
}

type Period = Int where 2 <= it <= 60
type Multiple = Int where 2 <= it <= 20
type Rest = Int where 0 <= it <= 300

test "whatever an error did before, it has met its limit once it stays at 0" (
  course: Course,
  cycle: List<u8>,
  length: Period,
  repeats: Multiple,
  rest: Rest,
) {
  set_time_limit(120s)
  stop = length * repeats
  beats = cycle.first_items(length)

  // Until a whole cycle has gone by, the zeros could be part of its swing.
  passes = samples.passes(stop + 70 + rest, n => {
    at = n.to_int() else panic("a pass's number is whole")
    beat = if beats.is_empty() { 1.0 } else { F64(beats[at % beats.size]) }
    (if at <= stop { size_at(course, n) * beat } else { 0.0 }, 0.0, 0.0)
  })

  expect error_gauge.of(passes, 0, 1e-6) == Gauge { progress: :met }
}

test "an error that has been 0 from the start is too early for its first seven other values" {
  follow(
    100,
    107,
    n => pump_line(n, k: if n < 100 { "0" } else { "1e3" }),
    (pass, run) => {
      expect run.verdict.outlook == if pass <= 106 { :too_early } else { :stalled }
    },
  )
}

test "an answer that has been exactly still is too early for seven passes after a step" {
  follow(
    100,
    107,
    n => pump_line(n, s: if n < 100 { "100" } else { "100.02" }),
    (pass, run) => {
      expect run.verdict.outlook == if pass <= 106 { :too_early } else { :stalled }
    },
  )
}
