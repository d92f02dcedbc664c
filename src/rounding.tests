import ./outlook { assess, judge }
import ./samples {
  bracket, follow, in_digits, is_saved, pass_lines, points, power, pump, pump_line, run_of,
  standing, wave,
}

// Each value lasts ten passes, and is 0.25 below the last.
fn stairs(count: Size, last_step: Int) -> List<Point> {
  points(count, n => -0.25 * F64(min(n, last_step) / 10))
}

test "an error has an allowance until it has rested four times as long as it did before" {
  expect of_error(stairs(each(100..140), last_step: 100)) == Allowance { resolution: 0.25 }
  expect of_error(stairs(140, last_step: 100)) is none
}

test "a smooth fall, a rise and a single step down aren't rounding" {
  expect of_error(points(100, n => -0.25 * F64(n))) is none
  expect of_error(points(100, n => 0.25 * F64(n / 10))) is none
  expect of_error(points(100, n => if n < 90 { 0.0 } else { -0.25 })) is none
}

test "an answer's digit is that of its recent values, even if the latest ends in zeros" {
  answers = points(100, n => if n < 20 { 100.01 } else { 100.0 })
  expect of_movement(answers, moved: 0.02) is some(found)
    and found.resolution.is_near(2.0.log10(), 1e-12)
}

test "a slow fall that's printed with three digits is converging on every pass" {
  set_time_limit(120s)
  (first, last) = each((2000, 2300), (9001, 9300))
  follow(
    first,
    last,
    n => pump_line(n, r: power(0.999, n, digits: 3)),
    (pass, run) => {
      expect run.verdict.outlook == :converging and is_saved(run)
      if run.verdict.passes_left is some(left) {
        expect 20 * (pass + left - 13_809).abs() <= 13_809 - pass
      }
    },
  )
}

test "a rounded fall that stops loses its estimate in eight passes, and is stalled" {
  set_time_limit(120s)
  follow(
    9007,
    9300,
    n => pump_line(n, r: power(0.999, min(n, 9000), digits: 3)),
    (pass, run) => {
      expect run.verdict.passes_left is none
      if pass >= 9100 { expect run.verdict.outlook == :stalled }
    },
  )
}

test "a fall that's printed with six decimals is converging down to its last digit" {
  follow(
    1130,
    1330,
    n => pump_line(n, r: 0.99.pow(F64(n)).to_fixed(6)),
    (_, run) => { expect run.verdict.outlook == :converging },
  )
}

test "a swing that sinks is converging, though its crests are printed with six decimals" {
  follow(
    1200,
    1320,
    n => pump_line(n, r: (0.99.pow(F64(n)) * F64(1 + 2 * (n % 2))).to_fixed(6)),
    (_, run) => { expect run.verdict.outlook == :converging },
  )
}

// How a log prints an error.
type Form = one_digit | two_digits | three_digits | six_decimals | short_logarithm | logarithm

table as_read(form: Form, error: F64) -> F64 {
  :one_digit       | _ => with_digits(error, 1)
  :two_digits      | _ => with_digits(error, 2)
  :three_digits    | _ => with_digits(error, 3)
  :six_decimals    | _ => error.round_to(6)
  :short_logarithm | _ => 10.0.pow(error.log10().round_to(1))
  :logarithm       | _ => 10.0.pow(error.log10().round_to(2))
}

fn with_digits(error: F64, digits: Int) -> F64 {
  in_digits(error, digits).to_float() else panic("it's a number")
}

// The passes that it takes to fall by a factor of ten.
type Pace = Int where 20 <= it <= 600

// How far an error has fallen, in hundredths of a decade. Its limit is at 600.
type Depth = Int where 150 <= it <= 570

test "however it's rounded, an error that falls steadily is converging" (
  form: Form,
  pace: Pace,
  depth: Depth,
) {
  count = pace * depth / 100
  (outlook, _) = judge(count, n => (as_read(form, 0.1.pow(n / F64(pace))), 0.0, 5.0))
  expect outlook == :converging
}

test "however it's rounded, an error that has stopped falling has no estimate, and stalls" (
  form: Form,
  pace: Pace,
  depth: Depth,
) {
  stop = pace * depth / 100
  passes =
    samples.passes(2 * stop, n => (as_read(form, 0.1.pow(min(n, F64(stop)) / F64(pace))), 0.0, 5.0))
  expect assess(bracket(), passes[..stop + 7]).passes_left is none
  expect assess(bracket(), passes).outlook == :stalled
}

type Beat = Int where 2 <= it <= 8

test "however it's rounded, an error that swings and sinks steadily isn't hopeless" (
  form: Form,
  pace: Pace,
  depth: Depth,
  beat: Beat,
) {
  (slow, low) = (F64(pace + 100), each(0.3, 0.0))
  (outlook, _) = judge((pace + 100) * depth / 100, n => {
    dip = if n % F64(beat) == 0.0 { 1.0 } else { low }
    (as_read(form, dip * 0.1.pow(n / slow)), 0.0, 5.0)
  })

  expect not outlook.is_hopeless
}

test "an answer with two decimals isn't hopeless while it calms down" {
  follow(
    100,
    900,
    n => pump_line(n, s: (100.0 + 50.0 * 0.99.pow(F64(n))).to_fixed(2)),
    (_, run) => { expect not run.verdict.outlook.is_hopeless },
  )
}

test "an answer with two decimals is stalled if it drifts" {
  last = each(500, 1000)
  run = run_of(
    pump(),
    pass_lines(1, last, n => pump_line(n, s: (100.0 + 0.003 * F64(n)).to_fixed(2))),
  )
  expect standing(run) == (:stalled, 1, last, none)
}

type Percent = Int where 40 <= it <= 100

test "however it's rounded, an answer that calms down steadily isn't hopeless" (
  pace: Pace,
  part: Percent,
) {
  // It starts by moving 10 in ten passes, and after three decades it moves just the 0.01 that it
  // may.
  rate = 0.1.pow(1.0 / F64(pace))
  size = each(10.0, -10.0) / (rate.pow(-9.0) - 1.0)
  places = each(1, 2, 3)
  passes = samples.passes(
    3 * pace * part / 100,
    n => (0.0, 0.0, (100.0 + size * rate.pow(n)).round_to(places)),
  )
  expect not assess(pump(), passes).outlook.is_hopeless
}

test "an answer with two decimals isn't hopeless while its swing dies away" (
  pace: Pace,
  beat: Beat,
  part: Percent,
) {
  // After three decades it swings by 0.02 either way.
  passes = samples.passes(3 * (pace + 100) * part / 100, n => {
    size = 20.0 * 0.1.pow(n / F64(pace + 100))
    (0.0, 0.0, (100.0 + size * wave(n / F64(beat) + 0.25, 1.0)).round_to(2))
  })

  expect not assess(pump(), passes).outlook.is_hopeless
}

// It moves by almost exactly one in its last digit on each pass, and now and then by two.
test "a calming answer isn't diverging when its rounded movement goes up by a digit" {
  rate = 0.1.pow(1.0 / 402.0)
  size = 10.0 / (rate.pow(-9.0) - 1.0)
  passes = samples.passes(820, n => (0.0, 0.0, (100.0 + size * rate.pow(n)).round_to(2)))
  expect assess(pump(), passes).outlook == :converging
}
