import math
import random
import ./outlook { assess }
import ./pass
import ./samples {
  follow, in_digits, pass_lines, points, power, pump, pump_line, run_of, standing, wave,
}

// Goes in a straight line from each of these values to the next, in ten passes.
fn zigzag(corners: [F64]) -> List<Point> {
  points(10 * (corners.size - 1), n => {
    (from, to) = (corners[(n - 1) / 10], corners[(n - 1) / 10 + 1])
    from + (to - from) * F64((n - 1) % 10 + 1) / 10.0
  })
}

test "it takes two turns, each by more than the tolerance" {
  expect not is_dying_away(zigzag([0.0, 100.0, 50.0]), 1.0)
  expect not is_dying_away(zigzag([0.0, 100.0, 50.0, 51.0]), 1.0)
  expect is_dying_away(zigzag([0.0, 100.0, 50.0, 52.0]), 1.0)
}

test "a swing has to be a tenth smaller than the last, and so does the one under way" {
  expect is_dying_away(zigzag([0.0, 200.0, 100.0, 189.0, 180.0]), 1.0)
  expect not is_dying_away(zigzag([0.0, 200.0, 100.0, 191.0, 180.0]), 1.0)
  expect not is_dying_away(zigzag([0.0, 200.0, 100.0, 191.0]), 1.0)
}

test "an answer that takes over twice as long to turn again is drifting" {
  answers = zigzag([0.0, 100.0, 50.0, 52.0, 54.0, 56.0])
  expect is_dying_away(answers[..40], 1.0) and not is_dying_away(answers[..41], 1.0)
}

test "noise isn't taken for a dying swing" {
  var rng = random.new(4)
  answers = points(1000, _ => rng.normal())
  for count in 30..=answers.size { expect not is_dying_away(answers[..count], 0.01) }
}

// The errors meet their limits from pass 132. The answer swings every 100 passes, by 50 at first.
fn overshoot_pass(pass: Int, decay: F64, drift: F64 = 0.0) -> Text {
  n = F64(pass)
  s = 100.0 + 50.0 * decay.pow(n) * (math.tau * n / 100.0).cos() + drift * n
  pump_line(pass, r: power(0.8, pass), k: power(0.9, pass), s: in_digits(s, digits: 10))
}

test "an answer that overshoots and dies away isn't hopeless once its errors are met" {
  follow(
    132,
    400,
    n => overshoot_pass(n, decay: 0.98),
    (pass, run) => {
      expect not run.verdict.outlook.is_hopeless
      if pass == 400 { expect run.verdict.outlook == :settled }
    },
  )
}

test "an overshoot is hopeless if it never dies away, or leaves a drift" {
  endless = run_of(pump(), pass_lines(1, 500, n => overshoot_pass(n, decay: 1.0)))
  expect standing(endless) == (:oscillating, 1, 500, none)
  drifting = run_of(pump(), pass_lines(1, 1000, n => overshoot_pass(n, decay: 0.98, drift: 0.01)))
  expect standing(drifting) == (:stalled, 1, 1000, none)
}

test "a slower overshoot isn't hopeless once it has turned twice" {
  follow(
    216,
    720,
    n => pump_line(
      n,
      s: in_digits(100.0 + 50.0 * 0.99.pow(F64(n)) * (F64(n) / 30.0).cos(), digits: 10),
    ),
    (pass, run) => {
      expect not run.verdict.outlook.is_hopeless
      if pass == 720 { expect run.verdict.outlook == :settled }
    },
  )
}

type Cycle = Int where 8 <= it <= 200
type Sixteenths = Int where 0 <= it <= 15

// Each swing from one turn to the next is `share` times the last.
fn overshoots(
  count: Size,
  cycle: Cycle,
  phase: Sixteenths,
  share: F64,
  drift: F64 = 0.0,
) -> List<pass.Pass> {
  samples.passes(count, n => {
    cycles = n / F64(cycle)
    (
      0.0,
      0.0,
      100.0 + drift * n + 50.0 * share.pow(2.0 * cycles) * wave(cycles + F64(phase) / 16.0, 1.0),
    )
  })
}

type Shrinking = Int where 5 <= it <= 80

test "an answer whose swings shrink is never hopeless once it has turned twice" (
  cycle: Cycle,
  phase: Sixteenths,
  percent: Shrinking,
) {
  set_time_limit(120s)
  passes = overshoots(6 * cycle, cycle, phase, share: F64(percent) / 100.0)
  for count in cycle * 5 / 4 + 2..=passes.size by cycle.ceil_div(8) {
    expect not assess(pump(), passes[..count]).outlook.is_hopeless
  }
}

test "an answer is hopeless in the end if its swings don't shrink, or leave a drift" (
  cycle: Cycle,
  phase: Sixteenths,
  later: Sixteenths,
) {
  (share, drift) = each((1.0, 0.0), (1.2, 0.0), (0.3, 0.01), (0.3, -0.01))
  count = 24 * cycle + later * cycle / 16
  verdict = assess(pump(), overshoots(count, cycle, phase, share, drift))
  expect verdict.outlook.is_hopeless and verdict.passes_left is none
}
