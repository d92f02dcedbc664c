import math
import ./samples {
  bracket, converging_log, diverging_log, follow, in_digits, news, pass_lines, power, pump,
  pump_line, pump_table, run_of, settled_log, stalled_log, standing,
}

test "a run is judged again as its log grows" {
  var run = run_of(bracket(), converging_log().replace("\n", each("\n", "\r\n", "\r")))
  expect run.verdict.outlook == :converging and run.verdict.passes_left == 22
  run.take_in(news("pass 41 force=NaN moment=0 stress=200\n"))
  expect run.verdict.outlook == :diverging and run.verdict.passes_left is none
}

test "a run is diverging when its error has grown too large to be written in the usual way" {
  force = each("1e999", "0.1234+101", "1.#INF00", "-1.#IND")
  var run = run_of(bracket(), diverging_log())
  run.take_in(news("pass 41 force={force} moment=0 stress=200\n"))
  expect run.verdict.outlook == :diverging
}

test "a run is still followed when its pass number gains a fourth digit" {
  var run = run_of(bracket(), settled_log())
  run.take_in(news("{each("Iteration1000", "Iteration 1,000")} force=NaN moment=0 stress=200\n"))
  expect run.verdict.outlook == :diverging and run.history.attempt == 1
}

test "a log that's partly read has no outlook yet" {
  var run = run_of(bracket(), "")
  run.take_in(News { ..news(settled_log()), has_more: true })
  expect run.verdict.outlook == :reading
  run.take_in(news(""))
  expect run.verdict.outlook == :settled
}

test "a run has no estimate while its log is lost, and has one again when it's back" {
  var run = run_of(bracket(), converging_log())
  run.lose_log("access is denied")
  expect run.verdict.outlook == :no_log and run.verdict.passes_left is none
  run.take_in(news(""))
  expect run.verdict.passes_left == 22 and run.problem is none
}

fn acknowledged_run() -> Run {
  var run = run_of(bracket(), stalled_log())
  expect run.needs_attention() and run.toggle_acknowledged() and not run.needs_attention()
  run
}

test "an acknowledgment lasts while the attempt stays hopeless" {
  var run = acknowledged_run()
  run.take_in(news("pass 41 force=0.01 moment=0 stress=200\npass 42 force=NaN\n"))
  expect run.verdict.outlook == :diverging and not run.needs_attention()
}

test "a retry that's just as hopeless needs attention again" {
  var run = acknowledged_run()
  run.take_in(News { ..news(stalled_log()), is_rewritten: each(false, true) })
  expect run.needs_attention()
}

test "a run that recovers and then fails needs attention again" {
  var run = acknowledged_run()
  run.take_in(news("pass 41 force=0 moment=0 stress=200\n"))
  expect run.verdict.outlook == :settled and not run.toggle_acknowledged()
  run.take_in(news("pass 42 force=NaN\n"))
  expect run.needs_attention()
}

// The errors meet their limits from pass 132. The answer swings every 100 passes, by 50 at first.
fn overshoot_pass(pass: Int, decay: F64, drift: F64 = 0.0) -> Text {
  n = F64(pass)
  s = 100.0 + 50.0 * decay.pow(n) * (math.tau * n / 100.0).cos() + drift * n
  pump_line(pass, r: power(0.8, pass), k: power(0.9, pass), s: in_digits(s, digits: 10))
}

test "an answer that overshoots and dies away isn't hopeless once its errors are met" {
  follow(
    132,
    400,
    n => overshoot_pass(n, decay: 0.98),
    (pass, run) => {
      expect not run.verdict.outlook.is_hopeless
      if pass == 400 { expect run.verdict.outlook == :settled }
    },
  )
}

test "an overshoot is hopeless if it never dies away, or leaves a drift" {
  endless = run_of(pump(), pass_lines(1, 500, n => overshoot_pass(n, decay: 1.0)))
  expect standing(endless) == (:oscillating, 1, 500, none)
  drifting = run_of(pump(), pass_lines(1, 1000, n => overshoot_pass(n, decay: 0.98, drift: 0.01)))
  expect standing(drifting) == (:stalled, 1, 1000, none)
}

test "a slower overshoot isn't hopeless once it has turned twice" {
  follow(
    216,
    720,
    n => pump_line(
      n,
      s: in_digits(100.0 + 50.0 * 0.99.pow(F64(n)) * (F64(n) / 30.0).cos(), digits: 10),
    ),
    (pass, run) => {
      expect not run.verdict.outlook.is_hopeless
      if pass == 720 { expect run.verdict.outlook == :settled }
    },
  )
}

// The outlook after 200 passes on which the answer takes these values in turn, the last on
// pass 200.
fn outlook_of_cycle(values: [Str], tolerance: criteria.Tolerance) -> outlook.Outlook {
  log = pass_lines(1, 200, n => pump_line(n, s: values[(n - 201).floor_mod(values.size)]))
  run_of(Criteria { ..pump(), tolerance }, log).verdict.outlook
}

test "an answer that moves by exactly its tolerance is settled" {
  expect outlook_of_cycle(["182.32", "182.31"], :absolute(0.01)) == :settled
  expect outlook_of_cycle(["182.33", "182.32"], :absolute(0.01)) == :settled
  expect outlook_of_cycle(["182.30", "182.25"], :absolute(0.05)) == :settled
  expect outlook_of_cycle(["300.3", "300"], :percent(0.1)) == :settled
}

test "an answer that moves a little more than its tolerance isn't settled" {
  expect outlook_of_cycle(["182.330001", "182.32"], :absolute(0.01)) != :settled
  expect outlook_of_cycle(["300.3001", "300"], :percent(0.1)) != :settled
}

test "a swing of exactly the tolerance either way doesn't hold a run back" {
  middle = each(18_200..18_240)
  values = [1, 0, -1, 0].map(step => (F64(middle + step) / 100.0).to_fixed(2))
  expect outlook_of_cycle(values.map(value => value[..]), :absolute(0.01)) == :settled
}

test "a negative answer in a Fortran table may move by exactly its tolerance, and no more" {
  (odd, is_settled) = each(("-1.8233D+02", true), ("-1.823301D+02", false))
  rows = pass_lines(1, 200, n => "{n} 1e-9 1e-9 {if n % 2 == 1 { odd } else { "-1.8232D+02" }}")
  run = run_of(pump_table(), "iter r k s\n{rows}")
  expect (run.verdict.outlook == :settled) == is_settled
}

test "an unlisted reading holds a run back only on the pass that has it" {
  (last, expected) = each<(Int, outlook.Outlook)>((140, :incomplete), (141, :settled))
  log = pass_lines(1, last, n => {
    pump_line(n, r: power(0.8, n), k: power(0.9, n)) + if n == 140 { " eps=5" } else { "" }
  })

  expect standing(run_of(pump(), log)) == (expected, 1, last, none)
}
