import ./samples {
  bracket, converging_log, diverging_log, news, pass_lines, power, pump, pump_line, run_of,
  settled_log, stalled_log, standing,
}

test "a run is judged again as its log grows" {
  var run = run_of(bracket(), converging_log().replace("\n", each("\n", "\r\n", "\r")))
  expect run.verdict.outlook == :converging and run.verdict.passes_left == 22
  run.take_in(news("pass 41 force=NaN moment=0 stress=200\n"))
  expect run.verdict.outlook == :diverging and run.verdict.passes_left is none
}

test "a run is diverging when its error has grown too large to be written in the usual way" {
  force = each("1e999", "0.1234+101", "1.#INF00", "-1.#IND")
  var run = run_of(bracket(), diverging_log())
  run.take_in(news("pass 41 force={force} moment=0 stress=200\n"))
  expect run.verdict.outlook == :diverging
}

test "a run is still followed when its pass number gains a fourth digit" {
  var run = run_of(bracket(), settled_log())
  run.take_in(news("{each("Iteration1000", "Iteration 1,000")} force=NaN moment=0 stress=200\n"))
  expect run.verdict.outlook == :diverging and run.history.attempt == 1
}

test "a log that's partly read has no outlook yet" {
  var run = run_of(bracket(), "")
  run.take_in(News { ..news(settled_log()), has_more: true })
  expect run.verdict.outlook == :reading
  run.take_in(news(""))
  expect run.verdict.outlook == :settled
}

test "a run has no estimate while its log is lost, and has one again when it's back" {
  var run = run_of(bracket(), converging_log())
  run.lose_log("access is denied")
  expect run.verdict.outlook == :no_log and run.verdict.passes_left is none
  run.take_in(news(""))
  expect run.verdict.passes_left == 22 and run.problem is none
}

fn acknowledged_run() -> Run {
  var run = run_of(bracket(), stalled_log())
  expect run.needs_attention() and run.toggle_acknowledged() and not run.needs_attention()
  run
}

test "an acknowledgment lasts while the attempt stays hopeless" {
  var run = acknowledged_run()
  run.take_in(news("pass 41 force=0.01 moment=0 stress=200\npass 42 force=NaN\n"))
  expect run.verdict.outlook == :diverging and not run.needs_attention()
}

test "a retry that's just as hopeless needs attention again" {
  var run = acknowledged_run()
  run.take_in(News { ..news(stalled_log()), is_rewritten: each(false, true) })
  expect run.needs_attention()
}

test "a run that recovers and then fails needs attention again" {
  var run = acknowledged_run()
  run.take_in(news("pass 41 force=0 moment=0 stress=200\n"))
  expect run.verdict.outlook == :settled and not run.toggle_acknowledged()
  run.take_in(news("pass 42 force=NaN\n"))
  expect run.needs_attention()
}

test "an unlisted reading holds a run back only on the pass that has it" {
  (last, expected) = each<(Int, outlook.Outlook)>((140, :incomplete), (141, :settled))
  log = pass_lines(1, last, n => {
    pump_line(n, r: power(0.8, n), k: power(0.9, n)) + if n == 140 { " eps=5" } else { "" }
  })

  expect standing(run_of(pump(), log)) == (expected, 1, last, none)
}
