// What a retry does to a run. announcement.tests has the lines that announce one.
import ./follower { News }
import ./samples {
  bracket, converging_log, diverging_log, duct, duct_log, duct_rows, news, run_of, settled_log,
  stalled_log, standing,
}

test "a retry is judged as if its first attempt had never been" {
  var run = run_of(bracket(), each(settled_log(), stalled_log(), diverging_log()))
  match each(0..3) {
    0 => run.take_in(news(converging_log()))
    1 => run.take_in(news("Restarting\n" + converging_log().replace("pass ", "pass 1000")))
    else => run.take_in(News { ..news(converging_log()), is_rewritten: true })
  }

  expect run.history.attempt == 2 and run.history.passes.size == 40
  expect run.verdict.outlook == :converging
}

test "a retry is noticed though its first attempt was killed in the middle of a line" {
  var run = run_of(bracket(), settled_log())
  run.take_in(news("pass 71 force=1e-7 moment=1e-5 stress=200 cp*** Restarting ***\n"))
  run.take_in(news("pass 72 force=0 moment=0 stress=200\n"))
  expect run.verdict.outlook == :too_early and run.history.passes.size == 1
}

test "a retry is noticed on a half-written row, and its rows need no new heading" {
  run = run_of(duct(), duct_log(40) + "    41  1.33Restarting\n" + duct_rows(50, 52))
  expect standing(run) == (:too_early, 2, 52, none) and run.history.passes.size == 3
}

test "a settled run that starts again is no longer settled" {
  var run = run_of(bracket(), settled_log())
  expect run.verdict.outlook == :settled
  run.take_in(each(news("restart\n"), News { ..news(""), is_rewritten: true }))
  expect run.verdict.outlook == :too_early and run.history.passes.is_empty()
}

test "a rewritten log starts afresh, even if its count goes on" {
  var run = run_of(bracket(), settled_log())
  run.take_in(News { ..news("pass 71 force=0 moment=0 stress=200\n"), is_rewritten: true })
  expect run.verdict.outlook == :too_early and run.history.passes.size == 1
}
