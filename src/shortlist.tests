import ./samples { converging_log, diverging_log, run_with_log, settled_log, stalled_log }

test "the list has the runs that are neither finished nor hopeless" {
  var runs = [
    run_with_log("settled", settled_log()),
    run_with_log("rib, fine mesh", converging_log()),
    run_with_log("stalled", stalled_log()),
    run_with_log("diverging", diverging_log()),
    run_with_log("swinging", samples.log(60, n => (2.0 + samples.wave(n, 6.0), 0.0, 5.0))),
    run_with_log("retried", diverging_log() + "pass 1 force=1 moment=1 stress=1\n"),
    run_with_log("queued", ""),
  ]
  runs[6].lose_log("missing")
  if each(false, true) { _ = runs[2].toggle_acknowledged() }

  expect to_csv(runs).lines() == [
    "run,log,outlook,pass,passes_to_go",
    `"rib, fine mesh","rib, fine mesh.log",converging,40,22`,
    "retried,retried.log,too early,1,",
    "queued,queued.log,no log,,",
  ]
}
