import ./samples { bracket, converging_log, diverging_log, run_of, settled_log, stalled_log }

test "the list has the runs that are neither finished nor hopeless" {
  var runs = [
    run_of(bracket(), settled_log(), name: "settled"),
    run_of(bracket(), converging_log(), name: "rib, fine mesh"),
    run_of(bracket(), stalled_log(), name: "stalled"),
    run_of(bracket(), diverging_log(), name: "diverging"),
    run_of(
      bracket(),
      samples.log(60, n => (2.0 + samples.wave(n, 6.0), 0.0, 5.0)),
      name: "swinging",
    ),
    run_of(bracket(), diverging_log() + "pass 1 force=1 moment=1 stress=1\n", name: "retried"),
    run_of(bracket(), "", name: "queued"),
  ]
  runs[6].lose_log("missing")
  if each(false, true) { _ = runs[2].toggle_acknowledged() }

  expect to_csv(runs).lines() == [
    "run,log,outlook,pass,passes_to_go",
    `"rib, fine mesh","rib, fine mesh.log",converging,40,22`,
    "retried,retried.log,too early,1,",
    "queued,queued.log,no log,,",
  ]
}
