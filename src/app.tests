import ./samples { bracket, converging_log, diverging_log, run_of, settled_log, stalled_log }

fn night() -> App {
  App {
    runs: [
      run_of(bracket(), stalled_log(), name: "stalled"),
      run_of(bracket(), samples.log(40, n => (0.8.pow(n), 0.0, n)), name: "unsure"),
      run_of(bracket(), samples.log(40, n => (0.9.pow(n), 0.0, 5.0)), name: "far"),
      run_of(bracket(), diverging_log(), name: "diverging"),
      run_of(bracket(), converging_log(), name: "near"),
      run_of(bracket(), stalled_log(), name: "stalled2"),
      run_of(bracket(), settled_log(), name: "settled"),
      run_of(bracket(), "", name: "new"),
    ],
  }
}

fn names(state: App) -> Text { state.rows().map(index => state.runs[index].name).join(" ") }

test "runs sort by outlook, and then by the passes that they need" {
  var state = night()
  state.next_order()
  expect names(state) == "settled near far unsure new stalled stalled2 diverging"
  state.next_order()
  expect names(state) == "diverging stalled stalled2 new unsure far near settled"
  state.next_order()
  expect names(state) == "stalled unsure far diverging near stalled2 settled new"
}

test "an acknowledged run sinks to the bottom" {
  var state = night()
  state.toggle_acknowledged()
  state.order = each(Order.best_first, Order.worst_first)
  expect names(state).ends_with(" stalled")
}
