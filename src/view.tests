// A Session runs the view with no terminal.
import ./samples { converging_log, diverging_log, run_with_log, settled_log, stalled_log }

const down = "\x1b[B"

fn night() -> App {
  App {
    runs: [
      run_with_log("duct", stalled_log()),
      run_with_log("bracket", converging_log()),
      run_with_log("nozzle", diverging_log()),
      run_with_log("flange", settled_log()),
    ],
  }
}

fn render(edit session: ui.Session, edit state: App) -> tui.Frame {
  session.render((edit provider) => with ui.View = edit provider {
    show(edit state, Moment.epoch() + 5m)
  })
}

// Returns the screen after these keys.
fn press(edit state: App, keys: Str) -> tui.Frame {
  var session = ui.Session.new((80, 24))
  session.send_keys(keys)
  render(edit session, edit state)
}

// Returns the screen's lines, with one space between words.
fn lines(frame: tui.Frame) -> List<Text> {
  frame.text().lines().map(line => line.words().list().join(" "))
}

test "the table shows how each run is doing" {
  var state = night()
  expect lines(press(edit state, ""))[..6] == [
    "Convergence watch 1 settled 1 converging 1 stalled 1 diverging",
    "Run Outlook Try Pass To go Worst error Quiet",
    "duct stalled 1 40 - force 1.0e-2 5m",
    "bracket converging 1 40 ~22 force 1.3e-4 5m",
    "nozzle diverging 1 40 - force 1.1e7 5m",
    "flange settled 1 70 - force 1.6e-7 5m",
  ]
}

test "the arrows select a run" {
  var state = night()
  expect ui.highlighted_text(press(edit state, down + down)).contains("nozzle")
}

test "a screen of any size can be drawn" (columns: u8, rows: u8, selected: u8) {
  var state = night(), session = ui.Session.new((Int(columns), Int(rows)))
  state.selected = Int(selected) % 4
  expect render(edit session, edit state).rows == rows
}
