// A Session runs the view with no terminal.
import ./criteria
import ./run { Run }
import ./samples {
  bracket, converging_log, diverging_log, duct, every_fifth, in_digits, power, pump, pump_line,
  run_of, settled_log, stalled_log,
}

const down = "\x1b[B"

fn night() -> App {
  App {
    runs: [
      run_of(bracket(), stalled_log(), name: "duct"),
      run_of(bracket(), converging_log(), name: "bracket"),
      run_of(bracket(), diverging_log(), name: "nozzle"),
      run_of(bracket(), settled_log(), name: "flange"),
    ],
  }
}

fn render(edit session: ui.Session, edit state: App) -> tui.Frame {
  session.render((edit provider) => with ui.View = edit provider {
    show(edit state, Moment.epoch() + 5m, _ => {})
  })
}

// Returns the screen after these keys.
fn press(edit state: App, keys: Str) -> tui.Frame {
  var session = ui.Session.new((80, 24))
  session.send_keys(keys)
  render(edit session, edit state)
}

// Returns the screen's lines, with one space between words.
fn lines(frame: tui.Frame) -> List<Text> {
  frame.text().lines().map(line => line.words().list().join(" "))
}

test "the table shows how each run is doing" {
  var state = night()
  expect lines(press(edit state, ""))[..6] == [
    "1 settled 1 converging 1 stalled 1 diverging as listed",
    "Run Outlook Try Pass To go Worst error Quiet",
    "duct ! stalled 1 40 - force 1.0e-2 5m",
    "bracket converging 1 40 ~22 force 1.3e-4 5m",
    "nozzle ! diverging 1 40 - force 1.1e7 5m",
    "flange settled 1 70 - force 1.6e-7 5m",
  ]
}

test "the arrows select a run" {
  var state = night()
  expect ui.highlighted_text(press(edit state, down + down)).contains("nozzle")
}

test "o sorts the rows, and the selection stays with its run as they move" {
  var state = night()
  sorted = press(edit state, down + "o")
  expect lines(sorted)[0].ends_with("best first") and lines(sorted)[2].starts_with("flange")
  expect ui.highlighted_text(sorted).contains("bracket")

  state.runs[1].take_in(samples.news("pass 41 force=NaN\n"))
  moved = press(edit state, "")
  expect lines(moved)[4].starts_with("bracket") and ui.highlighted_text(moved).contains("bracket")
  expect ui.highlighted_text(press(edit state, down)).contains("nozzle")
}

test "a acknowledges the selected run, and takes that back" {
  var state = night()
  expect lines(press(edit state, ""))[22] == "! Hopeless, and not acknowledged: duct, nozzle"
  one = lines(press(edit state, "a"))
  expect one[2].starts_with("duct ✓ stalled") and one[22].ends_with("acknowledged: nozzle")
  expect lines(press(edit state, down + down + "a"))[22] == ""
  expect lines(press(edit state, "a"))[22].ends_with("acknowledged: nozzle")
}

test "a run that isn't hopeless can't be acknowledged, as a notice says for a while" {
  var state = night(), session = ui.Session.new((80, 24))
  session.send_keys(down + "a")
  expect lines(render(edit session, edit state))[22].starts_with("Only a stalled")
  expect not state.runs[1].is_acknowledged
  session.advance(notice_time)
  expect lines(render(edit session, edit state))[22].starts_with("! Hopeless")
}

fn screen_of(only: Run, keys: Str = "") -> Text {
  var state = App { runs: [only] }
  lines(press(edit state, keys)).join("\n")
}

test "the selected run's errors are plotted by decades, above a line for each" {
  screen = screen_of(run_of(bracket(), converging_log(), name: "bracket"))
  expect screen.contains("bracket: errors") and screen.contains("1e0┤") and screen.contains("1e-6┤")
  expect screen.contains("stress 200 moved 0, may 0.5 met")
  expect screen.contains("force 1.33e-4 limit 1.00e-6 improving")
  expect screen.contains("moment 1.00e-5 limit 1.00e-4 met")
}

test "v plots the answer, and z the latest passes" {
  drifting = run_of(bracket(), samples.log(300, n => (0.0, 0.0, n)), name: "beam")
  expect screen_of(drifting, "v").contains("300.5┤")
    and screen_of(drifting, "v").contains("pass 1 300")
  expect screen_of(drifting, "vz").contains("pass 201 300")
}

test "the measure that holds a run back is shown, even among more than fit" {
  measures = List.filled_by(9, index => criteria.Measure { name: "m{index}", limit: 1.0 })
  log = "pass 1 m0=0 m1=0 m2=0 m3=0 m4=0 m5=0 m6=0 m7=0 m8=NaN stress=1\n"
  crowded = run_of(criteria.Criteria { ..bracket(), measures }, log)
  expect screen_of(crowded).contains("m8 NaN limit 1 blown up")
  expect screen_of(crowded).contains("and 6 more")
}

test "a swing is described" {
  swinging =
    run_of(bracket(), samples.log(90, n => (2.0 + samples.wave(n, 12.0), 0.0, 5.0)), name: "duct")
  expect screen_of(swinging).contains("no progress, swings every 12 passes")
}

test "a stalled run shows no estimate, even for an error that's falling" {
  screen = screen_of(run_of(bracket(), samples.log(40, n => (0.8.pow(n), 0.1, 5.0)), name: "duct"))
  expect screen.contains("stalled") and not screen.contains("~") and not screen.contains("22")
}

test "an abandoned attempt isn't plotted" {
  retried = screen_of(run_of(bracket(), diverging_log() + converging_log(), name: "duct"))
  fresh = screen_of(run_of(bracket(), converging_log(), name: "duct"))
  expect retried.replace("converging 2 40", "converging 1 40") == fresh
}

test "the screen says what a run is waiting for" {
  var waiting = run_of(bracket(), "", name: "duct")
  expect screen_of(waiting).contains("such as: pass 1 force=0.1 moment=0.1 stress=42")
  waiting.take_in(samples.news("pass 1 heat=1\n"))
  expect screen_of(waiting).contains("heat has no limit")
  waiting.lose_log("duct.log: access is denied")
  expect screen_of(waiting).contains("Can't read duct.log: access is denied")
}

test "any readings can be shown" (readings: List<(F64, F64, F64)>) {
  log = samples.log(readings.size, n => readings[(n.to_int() else panic("it's whole")) - 1])
  expect screen_of(run_of(bracket(), log, name: "odd"), each("", "v")).contains("odd")
}

test "a screen of any size can be drawn" (columns: u8, rows: u8, selected: u8) {
  var state = night(), session = ui.Session.new((Int(columns), Int(rows)))
  state.selected = Int(selected) % 4
  expect render(edit session, edit state).rows == rows
}

test "an error that's printed as a logarithm is shown and plotted as a plain size" {
  log = samples.log(50, n => (-0.07 * n, -5.0, -2.0))
  screen = screen_of(run_of(criteria.Criteria { ..bracket(), is_log10: true }, log, name: "wing"))
  expect screen.contains("wing converging 1 50 ~36 force 3.2e-4") and screen.contains("1e-6┤")
  expect screen.contains("force 3.16e-4 limit 1.00e-6 improving") and screen.contains("stress -2 ")
}

test "the screen says which names a table's heading needs, until it has had one" {
  var waiting = run_of(duct(), samples.duct_rows(1, 20), name: "duct")
  expect screen_of(waiting).contains("duct too early 1 - - -")
  expect screen_of(waiting).contains("Waiting for a heading in duct.log with iter and any of:")
  expect screen_of(waiting).contains("continuity, x-velocity, Drag (N)")
  waiting.take_in(samples.news("{samples.duct_heading}\n"))
  expect screen_of(waiting).contains("Waiting for a row in duct.log")
}

test "the screen gives both counts of cells while the latest row doesn't fit" {
  var run = run_of(duct(), samples.duct_log(140) + "141 1.0E+03-2.0E+04 1.8231e+02\n", name: "duct")
  run.take_in(samples.news(each("", "iter continuity\n")))
  expect screen_of(run).contains("duct incomplete 1 141 - -")
  expect screen_of(run).contains("row has 3 cells and the heading 5, so it has no readings.")
  run.take_in(samples.news("{samples.duct_heading}\n{samples.duct_rows(142, 142)}"))
  expect not screen_of(run).contains("cells")
}

test "a column that has no limit keeps a run from settling, and is named" {
  one_limit = criteria.Criteria { ..duct(), measures: copy duct().measures[..1] }
  run = run_of(one_limit, samples.duct_log(140), name: "duct")
  expect screen_of(run).contains("duct incomplete 1 140")
  expect screen_of(run).contains("x-velocity has no limit")
}

test "the worst error may be a kept one" {
  run = each(
    run_of(pump(), every_fifth("k", 1, 63), name: "pump"),
    run_of(samples.pump_table(), samples.every_fifth_row(63, blank: each("", "N/A")), name: "pump"),
  )
  expect screen_of(run).contains("pump converging 1 63 ~69 k 1.8e-3")
}

test "the details say which pass a kept value is from" {
  screen = screen_of(run_of(pump(), every_fifth("s", 1, 63), name: "pump"))
  expect screen.contains("s 100 from pass 60 moved 0, may 0.01 met")
  expect screen.contains("k 1.31e-3 limit 1.00e-6 improving")

  var run = run_of(pump(), every_fifth("k", 1, 63), name: "pump")
  expect screen_of(run).contains("k 1.80e-3 from pass 60 limit 1.00e-6 improving")
  run.take_in(samples.news(every_fifth("k", 64, 65)))
  expect not screen_of(run).contains("from pass")
}

test "a value that's no longer kept isn't shown" {
  later = samples.sparse_log("k", 61, 111, _ => false)
  screen = screen_of(run_of(pump(), every_fifth("", 1, 60) + later, name: "pump"))
  expect screen.contains("pump incomplete 1 111 - r 1.8e-11")
  expect screen.contains("k - limit 1.00e-6 missing from a pass")
}

test "how far the answer moved is over its last printed values" {
  log = samples.pass_lines(1, 63, n => {
    pump_line(n, r: power(0.8, n, digits: 4), s: "{n}", left_out: if n % 5 == 0 { "" } else { "s" })
  })

  expect screen_of(run_of(pump(), log, name: "pump"))
    .contains("s 60 from pass 60 moved 45, may 0.01")
}

test "a kept value isn't plotted" {
  run = run_of(pump(), every_fifth("s", 1, 163), name: "pump")
  expect screen_of(run, "v").contains("pass 5 160")
  expect screen_of(run, "vz").contains("pass 65 160")
  expect screen_of(run_of(pump(), every_fifth("rk", 1, 63), name: "pump")).contains("pass 5 60")
}

test "the details say why a small error that climbs leaves its run with no estimate" {
  log = samples.pass_lines(1, 60, n => {
    k = in_digits(1e-12 * 1.1.pow(F64(n)))
    pump_line(n, power(0.99, n), k)
  })

  screen = screen_of(run_of(pump(), log, name: "pump"))
  expect screen.contains("pump converging 1 60 - r")
  expect screen.contains("k 3.04e-10 limit 1.00e-6 met, but climbing")
}

test "the worst error goes by its size, and NaN is worse than any" {
  (readings, row) = each(
    ("r=0.2 k=-0.5", "pump too early 1 1 - k 5.0e-1"),
    ("r=1e300 k=NaN", "pump ! diverging 1 1 - k NaN"),
  )
  expect screen_of(run_of(pump(), "pass 1 {readings} s=100\n", name: "pump")).contains(row)
}
