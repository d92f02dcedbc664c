import ./log_line { Line, parse }
import ./samples { duct, duct_log, news, pump_rows, pump_table, run_of, standing }

fn read(line: Str) -> Line { parse(line, samples.bracket()) }

test "a retry is announced by its first word" {
  expect read(each("restart", "*** RESTART ***", "Restarting from pass 40", "-- retry 2")) == :retry
}

test "a retry is announced wherever a pass was cut off" {
  whole = each(
    "pass 12 force=0.002 moment=-3e-5 stress=182.5",
    "** Iteration 12: stress = 182.5 MPa, force = 2.0D-03 (cpu = 3s)",
  )
  announcement =
    each("restarting", "Retrying from pass 9", "*** RESTART ***", "=== Restarting ===", "Retry 2")
  for size in 0..=whole.size { expect read(whole[..size] + announcement) == :retry }
}

test "a plain retry or restart is one only if it runs into the cut-off pass" {
  expect read("pass 12 force=1e-3" + each("restart", "retry 2")) == :retry
  remark = each(
    "(restart)",
    "no retry needed",
    "Restart file written",
    "wrote job.restart",
    "mode=restart",
    "Retry=0",
    "Retrying = 0",
    "Retrying_cells=0",
    "***restart***",
  )
  expect read("pass 12 force=1e-3 {remark}") is :pass(_)
}

test "a pass whose remark says that something is restarting is a retry" {
  expect read("pass {each("12", "***")} force=1e-3 (restarting GMRES)") == :retry
}

fn read_below(heading: Str, line: Str) -> Line {
  :heading(found) = parse(heading, duct()) else panic("it's a heading")
  parse(line, duct(), found)
}

// Returns a heading and one of its rows, which has 999 for its number.
fn each_table() -> (Str, Str) {
  each(
    (samples.duct_heading, "   999  1.4781e-02  -1.3292D-04  1.8231e+02  0:00:12  59"),
    (samples.duct_heading, "999 NaN N/A Infinity slow"),
    ("time/iter iter continuity", "0:00:12 999 1.e-3"),
    ("|time/iter|x-velocity|iter|continuity|", "|  0.5|  NaN|  999|  -3.50|"),
    ("time/iter,iter,continuity,Drag (N)", `"2027-01-07 12:00",999,"inf", 2.5 N`),
    ("time/iter,iter,continuity", `,"999",1`),
  )
}

test "a retry is announced wherever a row was cut off, whether or not its number fits" {
  (heading, row) = each_table()
  whole = row.replace("999", each("999", "***"))
  expect read_below(heading, whole) is :pass(_)
  announcement = each(
    "restarting",
    "Retrying from pass 9, again",
    "*** RESTART ***",
    "=== Restarting ===",
    "Retry 2",
  )
  for size in 0..=whole.size {
    expect read_below(heading, whole[..size] + announcement) == :retry
  }
}

test "a retry is announced on a row that starts with a word, once that has its number" {
  counter = each("9", "999 1.3", "*", "*** ")
  announcement = each("Restarting", "*** RESTART ***", "=== Restarting ===")
  expect read_below("time/iter iter continuity", "fluid {counter}{announcement}") == :retry
}

test "a plain retry or restart is one only if it runs into the cut-off row" {
  fragment = each("| 0| 999", "| 0| ***", "| 0| 999| 1.3")
  expect read_below("|time/iter|iter|continuity|", fragment + each("restart", "retry 2")) == :retry
  remark = each("(restart)", "no retry needed", "Restart file written", "***restart***")
  expect read_below(samples.duct_heading, "{each("999", "***")} 1 2 3 0:00 {remark}") is :pass(_)
}

test "other output among rows isn't a retry for mentioning one" {
  line = each(
    "Saved a checkpoint for restarting",
    "12 blocks were saved for restarting",
    "| Saved a file for restarting |",
    "[INFO] restarting the linear solver",
    "*** Files for restarting ***",
    "0.5 s, then restarting",
  )
  expect read_below(each_table().0, line) == :other
}

test "a heading isn't a retry, whatever its later columns are called" {
  heading = each("iter continuity Retry", "# iter, restarting, continuity")
  expect standing(run_of(duct(), duct_log(40) + "{heading}\n")) == (:converging, 1, 40, 92)
}

test "a line that opens with an announcement is a retry, even if it has a heading's names" {
  line = each(
    "Restarting since k rose on this iter",
    "restarting since k rose on this iter",
    "*** RETRYING this iter for k ***",
    "retrying this iter for k",
    "Retry iter k",
    "# restarting, iter, k",
  )

  // None of these names is at the start of any of those lines.
  ignored: List<Text> = each<List<Text>>([], ["retry", "Restarting count"])
  log = "iter r k s\n{pump_rows(1, 40)}{line}\n{pump_rows(50, 52)}"
  run = run_of(Criteria { ..pump_table(), ignored }, log)
  expect standing(run) == (:too_early, 2, 52, none) and run.history.passes.size == 3
}

test "a heading may open with an announcement's word, if it begins a listed name" {
  name = each("retry", "Retry count", "restarting(n)", "[retry]")
  heading = "{each("", "# ")}{name} iter r k s\n"
  log = heading + pump_rows(1, 20, start: "0 ") + heading + pump_rows(21, 40, start: "0 ")
  var run = run_of(Criteria { ..pump_table(), ignored: [name] }, log)
  expect standing(run) == (:converging, 1, 40, 92)

  // Without a heading's names, it's an announcement as ever.
  run.take_in(news("{name}\n"))
  expect standing(run) == (:too_early, 2, none, none)
}
