import ./samples

fn read(line: Str) -> Line { parse(line, samples.bracket()) }

test "a retry is announced by its first word" {
  expect read(each("restart", "*** RESTART ***", "Restarting from pass 40", "-- retry 2")) == :retry
}

test "a retry is announced wherever a pass was cut off" {
  whole = each(
    "pass 12 force=0.002 moment=-3e-5 stress=182.5",
    "** Iteration 12: stress = 182.5 MPa, force = 2.0D-03 (cpu = 3s)",
  )
  announcement =
    each("restarting", "Retrying from pass 9", "*** RESTART ***", "=== Restarting ===", "Retry 2")
  for size in 0..=whole.size { expect read(whole[..size] + announcement) == :retry }
}

test "a plain retry or restart is one only if it runs into the cut-off pass" {
  expect read("pass 12 force=1e-3" + each("restart", "retry 2")) == :retry
  remark = each(
    "(restart)",
    "no retry needed",
    "Restart file written",
    "wrote job.restart",
    "mode=restart",
    "Retry=0",
    "Retrying = 0",
    "Retrying_cells=0",
    "***restart***",
  )
  expect read("pass 12 force=1e-3 {remark}") is :pass(_)
}

test "a pass whose remark says that something is restarting is a retry" {
  expect read("pass {each("12", "***")} force=1e-3 (restarting GMRES)") == :retry
}

test "the solver's other output is passed over" {
  line = each(
    "",
    "=====",
    "Restart file written",
    "Saved a checkpoint for restarting",
    "12 blocks were saved for restarting",
    "It can go on without restarting",
    "Iteration 5 begins",
    "pass 5 cpu=3",
    "pass -1 force=1",
    "pass five force=1",
    "pass *5* force=1",
    "pass -*** force=1",
    "pass force=***",
    "*** pass force=1",
    "bypass *** force=1",
    "It*** restart ***",
    "It***restart***",
    "bypass 1 force=1",
  )
  expect read(line) == :other
}

test "any bytes can be read" (bytes: List<u8>) {
  if parse(concat(["pass 1 ", bytes]), samples.bracket()) is :pass(pass) {
    expect pass.number == 1 and pass.errors.size == 2
  }
}

// All that a line says, apart from a pass's number.
fn gist(line: Str) -> Text {
  match read(line) {
    :pass(pass) => "{(pass.errors, pass.answer, pass.unlisted)}"
    :heading(_) => "heading"
    :retry => "retry"
    :other => "other"
  }
}

// Returns the start of a pass, in one of many layouts, with 999 for its number.
fn each_heading() -> Text {
  each("pass ", "Iteration", "Iter.", "ITER=", "*** Pass ", "**Iteration** ", "[pass#")
    + each("999", "999/5000", "999/999")
    + each(" ", ",", ": ", "] ", " *** ")
}

type Stars = Int where 1 <= it <= 12

test "a line says the same whether or not its pass's number fits" (stars: Stars, remark: Text) {
  heading = each_heading()
  rest = each("force=1 stress=NaN", "heat=3", "cpu=3", "complete") + " {remark}"
  expect gist(heading.replace("999", "*".repeat(stars)) + rest) == gist(heading + rest)
}

test "a retry that's noticed on a cut-off pass is noticed when that pass is starred" {
  whole = each_heading() + "force=1e-3"
  starred = whole.replace("999", "***")
  for announcement in ["Restarting", "*** RESTART ***", "restart", "retry 2"] {
    for size in 0..=whole.size {
      if read(whole[..size] + announcement) is :retry {
        expect read(starred[..size] + announcement) == :retry
      }
    }
  }
}

test "logarithms are taken of the errors, and not of the answer" {
  criteria = Criteria { ..samples.bracket(), is_log10: true }
  expect parse("pass 1 force=-6 moment=2 stress=-6", criteria)
    == :pass(Pass { number: 1, errors: [:printed(1e-6), :printed(100.0)], answer: :printed(-6.0) })
}

fn read_below(heading: Str, line: Str) -> Line {
  :heading(found) = parse(heading, samples.duct()) else panic("it's a heading")
  parse(line, samples.duct(), found)
}

// Returns a heading and one of its rows, which has 999 for its number.
fn each_table() -> (Str, Str) {
  each(
    (samples.duct_heading, "   999  1.4781e-02  -1.3292D-04  1.8231e+02  0:00:12  59"),
    (samples.duct_heading, "999 NaN N/A Infinity slow"),
    ("time/iter iter continuity", "0:00:12 999 1.e-3"),
    ("|time/iter|x-velocity|iter|continuity|", "|  0.5|  NaN|  999|  -3.50|"),
    ("time/iter,iter,continuity,Drag (N)", `"2027-01-07 12:00",999,"inf", 2.5 N`),
    ("time/iter,iter,continuity", `,"999",1`),
  )
}

test "a retry is announced wherever a row was cut off, whether or not its number fits" {
  (heading, row) = each_table()
  whole = row.replace("999", each("999", "***"))
  expect read_below(heading, whole) is :pass(_)
  announcement = each(
    "restarting",
    "Retrying from pass 9, again",
    "*** RESTART ***",
    "=== Restarting ===",
    "Retry 2",
  )
  for size in 0..=whole.size {
    expect read_below(heading, whole[..size] + announcement) == :retry
  }
}

test "a retry is announced on a row that starts with a word, once that has its number" {
  counter = each("9", "999 1.3", "*", "*** ")
  announcement = each("Restarting", "*** RESTART ***", "=== Restarting ===")
  expect read_below("time/iter iter continuity", "fluid {counter}{announcement}") == :retry
}

test "a plain retry or restart is one only if it runs into the cut-off row" {
  fragment = each("| 0| 999", "| 0| ***", "| 0| 999| 1.3")
  expect read_below("|time/iter|iter|continuity|", fragment + each("restart", "retry 2")) == :retry
  remark = each("(restart)", "no retry needed", "Restart file written", "***restart***")
  expect read_below(samples.duct_heading, "{each("999", "***")} 1 2 3 0:00 {remark}") is :pass(_)
}

test "other output among rows isn't a retry for mentioning one" {
  line = each(
    "Saved a checkpoint for restarting",
    "12 blocks were saved for restarting",
    "| Saved a file for restarting |",
    "[INFO] restarting the linear solver",
    "*** Files for restarting ***",
    "0.5 s, then restarting",
  )
  expect read_below(each_table().0, line) == :other
}
