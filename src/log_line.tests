import ./samples

fn read(line: Str) -> Line { parse(line, samples.bracket()) }

test "a pass can be written in several ways" {
  line = each(
    "pass 12 force=0.002 moment=-3e-5 stress=182.5",
    "  Iteration 12: stress = 182.5 MPa, force = 2.0D-03, moment = -.3E-04 (cpu = 3s)",
    "\u{feff}ITER=12 | force=2e-3 | moment=-3e-5 | stress=+182.5",
    "*** Pass 12/500\tforce=2e-3; moment=-3e-5; stress=182.5",
  )
  expect read(line) == :pass(Pass {
    number: 12,
    errors: [:printed(0.002), :printed(-3e-5)],
    answer: :printed(182.5),
  })
}

test "a reading is left out if its name isn't on the line" {
  expect read("pass 1 moment=1")
    == :pass(Pass { number: 1, errors: [:left_out, :printed(1.0)], answer: :left_out })
}

test "a reading that's blank, garbled or repeated is missing" {
  line = each(
    "pass 1 moment=1 force=N/A",
    "pass 1 moment=1 force=",
    "pass 1 force= moment=1",
    "pass 1 force=1e- moment=1",
    "pass 1 force=1 moment=1 force=0",
  )
  expect read(line)
    == :pass(Pass { number: 1, errors: [:missing, :printed(1.0)], answer: :left_out })
}

test "a number with a comma in it has no value, and isn't read as its first digits" {
  expect read("pass 1 force=0,5 moment=0,2e-1 stress=1,234.5")
    == :pass(Pass { number: 1, errors: [:missing, :missing], answer: :missing })
}

test "a reading isn't taken from a number that's only part of it, or isn't its own" {
  value = each("(0, 5, 3)", "0 5 3", "0,-5", "1 234.5", "1.5 E+03", "1.5 x 10^3", ", 0 warnings")
  expect read("pass 1 force={value} moment=1")
    == :pass(Pass { number: 1, errors: [:missing, :printed(1.0)], answer: :left_out })
}

// Returns the force in a line that gives it as this text, at the line's end or before more.
fn force_of(text: Str) -> F64? {
  line = each("pass 1 force={text}", "pass 1 force = {text}, cpu = 3", "pass 1|force={text}|cpu=3")
  :pass(pass) = read(line) else panic("it's a pass")
  pass.error(0)
}

type Brackets = bare | round | square

table enclose(brackets: Brackets) -> (Str, Str) {
  :bare   => ("", "")
  :round  => ("(", ")")
  :square => ("[ ", " ]")
}

test "a reading has a value exactly when it's one number" (
  first: F64,
  others: List<F64>,
  brackets: Brackets,
) {
  if not first.is_finite() { return }
  (open, close) = enclose(brackets)
  numbers = ([first] + others).map(number => "{number}").join(each(" ", "\t", ",", ", ", "; ", ":"))
  expected = if others.is_empty() { some(first) } else { none }
  expect force_of("{open}{numbers}{close}") == expected
}

test "a unit or a remark may follow a value, but not another number with its own unit" {
  remark =
    each(" N", " kg/m3", " ***", " (1e-6)", "(ok)", " N, 40 s", "; 40 s", " | 7", " 23:59:07")
  expect force_of("2.5{remark}") == 2.5
  expect force_of(each("(2.5 N, 4 N)", "[2.5, 4 N]", "2.5 4 N", "2.5, 4, 1 N")) is none
}

test "a comma can still come right after a value" {
  line = each(
    "pass 1,force=1,moment=2,stress=3",
    "pass 1, force=1, moment=2, stress=3, 40 s so far",
    "pass 1 force=1,2nd=0 moment=2 stress=3,ok",
  )
  expect read(line) is :pass(pass)
    and pass.errors == [:printed(1.0), :printed(2.0)]
    and pass.answer == :printed(3.0)
}

test "a value that blew up is kept, and isn't finite" {
  value = each("NaN", "-nan", "-nan(ind)", "Inf", "-Infinity", "********")
  expect read("pass 1 force={value}") is :pass(pass)
    and pass.error(0) is some(error)
    and not error.is_finite()
}

test "a reading that the criteria don't mention is reported" {
  expect read("pass 1 cpu=2 force=1 heat=3") is :pass(pass) and pass.unlisted == "heat"
}

test "a retry is announced by its first word" {
  expect read(each("restart", "*** RESTART ***", "Restarting from pass 40", "-- retry 2")) == :retry
}

test "a retry is announced wherever a pass was cut off" {
  whole = each(
    "pass 12 force=0.002 moment=-3e-5 stress=182.5",
    "** Iteration 12: stress = 182.5 MPa, force = 2.0D-03 (cpu = 3s)",
  )
  announcement =
    each("restarting", "Retrying from pass 9", "*** RESTART ***", "=== Restarting ===", "Retry 2")
  for size in 0..=whole.size { expect read(whole[..size] + announcement) == :retry }
}

test "a plain retry or restart is one only if it runs into the cut-off pass" {
  expect read("pass 12 force=1e-3" + each("restart", "retry 2")) == :retry
  remark = each(
    "(restart)",
    "no retry needed",
    "Restart file written",
    "wrote job.restart",
    "mode=restart",
    "Retry=0",
    "Retrying = 0",
    "Retrying_cells=0",
    "***restart***",
  )
  expect read("pass 12 force=1e-3 {remark}") is :pass(_)
}

test "a pass whose remark says that something is restarting is a retry" {
  expect read("pass {each("12", "***")} force=1e-3 (restarting GMRES)") == :retry
}

test "the solver's other output is passed over" {
  line = each(
    "",
    "=====",
    "Restart file written",
    "Saved a checkpoint for restarting",
    "12 blocks were saved for restarting",
    "It can go on without restarting",
    "Iteration 5 begins",
    "pass 5 cpu=3",
    "pass -1 force=1",
    "pass five force=1",
    "pass *5* force=1",
    "pass -*** force=1",
    "pass force=***",
    "*** pass force=1",
    "bypass *** force=1",
    "It*** restart ***",
    "It***restart***",
    "bypass 1 force=1",
  )
  expect read(line) == :other
}

test "any bytes can be read" (bytes: List<u8>) {
  if parse(concat(["pass 1 ", bytes]), samples.bracket()) is :pass(pass) {
    expect pass.number == 1 and pass.errors.size == 2
  }
}

test "a pass's number is read whole, however it's padded or grouped" (number: PassNumber) {
  digits = each("{number}", number.with_commas()).pad_start(each(0, 4, 8))
  line = "{each("pass", "Iter.", "** ITERATION")}{digits}{each(" ", ",", ": ", "/5000 ")}force=1"
  expect read(line) == :pass(Pass { number, errors: [:printed(1.0), :left_out], answer: :left_out })
}

// All that a line says, apart from a pass's number.
fn gist(line: Str) -> Text {
  match read(line) {
    :pass(pass) => "{(pass.errors, pass.answer, pass.unlisted)}"
    :heading(_) => "heading"
    :retry => "retry"
    :other => "other"
  }
}

// Returns the start of a pass, in one of many layouts, with 999 for its number.
fn each_heading() -> Text {
  each("pass ", "Iteration", "Iter.", "ITER=", "*** Pass ", "**Iteration** ", "[pass#")
    + each("999", "999/5000", "999/999")
    + each(" ", ",", ": ", "] ", " *** ")
}

type Stars = Int where 1 <= it <= 12

test "a line says the same whether or not its pass's number fits" (stars: Stars, remark: Text) {
  heading = each_heading()
  rest = each("force=1 stress=NaN", "heat=3", "cpu=3", "complete") + " {remark}"
  expect gist(heading.replace("999", "*".repeat(stars)) + rest) == gist(heading + rest)
}

test "a retry that's noticed on a cut-off pass is noticed when that pass is starred" {
  whole = each_heading() + "force=1e-3"
  starred = whole.replace("999", "***")
  for announcement in ["Restarting", "*** RESTART ***", "restart", "retry 2"] {
    for size in 0..=whole.size {
      if read(whole[..size] + announcement) is :retry {
        expect read(starred[..size] + announcement) == :retry
      }
    }
  }
}

test "stars around a pass's word don't hide the number that follows" {
  line = each("**Iteration** 12", "***Pass***12", "*** Pass 12 ***", "Iter*: 12/500") + " force=1"
  expect read(line)
    == :pass(Pass { number: 12, errors: [:printed(1.0), :left_out], answer: :left_out })
}

test "a number reads back exactly" (number: PassNumber, value: F64) {
  if value.is_finite() {
    expected = Pass { number, errors: [:printed(value), :left_out], answer: :printed(value) }
    expect read("pass {number} force={value} stress={value}") == :pass(expected)
  }
}

test "logarithms are taken of the errors, and not of the answer" {
  criteria = Criteria { ..samples.bracket(), is_log10: true }
  expect parse("pass 1 force=-6 moment=2 stress=-6", criteria)
    == :pass(Pass { number: 1, errors: [:printed(1e-6), :printed(100.0)], answer: :printed(-6.0) })
}

fn read_below(heading: Str, line: Str) -> Line {
  :heading(found) = parse(heading, samples.duct()) else panic("it's a heading")
  parse(line, samples.duct(), found)
}

// Returns a heading and one of its rows, which has 999 for its number.
fn each_table() -> (Str, Str) {
  each(
    (samples.duct_heading, "   999  1.4781e-02  -1.3292D-04  1.8231e+02  0:00:12  59"),
    (samples.duct_heading, "999 NaN N/A Infinity slow"),
    ("time/iter iter continuity", "0:00:12 999 1.e-3"),
    ("|time/iter|x-velocity|iter|continuity|", "|  0.5|  NaN|  999|  -3.50|"),
    ("time/iter,iter,continuity,Drag (N)", `"2027-01-07 12:00",999,"inf", 2.5 N`),
    ("time/iter,iter,continuity", `,"999",1`),
  )
}

test "a retry is announced wherever a row was cut off, whether or not its number fits" {
  (heading, row) = each_table()
  whole = row.replace("999", each("999", "***"))
  expect read_below(heading, whole) is :pass(_)
  announcement = each(
    "restarting",
    "Retrying from pass 9, again",
    "*** RESTART ***",
    "=== Restarting ===",
    "Retry 2",
  )
  for size in 0..=whole.size {
    expect read_below(heading, whole[..size] + announcement) == :retry
  }
}

test "a retry is announced on a row that starts with a word, once that has its number" {
  counter = each("9", "999 1.3", "*", "*** ")
  announcement = each("Restarting", "*** RESTART ***", "=== Restarting ===")
  expect read_below("time/iter iter continuity", "fluid {counter}{announcement}") == :retry
}

test "a plain retry or restart is one only if it runs into the cut-off row" {
  fragment = each("| 0| 999", "| 0| ***", "| 0| 999| 1.3")
  expect read_below("|time/iter|iter|continuity|", fragment + each("restart", "retry 2")) == :retry
  remark = each("(restart)", "no retry needed", "Restart file written", "***restart***")
  expect read_below(samples.duct_heading, "{each("999", "***")} 1 2 3 0:00 {remark}") is :pass(_)
}

test "other output among rows isn't a retry for mentioning one" {
  line = each(
    "Saved a checkpoint for restarting",
    "12 blocks were saved for restarting",
    "| Saved a file for restarting |",
    "[INFO] restarting the linear solver",
    "*** Files for restarting ***",
    "0.5 s, then restarting",
  )
  expect read_below(each_table().0, line) == :other
}
