// Passes whose numbers no longer fit, and are printed as stars.
import ./log_line { Line }
import ./samples {
  bracket, converging_log, diverging_log, duct, duct_log, duct_row, fan, in_digits, news,
  pass_lines, run_of, saved_rows, settled_log, stalled_log, standing,
}

fn read(line: Str) -> Line { log_line.parse(line, bracket()) }

// All that a line says, apart from a pass's number.
fn gist(line: Str) -> Text {
  match read(line) {
    :pass(pass) => "{(pass.errors, pass.answer, pass.unlisted)}"
    :heading(_) => "heading"
    :retry => "retry"
    :other => "other"
  }
}

// Returns the start of a pass, in one of many layouts, with 999 for its number.
fn each_start() -> Text {
  each("pass ", "Iteration", "Iter.", "ITER=", "*** Pass ", "**Iteration** ", "[pass#")
    + each("999", "999/5000", "999/999")
    + each(" ", ",", ": ", "] ", " *** ")
}

type Stars = Int where 1 <= it <= 12

test "a line says the same whether or not its pass's number fits" (stars: Stars, remark: Text) {
  start = each_start()
  rest = each("force=1 stress=NaN", "heat=3", "cpu=3", "complete") + " {remark}"
  expect gist(start.replace("999", "*".repeat(stars)) + rest) == gist(start + rest)
}

test "a retry that's noticed on a cut-off pass is noticed when that pass is starred" {
  whole = each_start() + "force=1e-3"
  starred = whole.replace("999", "***")
  for announcement in ["Restarting", "*** RESTART ***", "restart", "retry 2"] {
    for size in 0..=whole.size {
      if read(whole[..size] + announcement) is :retry {
        expect read(starred[..size] + announcement) == :retry
      }
    }
  }
}

// The log of a solver that gives the pass's number three columns.
fn narrow_log(last: Size, step: Size, error: fn(F64) -> F64) -> Text {
  pass_lines(1, last / step, at => {
    number = at * step
    counter = if number < 1000 { "{number}" } else { "***" }
    "pass {counter} r={in_digits(error(F64(number)), digits: 5)} s=100"
  })
}

fn slow_log(last: Size, step: Size = 1) -> Text { narrow_log(last, step, n => 0.99.pow(n)) }

test "a run that turns bad after its pass number overflows is diverging" {
  run = run_of(
    fan(),
    narrow_log(1300, 1, n => 0.98.pow(min(n, 999.0)) * 1.1.pow(max(n - 999.0, 0.0))),
  )
  expect standing(run) == (:diverging, 1, 1300, none) and saved_rows(run) == ""
}

test "a run can settle after its pass number overflows" {
  run = run_of(fan(), slow_log(1500))
  expect standing(run) == (:settled, 1, 1500, none) and saved_rows(run) == ""
}

test "starred passes are counted on in the solver's own steps, for the estimate and the list" {
  run = run_of(fan(), slow_log(1100, step: each(1, 10)))
  expect standing(run) == (:converging, 1, 1100, 275)
  expect saved_rows(run) == "a,a.log,converging,1100,275\n"
}

test "a starred line is a pass only if it has readings, and its stars may touch its word" {
  var run = run_of(fan(), slow_log(1100))
  run.take_in(news("pass *** complete\n"))
  expect standing(run) == (:converging, 1, 1100, 275)
  run.take_in(news("Iteration*** r=NaN s=NaN\n"))
  expect standing(run) == (:diverging, 1, 1101, none) and saved_rows(run) == ""
}

test "a retry's starred passes count from 1, and a printed number after them is another retry" {
  var run = run_of(fan(), slow_log(1100) + "Restarting\n" + "pass *** r=1e-9 s=100\n".repeat(20))
  expect standing(run) == (:settled, 2, 20, none)
  run.take_in(news("pass 900 r=1e-9 s=100\n"))
  expect standing(run) == (:too_early, 3, 900, none)
}

test "a retry is noticed on a half-written starred pass" {
  retry = "pass *** r=1.5Restarting\n" + "pass *** r=1e-9 s=100\n".repeat(3)
  expect standing(run_of(fan(), slow_log(1100) + retry)) == (:too_early, 2, 3, none)
}

test "starred rows are counted on" {
  starred = pass_lines(41, 50, n => duct_row(n, "***"))
  expect standing(run_of(duct(), duct_log(40) + starred)) == (:converging, 1, 50, 82)
}

type Step = Int where 1 <= it <= 1000
type PassCount = Int where 2 <= it <= 40

test "a run is judged the same however few of its passes' numbers fit" (
  first: u32,
  step: Step,
  fitting: PassCount,
) {
  var wide = "", narrow = ""
  for at, line in each(converging_log(), stalled_log(), diverging_log(), settled_log()).lines() {
    readings = line.trim_prefix("pass {at + 1}")
    number = "{Int(first) + at * step}"
    wide.add("pass {number}{readings}\n")
    narrow.add("pass {if at < fitting { number } else { "***" }}{readings}\n")
  }

  (expected, run) = (run_of(bracket(), wide), run_of(bracket(), narrow))
  expect run.history.passes.map(pass => (pass.number, pass.errors, pass.answer))
    == expected.history.passes.map(pass => (pass.number, pass.errors, pass.answer))
  expect standing(run) == standing(expected)
}
