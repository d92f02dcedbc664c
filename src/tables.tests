// Runs whose logs are tables. columns.tests has single headings and rows.
import ./criteria { Criteria }
import ./follower { News }
import ./outlook
import ./samples {
  bracket, duct, duct_heading, duct_log, duct_rows, news, pass_lines, run_of, saved_rows, standing,
}

test "a table is followed until it settles, and other output changes nothing" {
  var run = run_of(duct(), duct_log(40))
  for line in [
    "",
    "12345 hexahedral cells, zone 2, binary.",
    "* * * * *",
    "7",
    "pass 3 continuity=1",
  ] {
    run.take_in(news("{line}\n"))
    expect standing(run) == (:converging, 1, 40, 92)
    expect saved_rows(run) == "a,a.log,converging,40,92\n"
  }

  run.take_in(news(duct_log(140).trim_prefix(duct_log(40))))
  expect standing(run) == (:settled, 1, 140, none)
}

test "a settled table is judged again by a row that doesn't fit, lacks a value or has blown up" {
  (row, expected, saved) = each<(Str, outlook.Outlook, Bool)>(
    ("141 1.0E+03-2.0E+04 1.8231e+02", :incomplete, true),
    ("141 1e- 1e-9 182.31 0:00:12", :incomplete, true),
    ("141 NaN 1e-9 182.31 0:00:12", :diverging, false),
  )
  run = run_of(duct(), duct_log(140) + "{row}\n")
  expect standing(run) == (expected, 1, 141, none)
  expect saved_rows(run) == if saved { "a,a.log,incomplete,141,\n" } else { "" }
}

test "a settled table is converging after a row that leaves a value out" {
  run = run_of(duct(), duct_log(140) + "141 N/A 2.2e-14 182.31 0:00:12\n")
  expect standing(run) == (:converging, 1, 141, 1)
  expect saved_rows(run) == "a,a.log,converging,141,1\n"

  // Here the x-velocity climbs, which rules out an estimate.
  climbing = run_of(duct(), duct_log(140) + "141 N/A 1e-9 182.31 0:00:12\n")
  expect standing(climbing) == (:converging, 1, 141, none)
}

test "a new heading may put the columns in another order" {
  rows = pass_lines(1, 20, n => "{n} 1e-9 1e-9 0.5")
  var run = run_of(duct(), duct_log(40) + "iter  Drag (N)  x-velocity  continuity\n")
  expect standing(run) == (:converging, 1, 40, 92)
  run.take_in(news(rows))
  expect standing(run) == (:stalled, 2, 20, none) and run.history.passes[19].error(0) == 0.5
  run.take_in(news("21 1e-9 1e-9 1e-9 1e-9\n"))
  expect standing(run) == (:incomplete, 2, 21, none)
}

test "a heading outlasts a retry, and a log that was lost for a while" {
  var run = run_of(duct(), duct_log(40) + "*** Restarting ***\n")
  run.lose_log("access is denied")
  run.take_in(news(duct_rows(50, 52)))
  expect standing(run) == (:too_early, 2, 52, none)
}

test "a table that's written afresh needs its heading again" {
  var run = run_of(duct(), duct_log(40))
  run.take_in(News { ..news(duct_rows(1, 20)), is_rewritten: true })
  expect standing(run) == (:too_early, 2, none, none)
  run.take_in(news("{duct_heading}\n{duct_rows(21, 40)}"))
  expect standing(run) == (:converging, 2, 40, 92)
}

// README.md gives these as limits.
test "other output that has the form of a heading or a row is taken for one" {
  sentence =
    each("Now restarting since continuity rose on this iter", "iter continuity x-vRestarting")
  expect standing(run_of(duct(), duct_log(40) + "{sentence}\n")) == (:converging, 1, 40, 92)
  expect standing(run_of(duct(), "iter time/iter continuity\n*** WARNING ***\n"))
    == (:diverging, 1, 1, none)
}

test "a missing cell can be hidden by extra ones, and the cells after it are then misread" {
  run = run_of(duct(), duct_log(40) + "41 1.0E+03-2.0E+04 182.31 0:00:12 59\n")
  expect run.history.passes[40].errors == [:missing, :printed(182.31)]
}

// How a solver lays out its table. `order` picks one of the 24 orders of its four columns.
type Parted = by_blanks | by_commas | by_bars
type Order = Int where 0 <= it < 24
type Layout { parted: Parted, order: Order }

fn Layout.line(self, cells: [Str]) -> Text {
  var left = cells.map(cell => "{cell}"), placed = List<Text>(), choice = Int(@order)
  while not left.is_empty() {
    count = left.size
    placed.push(left.remove(choice % count))
    choice /= count
  }

  match @parted {
    :by_blanks => "  {placed.join("  ")}\n"
    :by_commas => placed.map(cell => "\"{cell}\"").join(", ") + "\n"
    :by_bars => "| {placed.join("| ")}|\n"
  }
}

type Force = falling | level | any_value(F64) | left_out | garbled | overflowed

type PassCount = Int where 2 <= it <= 40

type Output =
  | passes(count: PassCount, force: Force, is_starred: Bool)
  | heading(Layout)
  | announcement
  | counted_again
  | chatter

type Outputs = List<Output> where it.size <= 12

fn printed(force: Force, number: Int, is_log10: Bool) -> Text {
  match force {
    :falling => "{if is_log10 { -0.2 * F64(number) } else { 0.6.pow(F64(number)) }}"
    :level => "0.5"
    :any_value(value) => "{value}"
    :left_out => "N/A"
    :garbled => "1e-"
    :overflowed => "******"
  }
}

test "the same passes are judged the same, as a table of any layout or as name=value" (
  first: Layout,
  outputs: Outputs,
  is_log10: Bool,
) {
  criteria = Criteria { ..bracket(), is_log10 }
  var named = run_of(criteria, "")
  var tabled = run_of(Criteria { ..criteria, pass_column: "step" }, "")
  var layout = first, number = 0
  for output in [Output.heading(first)] + outputs {
    var lines = "", rows = ""
    match output {
      :passes(count, force, is_starred) => for _ in 0..count {
        number += 1
        counter = if is_starred { "***" } else { "{number}" }
        value = printed(force, number, is_log10)
        moment = if is_log10 { "-5" } else { "1e-5" }
        stress = "{200.0 + 9.0 * 0.7.pow(F64(number))}"
        named_force = if force is :left_out { "" } else { "force={value}" }
        lines.add("pass {counter} {named_force} moment={moment} stress={stress}\n")
        rows.add(layout.line([counter, value, moment, stress]))
      }
      :heading(next) => (layout, rows) = (next, next.line(["step", "force", "moment", "stress"]))
      :announcement => (lines, rows) = ("Restarting\n", "Restarting\n")
      :counted_again => number = 0
      :chatter => (lines, rows) = ("Restart file written\n", "Restart file written\n")
    }

    named.take_in(news(lines))
    tabled.take_in(news(rows))

    // They're compared as text, since a NaN isn't equal to itself.
    expect "{tabled.history.passes}" == "{named.history.passes}"
    expect standing(tabled) == standing(named)
  }
}
