// Errors that are printed as powers of ten, in either form of log.
import ./criteria { Criteria, Measure }
import ./log_line { parse }
import ./outlook
import ./pass { Pass }
import ./samples { fan, news, pass_lines, run_of, standing }

test "logarithms are taken of the errors, and not of the answer" {
  criteria = Criteria { ..samples.bracket(), is_log10: true }
  expect parse("pass 1 force=-6 moment=2 stress=-6", criteria)
    == :pass(Pass { number: 1, errors: [:printed(1e-6), :printed(100.0)], answer: :printed(-6.0) })
}

// The logarithm of an error that meets its limit on pass 86.
fn logarithm(pass: Int) -> Text { (-0.07 * F64(pass)).to_fixed(2) }

test "a run whose errors are logarithms converges as they fall, and settles at its limit" {
  line_count = each(50, 85)
  log = pass_lines(1, line_count, n => "pass {n} r={logarithm(n)} s=0.25")
  var run = run_of(Criteria { ..fan(), is_log10: true }, log)
  expect standing(run) == (:converging, 1, line_count, 86 - line_count)
  run.take_in(news("pass 86 r=-6.00 s=0.25\n"))
  expect standing(run) == (:settled, 1, 86, none)
}

fn wing() -> Criteria {
  Criteria {
    measures: [Measure { name: "rms[Rho]", limit: 1e-6 }],
    answer: "CD",
    tolerance: :absolute(0.01),
    steady_passes: 10,
    ignored: ["Time_Iter"],
    pass_column: "Inner_Iter",
    is_log10: true,
  }
}

test "a table of logarithms between bars converges as they fall, and settles at its limit" {
  row_count = each(50, 85)
  rows = pass_lines(1, row_count, n => "| 0| {n}| {logarithm(n)}| 0.25|")
  var run = run_of(wing(), "| Time_Iter| Inner_Iter| rms[Rho]| CD|\n+-----+\n{rows}")
  expect standing(run) == (:converging, 1, row_count, 86 - row_count)
  run.take_in(news("| 0| 86| -6.00| 0.25|\n"))
  expect standing(run) == (:settled, 1, 86, none)
}

test "a logarithm between commas may be -Inf, left out, garbled or too large" {
  (last, expected, left) = each<(Str, outlook.Outlook, Int?)>(
    ("-Inf", :settled, none),
    ("", :converging, 1),
    ("-", :incomplete, none),
    ("400", :diverging, none),
  )
  heading = each("", "\u{feff}") + `"Time_Iter", "Inner_Iter", "rms[Rho]", "CD"`
  rows = pass_lines(1, 85, n => "0, {n}, {logarithm(n)}, 0.25")
  expect standing(run_of(wing(), "{heading}\n{rows}0, 86, {last}, 0.25\n"))
    == (expected, 1, 86, left)
}
