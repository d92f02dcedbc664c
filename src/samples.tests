// Made-up runs for the tests of several modules, and ways to look at them.
import math
import ./criteria { Criteria, Measure }
import ./follower { News }
import ./gauge { Gauge }
import ./numbers
import ./outlook { Outlook }
import ./pass { Pass }
import ./run { Run }
import ./series { Point }
import ./shortlist

// A stress calculation with two error measures.
pub fn bracket() -> Criteria {
  Criteria {
    measures: [Measure { name: "force", limit: 1e-6 }, Measure { name: "moment", limit: 1e-4 }],
    answer: "stress",
    tolerance: :absolute(0.5),
    steady_passes: 3,
    ignored: ["cpu"],
  }
}

// Returns passes of `bracket` that are numbered from 1, given each one's force, moment and stress.
pub fn passes(count: Size, readings: fn(F64) -> (F64, F64, F64)) -> List<Pass> {
  List.filled_by(count, index => {
    (force, moment, stress) = readings(F64(index + 1))
    Pass {
      number: index + 1,
      errors: [:printed(force), :printed(moment)],
      answer: :printed(stress),
    }
  })
}

// Returns a point for each pass from 1 to `count`.
pub fn points(count: Size, value: fn(Int) -> F64) -> List<Point> {
  List.filled_by(count, index => Point { pass: F64(index + 1), value: value(index + 1) })
}

pub fn wave(pass: F64, period: F64) -> F64 { (pass / period * math.tau).sin() }

pub type Course = falls | stays | rises | swings | swings_and_falls

pub table size_at(course: Course, n: F64) -> F64 {
  :falls            | _ => 900.0 * 0.99.pow(n)
  :stays            | _ => 900.0
  :rises            | _ => 1.01.pow(n)
  :swings           | _ => 900.0 * (2.0 + wave(n, 60.0))
  :swings_and_falls | _ => 900.0 * (2.0 + wave(n, 60.0)) * 0.998.pow(n)
}

// Returns a line for each pass from `first` to `last`.
pub fn pass_lines(first: Int, last: Int, line: fn(Int) -> Text) -> Text {
  List.filled_by(last - first + 1, at => line(first + at) + "\n").join("")
}

// Returns a value as a log prints it.
pub fn in_digits(value: F64, digits: Int = 7) -> Text { numbers.scientific(value, digits - 1) }

// Returns an error that falls at this rate, as it's printed on that pass.
pub fn power(rate: F64, pass: Int, digits: Int = 7) -> Text {
  in_digits(rate.pow(F64(pass)), digits)
}

// Returns the lines that a solver would print for `passes`.
pub fn log(count: Size, readings: fn(F64) -> (F64, F64, F64)) -> Text {
  pass_lines(1, count, n => {
    (force, moment, stress) = readings(F64(n))
    "pass {n} force={force} moment={moment} stress={stress}"
  })
}

// It needs 22 more passes.
pub fn converging_log() -> Text { log(40, n => (0.8.pow(n), 1e-5, 200.0)) }

pub fn stalled_log() -> Text { log(40, _ => (0.01, 1e-5, 200.0)) }

pub fn diverging_log() -> Text { log(40, n => (1.5.pow(n), 1e-5, 200.0)) }

pub fn settled_log() -> Text { log(70, n => (0.8.pow(n), 1e-5, 200.0)) }

pub fn news(lines: Str) -> News { News { lines: copy lines.bytes, last_write: Moment.epoch() } }

// Returns a run that has read these lines.
pub fn run_of(take criteria: Criteria, lines: Str, name: Str = "a") -> Run {
  var made = Run.new(name, "{name}.log", criteria)
  made.take_in(news(lines))
  made
}

// A flow calculation whose log is a table.
pub fn duct() -> Criteria {
  Criteria {
    measures: ["continuity", "x-velocity"].map(name => Measure { name, limit: 1e-6 }),
    answer: "Drag (N)",
    tolerance: :absolute(0.01),
    steady_passes: 10,
    ignored: ["time/iter"],
    pass_column: "iter",
  }
}

pub const duct_heading = "  iter  continuity  x-velocity    Drag (N)   time/iter"

// Returns the row that `duct` prints for this pass, with `counter` in the pass column.
pub fn duct_row(number: Int, counter: Str) -> Text {
  errors = [0.9, 0.8].map(rate => power(rate, number, digits: 5)).join("  ")
  "{counter.pad_start(6)}  {errors}  1.8231e+02  0:00:12  59"
}

pub fn duct_rows(first: Int, last: Int) -> Text { pass_lines(first, last, n => duct_row(n, "{n}")) }

// The heading comes before every ten passes. The run settles on pass 132.
pub fn duct_log(last: Int) -> Text {
  var text = ""
  for first in 1..=last by 10 {
    text.add("{duct_heading}\n{duct_rows(first, min(first + 9, last))}")
  }

  text
}

// A calculation with the errors r and k, and the answer s.
pub fn pump() -> Criteria {
  Criteria {
    measures: ["r", "k"].map(name => Measure { name, limit: 1e-6 }),
    answer: "s",
    tolerance: :absolute(0.01),
    steady_passes: 10,
  }
}

// As `pump`, but r is its only error.
pub fn fan() -> Criteria {
  Criteria { ..pump(), measures: [Measure { name: "r", limit: 1e-6 }] }
}

pub fn pump_table() -> Criteria { Criteria { ..pump(), pass_column: "iter" } }

// Returns a line of `pump`, without the readings that `left_out` names. One that isn't given meets
// its limit.
pub fn pump_line(
  pass: Int,
  r: Str = "1e-9",
  k: Str = "1e-9",
  s: Str = "100",
  left_out: Str = "",
) -> Text {
  readings: List<Text> = ["r={r}", "k={k}", "s={s}"]
  "pass {pass} {readings.filter(text => not left_out.has(text[0])).join(" ")}"
}

// Both errors fall, and have met their limits by pass 132. Only the passes that are due print the
// readings that are named.
pub fn sparse_log(names: Str, first: Int, last: Int, is_due: fn(Int) -> Bool) -> Text {
  pass_lines(first, last, n => {
    (r, k) = (power(0.8, n, digits: 4), power(0.9, n, digits: 4))
    pump_line(n, r, k, left_out: if is_due(n) { "" } else { names })
  })
}

pub fn every_fifth(names: Str, first: Int, last: Int) -> Text {
  sparse_log(names, first, last, n => n % 5 == 0)
}

// Returns rows for the heading "iter r k s". `start` comes before each one's number.
pub fn pump_rows(first: Int, last: Int, start: Str = "") -> Text {
  pass_lines(
    first,
    last,
    n => "{start}{n} {power(0.8, n, digits: 4)} {power(0.9, n, digits: 4)} 100",
  )
}

// A table in which only every fifth row has k, and the others have `blank` in its place.
pub fn every_fifth_row(last: Int, blank: Str) -> Text {
  "iter, r, k, s\n" + pass_lines(1, last, n => {
    k: Text = if n % 5 == 0 { power(0.9, n, digits: 4) } else { blank }
    "{n}, {power(0.8, n, digits: 4)}, {k}, 100"
  })
}

// Returns the outlook, the try, the pass and the passes to go, as the table has them.
pub fn standing(run: Run) -> (Outlook, Int, Int?, Int?) {
  number = run.history.passes.last().map(pass => Int(pass.number))
  (run.verdict.outlook, run.history.attempt, number, run.verdict.passes_left)
}

pub fn saved_rows(run: Run) -> Text { shortlist.to_csv([run]).cut('\n').1 else "" }

pub fn is_saved(run: Run) -> Bool { not saved_rows(run).is_empty() }

// Calls `check` as each pass from `first` to `last` arrives.
pub fn follow(first: Int, last: Int, line: fn(Int) -> Text, check: fn(Int, Run)) {
  var run = run_of(pump(), pass_lines(1, first - 1, line))
  for pass in first..=last {
    run.take_in(news(line(pass) + "\n"))
    check(pass, run)
  }
}

pub fn has_period(gauge: Gauge, period: F64) -> Bool {
  gauge.period is some(found) and found.is_near(period, 0.05 * period)
}
