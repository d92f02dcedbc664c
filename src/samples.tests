// Made-up runs for the tests of several modules.
import math
import ./criteria { Criteria, Measure }
import ./follower { News }
import ./log_line { Pass }
import ./run { Run }
import ./series { Point }

// A stress calculation with two error measures.
pub fn bracket() -> Criteria {
  Criteria {
    measures: [Measure { name: "force", limit: 1e-6 }, Measure { name: "moment", limit: 1e-4 }],
    answer: "stress",
    tolerance: :absolute(0.5),
    steady_passes: 3,
    ignored: ["cpu"],
  }
}

// Returns passes of `bracket` that are numbered from 1, given each one's force, moment and stress.
pub fn passes(count: Size, readings: fn(F64) -> (F64, F64, F64)) -> List<Pass> {
  List.filled_by(count, index => {
    (force, moment, stress) = readings(F64(index + 1))
    Pass { number: index + 1, errors: [force, moment], answer: stress }
  })
}

// Returns a point for each pass from 1 to `count`.
pub fn points(count: Size, value: fn(Int) -> F64) -> List<Point> {
  List.filled_by(count, index => Point { pass: F64(index + 1), value: value(index + 1) })
}

pub fn wave(pass: F64, period: F64) -> F64 { (pass / period * math.tau).sin() }

// Returns the lines that a solver would print for `passes`.
pub fn log(count: Size, readings: fn(F64) -> (F64, F64, F64)) -> Text {
  var text = ""
  for number in 1..=count {
    (force, moment, stress) = readings(F64(number))
    text.add("pass {number} force={force} moment={moment} stress={stress}\n")
  }

  text
}

// It needs 22 more passes.
pub fn converging_log() -> Text { log(40, n => (0.8.pow(n), 1e-5, 200.0)) }

pub fn stalled_log() -> Text { log(40, _ => (0.01, 1e-5, 200.0)) }

pub fn diverging_log() -> Text { log(40, n => (1.5.pow(n), 1e-5, 200.0)) }

pub fn settled_log() -> Text { log(70, n => (0.8.pow(n), 1e-5, 200.0)) }

pub fn news(lines: Str) -> News { News { lines: copy lines.bytes, last_write: Moment.epoch() } }

pub fn run_with_log(name: Str, lines: Str) -> Run {
  var made = Run.new(name, "{name}.log", bracket())
  made.take_in(news(lines))
  made
}

// A flow calculation whose log is a table.
pub fn duct() -> Criteria {
  Criteria {
    measures: ["continuity", "x-velocity"].map(name => Measure { name, limit: 1e-6 }),
    answer: "Drag (N)",
    tolerance: :absolute(0.01),
    steady_passes: 10,
    ignored: ["time/iter"],
    pass_column: "iter",
  }
}

pub const duct_heading = "  iter  continuity  x-velocity    Drag (N)   time/iter"
