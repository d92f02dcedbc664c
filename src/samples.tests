// Made-up runs for the tests of several modules.
import math
import ./criteria { Criteria, Measure }
import ./log_line { Pass }
import ./series { Point }

// A stress calculation with two error measures.
pub fn bracket() -> Criteria {
  Criteria {
    measures: [Measure { name: "force", limit: 1e-6 }, Measure { name: "moment", limit: 1e-4 }],
    answer: "stress",
    tolerance: :absolute(0.5),
    steady_passes: 3,
    ignored: ["cpu"],
  }
}

// Returns passes of `bracket` that are numbered from 1, given each one's force, moment and stress.
pub fn passes(count: Size, readings: fn(F64) -> (F64, F64, F64)) -> List<Pass> {
  List.filled_by(count, index => {
    (force, moment, stress) = readings(F64(index + 1))
    Pass { number: index + 1, errors: [force, moment], answer: stress }
  })
}

// Returns a point for each pass from 1 to `count`.
pub fn points(count: Size, value: fn(Int) -> F64) -> List<Point> {
  List.filled_by(count, index => Point { pass: F64(index + 1), value: value(index + 1) })
}

pub fn wave(pass: F64, period: F64) -> F64 { (pass / period * math.tau).sin() }
