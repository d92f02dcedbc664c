// Made-up runs for the tests of several modules.
import ./criteria { Criteria, Measure }

// A stress calculation with two error measures.
pub fn bracket() -> Criteria {
  Criteria {
    measures: [Measure { name: "force", limit: 1e-6 }, Measure { name: "moment", limit: 1e-4 }],
    answer: "stress",
    tolerance: :absolute(0.5),
    steady_passes: 3,
    ignored: ["cpu"],
  }
}
