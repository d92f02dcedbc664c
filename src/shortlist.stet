// The list of runs that are worth continuing.
import csv
import ./run { Run }

// A run that can't be judged yet gets the benefit of the doubt.
fn is_worth_continuing(candidate: Run) -> Bool {
  candidate.verdict.outlook is not :settled and not candidate.verdict.outlook.is_hopeless
}

// Returns their positions, in the watch list's order.
pub fn choose(runs: [Run]) -> List<Size> {
  claim every index in result { index < runs.size }
  claim every index in 0..runs.size {
    result.has(index)
      == (runs[index].verdict.outlook is not (:settled | :oscillating | :stalled | :diverging))
  }

  var chosen = List<Size>()
  for index, candidate in runs {
    if is_worth_continuing(candidate) { chosen.push(index) }
  }

  chosen
}

pub fn to_csv(runs: [Run]) -> Text {
  var writer = csv.Writer.for_programs(',', line_ending: :lf)
  writer.write_row(["run", "log", "outlook", "pass", "passes_to_go"])
  for index in choose(runs) {
    listed = runs[index]
    writer.write_row([
      listed.name,
      listed.log_name,
      listed.verdict.outlook.label,
      listed.history.passes.last().map(pass => "{pass.number}") else "",
      listed.verdict.passes_left.map(left => "{left}") else "",
    ])
  }

  writer.take_text()
}
