// The list of runs that are worth continuing.
import csv
import ./run { Run }

// A run that can't be judged yet gets the benefit of the doubt.
fn is_worth_continuing(candidate: Run) -> Bool {
  candidate.verdict.outlook is not :settled and not candidate.verdict.outlook.is_hopeless
}

// Returns their positions, in the watch list's order.
pub fn choose(runs: [Run]) -> List<Size> {
  claim every index in result { index < runs.size }
  claim every at in 1..result.size { result[at - 1] < result[at] }
  claim every index in 0..runs.size {
    result.has(index)
      == (runs[index].verdict.outlook is not (:settled | :oscillating | :stalled | :diverging))
  }

  var chosen = List<Size>()
  for index, candidate in runs {
    if is_worth_continuing(candidate) { chosen.push(index) }
  }

  chosen
}

pub fn to_csv(runs: [Run]) -> Text {
  // The text has a line for each row, which reads back as that row.
  claim csv.is_written_table(result, rows_of(runs), ',', false)

  rows = rows_of(runs)
  var writer = csv.Writer.for_programs(',', line_ending: :lf)
  for at, row in rows {
    // What has been written reads back as the rows so far, and the lemma adds one more.
    invariant csv.is_written_table(writer.pending_text(), rows[..at], ',', false)

    spec before = writer.pending_text()
    writer.write_row(row)
    proof csv.written_table_grows(writer.pending_text(), before, rows, at, writer)
  }

  writer.take_text()
}

fn rows_of(runs: [Run]) -> List<List<Text>> {
  // Below the heading, each run that was chosen has a row, which names it and its log.
  claim result.size == 1 + choose(runs).size and every row in result { row.size == 5 }
  claim every at, index in choose(runs) {
    result[at + 1][0] == runs[index].name and result[at + 1][1] == runs[index].log_name
  }

  // A run that has no estimate isn't given one here.
  claim every at, index in choose(runs) {
    if runs[index].verdict.passes_left is none { result[at + 1][4] == "" }
  }

  heading: List<Text> = ["run", "log", "outlook", "pass", "passes_to_go"]
  [heading] + choose(runs).map(index => row_of(runs[index]))
}

fn row_of(listed: Run) -> List<Text> {
  [
    listed.name,
    listed.log_name,
    listed.verdict.outlook.label,
    listed.history.passes.last().map(pass => "{pass.number}") else "",
    listed.verdict.passes_left.map(left => "{left}") else "",
  ]
}
