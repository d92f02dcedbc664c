// The state of the screen, and what a designer can do to it.
import ./run { Run }

pub table Order | label: Str {
  as_listed     | "as listed"
  best_first    | "best first"
  worst_first   | "worst first"
}

pub data App {
  // In the watch list's order.
  runs: List<Run>,
  // A position in `runs`, and not a row, so that the selection stays with its run as rows move.
  selected: Size = 0,
  order: Order = :as_listed,
  plots_answer: Bool = false,
  is_zoomed: Bool = false,
} where selected < runs.size

pub fn App.next_order(edit self) { @order = Order.all[(Int(@order) + 1) % Order.all.size] }

// Returns the position in `runs` of each row of the table. Ties keep the watch list's order.
pub fn App.rows(self) -> List<Size> {
  List.filled_by(@runs.size, index => Size(index)).sorted_by(index => rank(@runs[index], @order))
}

fn rank(ranked: Run, order: Order) -> (Int, Int) {
  outlook = Int(ranked.verdict.outlook)
  wait = ranked.verdict.passes_left else Int.max_value()
  match order {
    :as_listed => (0, 0)
    :best_first => (outlook, wait)
    :worst_first => (-outlook, -wait)
  }
}
