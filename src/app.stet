// The state of the screen, and what a designer can do to it.
import ./run { Run }

pub table Order | label: Str {
  as_listed     | "as listed"
  best_first    | "best first"
  worst_first   | "worst first"
}

// The outcome of the designer's last action.
pub data Notice { text: Text, is_failure: Bool = false }

pub data App {
  // In the watch list's order.
  runs: List<Run>,
  // A position in `runs`, and not a row, so that the selection stays with its run as rows move.
  selected: Size = 0,
  order: Order = :as_listed,
  plots_answer: Bool = false,
  is_zoomed: Bool = false,
  notice: Notice? = none,
} where selected < runs.size

// Returns whether some log has more in it than has been read.
pub fn App.is_behind(self) -> Bool { @runs.any(each_run => each_run.verdict.outlook is :reading) }

pub fn App.next_order(edit self) { @order = Order.all[(Int(@order) + 1) % Order.all.size] }

pub fn App.toggle_acknowledged(edit self) {
  @notice = none
  if not @runs[@selected].toggle_acknowledged() {
    @refuse("Only a stalled, oscillating or diverging run can be acknowledged.")
  }
}

pub fn App.refuse(edit self, reason: Str) { @notice = Notice { text: reason, is_failure: true } }

// Returns the position in `runs` of each row of the table. Ties keep the watch list's order.
pub fn App.rows(self) -> List<Size> {
  List.filled_by(@runs.size, index => Size(index)).sorted_by(index => rank(@runs[index], @order))
}

// Acknowledged runs have been dealt with, so they come last either way.
fn rank(ranked: Run, order: Order) -> (Bool, Int, Int) {
  outlook = Int(ranked.verdict.outlook)
  wait = ranked.verdict.passes_left else Int.max_value()
  match order {
    :as_listed => (false, 0, 0)
    :best_first => (ranked.is_acknowledged, outlook, wait)
    :worst_first => (ranked.is_acknowledged, -outlook, -wait)
  }
}
