// The state of the screen, and what a designer can do to it.
import ./run { Run }

pub data App {
  // In the watch list's order. A run's position here identifies it.
  runs: List<Run>,
  selected: Size = 0,
  plots_answer: Bool = false,
  is_zoomed: Bool = false,
} where selected < runs.size
