// The state of the screen, and what a designer can do to it.
import ./run { Run }

pub data App {
  // In the watch list's order. A run's position here identifies it.
  runs: List<Run>,
  selected: Size = 0,
} where selected < runs.size
