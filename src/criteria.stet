// What a designer asks of one run before it counts as settled.

pub type Limit = F64 where it > 0.0 and it.is_finite(), "must be above 0"

// One value can't show that an answer has stopped moving.
pub type SteadyPasses = Int where it >= 2, "must be at least 2"

// An error measure, such as a force imbalance, and the largest size at which it's acceptable.
pub data Measure { name: Text, limit: Limit }

// How far an answer may move, in its own units or as a share of its value.
pub type Tolerance = absolute(Limit) | percent(Limit)

pub data Criteria {
  measures: List<Measure>,
  // The name of the watched answer, such as a peak stress.
  answer: Text,
  tolerance: Tolerance,
  // For how many passes in a row the answer has to stay within its tolerance.
  steady_passes: SteadyPasses,
  // Readings that aren't errors, such as the processor time.
  ignored: List<Text> = [],
  // If the log is a table, this column has each pass's number.
  pass_column: Text? = none,
  // The log gives each error as a power of ten.
  is_log10: Bool = false,
}

pub fn Criteria.is_error(self, name: Str) -> Bool { @measures.any(measure => measure.name == name) }

// Returns whether this is the name of an error or of the answer.
pub fn Criteria.is_watched(self, name: Str) -> Bool { name == @answer or @is_error(name) }

// Returns whether the log gives this reading as a power of ten.
pub fn Criteria.is_power(self, name: Str) -> Bool { @is_log10 and @is_error(name) }

// Returns every name that the watch list has for this run.
pub fn Criteria.names(self) -> List<Text> {
  var names = @measures.map(measure => measure.name) + [@answer] + @ignored
  if @pass_column is some(name) { names.push(name) }
  names
}
