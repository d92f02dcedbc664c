// What can be said of one error measure, or of the watched answer. error_gauge.stet and
// answer_gauge.stet have the rules for each.

pub type Progress =
  | met
  // Within its limit for now, but rising.
  | slipping
  // It holds the passes that are still needed, if they can be counted.
  | falling(Int?)
  | flat
  | rising
  | blown_up
  | too_few
  | missing

// A trend counts from the last value that was printed, and an estimate from the latest pass.
pub fn Progress.after(self, passes: Int) -> Progress {
  :falling(some(needed)) = self else return self
  :falling(max(needed - passes, 1))
}

// `period` is that of a repeating swing, in passes.
pub data Gauge { progress: Progress, period: F64? = none }
