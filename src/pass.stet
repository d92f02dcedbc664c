// One pass of a solver, whatever form its log has.
import ./reading { Reading }

pub type PassNumber = Int where it >= 0

// What the solver printed after one pass.
pub data Pass {
  number: PassNumber,
  // The solver printed stars for a number that didn't fit, so `number` is our own count. It's 1
  // until a History has counted the pass.
  is_starred: Bool = false,
  // One for each of the criteria's measures, in their order.
  errors: List<Reading>,
  answer: Reading,
  // A reading that the criteria don't mention. It may be an error measure that was forgotten.
  unlisted: Text? = none,
  // The pass is a row that doesn't fit its heading, so it has no readings.
  misfit: Misfit? = none,
}

pub data Misfit { cells: Size, columns: Size }

// One of the criteria's measures, by its position, or the answer.
pub type Quantity = error(Size) | answer

pub fn Pass.reading(self, quantity: Quantity) -> Reading {
  match quantity {
    :error(measure) => @errors.get(measure) else :missing
    :answer => @answer
  }
}

// Returns none unless this pass itself printed the error.
pub fn Pass.error(self, measure: Size) -> F64? { @reading(:error(measure)).value() }
