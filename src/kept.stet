// Looks back past the passes that left a reading out. Nothing is copied into those passes, so a
// kept value can't be taken for a new one.
import ./log_line { Pass, PassNumber, Quantity }
import ./reading { Reading }

// A value is kept while at most this many passes in a row leave it out.
const most_passes = 50

// `pass` is the one that printed the value. `age` is how far the passes' numbers have gone up
// since.
pub data Current { value: F64, pass: PassNumber, age: Int }

// The readings of the passes that didn't leave this one out.
pub spec fn readings(passes: [Pass], quantity: Quantity) -> [Reading] {
  passes.map(pass => pass.reading(quantity)).filter(found => found is not :left_out)
}

// Returns the value to go by, which the latest pass either printed or kept.
pub fn current(passes: [Pass], quantity: Quantity) -> Current? {
  for at in reverse max(passes.size - 1 - most_passes, 0)..passes.size {
    pass = passes[at].number
    match passes[at].reading(quantity) {
      :printed(value) => return Current { value, pass, age: passes[passes.size - 1].number - pass }
      :missing => return none
      :left_out => {}
    }
  }

  none
}

// Returns the last `count` readings that weren't left out, or all of them if there are fewer.
pub fn last_readings(passes: [Pass], quantity: Quantity, count: Int) -> List<Reading> {
  var found = List<Reading>()
  for pass in reverse passes {
    if found.size >= count { break }
    if pass.reading(quantity) is not :left_out { found.push(pass.reading(quantity)) }
  }

  found.reverse()
  found
}
