// Looks back past the passes that left a reading out. Nothing is copied into those passes, so a
// kept value can't be taken for a new one.
import ./pass { Pass, PassNumber, Quantity }
import ./reading { Reading }

// A value is kept while at most this many passes in a row leave it out.
const most_passes = 50

// `pass` is the one that printed the value. `age` is how far the passes' numbers have gone up
// since.
pub data Current { value: F64, pass: PassNumber, age: Int }

// The readings of the passes that didn't leave this one out.
pub spec fn readings(passes: [Pass], quantity: Quantity) -> [Reading] {
  passes.map(pass => pass.reading(quantity)).filter(found => found is not :left_out)
}

// Every pass after the one at this position left the reading out, and there are at most 50 of them.
spec fn is_left_out_since(passes: [Pass], quantity: Quantity, at: Int) -> Bool {
  0 <= at
    and passes.size - 1 - at <= 50
    and every later in at + 1..passes.size { passes[later].reading(quantity) is :left_out }
}

// Returns the value to go by, which the latest pass either printed or kept.
pub fn current(passes: [Pass], quantity: Quantity) -> Current? {
  // A value that was printed, and only left out since, is the one to go by.
  claim every at, pass in passes {
    if pass.reading(quantity) is :printed(value) and is_left_out_since(passes, quantity, at) {
      result is some(found)
        and identical(found.value, value)
        and found.pass == pass.number
        and found.age == passes[passes.size - 1].number - pass.number
    }
  }

  // Otherwise there's none.
  claim result is none or any at in 0..passes.size {
    passes[at].reading(quantity) is :printed(_) and is_left_out_since(passes, quantity, at)
  }

  for at in reverse max(passes.size - 1 - most_passes, 0)..passes.size {
    pass = passes[at].number
    match passes[at].reading(quantity) {
      :printed(value) => return Current { value, pass, age: passes[passes.size - 1].number - pass }
      :missing => return none
      :left_out => {}
    }
  }

  none
}

// Returns the last `count` readings that weren't left out, or all of them if there are fewer.
pub fn last_readings(passes: [Pass], quantity: Quantity, count: Int) -> List<Reading> {
  require count >= 0
  claim identical(result, readings(passes, quantity).last_items(count))

  var found = List<Reading>()
  for at, pass in reverse passes {
    invariant identical(
      readings(passes, quantity),
      readings(passes[..at], quantity) + found.reversed(),
    )

    if found.size >= count { break }
    if pass.reading(quantity) is not :left_out { found.push(pass.reading(quantity)) }
  }

  found.reverse()
  found
}
