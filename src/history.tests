fn pass(number: PassNumber) -> Line { :pass(Pass { number, errors: [], answer: :missing }) }

fn starred() -> Line {
  :pass(Pass { number: 1, is_starred: true, errors: [], answer: :missing })
}

// Returns the attempt's number, and those of its passes.
fn after(lines: [Line]) -> (Int, List<Int>) {
  var history = History.new()
  for line in lines { history.add(line) }
  (history.attempt, history.passes.map(kept => Int(kept.number)))
}

test "passes pile up, even if the solver only prints some of them" {
  expect after([pass(0), :other, pass(10), pass(20)]) == (1, [0, 10, 20])
}

test "an announced retry starts afresh, though its count goes on" {
  expect after([pass(1), pass(2), :retry]) == (2, [])
  expect after([pass(1), pass(2), :retry, pass(3)]) == (2, [3])
}

test "a count that goes back or repeats is a retry" {
  expect after([pass(1), pass(2), pass(3), pass(2)]) == (2, [2])
  expect after([pass(1), pass(1), pass(1), pass(2)]) == (3, [1, 2])
}

test "a retry that's announced twice and also counts again is one retry" {
  expect after([:retry, pass(1), pass(2), :retry, :retry, pass(1)]) == (2, [1])
}

test "a starred pass goes on by the last step, or by 1 if there hasn't been one" {
  expect after([pass(1), pass(980), pass(990), starred(), starred()])
    == (1, [1, 980, 990, 1000, 1010])
  expect after([pass(990), starred(), starred()]) == (1, [990, 991, 992])
  expect after([pass(10), pass(20), :retry, starred(), starred()]) == (2, [1, 2])
}

test "a printed number after a starred pass is a retry, whatever the number" {
  number = each(0, 1000, 1001, 5000)
  expect after([pass(999), starred(), :other, pass(number)]) == (2, [number])
}

test "a starred pass is still read when there's no room to count on" {
  largest = Int.max_value()
  expect after([pass(largest - 1), starred()]) == (1, [largest - 1, largest])
  expect after([pass(largest), starred(), starred()]) == (2, [1, 2])
  expect after([pass(0), pass(largest / 2 + 1), starred()]) == (2, [1])
}

test "what came before a retry makes no difference" (before: List<Line>, since: List<Line>) {
  var retried = History.new(), fresh = History.new()
  for line in before + [:retry] + since { retried.add(line) }
  for line in since { fresh.add(line) }

  // They're compared as text, since a NaN isn't equal to itself.
  expect "{retried.passes}" == "{fresh.passes}"
}
