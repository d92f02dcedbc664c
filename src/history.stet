// The passes of a run's current attempt. Those of an abandoned attempt aren't kept at all, so
// nothing can draw or judge them by mistake.
import ./log_line { Line }
import ./pass { Pass, PassNumber }

pub type History {
  // Counts from 1. An attempt that had no passes isn't counted.
  pub readonly attempt: Int = 1,
  pub readonly passes: List<Pass> = [],
}
  // A solver that counts a pass again has gone back, so that never happens within an attempt.
  claim every i in 1..@passes.size { @passes[i - 1].number < @passes[i].number }
  // A number that no longer fits never fits again, unless the solver has gone back.
  claim every i in 1..@passes.size {
    if @passes[i - 1].is_starred { @passes[i].is_starred }
  }

pub fn History.new() -> History { History {} }

pub fn History.abandon_attempt(edit self) {
  claim @passes.is_empty()
  claim @attempt == old @attempt + if (old @passes).is_empty() { 0 } else { 1 }

  if not @passes.is_empty() { @attempt += 1 }
  @passes.clear()
}

pub fn History.add(edit self, take line: Line) {
  claim match line {
    :heading(_) | :other => identical(self, old self)
    :retry => @passes.is_empty()
    :pass(pass) => if begins_retry(old @passes, line) {
      identical(@passes, [counted([], pass)])
    } else {
      identical(@passes, old @passes + [counted(old @passes, pass)])
    }
  }

  // The attempt's number changes exactly when earlier passes are dropped.
  claim (@attempt == old @attempt)
    == (@passes.size == (old @passes).size + if line is :pass(_) { 1 } else { 0 })

  match take line {
    :heading(_) | :other => {}
    :retry => @abandon_attempt()
    :pass(pass) => if pass.is_starred {
      // Only a garbled number can leave no room to count on, and then the count starts again.
      number = next_number(@passes)
      if number is none { @abandon_attempt() }
      @passes.push(Pass { ..pass, number: number else 1 })
    } else {
      if @passes.last() is some(last) and (last.is_starred or pass.number <= last.number) {
        @abandon_attempt()
      }

      @passes.push(pass)
    }
  }
}

// Counts on from these passes, in the solver's own steps. Returns none if that's too large to hold.
fn next_number(passes: [Pass]) -> PassNumber? {
  last = passes.last() else return 1
  step = if passes.get(passes.size - 2) is some(before) { last.number - before.number } else { 1 }
  PassNumber.of(try last.number.checked_add(step))
}

pub fn History.add_all(edit self, take lines: List<Line>) {
  claim identical(@passes, current_attempt(old @passes, old lines))
  claim @attempt >= old @attempt
  claim if @attempt == old @attempt and not (old @passes).is_empty() {
    is_one_attempt(old @passes, old lines)
  }

  for at, line in take lines {
    invariant identical(@passes, current_attempt(old @passes, (old lines)[..at]))
    invariant @attempt >= old @attempt
    invariant if @attempt == old @attempt and not (old @passes).is_empty() {
      not @passes.is_empty() and is_one_attempt(old @passes, (old lines)[..at])
    }

    @add(line)
  }
}

// The passes that count once these lines have followed the `earlier` ones.
pub spec fn current_attempt(earlier: [Pass], lines: [Line]) -> [Pass] {
  latest = lines.last() else return earlier
  before = current_attempt(earlier, lines[..lines.size - 1])
  kept = if begins_retry(before, latest) { [] } else { before }
  if latest is :pass(pass) { kept + [counted(kept, pass)] } else { kept }
}

// None of these lines begins a retry.
pub spec fn is_one_attempt(earlier: [Pass], lines: [Line]) -> Bool {
  every at, line in lines {
    not begins_retry(current_attempt(earlier, lines[..at]), line)
  }
}

spec fn begins_retry(passes: [Pass], line: Line) -> Bool {
  match line {
    :retry => true
    :pass(pass) if pass.is_starred => not 0 <= starred_number(passes) <= Int.max_value()
    :pass(pass) => passes.last() is some(last) and (last.is_starred or pass.number <= last.number)
    :heading(_) | :other => false
  }
}

// The pass as it's kept, when it follows these in its attempt.
spec fn counted(passes: [Pass], pass: Pass) -> Pass {
  if pass.is_starred { Pass { ..pass, number: starred_number(passes) } } else { pass }
}

spec fn starred_number(passes: [Pass]) -> Int {
  match passes.last_items(2) {
    [before, last] => last.number + (last.number - before.number)
    [only] => only.number + 1
    else => 1
  }
}

// Whatever came before a retry, the passes that count are those of a log that began there.
pub proof fn retry_forgets_everything(earlier: [Pass], before: [Line], retry: Line, since: [Line]) {
  require begins_retry(current_attempt(earlier, before), retry)
  claim identical(
    current_attempt(earlier, before + [retry] + since),
    current_attempt([], [retry] + since),
  )
}
