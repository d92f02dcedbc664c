// The passes of a run's current attempt. Those of an abandoned attempt aren't kept at all, so
// nothing can draw or judge them by mistake.
import ./log_line { Line, Pass }

pub type History {
  // Counts from 1. An attempt that had no passes isn't counted.
  pub readonly attempt: Int = 1,
  pub readonly passes: List<Pass> = [],
}
  // A solver that counts a pass again has gone back, so that never happens within an attempt.
  claim every i in 1..@passes.size { @passes[i - 1].number < @passes[i].number }

pub fn History.new() -> History { History {} }

pub fn History.abandon_attempt(edit self) {
  claim @passes.is_empty()
  claim @attempt == old @attempt + if (old @passes).is_empty() { 0 } else { 1 }

  if not @passes.is_empty() { @attempt += 1 }
  @passes.clear()
}

pub fn History.add(edit self, take line: Line) {
  claim match line {
    :other => identical(self, old self)
    :retry => @passes.is_empty()
    :pass(pass) => if (old @passes).last() is some(last) and pass.number <= last.number {
      identical(@passes, [pass])
    } else {
      identical(@passes, old @passes + [pass])
    }
  }

  // The attempt's number changes exactly when earlier passes are dropped.
  claim (@attempt == old @attempt)
    == (@passes.size == (old @passes).size + if line is :pass(_) { 1 } else { 0 })

  match take line {
    :other => {}
    :retry => @abandon_attempt()
    :pass(pass) => {
      if @passes.last() is some(last) and pass.number <= last.number { @abandon_attempt() }
      @passes.push(pass)
    }
  }
}

pub fn History.add_all(edit self, take lines: List<Line>) {
  claim identical(@passes, current_attempt(old @passes, old lines))
  claim @attempt >= old @attempt
  claim if @attempt == old @attempt and not (old @passes).is_empty() {
    is_one_attempt(old @passes, old lines)
  }

  for at, line in take lines {
    invariant identical(@passes, current_attempt(old @passes, (old lines)[..at]))
    invariant @attempt >= old @attempt
    invariant if @attempt == old @attempt and not (old @passes).is_empty() {
      not @passes.is_empty() and is_one_attempt(old @passes, (old lines)[..at])
    }

    @add(line)
  }
}

// The passes that count once these lines have followed the `earlier` ones.
pub spec fn current_attempt(earlier: [Pass], lines: [Line]) -> [Pass] {
  latest = lines.last() else return earlier
  before = current_attempt(earlier, lines[..lines.size - 1])
  kept = if begins_retry(before, latest) { [] } else { before }
  if latest is :pass(pass) { kept + [pass] } else { kept }
}

// None of these lines begins a retry.
pub spec fn is_one_attempt(earlier: [Pass], lines: [Line]) -> Bool {
  every at, line in lines {
    not begins_retry(current_attempt(earlier, lines[..at]), line)
  }
}

spec fn begins_retry(passes: [Pass], line: Line) -> Bool {
  match line {
    :retry => true
    :pass(pass) => passes.last() is some(last) and pass.number <= last.number
    :other => false
  }
}

// Whatever came before a retry, the passes that count are those of a log that began there.
pub proof fn retry_forgets_everything(earlier: [Pass], before: [Line], retry: Line, since: [Line]) {
  require begins_retry(current_attempt(earlier, before), retry)
  claim identical(
    current_attempt(earlier, before + [retry] + since),
    current_attempt([], [retry] + since),
  )
}
