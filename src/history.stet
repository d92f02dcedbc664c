// The passes of a run's current attempt. Those of an abandoned attempt aren't kept at all, so
// nothing can draw or judge them by mistake.
import ./log_line { Line, Pass }

pub type History {
  // Counts from 1. An attempt that had no passes isn't counted.
  pub readonly attempt: Int = 1,
  pub readonly passes: List<Pass> = [],
}
  // A solver that counts a pass again has gone back, so that never happens within an attempt.
  claim every i in 1..@passes.size { @passes[i - 1].number < @passes[i].number }

pub fn History.new() -> History { History {} }

pub fn History.abandon_attempt(edit self) {
  claim @passes.is_empty()
  claim @attempt == old @attempt + if (old @passes).is_empty() { 0 } else { 1 }

  if not @passes.is_empty() { @attempt += 1 }
  @passes.clear()
}

pub fn History.add(edit self, take line: Line) {
  claim match line {
    :other => identical(self, old self)
    :retry => @passes.is_empty()
    :pass(pass) => if (old @passes).last() is some(last) and pass.number <= last.number {
      identical(@passes, [pass])
    } else {
      identical(@passes, old @passes + [pass])
    }
  }

  // The attempt's number changes exactly when earlier passes are dropped.
  claim (@attempt == old @attempt)
    == (@passes.size == (old @passes).size + if line is :pass(_) { 1 } else { 0 })

  match take line {
    :other => {}
    :retry => @abandon_attempt()
    :pass(pass) => {
      if @passes.last() is some(last) and pass.number <= last.number { @abandon_attempt() }
      @passes.push(pass)
    }
  }
}
