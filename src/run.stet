// One calculation: what its log has said so far, and what we make of that.
import ./columns { Heading }
import ./criteria { Criteria }
import ./follower { News }
import ./history { History }
import ./log_line
import ./outlook { Verdict }
import ./settling

pub type Run {
  pub readonly name: Text,
  pub readonly log_name: Text,
  pub readonly criteria: Criteria,
  pub readonly history: History = History.new(),
  // The latest that the log has had, if it's a table. A solver needn't print it again for a retry.
  pub readonly heading: Heading? = none,
  pub readonly verdict: Verdict = Verdict.reading(),
  pub readonly last_write: Moment? = none,
  // Why the log couldn't be read last time.
  pub readonly problem: Text? = none,
  // The designer has seen that this attempt is hopeless.
  pub readonly is_acknowledged: Bool = false,
}
  // A verdict is always that of the current attempt's passes, and of nothing else.
  claim @verdict.outlook is :reading | :no_log
    or identical(@verdict, outlook.assess(@criteria, @history.passes))
  claim if @verdict.outlook is :settled { settling.meets_every_limit(@criteria, @history.passes) }
  claim @verdict.outlook is :reading | :no_log
    or (@verdict.outlook is :settled) == outlook.has_finished(@criteria, @history.passes)
  claim if @is_acknowledged { @verdict.outlook is :oscillating | :stalled | :diverging }
  claim if @verdict.outlook.is_hopeless { not @history.passes.is_empty() }

pub fn Run.new(name: Str, log_name: Str, take criteria: Criteria) -> Run {
  Run { name, log_name, criteria }
}

pub fn Run.take_in(edit self, news: News) {
  // What's still unread may be a retry, so a run isn't judged until its log has been read to the
  // end. Then it always is.
  claim if news.has_more {
    @verdict.outlook is :reading
  } else {
    @verdict.outlook is not (:reading | :no_log)
      and identical(@verdict, outlook.assess(@criteria, @history.passes))
  }

  // It's judged by the limits that it started with.
  claim identical(@criteria, old @criteria)

  spec earlier = if news.is_rewritten { none } else { old @heading }
  spec lines = log_line.parse_all(news.lines, old @criteria, earlier).0

  // Each line is taken in once and in order, and nothing is left of a log that was rewritten.
  claim identical(
    @history.passes,
    history.current_attempt(if news.is_rewritten { [] } else { old @history.passes }, lines),
  )

  // A heading lasts until the next, or until the log is rewritten.
  claim identical(@heading, log_line.latest_heading(earlier, lines))

  // An acknowledgment never carries over to a retry, however that shows itself.
  claim if @is_acknowledged {
    old @is_acknowledged and @history.attempt == old @history.attempt
  }

  claim if @is_acknowledged {
    not news.is_rewritten and history.is_one_attempt(old @history.passes, lines)
  }

  has_verdict = @verdict.outlook is not (:reading | :no_log)
  @last_write = news.last_write
  @problem = none
  (added, heading) =
    log_line.parse_all(news.lines, @criteria, if news.is_rewritten { none } else { @heading })
  if has_verdict and added.is_empty() and not news.is_rewritten and not news.has_more { return }

  attempt = @history.attempt
  if news.is_rewritten { @history.abandon_attempt() }
  @history.add_all(added)
  @heading = heading
  @verdict = if news.has_more {
    Verdict.reading()
  } else {
    outlook.assess(@criteria, @history.passes)
  }

  if @history.attempt != attempt or not @verdict.outlook.is_hopeless { @is_acknowledged = false }
}

pub fn Run.lose_log(edit self, problem: Str) {
  claim @verdict.outlook is :no_log

  // The passes and the heading are kept, since the log may come back as it was.
  claim identical(@history, old @history) and identical(@criteria, old @criteria)
  claim identical(@heading, old @heading)

  @verdict = Verdict.no_log()
  @problem = problem
  @is_acknowledged = false
}

pub fn Run.needs_attention(self) -> Bool { @verdict.outlook.is_hopeless and not @is_acknowledged }

// Acknowledges a hopeless run, or takes that back. Returns false if the run isn't hopeless.
pub fn Run.toggle_acknowledged(edit self) -> Bool {
  claim result == (@verdict.outlook is :oscillating | :stalled | :diverging)
  claim identical(self, Run { ..old self, is_acknowledged: result and not old @is_acknowledged })

  if not @verdict.outlook.is_hopeless { return false }
  @is_acknowledged = not @is_acknowledged
  true
}
