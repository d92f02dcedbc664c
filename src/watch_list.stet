// The file in which a designer lists the runs to watch, and their limits.
import json { Json }
import ./columns
import ./criteria { Criteria, Limit, Measure, SteadyPasses }
import ./name_value
import ./run { Run }

pub type WatchList = List<Entry> where not it.is_empty(), "must have at least one run"

pub type Name = Text
  where columns.is_name(it), "can't be empty, or have a space at either end or any of = , ; : |"

pub data Entry {
  name: Text? = none,
  log: Path,
  limits: Map<Name, Limit>,
  answer: Name,
  within: Limit? = none,
  within_percent: Limit? = none,
  steady_passes: SteadyPasses = 10,
  ignore: List<Name> = [],
  pass_column: Name? = none,
  log10: Bool = false,
}
  where not limits.is_empty(), "needs a limit for at least one error measure",
    (within is none) != (within_percent is none), "needs either within or within_percent",
    has_one_role_each(limits, answer, ignore),
    "has a name in more than one of limits, answer and ignore",
    not (pass_column is some(column) and names_of(limits, answer, ignore).has(column)),
    "has a pass_column that's also in limits, answer or ignore",
    pass_column is not none
      or names_of(limits, answer, ignore).all(listed => name_value.is_name(listed)),
    "has no pass_column, so a name can't be empty, or have a space or any of = , ; : | ( ) [ ]"

pub Entry is Json

fn has_one_role_each(limits: Map<Name, Limit>, answer: Str, ignore: [Name]) -> Bool {
  not limits.has(answer) and ignore.all(name => name != answer and not limits.has(name))
}

fn names_of(limits: Map<Name, Limit>, answer: Name, ignore: List<Name>) -> List<Name> {
  limits.keys() + [answer] + ignore
}

pub fn Entry.new_run(self) -> Run {
  criteria = Criteria {
    measures: @limits.map((name, limit) => Measure { name, limit }),
    answer: @answer,
    tolerance: if @within is some(amount) {
      :absolute(amount)
    } else {
      :percent(@within_percent else panic("an entry has one tolerance or the other"))
    },
    steady_passes: @steady_passes,
    ignored: @ignore.map(name => "{name}"),
    pass_column: @pass_column.map(name => "{name}"),
    is_log10: @log10,
  }

  log_name = @log.display()
  Run.new(@name else log_name, log_name, criteria)
}
