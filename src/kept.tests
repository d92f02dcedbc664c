import ./answer_gauge
import ./error_gauge
import ./follower { News }
import ./outlook
import ./run { Run }
import ./samples {
  Course, bracket, every_fifth, has_period, news, pass_lines, power, pump, pump_line, pump_rows,
  pump_table, run_of, saved_rows, size_at, sparse_log, standing,
}

// The passes are numbered 10, 20, 30 and so on.
fn with_answers(answers: [Reading]) -> List<Pass> {
  List.filled_by(answers.size, at => Pass {
    number: 10 * (at + 1),
    errors: [],
    answer: answers[at],
  })
}

fn gap(count: Size) -> List<Reading> { List.filled(count, Reading.left_out) }

test "the last value is kept for 50 passes of the log, whatever their numbers" {
  printed: List<Reading> = [:printed(1.0), :printed(2.0)]
  count = each(0, 1, 50)
  expect current(with_answers(printed + gap(count)), :answer)
    == Current { value: 2.0, pass: 20, age: 10 * count }
  expect current(with_answers(printed + gap(51)), :answer) is none
}

test "there's nothing to keep before the first value, or after one that's missing" {
  earlier = each<List<Reading>>([], [:printed(1.0), :missing])
  expect current(with_answers(earlier + gap(each(0, 3))), :answer) is none
}

test "the last readings skip a gap of any length, but not one that's missing" {
  passes = with_answers([Reading.printed(1.0), :missing] + gap(60) + [:printed(2.0), :left_out])
  expect last_readings(passes, :answer, 2) == [:missing, :printed(2.0)]
  expect last_readings(passes, :answer, 9) == [:printed(1.0), :missing, :printed(2.0)]
}

test "an error that's printed on every fifth pass is kept, and the estimate counts down between" {
  last = each(60..=65)
  run = run_of(pump(), every_fifth("k", 1, last))
  expect standing(run) == (:converging, 1, last, 132 - last)
  expect saved_rows(run) == "a,a.log,converging,{last},{132 - last}\n"
}

test "an error is kept while its cell is empty or N/A" {
  run = run_of(pump_table(), samples.every_fifth_row(63, blank: each("", "N/A")))
  expect standing(run) == (:converging, 1, 63, 69)
  expect saved_rows(run) == "a,a.log,converging,63,69\n"
}

fn level_every_fifth(first: Int, last: Int) -> Text {
  pass_lines(first, last, n => {
    pump_line(
      n,
      r: power(0.8, n, digits: 4),
      k: "0.01",
      left_out: if n % 5 == 0 { "" } else { "k" },
    )
  })
}

test "a trend takes eight printed values" {
  (last, expected) = each<(Int, outlook.Outlook)>(
    (4, :incomplete),
    (33, :too_early),
    (39, :too_early),
    (40, :stalled),
  )
  expect standing(run_of(pump(), level_every_fifth(1, last))) == (expected, 1, last, none)
}

test "a run stays stalled, and acknowledged, between the passes that print its error" {
  var run = run_of(pump(), level_every_fifth(1, 63))
  expect standing(run) == (:stalled, 1, 63, none) and saved_rows(run) == ""
  expect run.toggle_acknowledged()
  for n in 64..=70 {
    run.take_in(news(level_every_fifth(n, n)))
    expect standing(run) == (:stalled, 1, n, none) and run.is_acknowledged
  }
}

// Passes up to `last_printed` have k, and the rest don't.
fn without_k_after(last_printed: Int, last: Int) -> Run {
  run_of(pump(), sparse_log("k", 1, last, n => n <= last_printed))
}

test "an error is missing once more than 50 passes have left it out" {
  expect standing(without_k_after(60, 110)) == (:converging, 1, 110, 22)
  expect standing(without_k_after(60, 111)) == (:incomplete, 1, 111, none)
}

test "an estimate that has run out is 1" {
  last = each(131, 132, 170)
  expect standing(without_k_after(120, last)) == (:converging, 1, last, 1)
}

test "a garbled error leaves nothing to keep, until it's printed again" {
  var run = run_of(pump(), every_fifth("k", 1, 60) + "pass 61 r=1.2e-6 k=0,5 s=100\n")
  for n in 61..=64 {
    expect standing(run) == (:incomplete, 1, n, none)
    run.take_in(news(every_fifth("k", n + 1, n + 1)))
  }

  run.take_in(news(every_fifth("k", 66, 66)))
  expect standing(run) == (:converging, 1, 66, 66)
}

test "a row leaves nothing to keep if it doesn't fit, or has no column for the error, or two" {
  row = each("41 1e-4 100", "iter r s\n41 1e-4 100", "iter r k k s\n41 1e-4 N/A N/A 100")
  log = "iter r k s\n{pump_rows(1, 40)}{row}\niter r k s\n42 8e-5 N/A 100\n"
  expect standing(run_of(pump_table(), log)) == (:incomplete, 1, 42, none)
}

test "a run stays diverging while the error that blew up is left out" {
  log = every_fifth("k", 1, 59) + "pass 60 r=1.5e-6 k=NaN s=100\n" + every_fifth("k", 61, 63)
  expect standing(run_of(pump(), log)) == (:diverging, 1, 63, none)
}

test "no value is kept from an abandoned attempt" {
  var run = run_of(pump(), every_fifth("k", 1, 60))
  run.take_in(each(news("Restarting\n"), News { ..news(""), is_rewritten: true }))
  run.take_in(news(every_fifth("k", 61, 63)))
  expect standing(run) == (:incomplete, 2, 63, none)
}

test "a run isn't settled by an error that met its limit before the others did" {
  log = pass_lines(1, 63, n => {
    pump_line(n, r: power(0.8, n, digits: 4), left_out: if n <= 20 { "" } else { "k" })
  })

  expect standing(run_of(pump(), log)) == (:converging, 1, 63, 1)
}

test "an answer that's printed on every fifth pass is kept, and is steady from its tenth value" {
  expect standing(run_of(pump(), every_fifth("s", 1, 4))) == (:incomplete, 1, 4, none)
  expect standing(run_of(pump(), every_fifth("s", 1, 49))) == (:converging, 1, 49, none)
  expect standing(run_of(pump(), every_fifth("s", 1, 50))) == (:converging, 1, 50, 82)
  expect standing(run_of(pump(), every_fifth("s", 1, 63))) == (:converging, 1, 63, 69)
}

test "a run that prints every fifth pass in full is settled on those passes, and on no others" {
  names = each("ks", "k", "s")
  expect standing(run_of(pump(), every_fifth(names, 1, 140))) == (:settled, 1, 140, none)
  last = each(141..=144)
  expect standing(run_of(pump(), every_fifth(names, 1, last))) == (:converging, 1, last, 1)
}

test "an answer is missing once more than 50 passes have left it out" {
  var run = run_of(pump(), every_fifth("", 1, 60))
  run.take_in(news(sparse_log("s", 61, 110, _ => false)))
  expect standing(run) == (:converging, 1, 110, 22)
  run.take_in(news(every_fifth("s", 111, 111)))
  expect standing(run) == (:incomplete, 1, 111, none)
  run.take_in(news(every_fifth("s", 112, 116)))
  expect standing(run) == (:converging, 1, 116, 16)
}

test "a row may leave every reading out, but a line with no readings isn't a pass" {
  rows = samples.every_fifth_row(62, blank: "") + each("63, , ,\n", "63, N/A, N/A, N/A\n")
  expect standing(run_of(pump_table(), rows)) == (:converging, 1, 63, 69)
  expect standing(run_of(pump(), every_fifth("k", 1, 62) + "pass 63\n")) == (:converging, 1, 62, 70)
}

type Stride = Int where 1 <= it <= 10
type Gap = Int where 0 <= it <= 50

test "passes that leave a reading out change nothing in its gauge, except to count it down" (
  course: Course,
  stride: Stride,
  skipped: List<u8>,
  gap: Gap,
) {
  last_printed = each(7, 40) * stride
  var passes =
    samples.passes(last_printed + gap, n => (size_at(course, n), 0.0, size_at(course, n)))
  var printed = List<Pass>()
  for edit pass in passes {
    is_due = pass.number % stride == 0 and not skipped.any(number => number == pass.number)
    if pass.number == last_printed or (pass.number < last_printed and is_due) {
      printed.push(pass)
    } else {
      pass.errors[0] = :left_out
      pass.answer = :left_out
    }
  }

  (found, plain) = each(
    (error_gauge.of(passes, 0, 1e-6), error_gauge.of(printed, 0, 1e-6)),
    (answer_gauge.of(passes, bracket()), answer_gauge.of(printed, bracket())),
  )
  expect found.period == plain.period
  if plain.progress is :falling(some(left)) {
    expect found.progress == :falling(if left > gap { left - gap } else { 1 })
  } else {
    expect found.progress == plain.progress
  }
}

test "a swing that's printed on every fifth pass has its period in passes" {
  var passes = samples.passes(403, n => (size_at(:swings, n), 0.0, size_at(:swings, n)))
  for edit pass in passes {
    if pass.number % 5 != 0 { (pass.errors[0], pass.answer) = (:left_out, :left_out) }
  }

  expect has_period(each(error_gauge.of(passes, 0, 1e-6), answer_gauge.of(passes, bracket())), 60.0)
}
