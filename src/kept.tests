// The passes are numbered 10, 20, 30 and so on.
fn with_answers(answers: [Reading]) -> List<Pass> {
  List.filled_by(answers.size, at => Pass {
    number: 10 * (at + 1),
    errors: [],
    answer: answers[at],
  })
}

fn gap(count: Size) -> List<Reading> { List.filled(count, Reading.left_out) }

test "the last value is kept for 50 passes of the log, whatever their numbers" {
  printed: List<Reading> = [:printed(1.0), :printed(2.0)]
  count = each(0, 1, 50)
  expect current(with_answers(printed + gap(count)), :answer)
    == Current { value: 2.0, pass: 20, age: 10 * count }
  expect current(with_answers(printed + gap(51)), :answer) is none
}

test "there's nothing to keep before the first value, or after one that's missing" {
  earlier = each<List<Reading>>([], [:printed(1.0), :missing])
  expect current(with_answers(earlier + gap(each(0, 3))), :answer) is none
}

test "the last readings skip a gap of any length, but not one that's missing" {
  passes = with_answers([Reading.printed(1.0), :missing] + gap(60) + [:printed(2.0), :left_out])
  expect last_readings(passes, :answer, 2) == [:missing, :printed(2.0)]
  expect last_readings(passes, :answer, 9) == [:printed(1.0), :missing, :printed(2.0)]
}
