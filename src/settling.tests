import ./samples { bracket }

fn at_rest() -> List<Pass> { samples.passes(5, _ => (1e-6, -1e-4, 200.0)) }

pub fn with_answers(answers: [F64]) -> List<Pass> {
  var passes = samples.passes(answers.size, _ => (0.0, 0.0, 0.0))
  for at, answer in answers { passes[at].answer = :printed(answer) }
  passes
}

test "a run that's exactly at its limits meets them" {
  expect are_limits_met(bracket(), at_rest())
  expect are_limits_met(bracket(), with_answers([90.0, 199.5, 200.5, 200.0]))
}

test "any one error that's too large, missing or blown up holds a run back" {
  var passes = at_rest()
  passes[4].errors[each(0..2)] =
    each(:printed(2e-4), :printed(-2e-4), :printed(F64.nan()), :missing, :left_out)
  expect not are_limits_met(bracket(), passes)
}

test "errors that met their limits on different passes don't count" {
  passes = samples.passes(6, n => if n % 2.0 == 0.0 { (0.0, 1.0, 5.0) } else { (1.0, 0.0, 5.0) })
  expect not are_limits_met(bracket(), passes[..each(5, 6)])
}

test "small errors aren't enough while the answer moves" {
  expect not are_limits_met(bracket(), with_answers([200.0, 200.3, 200.6]))
  expect not are_limits_met(bracket(), with_answers([200.0, 201.0, 200.0]))
}

test "an answer needs its full number of passes, and a value on each" {
  expect not are_limits_met(bracket(), at_rest()[..each(0..3)])
  var passes = at_rest()
  passes[each(2..5)].answer = each(:missing, :printed(F64.nan()), :printed(F64.infinity()))
  expect not are_limits_met(bracket(), passes)
}

test "a pass that left the answer out doesn't count toward its steady passes" {
  var passes = with_answers([each(90.0, 200.0), 200.0, 200.0, 200.0, 200.0])
  passes[2].answer = :left_out
  expect are_limits_met(bracket(), passes)
  passes[3].answer = :left_out
  expect are_limits_met(bracket(), passes) == (passes[0].answer == :printed(200.0))
  expect not are_limits_met(bracket(), passes[1..])
}

test "a percentage is of the answer's size" {
  criteria = Criteria { ..bracket(), tolerance: :percent(1.0) }
  expect are_limits_met(criteria, with_answers([-198.1, -201.9, -200.0]))
  expect not are_limits_met(criteria, with_answers([-197.9, -200.0, -200.0]))
  expect are_limits_met(criteria, with_answers([0.0, 0.0, 0.0]))
  expect not are_limits_met(criteria, with_answers([F64.infinity(); 3]))
}

test "a reading that has no limit holds a run back" {
  var passes = at_rest()
  passes[4].unlisted = "heat"
  expect not are_limits_met(bracket(), passes)
}
