import ./samples

fn read(line: Str) -> Line { parse(line, samples.bracket()) }

test "the solver's other output is passed over" {
  line = each(
    "",
    "=====",
    "Restart file written",
    "Saved a checkpoint for restarting",
    "12 blocks were saved for restarting",
    "It can go on without restarting",
    "Iteration 5 begins",
    "pass 5 cpu=3",
    "pass -1 force=1",
    "pass five force=1",
    "pass *5* force=1",
    "pass -*** force=1",
    "pass force=***",
    "*** pass force=1",
    "bypass *** force=1",
    "It*** restart ***",
    "It***restart***",
    "bypass 1 force=1",
  )
  expect read(line) == :other
}

test "any bytes can be read" (bytes: List<u8>) {
  if parse(concat(["pass 1 ", bytes]), samples.bracket()) is :pass(pass) {
    expect pass.number == 1 and pass.errors.size == 2
  }
}

// All that a line says, apart from a pass's number.
fn gist(line: Str) -> Text {
  match read(line) {
    :pass(pass) => "{(pass.errors, pass.answer, pass.unlisted)}"
    :heading(_) => "heading"
    :retry => "retry"
    :other => "other"
  }
}

// Returns the start of a pass, in one of many layouts, with 999 for its number.
fn each_heading() -> Text {
  each("pass ", "Iteration", "Iter.", "ITER=", "*** Pass ", "**Iteration** ", "[pass#")
    + each("999", "999/5000", "999/999")
    + each(" ", ",", ": ", "] ", " *** ")
}

type Stars = Int where 1 <= it <= 12

test "a line says the same whether or not its pass's number fits" (stars: Stars, remark: Text) {
  heading = each_heading()
  rest = each("force=1 stress=NaN", "heat=3", "cpu=3", "complete") + " {remark}"
  expect gist(heading.replace("999", "*".repeat(stars)) + rest) == gist(heading + rest)
}

test "a retry that's noticed on a cut-off pass is noticed when that pass is starred" {
  whole = each_heading() + "force=1e-3"
  starred = whole.replace("999", "***")
  for announcement in ["Restarting", "*** RESTART ***", "restart", "retry 2"] {
    for size in 0..=whole.size {
      if read(whole[..size] + announcement) is :retry {
        expect read(starred[..size] + announcement) == :retry
      }
    }
  }
}

test "logarithms are taken of the errors, and not of the answer" {
  criteria = Criteria { ..samples.bracket(), is_log10: true }
  expect parse("pass 1 force=-6 moment=2 stress=-6", criteria)
    == :pass(Pass { number: 1, errors: [:printed(1e-6), :printed(100.0)], answer: :printed(-6.0) })
}
