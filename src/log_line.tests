import ./samples

fn read(line: Str) -> Line { parse(line, samples.bracket()) }

test "the solver's other output is passed over" {
  line = each(
    "",
    "=====",
    "Restart file written",
    "Saved a checkpoint for restarting",
    "12 blocks were saved for restarting",
    "It can go on without restarting",
    "Iteration 5 begins",
    "pass 5 cpu=3",
    "pass -1 force=1",
    "pass five force=1",
    "pass *5* force=1",
    "pass -*** force=1",
    "pass force=***",
    "*** pass force=1",
    "bypass *** force=1",
    "It*** restart ***",
    "It***restart***",
    "bypass 1 force=1",
  )
  expect read(line) == :other
}

test "any bytes can be read" (bytes: List<u8>) {
  if parse(concat(["pass 1 ", bytes]), samples.bracket()) is :pass(pass) {
    expect pass.number == 1 and pass.errors.size == 2
  }
}
