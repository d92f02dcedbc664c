import ./log_line { Line }
import ./samples

// These tests read a whole line, so that they also show that it isn't taken for a retry.
fn read(line: Str) -> Line { log_line.parse(line, samples.bracket()) }

test "a pass can be written in several ways" {
  line = each(
    "pass 12 force=0.002 moment=-3e-5 stress=182.5",
    "  Iteration 12: stress = 182.5 MPa, force = 2.0D-03, moment = -.3E-04 (cpu = 3s)",
    "\u{feff}ITER=12 | force=2e-3 | moment=-3e-5 | stress=+182.5",
    "*** Pass 12/500\tforce=2e-3; moment=-3e-5; stress=182.5",
  )
  expect read(line) == :pass(Pass {
    number: 12,
    errors: [:printed(0.002), :printed(-3e-5)],
    answer: :printed(182.5),
  })
}

test "a reading is left out if its name isn't on the line" {
  expect read("pass 1 moment=1")
    == :pass(Pass { number: 1, errors: [:left_out, :printed(1.0)], answer: :left_out })
}

test "a reading that's blank, garbled or repeated is missing" {
  line = each(
    "pass 1 moment=1 force=N/A",
    "pass 1 moment=1 force=",
    "pass 1 force= moment=1",
    "pass 1 force=1e- moment=1",
    "pass 1 force=1 moment=1 force=0",
  )
  expect read(line)
    == :pass(Pass { number: 1, errors: [:missing, :printed(1.0)], answer: :left_out })
}

test "a number with a comma in it has no value, and isn't read as its first digits" {
  expect read("pass 1 force=0,5 moment=0,2e-1 stress=1,234.5")
    == :pass(Pass { number: 1, errors: [:missing, :missing], answer: :missing })
}

test "a reading isn't taken from a number that's only part of it, or isn't its own" {
  value = each("(0, 5, 3)", "0 5 3", "0,-5", "1 234.5", "1.5 E+03", "1.5 x 10^3", ", 0 warnings")
  expect read("pass 1 force={value} moment=1")
    == :pass(Pass { number: 1, errors: [:missing, :printed(1.0)], answer: :left_out })
}

// Returns the force in a line that gives it as this text, at the line's end or before more.
fn force_of(text: Str) -> F64? {
  line = each("pass 1 force={text}", "pass 1 force = {text}, cpu = 3", "pass 1|force={text}|cpu=3")
  :pass(pass) = read(line) else panic("it's a pass")
  pass.error(0)
}

type Brackets = bare | round | square

table enclose(brackets: Brackets) -> (Str, Str) {
  :bare   => ("", "")
  :round  => ("(", ")")
  :square => ("[ ", " ]")
}

test "a reading has a value exactly when it's one number" (
  first: F64,
  others: List<F64>,
  brackets: Brackets,
) {
  if not first.is_finite() { return }
  (open, close) = enclose(brackets)
  numbers = ([first] + others).map(number => "{number}").join(each(" ", "\t", ",", ", ", "; ", ":"))
  expected = if others.is_empty() { some(first) } else { none }
  expect force_of("{open}{numbers}{close}") == expected
}

test "a unit or a remark may follow a value, but not another number with its own unit" {
  remark =
    each(" N", " kg/m3", " ***", " (1e-6)", "(ok)", " N, 40 s", "; 40 s", " | 7", " 23:59:07")
  expect force_of("2.5{remark}") == 2.5
  expect force_of(each("(2.5 N, 4 N)", "[2.5, 4 N]", "2.5 4 N", "2.5, 4, 1 N")) is none
}

test "a comma can still come right after a value" {
  line = each(
    "pass 1,force=1,moment=2,stress=3",
    "pass 1, force=1, moment=2, stress=3, 40 s so far",
    "pass 1 force=1,2nd=0 moment=2 stress=3,ok",
  )
  expect read(line) is :pass(pass)
    and pass.errors == [:printed(1.0), :printed(2.0)]
    and pass.answer == :printed(3.0)
}

test "a value that blew up is kept, and isn't finite" {
  value = each("NaN", "-nan", "-nan(ind)", "Inf", "-Infinity", "********")
  expect read("pass 1 force={value}") is :pass(pass)
    and pass.error(0) is some(error)
    and not error.is_finite()
}

test "a reading that the criteria don't mention is reported" {
  expect read("pass 1 cpu=2 force=1 heat=3") is :pass(pass) and pass.unlisted == "heat"
}

test "a pass's number is read whole, however it's padded or grouped" (number: PassNumber) {
  digits = each("{number}", number.with_commas()).pad_start(each(0, 4, 8))
  line = "{each("pass", "Iter.", "** ITERATION")}{digits}{each(" ", ",", ": ", "/5000 ")}force=1"
  expect read(line) == :pass(Pass { number, errors: [:printed(1.0), :left_out], answer: :left_out })
}

test "stars around a pass's word don't hide the number that follows" {
  line = each("**Iteration** 12", "***Pass***12", "*** Pass 12 ***", "Iter*: 12/500") + " force=1"
  expect read(line)
    == :pass(Pass { number: 12, errors: [:printed(1.0), :left_out], answer: :left_out })
}

test "a number reads back exactly" (number: PassNumber, value: F64) {
  if value.is_finite() {
    expected = Pass { number, errors: [:printed(value), :left_out], answer: :printed(value) }
    expect read("pass {number} force={value} stress={value}") == :pass(expected)
  }
}
