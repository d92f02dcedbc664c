type Exponent = Int where -400 <= it <= 400

// As C and Fortran write it. Fortran drops the letter to make room for a third digit.
fn written(exponent: Exponent) -> Text {
  signed = (if exponent < 0 { "-" } else { "+" }) + exponent.abs().zero_pad(2)
  each("e", "E", "D", if exponent.abs() >= 100 { "" } else { "d" }) + signed
}

test "a number of any size is read, and is infinite if it's too large" (
  digits: u16,
  exponent: Exponent,
) {
  mantissa = "{each("", "-")}1.{digits}"
  expected = "{mantissa}e{exponent}".to_float()
  expect parse(mantissa + written(exponent)) is some(value)
    and if expected is some(number) { value == number } else { not value.is_finite() }
}

test "a range, a date or a garbled number has no value" {
  expect parse(each("1-100", "1.5-2", "1.5-2000", "2027-01-07", "1.5e", "1.5e-3-100", "#INF"))
    is none
}

test "a whole power of ten is exactly the limit that's written with that exponent" {
  for power in -100..=100 {
    expect parse("{power}.00", is_power: true) == "1e{power}".to_float()
  }
}

test "a power of minus infinity, or one too small to hold, is 0" {
  expect parse(each("-Inf", "-infinity", "-1.#INF00", "-400"), is_power: true) == 0.0
}

test "a power that's NaN, stars or too large has blown up" {
  power = each("NaN", "-nan", "-1.#IND", "-1.#QNAN", "*****", "Inf", "1.#INF", "309", "-1e999")
  expect parse(power, is_power: true) is some(value) and not value.is_finite()
}

test "a power isn't taken from the start of a vector, or of a number in pieces" {
  expect parse(each("(-Inf, 2, 3)", "-Inf 2", "-1.#INF 2", "-7,5", ""), is_power: true) is none
}
