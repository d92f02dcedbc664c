type Exponent = Int where -400 <= it <= 400

// As C and Fortran write it. Fortran drops the letter to make room for a third digit.
fn written(exponent: Exponent) -> Text {
  signed = (if exponent < 0 { "-" } else { "+" }) + exponent.abs().zero_pad(2)
  each("e", "E", "D", if exponent.abs() >= 100 { "" } else { "d" }) + signed
}

test "a number of any size is read, and is infinite if it's too large" (
  digits: u16,
  exponent: Exponent,
) {
  mantissa = "{each("", "-")}1.{digits}"
  expected = "{mantissa}e{exponent}".to_float()
  expect parse(mantissa + written(exponent)) is some(value)
    and if expected is some(number) { value == number } else { not value.is_finite() }
}

test "a range, a date or a garbled number has no value" {
  expect parse(each("1-100", "1.5-2", "1.5-2000", "2027-01-07", "1.5e", "1.5e-3-100", "#INF"))
    is none
}
