// Numbers and times, written briefly enough for a narrow column.

// Writes a number as in 3.2e-4, with that many places after the point.
pub fn scientific(value: F64, places: Int = 1) -> Text {
  require 0 <= places <= 15

  if value == 0.0 { return "0" }
  (digits, exponent) = value.abs().decimal_digits() else return "{value}"
  last_place = "{digits}".size - 1
  mantissa = F64.from_decimal(digits, -last_place).round_to(places)
  sign = if value < 0.0 { "-" } else { "" }
  if mantissa >= 10.0 {
    return "{sign}{1.0.to_fixed(places)}e{exponent + last_place + 1}"
  }

  "{sign}{mantissa.to_fixed(places)}e{exponent + last_place}"
}

// Writes a number to that many significant digits, plainly if it's of an everyday size.
pub fn rounded(value: F64, digits: Int) -> Text {
  require 1 <= digits <= 12

  if not 0.001 <= value.abs() < 1e6 { return scientific(value, digits - 1) }
  whole_digits = (value.abs().log10().floor().to_int() else panic("the value is finite")) + 1
  "{value.round_to(max(digits - whole_digits, 0))}"
}

// A log on another machine's disk can seem to have been written in the future.
pub fn age(since: Duration) -> Text {
  if since < 1m { return "{max(since, 0s).seconds()}s" }
  if since < 2h { return "{since.seconds() / 60}m" }
  if since < 48h { return "{since.seconds() / 3600}h" }
  "{since.seconds() / 86_400}d"
}
