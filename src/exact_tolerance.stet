// Compares answers as the decimals that were printed. In binary, 182.33 - 182.32 is a little more
// than 0.01. A number of up to 15 digits always gives back the digits that it was read from.
import big { Integer }
import ./criteria { Tolerance }

// Digits times a power of ten, in a unit so small that any number here is a whole number of them.
spec fn exactly(digits: Int, exponent: Int) -> Int { digits * Int(10).power(exponent + 1000) }

pub spec fn is_allowed_move(tolerance: Tolerance, present: F64, answer: F64) -> Bool {
  (:absolute(amount) | :percent(amount)) = tolerance
  (t, t_exponent) = amount.decimal_digits() else return false
  (p, p_exponent) = present.decimal_digits() else return false
  (a, a_exponent) = answer.decimal_digits() else return false
  allowed = match tolerance {
    :absolute(_) => exactly(t, t_exponent)
    :percent(_) => exactly(t * p.abs(), t_exponent + p_exponent - 2)
  }

  (exactly(a, a_exponent) - exactly(p, p_exponent)).abs() <= allowed
}

// Returns whether the answer is no further from the present one than the tolerance allows.
pub fn allows(tolerance: Tolerance, present: F64, answer: F64) -> Bool {
  claim result == is_allowed_move(tolerance, present, answer)

  (:absolute(amount) | :percent(amount)) = tolerance
  (t, t_exponent) = amount.decimal_digits() else return false
  (p, p_exponent) = present.decimal_digits() else return false
  (a, a_exponent) = answer.decimal_digits() else return false
  (allowed, allowed_exponent) = match tolerance {
    :absolute(_) => (Integer.from_int(t), t_exponent)
    :percent(_) => (Integer.from_int(t).mul_int(p.abs()), t_exponent + p_exponent - 2)
  }

  // Everything is counted in the smallest of the last digits.
  unit = min(min(a_exponent, p_exponent), allowed_exponent)
  from = in_units(Integer.from_int(a), a_exponent, unit)
  to = in_units(Integer.from_int(p), p_exponent, unit)
  most = in_units(allowed, allowed_exponent, unit)
  proof any_unit_will_do(from.value(), to.value(), most.value(), unit)
  from.sub(to).abs().compare(most) <= 0
}

proof fn any_unit_will_do(from: Int, to: Int, most: Int, unit: Int) {
  claim ((from - to).abs() <= most)
    == ((exactly(from, unit) - exactly(to, unit)).abs() <= exactly(most, unit))
}

fn in_units(digits: Integer, exponent: Int, unit: Int) -> Integer {
  require -1000 <= unit <= exponent
  claim exactly(result.value(), unit) == exactly(digits.value(), exponent)

  var count = digits
  for added in 0..exponent - unit {
    invariant exactly(count.value(), exponent - added) == exactly(digits.value(), exponent)

    count = count.mul_int(10)
  }

  count
}
