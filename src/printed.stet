// Compares answers as the decimals that were printed. In binary, 182.33 - 182.32 is a little more
// than 0.01. A number of up to 15 digits always gives back the digits that it was read from.
import ./criteria { Tolerance }

// Digits times a power of ten, in a unit so small that any number here is a whole number of them.
spec fn exactly(digits: Int, exponent: Int) -> Int { digits * Int(10).power(exponent + 1000) }

pub spec fn is_within(tolerance: Tolerance, present: F64, answer: F64) -> Bool {
  (:absolute(amount) | :percent(amount)) = tolerance
  (t, t_exponent) = amount.decimal_digits() else return false
  (p, p_exponent) = present.decimal_digits() else return false
  (a, a_exponent) = answer.decimal_digits() else return false
  allowed = match tolerance {
    :absolute(_) => exactly(t, t_exponent)
    :percent(_) => exactly(t * p.abs(), t_exponent + p_exponent - 2)
  }

  (exactly(a, a_exponent) - exactly(p, p_exponent)).abs() <= allowed
}
