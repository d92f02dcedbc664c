import ./criteria { Criteria }
import ./outlook
import ./samples { bracket, pass_lines, pump, pump_line, pump_table, run_of }
import ./settling { are_limits_met, with_answers }

type Digits = Int where -400_000_000_000 <= it <= 400_000_000_000
type FewDigits = Int where -9_000_000 <= it <= 9_000_000
type Allowance = Int where 1 <= it <= 400_000_000_000
type Hundredths = Int where 1 <= it <= 20_000
type Exponent = Int where -200 <= it <= 200

// The answer has moved by `moved`, to `present`. Both are counted in its last digit.
fn is_met(tolerance: Tolerance, present: Int, moved: Int, exponent: Exponent) -> Bool {
  answers = [present + moved, present, present].map(digits => F64.from_decimal(digits, exponent))
  are_limits_met(Criteria { ..bracket(), tolerance }, with_answers(answers))
}

fn limit_of(digits: Int, exponent: Int) -> criteria.Limit {
  criteria.Limit.of(F64.from_decimal(digits, exponent)) else panic("it's above 0")
}

test "an answer may move by its tolerance, and not by one more in its last digit" (
  present: Digits,
  allowed: Allowance,
  exponent: Exponent,
) {
  (tolerance, direction) = (Tolerance.absolute(limit_of(allowed, exponent)), each(1, -1))
  expect is_met(tolerance, present, direction * allowed, exponent)
  expect not is_met(tolerance, present, direction * (allowed + 1), exponent)
}

test "an answer may move by its percentage, and not by one more in its last digit" (
  present: FewDigits,
  percent: Hundredths,
  exponent: Exponent,
) {
  (tolerance, direction) = (Tolerance.percent(limit_of(percent, -2)), each(1, -1))
  allowed = percent * present.abs()
  expect is_met(tolerance, 10_000 * present, direction * allowed, exponent)
  expect not is_met(tolerance, 10_000 * present, direction * (allowed + 1), exponent)
}

test "an excess counts even if it's too small to survive a binary subtraction" {
  criteria = Criteria { ..bracket(), tolerance: :absolute(0.01) }
  expect are_limits_met(criteria, with_answers([0.01, 1e-300, 1e-300]))
  expect not are_limits_met(criteria, with_answers([0.01, -1e-300, -1e-300]))
}

// The outlook after 200 passes on which the answer takes these values in turn, the last on
// pass 200.
fn outlook_of_cycle(values: [Str], tolerance: Tolerance) -> outlook.Outlook {
  log = pass_lines(1, 200, n => pump_line(n, s: values[(n - 201).floor_mod(values.size)]))
  run_of(Criteria { ..pump(), tolerance }, log).verdict.outlook
}

test "an answer that moves by exactly its tolerance is settled" {
  expect outlook_of_cycle(["182.32", "182.31"], :absolute(0.01)) == :settled
  expect outlook_of_cycle(["182.33", "182.32"], :absolute(0.01)) == :settled
  expect outlook_of_cycle(["182.30", "182.25"], :absolute(0.05)) == :settled
  expect outlook_of_cycle(["300.3", "300"], :percent(0.1)) == :settled
}

test "an answer that moves a little more than its tolerance isn't settled" {
  expect outlook_of_cycle(["182.330001", "182.32"], :absolute(0.01)) != :settled
  expect outlook_of_cycle(["300.3001", "300"], :percent(0.1)) != :settled
}

test "a swing of exactly the tolerance either way doesn't hold a run back" {
  middle = each(18_200..18_240)
  values = [1, 0, -1, 0].map(step => (F64(middle + step) / 100.0).to_fixed(2))
  expect outlook_of_cycle(values.map(value => value[..]), :absolute(0.01)) == :settled
}

test "a negative answer in a Fortran table may move by exactly its tolerance, and no more" {
  (odd, is_settled) = each(("-1.8233D+02", true), ("-1.823301D+02", false))
  rows = pass_lines(1, 200, n => "{n} 1e-9 1e-9 {if n % 2 == 1 { odd } else { "-1.8232D+02" }}")
  run = run_of(pump_table(), "iter r k s\n{rows}")
  expect (run.verdict.outlook == :settled) == is_settled
}
