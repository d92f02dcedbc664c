test scientific {
  0.00032, 1        => "3.2e-4"
  -1234.0, 2        => "-1.23e3"
  9.96e-7, 1        => "1.0e-6"
  1.0, 1            => "1.0e0"
  0.0, 1            => "0"
  5e-324, 1         => "5.0e-324"
  F64.nan(), 1      => "NaN"
  F64.infinity(), 1 => "Infinity"
}

test rounded {
  182.43219, 6  => "182.432"
  -0.0312345, 2 => "-0.031"
  200.0, 6      => "200"
  123456.7, 2   => "123457"
  2.5e8, 3      => "2.50e8"
  0.0, 6        => "0"
}

test age {
  -5s  => "0s"
  59s  => "59s"
  119m => "119m"
  47h  => "47h"
  72h  => "3d"
}

test "what's written is within its last place of the number" (value: F64) {
  if 1e-300 < value.abs() < 1e300 {
    expect scientific(value, 2).to_float() is some(read) and (read / value - 1.0).abs() <= 0.0051
    expect rounded(value, 3).to_float() is some(read) and (read / value - 1.0).abs() <= 0.0051
  }
}
