fn speed_of(rate: Int, axis: [Int], lead_rate: Int, lead_axis: [Int]) -> Quantity {
  relative(
    Integer.from_int(rate),
    axis.map(part => Integer.from_int(part)),
    Integer.from_int(lead_rate),
    lead_axis.map(part => Integer.from_int(part)),
  )
}

fn exact(rate: Int, axis: [Int], lead_rate: Int, lead_axis: [Int]) -> Text {
  "{speed_of(rate, axis, lead_rate, lead_axis)}"
}

test exact {
  -4, [0, 0, 1], 6, [1, 0, 0]  => "-2/3"
  1, [3, 4, 0], 1, [1, 2, 2]   => "5/3"
  1, [1, 1, 0], 1, [1, 0, 0]   => "sqrt(2)"
  1, [1, 1, 0], -1, [1, 0, 0]  => "-sqrt(2)"
  1, [1, 0, 0], 1, [1, 1, 0]   => "1/2*sqrt(2)"
  1, [4, 1, 1], 1, [1, 1, 1]   => "sqrt(6)"
  1, [7, 1, 0], 2, [1, 0, 0]   => "5/2*sqrt(2)"
  1, [7, 1, 0], 1, [0, 1, 1]   => "5"
  1, [20, 99, 0], 1, [1, 0, 0] => "101"
}

fn about(rate: Int, lead_rate: Int) -> Text { speed_of(rate, [1], lead_rate, [1]).rounded() }

test about {
  -2, 3           => "-0.6667"
  1, 2            => "0.5000"
  1000, 3         => "333.3"
  10_000, 3       => "3333"
  100_000, 3      => "3.333e4"
  1, 3000         => "0.0003333"
  1, 30_000       => "3.333e-5"
  99_994, 100_000 => "0.9999"
  99_995, 100_000 => "1.000"
}

test "a quantity that no float could hold is still rounded" {
  huge = Integer.from_int(10).pow(400)
  expect Quantity { factor: Fraction.whole(huge), radicand: Integer.from_int(2) }.rounded()
    == "1.414e400"
}

type Part = Int where 1 <= it <= 500

test "a speed agrees with floating point" (
  rate: Part,
  axis: [Part; 3],
  lead_rate: Part,
  lead_axis: [Part; 3],
) {
  expected = F64(rate) / F64(lead_rate)
    * (F64(axis.sum(part => part * part)) / F64(lead_axis.sum(part => part * part))).sqrt()
  rounded = speed_of(rate, axis.map(part => Int(part)), lead_rate, lead_axis.map(part => Int(part)))
    .rounded()
  expect rounded.to_float() is some(value) and (value / expected - 1.0).abs() <= 0.0005
}

// The figure is four digits times a power of ten. The speed has to be within half a unit of it.
test "a speed of any size is rounded to the nearest four digits" (
  rate: Int,
  axis: [Part; 3],
  lead_rate: Int,
) {
  if rate == 0 or lead_rate == 0 { return }
  speed = speed_of(rate, axis.map(part => Int(part)), lead_rate, [1])
  figure = speed.rounded()
  expect figure.starts_with("-") == ((rate < 0) != (lead_rate < 0))
  (mantissa, exponent) = figure.trim_prefix("-").cut('e')
  some(digits) = mantissa.replace(".", "").to_int() else panic("these are digits")
  some(power) = (exponent else "0").to_int() else panic("these are digits")
  expect 1000 <= digits <= 9999

  // Compare squares, and multiply everything by 10^60 to keep it whole.
  unit = Integer.from_int(10).pow(60 + power - (mantissa.cut('.').1 else "").size)
  doubled = Integer.from_int(rate).mul_int(2).mul(Integer.from_int(10).pow(60))
  square = doubled.pow(2).mul_int(axis.sum(part => part * part))
  expect square.compare(unit.mul_int(2 * digits - 1).mul_int(lead_rate).pow(2)) >= 0
  expect square.compare(unit.mul_int(2 * digits + 1).mul_int(lead_rate).pow(2)) < 0
}

test "a root keeps no square factor, unless it's that of a prime above 100" {
  for factor in 2..=100 {
    root = square_root(Integer.from_int(factor * factor * 103))
    expect "{root.whole} {root.radicand}" == "{factor} 103"
  }
}
