fn reread(text: Str) -> Text {
  if parse(text) is some(number) { "{number}" } else { "refused" }
}

test reread {
  "12"    => "12"
  "+12"   => "12"
  "-0"    => "0"
  "-6/8"  => "-3/4"
  "0/5"   => "0"
  "0.1"   => "1/10"
  "-.250" => "-1/4"
  "3."    => "3"
  ""      => "refused"
  "."     => "refused"
  "-"     => "refused"
  "--1"   => "refused"
  "++1"   => "refused"
  "1/0"   => "refused"
  "1/-2"  => "refused"
  "1/2/3" => "refused"
  "1.5/2" => "refused"
  "1.2.3" => "refused"
  "1e3"   => "refused"
}

fn ratio(numerator: Int, denominator: Int) -> Fraction {
  Fraction(Integer.from_int(numerator), Integer.from_int(denominator))
}

test "a number may have any count of digits" {
  digits = "7".repeat(6000)
  expect reread(digits) == digits
}

test "a fraction reads back" (numerator: Int, denominator: Int) {
  if denominator == 0 { return }
  number = ratio(numerator, denominator)
  expect parse("{number}") == number
}

test "arithmetic is exact" {
  expect ratio(1, 3).sub(ratio(1, -6)) == ratio(1, 2)
  expect ratio(5, 6).times(Integer.from_int(-4)) == ratio(-10, 3)
  expect "{whole_ratios([ratio(2, 3), ratio(0, 1), ratio(-4, 5)])}" == "[5, 0, -6]"
}

type Above = Int where -40 <= it <= 40
type Below = Int where 1 <= it <= 40

test "a sum and a difference are in lowest terms" (a: Above, b: Below, c: Above, d: Below) {
  expect ratio(a, b).add(ratio(c, d)) == ratio(a * d + c * b, b * d)
  expect ratio(a, b).sub(ratio(c, d)) == ratio(a * d - c * b, b * d)
  expect ratio(a, b).sub(ratio(a, b)) == Fraction.zero()
}
