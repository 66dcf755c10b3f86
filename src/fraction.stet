// Exact rational numbers of any size.
import big { Integer, Nat }
import ./integers

// It's kept in lowest terms with a positive denominator, so `==` compares values.
pub type Fraction { pub readonly numerator: Integer, pub readonly denominator: Integer }

pub Fraction is Equal

pub fn Fraction.new(numerator: Integer, denominator: Integer) -> Fraction {
  require not denominator.is_zero()

  divisor = integers.gcd(numerator, denominator).mul_int(denominator.sign())
  Fraction {
    numerator: integers.divide_exactly(numerator, divisor),
    denominator: integers.divide_exactly(denominator, divisor),
  }
}

pub fn Fraction.whole(take number: Integer) -> Fraction {
  Fraction { numerator: number, denominator: integers.one() }
}

pub fn Fraction.zero() -> Fraction { Fraction.whole(integers.zero()) }

pub fn Fraction.neg(self) -> Fraction {
  Fraction { numerator: @numerator.neg(), denominator: @denominator }
}

pub fn Fraction.sub(self, other: Fraction) -> Fraction {
  Fraction(
    @numerator.mul(other.denominator).sub(other.numerator.mul(@denominator)),
    @denominator.mul(other.denominator),
  )
}

pub fn Fraction.times(self, factor: Integer) -> Fraction {
  Fraction(@numerator.mul(factor), @denominator)
}

pub Fraction is Shown {
  fn text(self) -> Text {
    if @denominator == integers.one() { "{@numerator}" } else { "{@numerator}/{@denominator}" }
  }
}

// Reads a number such as 12, -0.25 or 3/4.
pub fn parse(text: Str) -> Fraction? {
  if text.strip_prefix("-") is some(unsigned) { return (try parse_unsigned(unsigned)).neg() }
  parse_unsigned(text.trim_prefix("+"))
}

fn parse_unsigned(text: Str) -> Fraction? {
  if text.cut('/') is (above, some(below)) {
    denominator = try parse_digits(below)
    if denominator.is_zero() { return none }
    return Fraction(try parse_digits(above), denominator)
  }

  if text.cut('.') is (whole, some(places)) {
    return Fraction(try parse_digits("{whole}{places}"), Integer.from_int(10).pow(places.size))
  }

  Fraction.whole(try parse_digits(text))
}

fn parse_digits(text: Str) -> Integer? {
  (try Nat.parse_decimal(text, max_digits: text.size)).to_integer()
}

// The smallest whole numbers that have the same signs and the same ratios as these fractions.
pub fn whole_ratios(fractions: [Fraction]) -> List<Integer> {
  var multiple = integers.one()
  for fraction in fractions { multiple = integers.lcm(multiple, fraction.denominator) }
  integers.lowest_terms(fractions.map(fraction => fraction.times(multiple).numerator))
}
