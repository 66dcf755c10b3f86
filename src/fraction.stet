// Exact rational numbers of any size.
part proofs/fraction

import big { Integer, Nat }
import ./integers

// It's kept in lowest terms with a positive denominator, so `==` compares values.
pub type Fraction { pub readonly numerator: Integer, pub readonly denominator: Integer }
  claim @denominator.value() > 0

pub Fraction is Equal

// Its value is exactly above / below.
pub spec fn Fraction.is_ratio(self, above: Int, below: Int) -> Bool {
  below != 0 and @numerator.value() * below == above * @denominator.value()
}

pub fn Fraction.new(numerator: Integer, denominator: Integer) -> Fraction {
  require not denominator.is_zero()
  claim result.is_ratio(numerator.value(), denominator.value())

  divisor = integers.gcd(numerator, denominator).mul_int(denominator.sign())
  Fraction {
    numerator: integers.divide_exactly(numerator, divisor),
    denominator: integers.divide_exactly(denominator, divisor),
  }
}

pub fn Fraction.whole(take number: Integer) -> Fraction {
  claim result.is_ratio((old number).value(), 1)

  Fraction { numerator: number, denominator: integers.one() }
}

pub fn Fraction.zero() -> Fraction { Fraction.whole(integers.zero()) }

pub fn Fraction.is_zero(self) -> Bool { @numerator.is_zero() }

pub fn Fraction.neg(self) -> Fraction {
  claim result.is_ratio(-@numerator.value(), @denominator.value())
  claim result.numerator.value() == -@numerator.value() and result.denominator == @denominator

  Fraction { numerator: @numerator.neg(), denominator: @denominator }
}

pub fn Fraction.add(self, other: Fraction) -> Fraction {
  claim result.is_ratio(
    @numerator.value() * other.denominator.value() + other.numerator.value() * @denominator.value(),
    @denominator.value() * other.denominator.value(),
  )

  if @denominator == other.denominator {
    return Fraction(@numerator.add(other.numerator), @denominator)
  }

  // Only a factor that the denominators share can cancel. That's short if either of them is, and
  // looking for one in the whole of a long sum would take far longer than adding.
  shared = integers.gcd(@denominator, other.denominator)
  own = integers.divide_exactly(@denominator, shared)
  others = integers.divide_exactly(other.denominator, shared)
  part = Fraction(@numerator.mul(others).add(other.numerator.mul(own)), shared)
  Fraction { numerator: part.numerator, denominator: part.denominator.mul(others).mul(own) }
}

pub fn Fraction.sub(self, other: Fraction) -> Fraction {
  claim result.is_ratio(
    @numerator.value() * other.denominator.value() - other.numerator.value() * @denominator.value(),
    @denominator.value() * other.denominator.value(),
  )

  @add(other.neg())
}

pub fn Fraction.mul(self, other: Fraction) -> Fraction {
  claim result.is_ratio(
    @numerator.value() * other.numerator.value(),
    @denominator.value() * other.denominator.value(),
  )

  Fraction(@numerator.mul(other.numerator), @denominator.mul(other.denominator))
}

pub fn Fraction.times(self, factor: Integer) -> Fraction {
  claim result.is_ratio(@numerator.value() * factor.value(), @denominator.value())

  Fraction(@numerator.mul(factor), @denominator)
}

pub spec fn Fraction.spelling(self) -> [u8] {
  if @denominator.value() == 1 { return signed_decimal(@numerator.value()) }
  signed_decimal(@numerator.value()) + "/" + signed_decimal(@denominator.value())
}

pub Fraction is Shown {
  fn text(self) -> Text {
    claim result == @spelling()

    proof @denominator.equals_by_value(integers.one())
    if @denominator == integers.one() { "{@numerator}" } else { "{@numerator}/{@denominator}" }
  }
}

spec fn are_digits(text: [u8]) -> Bool {
  text.size > 0 and every byte in text { '0' <= byte <= '9' }
}

// The text is digits with at most one / or point, and stands for `sign` times the number.
spec fn is_spelled(number: Fraction, sign: Int, text: [u8]) -> Bool {
  if text.cut('/') is (above, some(below)) {
    are_digits(above)
      and are_digits(below)
      and number.is_ratio(sign * value_of_digits(above, 10), value_of_digits(below, 10))
  } else if text.cut('.') is (whole, some(places)) {
    are_digits(whole + places)
      and number.is_ratio(sign * value_of_digits(whole + places, 10), big.power(10, places.size))
  } else {
    are_digits(text) and number.is_ratio(sign * value_of_digits(text, 10), 1)
  }
}

// Reads a number such as 12, -0.25 or 3/4.
pub fn parse(text: Str) -> Fraction? {
  // What's accepted is taken exactly, with no rounding.
  claim if result is some(number) {
    if text.starts_with("-") {
      is_spelled(number, -1, text[1..])
    } else {
      is_spelled(number, 1, text[Int(text.starts_with("+"))..])
    }
  }

  if text.strip_prefix("-") is some(unsigned) { return (try parse_unsigned(unsigned)).neg() }
  parse_unsigned(text.trim_prefix("+"))
}

fn parse_unsigned(text: Str) -> Fraction? {
  claim if result is some(number) { is_spelled(number, 1, text) }

  if text.cut('/') is (above, some(below)) {
    denominator = try parse_digits(below)
    if denominator.is_zero() { return none }
    return Fraction(try parse_digits(above), denominator)
  }

  if text.cut('.') is (whole, some(places)) {
    return Fraction(try parse_digits("{whole}{places}"), Integer.from_int(10).pow(places.size))
  }

  Fraction.whole(try parse_digits(text))
}

fn parse_digits(text: Str) -> Integer? {
  (try Nat.parse_decimal(text, max_digits: text.size)).to_integer()
}

// A number above zero.
pub spec data Multiplier { above: Int, below: Int }

// Each fraction is its number times the one multiplier.
pub spec fn are_multiples(
  fractions: [Fraction],
  numbers: [Integer],
  multiplier: Multiplier,
) -> Bool {
  multiplier.above > 0
    and multiplier.below > 0
    and numbers.size == fractions.size
    and every i in 0..numbers.size {
      fractions[i].is_ratio(numbers[i].value() * multiplier.above, multiplier.below)
    }
}

// The smallest whole numbers that have the same signs and the same ratios as these fractions.
pub fn whole_ratios(fractions: [Fraction]) -> List<Integer> {
  claim result.size == fractions.size
  claim any multiplier: Multiplier { are_multiples(fractions, result, multiplier) }

  var multiple = integers.one()
  for fraction in fractions {
    invariant multiple.value() > 0

    multiple = integers.lcm(multiple, fraction.denominator)
  }

  wholes = fractions.map(fraction => {
    integers.divide_exactly(fraction.numerator.mul(multiple), fraction.denominator)
  })

  factor = integers.common_factor(wholes)
  smallest = integers.divide_all(wholes, factor)
  prove are_multiples(fractions, smallest, Multiplier {
    above: factor.value(),
    below: multiple.value(),
  })

  smallest
}
