// An exact number in a report: a speed, an effort or a power, when the speed of a motion's lead is
// 1. An axis's length can put a square root in it.
part proofs/quantity

import big { Integer }
import ./fraction { Fraction }
import ./integers

// Its value is factor * sqrt(radicand). The radicand is positive, and is 1 if the value is
// rational.
pub data Quantity { factor: Fraction, radicand: Integer }

pub spec fn square_of_length(axis: [Integer]) -> Int {
  claim result >= 0

  last = axis.last() else return 0
  square_of_length(axis[..axis.size - 1]) + last.value() * last.value()
}

// Its value is above * sqrt(above_square) / (below * sqrt(below_square)), since the two have the
// same sign and the same square.
pub spec fn Quantity.is_ratio(
  self,
  above: Int,
  above_square: Int,
  below: Int,
  below_square: Int,
) -> Bool {
  opaque

  (top, bottom) = (@factor.numerator.value() * below, @factor.denominator.value() * above)
  @radicand.value() > 0
    and below != 0
    and below_square > 0
    and (top > 0) == (bottom > 0)
    and (top < 0) == (bottom < 0)
    and top * top * @radicand.value() * below_square == bottom * bottom * above_square
}

// The speed of a joint when the lead joint's is 1. Each one's speed is its rate times the length of
// its axis.
pub fn relative(
  rate: Integer,
  axis: [Integer],
  lead_rate: Integer,
  lead_axis: [Integer],
) -> Quantity {
  proved require square_of_length(axis) > 0
  claim result.is_ratio(
    rate.value(),
    square_of_length(axis),
    lead_rate.value(),
    square_of_length(lead_axis),
  )

  // With the ratio of the squared lengths as a/b, that of the lengths is sqrt(a) * sqrt(b) / b.
  ratio = Fraction(squared_length(axis), squared_length(lead_axis))
  above = square_root(ratio.numerator)
  below = square_root(ratio.denominator)
  speed = Quantity {
    factor: Fraction(rate.mul(above.whole).mul(below.whole), lead_rate.mul(ratio.denominator)),
    radicand: above.radicand.mul(below.radicand),
  }

  proof roots_give_ratio(
    speed,
    ratio,
    above,
    below,
    rate.value(),
    square_of_length(axis),
    lead_rate.value(),
    square_of_length(lead_axis),
  )
  speed
}

// What an amount that grows with a motion's rates comes to, when the lead joint's speed is 1.
pub fn per_lead(amount: Fraction, lead_rate: Integer, lead_axis: [Integer]) -> Quantity {
  proved require lead_rate.value() > 0 and square_of_length(lead_axis) > 0
  claim result.is_ratio(
    amount.numerator.value(),
    1,
    lead_rate.value() * amount.denominator.value(),
    square_of_length(lead_axis),
  )

  if amount.is_zero() { return Quantity { factor: amount, radicand: integers.one() } }
  relative(amount.numerator, [integers.one()], lead_rate.mul(amount.denominator), lead_axis)
}

fn squared_length(axis: [Integer]) -> Integer {
  claim result.value() == square_of_length(axis)

  var sum = integers.zero()
  for part in axis { sum = sum.add(part.mul(part)) }
  sum
}

// Its value is whole * sqrt(radicand).
type Root { whole: Integer, radicand: Integer }

spec fn Root.is_root_of(self, number: Int) -> Bool {
  @whole.value() > 0
    and @radicand.value() > 0
    and @whole.value() * @whole.value() * @radicand.value() == number
}

// Finding every square factor is as hard as factoring. One that's missed only makes the root
// longer.
const largest_trial_factor = 100

fn square_root(number: Integer) -> Root {
  proved require number.value() > 0
  claim result.is_root_of(number.value())

  var whole = integers.one(), radicand = number
  for factor in 2..largest_trial_factor + 1 {
    invariant Root { whole, radicand }.is_root_of(number.value())

    square = Integer.from_int(factor * factor)
    if square.compare(radicand) > 0 { break }
    while radicand.div_rem_truncated(square) is some(division) and division.remainder.is_zero() {
      radicand = division.quotient
      whole = whole.mul_int(factor)
    }
  }

  rest = radicand.magnitude.sqrt().to_integer()
  if rest.mul(rest) == radicand {
    return Root { whole: whole.mul(rest), radicand: integers.one() }
  }

  Root { whole, radicand }
}

pub fn Quantity.is_negative(self) -> Bool {
  claim result == (@factor.numerator.value() < 0)

  @factor.numerator.sign() < 0
}

pub fn Quantity.abs(self) -> Quantity {
  Quantity { ..self, factor: if @is_negative() { @factor.neg() } else { @factor } }
}

pub fn Quantity.is_whole(self) -> Bool {
  @radicand == integers.one() and @factor.denominator == integers.one()
}

pub spec fn Quantity.spelling(self) -> [u8] {
  factor = @factor.spelling()
  if @radicand.value() == 1 { return factor }
  prefix = if factor == "1" { "".bytes } else if factor == "-1" { "-".bytes } else { factor + "*" }
  prefix + "sqrt(" + signed_decimal(@radicand.value()) + ")"
}

pub Quantity is Shown {
  fn text(self) -> Text {
    claim result == @spelling()

    proof @radicand.equals_by_value(integers.one())
    if @radicand == integers.one() { return "{@factor}" }
    match "{@factor}" {
      "1" => "sqrt({@radicand})"
      "-1" => "-sqrt({@radicand})"
      else => "{@factor}*sqrt({@radicand})"
    }
  }
}

// A quantity that isn't zero, to four significant digits. It uses no floats, which could overflow.
pub fn Quantity.rounded(self) -> Text {
  above = @factor.numerator.pow(2).mul(@radicand)
  below = @factor.denominator.pow(2)

  // These places give at least five digits, and the fifth decides the rounding.
  places = 5 + below.decimal().size
  scaled = above.mul(Integer.from_int(100).pow(places)).div_rem_truncated(below)
    else panic("a denominator is never zero")
  digits = scaled.quotient.magnitude.sqrt().decimal()
  first_five = digits.first_bytes(5).to_int() else panic("these are digits")
  nearest = "{(first_five + 5) / 10}"  // It has five digits if 9999 was rounded up.
  exponent = digits.size - places - 1 + (nearest.size - 4)
  "{if @is_negative() { "-" } else { "" }}{with_point(nearest.first_bytes(4), exponent)}"
}

// Writes four digits, of which the first is worth 10 to the power `exponent`.
fn with_point(digits: Str, exponent: Int) -> Text {
  match exponent {
    -4..=-1 => "0.{"0".repeat(-exponent - 1)}{digits}"
    0..=2 => "{digits[..exponent + 1]}.{digits[exponent + 1..]}"
    3 => digits
    else => "{digits[..1]}.{digits[1..]}e{exponent}"
  }
}
