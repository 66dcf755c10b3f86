// Divisors and multiples of integers of any size.
import big { Integer }

pub fn zero() -> Integer { Integer.from_int(0) }
pub fn one() -> Integer { Integer.from_int(1) }

// The greatest common divisor, which is never negative.
pub fn gcd(a: Integer, b: Integer) -> Integer { a.magnitude.gcd(b.magnitude).to_integer() }

// The least common multiple of two numbers that aren't zero. It's positive.
pub fn lcm(a: Integer, b: Integer) -> Integer {
  claim if a.value() != 0 and b.value() != 0 { result.value() > 0 }

  divide_exactly(a, gcd(a, b)).mul(b).abs()
}

// Divides by a factor. The library's gcd isn't proved, so this checks that nothing is left over.
pub fn divide_exactly(number: Integer, factor: Integer) -> Integer {
  claim factor.value() != 0 and result.value() * factor.value() == number.value()

  division = number.div_rem_truncated(factor) else panic("a factor is never zero")
  if not division.remainder.is_zero() { panic("a factor leaves no remainder") }
  division.quotient
}

// The greatest number that divides them all, or 1 if they're all zero.
pub fn common_factor(numbers: [Integer]) -> Integer {
  claim result.value() > 0

  unit = one()
  var factor = zero()
  for number in numbers {
    if number.is_zero() { continue }
    factor = gcd(factor, number)
    if factor == unit { break }
  }

  if factor.is_zero() { unit } else { factor }
}

pub fn divide_all(take numbers: List<Integer>, factor: Integer) -> List<Integer> {
  claim result.size == (old numbers).size
  claim every i in 0..result.size {
    result[i].value() * factor.value() == (old numbers)[i].value()
  }

  if factor == one() { return numbers }
  numbers.map(number => if number.is_zero() { zero() } else { divide_exactly(number, factor) })
}
