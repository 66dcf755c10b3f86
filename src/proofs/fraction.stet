// Arithmetic on fractions is that on any whole numbers that they stand for.
part of fraction

pub proof fn difference_is_ratio(
  difference: Fraction,
  first: Fraction,
  second: Fraction,
  first_above: Int,
  second_above: Int,
  below: Int,
) {
  spec (a, b) = (first.numerator.value(), first.denominator.value())
  spec (c, d) = (second.numerator.value(), second.denominator.value())

  require first.is_ratio(first_above, below) and second.is_ratio(second_above, below)
  require difference.is_ratio(a * d - c * b, b * d)

  claim difference.is_ratio(first_above - second_above, below)

  prove difference.numerator.value() * below * (b * d)
    == (first_above - second_above) * difference.denominator.value() * (b * d)
}

pub proof fn sum_is_ratio(
  sum: Fraction,
  first: Fraction,
  second: Fraction,
  first_above: Int,
  second_above: Int,
  below: Int,
) {
  spec (a, b) = (first.numerator.value(), first.denominator.value())
  spec (c, d) = (second.numerator.value(), second.denominator.value())

  require first.is_ratio(first_above, below) and second.is_ratio(second_above, below)
  require sum.is_ratio(a * d + c * b, b * d)

  claim sum.is_ratio(first_above + second_above, below)

  prove sum.numerator.value() * below * (b * d)
    == (first_above + second_above) * sum.denominator.value() * (b * d)
}

pub proof fn product_is_ratio(
  product: Fraction,
  first: Fraction,
  second: Fraction,
  first_above: Int,
  first_below: Int,
  second_above: Int,
  second_below: Int,
) {
  spec (a, b) = (first.numerator.value(), first.denominator.value())
  spec (c, d) = (second.numerator.value(), second.denominator.value())

  require first.is_ratio(first_above, first_below) and second.is_ratio(second_above, second_below)
  require product.is_ratio(a * c, b * d)

  claim product.is_ratio(first_above * second_above, first_below * second_below)

  prove product.numerator.value() * (first_below * second_below) * (b * d)
    == (first_above * second_above) * product.denominator.value() * (b * d)
}

pub proof fn multiple_is_ratio(
  multiple: Fraction,
  number: Fraction,
  factor: Int,
  above: Int,
  below: Int,
) {
  require number.is_ratio(above, below)
  require multiple.is_ratio(number.numerator.value() * factor, number.denominator.value())
  claim multiple.is_ratio(above * factor, below)
}
