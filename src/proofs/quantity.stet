// The algebra behind a quantity's square root.
part of quantity

proof fn roots_give_ratio(
  speed: Quantity,
  ratio: Fraction,
  above: Root,
  below: Root,
  rate: Int,
  square: Int,
  lead_rate: Int,
  lead_square: Int,
) {
  spec (a, b) = (ratio.numerator.value(), ratio.denominator.value())
  spec whole = above.whole.value() * below.whole.value()

  require lead_square > 0 and ratio.is_ratio(square, lead_square)
  require above.is_root_of(a) and below.is_root_of(b)
  require speed.factor.is_ratio(rate * whole, lead_rate * b)
  require speed.radicand.value() == above.radicand.value() * below.radicand.value()

  claim speed.is_ratio(rate, square, lead_rate, lead_square)

  top = speed.factor.numerator.value() * lead_rate
  bottom = speed.factor.denominator.value() * rate
  radicand = speed.radicand.value()
  prove whole > 0 and radicand > 0 and whole * whole * radicand == a * b
  same_squares(top, bottom, whole, radicand, a, b, square, lead_square)
}

proof fn same_squares(
  top: Int,
  bottom: Int,
  whole: Int,
  radicand: Int,
  a: Int,
  b: Int,
  square: Int,
  lead_square: Int,
) {
  require b > 0, top * b == bottom * whole, whole * whole * radicand == a * b
  require a * lead_square == square * b
  claim top * top * radicand * lead_square == bottom * bottom * square

  prove top * top * radicand * b == bottom * bottom * a
}

// A quantity that's one ratio over a square root is another just when the two ratios are equal.
pub proof fn Quantity.has_one_ratio(
  self,
  above: Int,
  below: Int,
  other_above: Int,
  other_below: Int,
  square: Int,
) {
  require below > 0 and other_below > 0 and @is_ratio(above, 1, below, square)
  claim @is_ratio(other_above, 1, other_below, square)
    == (above * other_below == other_above * below)

  unfold @is_ratio(above, 1, below, square)
  unfold @is_ratio(other_above, 1, other_below, square)
  (top, bottom) = (@factor.numerator.value(), @factor.denominator.value())
  (first, second) = (above * other_below, other_above * below)
  weight = top * top * @radicand.value() * square
  prove (top > 0) == (above > 0) and (top < 0) == (above < 0)
  prove weight * (below * below) == bottom * bottom * (above * above)
  if first == second {
    prove (other_above > 0) == (above > 0) and (other_above < 0) == (above < 0)
    scale_squares(weight, bottom * bottom, above, below, other_above, other_below)
  } else if @is_ratio(other_above, 1, other_below, square) {
    prove (top > 0) == (other_above > 0) and (top < 0) == (other_above < 0)
    prove weight * (other_below * other_below) == bottom * bottom * (other_above * other_above)
    scale_squares(weight, bottom * bottom, above, below, other_above, other_below)
    prove (first > 0) == (second > 0) and (first < 0) == (second < 0)
    squares_decide(first, second)
  }
}

proof fn scale_squares(left: Int, right: Int, a: Int, b: Int, c: Int, d: Int) {
  require right > 0 and b > 0 and left * (b * b) == right * (a * a)
  claim (left * (d * d) == right * (c * c)) == ((a * d) * (a * d) == (c * b) * (c * b))

  gap = left * (d * d) - right * (c * c)
  other_gap = (a * d) * (a * d) - (c * b) * (c * b)
  zero_together(gap, b * b, other_gap, right)
}

proof fn zero_together(one: Int, one_factor: Int, other: Int, other_factor: Int) {
  require one_factor > 0 and other_factor > 0 and one * one_factor == other * other_factor
  claim (one == 0) == (other == 0)
}

proof fn squares_decide(one: Int, other: Int) {
  require (one > 0) == (other > 0) and (one < 0) == (other < 0) and one * one == other * other
  claim one == other
}
