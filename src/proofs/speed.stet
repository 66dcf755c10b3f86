// The algebra behind a speed's square root.
part of speed

proof fn roots_give_ratio(
  speed: Speed,
  ratio: Fraction,
  above: Root,
  below: Root,
  rate: Int,
  square: Int,
  lead_rate: Int,
  lead_square: Int,
) {
  spec (a, b) = (ratio.numerator.value(), ratio.denominator.value())
  spec whole = above.whole.value() * below.whole.value()

  require lead_square > 0 and ratio.is_ratio(square, lead_square)
  require above.is_root_of(a) and below.is_root_of(b)
  require speed.factor.is_ratio(rate * whole, lead_rate * b)
  require speed.radicand.value() == above.radicand.value() * below.radicand.value()

  claim speed.is_ratio(rate, square, lead_rate, lead_square)

  top = speed.factor.numerator.value() * lead_rate
  bottom = speed.factor.denominator.value() * rate
  radicand = speed.radicand.value()
  prove whole > 0 and radicand > 0 and whole * whole * radicand == a * b
  same_squares(top, bottom, whole, radicand, a, b, square, lead_square)
}

proof fn same_squares(
  top: Int,
  bottom: Int,
  whole: Int,
  radicand: Int,
  a: Int,
  b: Int,
  square: Int,
  lead_square: Int,
) {
  require b > 0, top * b == bottom * whole, whole * whole * radicand == a * b
  require a * lead_square == square * b
  claim top * top * radicand * lead_square == bottom * bottom * square

  prove top * top * radicand * b == bottom * bottom * a
}
