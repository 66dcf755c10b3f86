// Why a point's speeds are those of the mechanism.
part of points

// A link's velocity and a place on it, in whole numbers.
spec data Shifting { link: Velocity, place: Vector, scale: Int }

spec fn Shifting.is_given_by(self, link: [Fraction], position: [Fraction]) -> Bool {
  link.size == 6
    and @link.spin.stands_for(link[..3], 1)
    and @link.drift.stands_for(link[3..], @scale)
    and @place.stands_for(position, @scale)
}

// What's worked out from a fraction holds for any whole numbers that it stands for.
pub proof fn same_part(
  value: Speed?,
  amount: Fraction,
  above: Int,
  unit: Int,
  lead_rate: Int,
  square: Int,
) {
  spec (top, bottom) = (amount.numerator.value(), amount.denominator.value())

  require unit > 0 and lead_rate > 0 and amount.is_ratio(above, unit)
  require is_part(value, top, lead_rate * bottom, square)

  claim is_part(value, above, lead_rate * unit, square)

  if value is some(given) {
    given.has_one_ratio(top, lead_rate * bottom, above, lead_rate * unit, square)
  }
}
