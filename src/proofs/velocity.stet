// Why a loop's equations say that its joints' motions cancel.
part of velocity

// A shift is counted in the small units of length, and a turn has no length in it.
spec fn units(pose: Pose, direction: Direction) -> Int {
  claim result > 0

  if Int(direction) < 3 { 1 } else { kinematics.scale(pose) }
}

// What a step adds in one Direction, at a rate of 1.
spec fn step_part(step: Step, direction: Direction, mechanism: Mechanism, pose: Pose) -> Int {
  joint = mechanism.joints.get(step.joint) else return 0
  forward = part_of(unit_velocity(joint.kind, pose, step.joint), direction)
  if step.is_forward { forward } else { -forward }
}

spec fn are_parts(
  parts: [Fraction],
  steps: [Step],
  direction: Direction,
  mechanism: Mechanism,
  pose: Pose,
) -> Bool {
  parts.size == steps.size and every index, step in steps {
    parts[index].is_ratio(step_part(step, direction, mechanism, pose), units(pose, direction))
  }
}

// The sum of the first `count` steps' terms.
spec fn step_total(coefficients: [Integer], steps: [Step], rates: Trial, count: Int) -> Int {
  decreases count

  if count <= 0 or count > steps.size { return 0 }
  step_total(coefficients, steps, rates, count - 1)
    + entry(coefficients, count - 1) * rates.at(steps[count - 1].joint)
}

proof fn total_after_adding(
  after: [Integer],
  before: [Integer],
  joint: Int,
  amount: Int,
  rates: Trial,
  count: Int,
) {
  require joint >= 0
  require every other in 0..count {
    entry(after, other) == entry(before, other) + (if other == joint { amount } else { 0 })
  }

  claim total(after, rates, count)
    == total(before, rates, count) + (if joint < count { amount * rates.at(joint) } else { 0 })
  decreases count

  if count > 0 {
    total_after_adding(after, before, joint, amount, rates, count - 1)
  }
}

// If each coefficient is the same multiple of its step's part, so is their total of the gain.
proof fn step_total_is_multiple(
  coefficients: [Integer],
  left: Int,
  right: Int,
  steps: [Step],
  direction: Direction,
  mechanism: Mechanism,
  pose: Pose,
  rates: Trial,
  count: Int,
) {
  require 0 <= count <= steps.size
  require every index, step in steps {
    left * entry(coefficients, index) == right * step_part(step, direction, mechanism, pose)
  }

  claim left * step_total(coefficients, steps, rates, count)
    == right * gains(rates, mechanism, pose, direction).along(steps[..count])
  decreases count

  if count > 0 {
    step_total_is_multiple(
      coefficients,
      left,
      right,
      steps,
      direction,
      mechanism,
      pose,
      rates,
      count - 1,
    )
    step = steps[count - 1]
    all = gains(rates, mechanism, pose, direction)
    prove all.along(steps[..count])
      == all.along(steps[..count - 1])
        + step_part(step, direction, mechanism, pose) * rates.at(step.joint)
  }
}

proof fn multiples_say_the_same(
  equation: [Integer],
  coefficients: [Integer],
  multiplier: Multiplier,
  parts: [Fraction],
  steps: [Step],
  direction: Direction,
  mechanism: Mechanism,
  pose: Pose,
) {
  require are_parts(parts, steps, direction, mechanism, pose)
  require are_multiples(parts, coefficients, multiplier)
  require equation.size == mechanism.joints.size
  require every rates: Trial {
    total(equation, rates, equation.size) == step_total(coefficients, steps, rates, steps.size)
  }

  claim is_equation_of(equation, steps, direction, mechanism, pose)

  left = multiplier.above * units(pose, direction)
  prove every index, step in steps {
    left * entry(coefficients, index)
      == multiplier.below * step_part(step, direction, mechanism, pose)
  } by {
    parts[index].ratios_agree(
      entry(coefficients, index) * multiplier.above,
      multiplier.below,
      step_part(step, direction, mechanism, pose),
      units(pose, direction),
    )
  }

  prove every rates: Trial {
    satisfies(rates, equation) == (gains(rates, mechanism, pose, direction).along(steps) == 0)
  } by {
    step_total_is_multiple(
      coefficients, left, multiplier.below, steps, direction, mechanism, pose, rates, steps.size,
    )
  }
}

proof fn product_is_ratio(
  product: Fraction,
  number: Fraction,
  factor: Int,
  above: Int,
  below: Int,
) {
  require number.is_ratio(above, below)
  require product.is_ratio(number.numerator.value() * factor, number.denominator.value())
  claim product.is_ratio(above * factor, below)
}

proof fn difference_is_ratio(
  difference: Fraction,
  first: Fraction,
  second: Fraction,
  first_above: Int,
  second_above: Int,
  below: Int,
) {
  spec (a, b) = (first.numerator.value(), first.denominator.value())
  spec (c, d) = (second.numerator.value(), second.denominator.value())

  require first.is_ratio(first_above, below) and second.is_ratio(second_above, below)
  require difference.is_ratio(a * d - c * b, b * d)

  claim difference.is_ratio(first_above - second_above, below)

  prove (a * d - c * b) * below == (first_above - second_above) * (b * d)
  prove difference.numerator.value() * below * (b * d)
    == (first_above - second_above) * difference.denominator.value() * (b * d)
}
