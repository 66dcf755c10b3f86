// Lemmas about the sum of an equation's terms.
part of elimination

// If factor * combined is scale * first - amount * second in each coefficient, so is its total.
proof fn total_is_linear(
  combined: [Integer],
  factor: Int,
  scale: Int,
  first: [Integer],
  amount: Int,
  second: [Integer],
  rates: [Integer],
  count: Int,
) {
  require every joint in 0..count {
    factor * entry(combined, joint) == scale * entry(first, joint) - amount * entry(second, joint)
  }

  claim factor * total(combined, rates, count)
    == scale * total(first, rates, count) - amount * total(second, rates, count)
  decreases count

  if count > 0 {
    total_is_linear(combined, factor, scale, first, amount, second, rates, count - 1)
  }
}

spec fn term_before(equation: [Integer], rates: [Integer], joint: Int, count: Int) -> Int {
  if joint < count { entry(equation, joint) * entry(rates, joint) } else { 0 }
}

// If all but two terms are zero, the total is the sum of those. A negative joint has no term.
proof fn total_of_two(equation: [Integer], rates: [Integer], one: Int, other: Int, count: Int) {
  require one != other
  require every joint in 0..count {
    joint == one or joint == other or entry(equation, joint) == 0 or entry(rates, joint) == 0
  }

  claim total(equation, rates, count)
    == term_before(equation, rates, one, count) + term_before(equation, rates, other, count)
  decreases count

  if count > 0 { total_of_two(equation, rates, one, other, count - 1) }
}

// The free joints decide the rest.
pub proof fn System.free_joints_decide(self, rates: [Integer]) {
  require @allows(rates)
  require every joint in 0..@is_motor.size {
    if @is_free(joint) { entry(rates, joint) == 0 }
  }

  claim every joint in 0..@is_motor.size { entry(rates, joint) == 0 } by {
    if @solved_for[joint] is some(row) { total_of_two(row, rates, joint, -1, row.size) }
  }
}
