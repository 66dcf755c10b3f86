// Lemmas about the sum of an equation's terms.
part of elimination

// If factor * combined is scale * first - amount * second in each coefficient, so is its total.
proof fn total_is_linear(
  combined: [Integer],
  factor: Int,
  scale: Int,
  first: [Integer],
  amount: Int,
  second: [Integer],
  rates: Trial,
  count: Int,
) {
  require every joint in 0..count {
    factor * entry(combined, joint) == scale * entry(first, joint) - amount * entry(second, joint)
  }

  claim factor * total(combined, rates, count)
    == scale * total(first, rates, count) - amount * total(second, rates, count)
  decreases count

  if count > 0 {
    total_is_linear(combined, factor, scale, first, amount, second, rates, count - 1)
  }
}

// If every term is zero, so is the total.
pub proof fn total_of_none(equation: [Integer], rates: Trial, count: Int) {
  require every joint in 0..count { entry(equation, joint) == 0 or rates.at(joint) == 0 }
  claim total(equation, rates, count) == 0
  decreases count

  if count > 0 { total_of_none(equation, rates, count - 1) }
}

spec fn term_before(equation: [Integer], rates: Trial, joint: Int, count: Int) -> Int {
  if joint < count { entry(equation, joint) * rates.at(joint) } else { 0 }
}

// If all but one term are zero, the total is that one.
pub proof fn total_of_one(equation: [Integer], rates: Trial, one: Int, count: Int) {
  require every joint in 0..count {
    joint == one or entry(equation, joint) == 0 or rates.at(joint) == 0
  }

  claim total(equation, rates, count) == term_before(equation, rates, one, count)
  decreases count

  if count > 0 { total_of_one(equation, rates, one, count - 1) }
}

// If all but two terms are zero, the total is the sum of those.
proof fn total_of_two(equation: [Integer], rates: Trial, one: Int, other: Int, count: Int) {
  require one != other
  require every joint in 0..count {
    joint == one or joint == other or entry(equation, joint) == 0 or rates.at(joint) == 0
  }

  claim total(equation, rates, count)
    == term_before(equation, rates, one, count) + term_before(equation, rates, other, count)
  decreases count

  if count > 0 { total_of_two(equation, rates, one, other, count - 1) }
}

// The free joints decide the rest.
pub proof fn System.free_joints_decide(self, rates: Trial) {
  require @allows(rates)
  require every joint in 0..@is_motor.size {
    if @is_free(joint) { rates.at(joint) == 0 }
  }

  claim every joint in 0..@is_motor.size { rates.at(joint) == 0 } by {
    if @solved_for[joint] is some(row) { total_of_one(row, rates, joint, row.size) }
  }
}

// The product of the first `count` joints' pivot coefficients, apart from that of `skipped`.
spec fn System.pivot_product(self, count: Int, skipped: Int) -> Int {
  decreases count
  claim result != 0

  if count <= 0 { return 1 }
  before = @pivot_product(count - 1, skipped)
  if count - 1 == skipped or count > @solved_for.size { return before }
  if @solved_for[count - 1] is some(row) { before * entry(row, count - 1) } else { before }
}

proof fn System.pivot_product_splits(self, count: Int, pivot: Int) {
  require 0 <= pivot < @solved_for.size
  claim if @solved_for[pivot] is some(row) {
    @pivot_product(count, -1)
      == @pivot_product(count, pivot) * (if pivot < count { entry(row, pivot) } else { 1 })
  }

  decreases count

  if count > 0 { @pivot_product_splits(count - 1, pivot) }
}

spec fn System.rate_led_by(self, lead: Int, joint: Int) -> Int {
  if joint == lead { return @pivot_product(@solved_for.size, -1) }
  if @solved_for.get(joint) is some(some(row)) {
    return -entry(row, lead) * @pivot_product(@solved_for.size, joint)
  }

  0
}

// A multiple of `solution(lead)`. It needs no division, so a proof knows that there always is one.
spec fn System.led_by(self, lead: Int) -> Trial {
  Trial { rates: range_list(0, @solved_for.size).map(joint => @rate_led_by(lead, joint)) }
}

proof fn System.led_by_is_allowed(self, lead: Int) {
  require 0 <= lead < @solved_for.size and @is_free(lead)
  claim @allows(@led_by(lead))

  prove every pivot in 0..@solved_for.size {
    if @solved_for[pivot] is some(row) { satisfies(@led_by(lead), row) }
  } by {
    if @solved_for[pivot] is some(row) {
      @pivot_product_splits(@solved_for.size, pivot)
      prove @led_by(lead).at(lead) == @pivot_product(row.size, pivot) * entry(row, pivot)
      prove @led_by(lead).at(pivot) == -entry(row, lead) * @pivot_product(row.size, pivot)
      total_of_two(row, @led_by(lead), pivot, lead, row.size)
    }
  }
}
