// Why an equation isn't redundant if no other ends with its last joint. Start with just that joint
// moving, and satisfy the equations that end with later joints, one after another.
part of echelon

spec fn Echelon.alone(self, lead: Int) -> Trial {
  opaque

  claim every joint in 0..@widths.size {
    result.at(joint) == (if joint == lead { 1 } else { 0 })
  }

  Trial { rates: range_list(0, @widths.size).map(joint => if joint == lead { 1 } else { 0 }) }
}

// Scales the rates, and changes that of the joint `last` so that they satisfy the row.
spec fn adjusted(rates: Trial, row: [Integer], last: Int) -> Trial {
  opaque

  claim every joint in 0..row.size {
    result.at(joint)
      == entry(row, last) * rates.at(joint)
        - (if joint == last { total(row, rates, row.size) } else { 0 })
  }

  excess = total(row, rates, row.size)
  Trial {
    rates: range_list(0, row.size).map(joint => {
      entry(row, last) * rates.at(joint) - (if joint == last { excess } else { 0 })
    }),
  }
}

proof fn total_when_adjusted(
  other: [Integer],
  rates: Trial,
  row: [Integer],
  last: Int,
  count: Int,
) {
  require 0 <= last and count <= row.size
  claim total(other, adjusted(rates, row, last), count)
    == entry(row, last) * total(other, rates, count)
      - (if last < count { entry(other, last) * total(row, rates, row.size) } else { 0 })
  decreases count

  if count > 0 { total_when_adjusted(other, rates, row, last, count - 1) }
}

// The rates break the equation, but satisfy those that end with a narrower joint than `width`, or
// with one of the first `count` that's as wide.
spec fn Echelon.rule_out(self, rates: Trial, equation: [Integer], width: Int, count: Int) -> Bool {
  not satisfies(rates, equation) and every last in 0..@widths.size {
    if @ending_with[last] is some(row)
        and (@widths[last] < width or (@widths[last] == width and last < count)) {
      satisfies(rates, row)
    }
  }
}

proof fn Echelon.needs(self, equation: [Integer], lead: Int, width: Int, count: Int) {
  require 0 <= count <= @widths.size and 0 <= lead < @widths.size
  require ends_with(equation, lead, @widths) and @ending_with[lead] is none
  claim any rates: Trial { @rule_out(rates, equation, width, count) }
  decreases width * (@widths.size + 1) + count

  if width < @widths[lead] or (width == @widths[lead] and count <= lead) {
    start = @alone(lead)
    total_of_one(equation, start, lead, equation.size)
    prove @rule_out(start, equation, width, count) by {
      prove every last in 0..@widths.size {
        if @ending_with[last] is some(row) and entry(row, lead) == 0 { satisfies(start, row) }
      } by {
        if @ending_with[last] is some(row) { total_of_one(row, start, lead, row.size) }
      }
    }
  } else if count == 0 {
    @needs(equation, lead, width - 1, @widths.size)
  } else {
    last = count - 1
    @needs(equation, lead, width, last)
    if @widths[last] == width and @ending_with[last] is some(row) {
      prove every rates: Trial {
        if @rule_out(rates, equation, width, last) {
          @rule_out(adjusted(rates, row, last), equation, width, count)
        }
      } by {
        total_when_adjusted(equation, rates, row, last, row.size)
        prove every earlier in 0..@widths.size {
          if @ending_with[earlier] is some(other) {
            if earlier == last or (entry(other, last) == 0 and satisfies(rates, other)) {
              satisfies(adjusted(rates, row, last), other)
            }
          }
        } by {
          if @ending_with[earlier] is some(other) {
            total_when_adjusted(other, rates, row, last, row.size)
          }
        }
      }
    }
  }
}
