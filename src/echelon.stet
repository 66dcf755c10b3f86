// Finds the redundant equations, and sorts the others into an order that's quick to solve. This is
// the second of the three stages that `solve` explains, in freedoms.stet.
//
// It doesn't solve them, so that the numbers stay short. Each is only reduced until it ends with a
// joint that no other ends with, and the joints are ordered by how many leads they depend on.
part proofs/echelon

import big { Integer }
import ./elimination {
  Equation, Trial, cancel, entry, satisfies, satisfies_all, total, total_of_none, total_of_one,
}

// Joints are ordered by their widths (see rehearsal.stet), and then as they were declared. Any
// widths give the same answers.
pub type Echelon { pub readonly widths: List<Size>, ending_with: List<Equation?> }
  claim @ending_with.size == @widths.size
  claim every last in 0..@widths.size {
    if @ending_with[last] is some(row) { ends_with(row, last, @widths) }
  }

spec fn ends_with(row: [Integer], last: Int, widths: [Size]) -> Bool {
  row.size == widths.size
    and 0 <= last < row.size
    and entry(row, last) != 0
    and every joint in 0..row.size {
      entry(row, joint) == 0
        or widths[joint] < widths[last]
        or (widths[joint] == widths[last] and joint <= last)
    }
}

spec fn satisfies_rows(rates: Trial, rows: [Equation?]) -> Bool {
  every last in 0..rows.size {
    if rows[last] is some(row) { satisfies(rates, row) }
  }
}

pub spec fn Echelon.allows(self, rates: Trial) -> Bool { satisfies_rows(rates, @ending_with) }

pub fn Echelon.new(take widths: List<Size>) -> Echelon {
  claim every rates: Trial { result.allows(rates) }

  ending_with = List<Equation?>.filled(widths.size, none)
  Echelon { widths, ending_with }
}

// Returns false if the equation is redundant, because it follows from those before it. This is the
// answer that's reported.
pub fn Echelon.add(edit self, equation: [Integer]) -> Bool {
  require equation.size == @widths.size
  claim @widths == old @widths
  claim every rates: Trial {
    @allows(rates) == ((old self).allows(rates) and satisfies(rates, equation))
  }

  claim if not result { identical(self, old self) }
  claim if result {
    any rates: Trial { (old self).allows(rates) and not satisfies(rates, equation) }
  }

  reduced = @reduce(equation)
  last = last_joint(reduced, @widths) else {
    prove every rates: Trial { satisfies(rates, reduced) } by {
      total_of_none(reduced, rates, reduced.size)
    }

    return false
  }

  prove any rates: Trial { @allows(rates) and not satisfies(rates, reduced) } by {
    @needs(reduced, last, Size.largest(), @widths.size)
  }

  @ending_with[last] = reduced
  @spread_short_equations(last)
  true
}

// Rewrites an equation until no other ends with its last joint.
fn Echelon.reduce(self, equation: [Integer]) -> Equation {
  proved require equation.size == @widths.size
  claim result.size == equation.size
  claim every last in 0..result.size {
    @ending_with[last] is none or not ends_with(result, last, @widths)
  }

  claim every rates: Trial {
    if @allows(rates) { satisfies(rates, result) == satisfies(rates, equation) }
  }

  var reduced = copy equation
  for joint, kept in @ending_with {
    if kept is some(row) and not reduced[joint].is_zero() and is_short(row) {
      reduced = cancel(reduced, row, joint)
    }
  }

  while last_joint(reduced, @widths) is some(last) and @ending_with[last] is some(row) {
    reduced = cancel(reduced, row, last)
  }

  reduced
}

// A short equation is put into all the others at once, since it can't lengthen them. Otherwise each
// redundant equation of a stiff mechanism would have to be followed through all the rest.
fn Echelon.spread_short_equations(edit self, newest: Size) {
  claim @widths == old @widths
  claim every rates: Trial { @allows(rates) == (old self).allows(rates) }

  var waiting: List<Size> = [newest]
  while waiting.pop() is some(joint) {
    some(kept) = @ending_with[joint] else continue
    if not is_short(kept) { continue }
    short = copy kept
    for last, edit other in @ending_with {
      if last != joint and edit other is some(row) and not row[joint].is_zero() {
        was_short = is_short(row)
        row = cancel(row, short, joint)
        if not was_short { waiting.push(last) }
      }
    }
  }
}

// It stops a joint, or ties one to another.
fn is_short(equation: [Integer]) -> Bool { equation.count(part => not part.is_zero()) <= 2 }

fn last_joint(equation: [Integer], widths: [Size]) -> Size? {
  proved require equation.size == widths.size
  claim if result is some(last) {
    ends_with(equation, last, widths)
  } else {
    every joint in 0..equation.size { entry(equation, joint) == 0 }
  }

  var last: Size? = none
  for joint, part in equation {
    if part.is_zero() { continue }
    if last is some(other) and widths[joint] < widths[other] { continue }
    last = joint
  }

  last
}

// Each equation has only the leads, and joints that those before it end with.
pub fn Echelon.into_equations(take self) -> List<Equation> {
  claim every rates: Trial { satisfies_all(rates, result) == (old self).allows(rates) }

  Echelon { widths, ending_with } = take self
  var left = ending_with, equations = List<Equation>()
  order = List.filled_by(widths.size, joint => joint).sorted_by(joint => widths[joint])
  prove every joint in 0..widths.size { order.has(joint) }
  for done, joint in order {
    invariant left.size == widths.size and every i in 0..done { left[order[i]] is none }
    invariant every rates: Trial {
      (old self).allows(rates) == (satisfies_all(rates, equations) and satisfies_rows(rates, left))
    }

    if left[joint].take() is some(row) { equations.push(row) }
  }

  equations
}
