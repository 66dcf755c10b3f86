// Solves the equations modulo a prime, where no number can grow, to see what their solution will
// look like. This is the first of the three stages that `solve` explains, in freedoms.stet. It only
// guides the order of the exact work, so an unlucky prime can cost time, but can't change an
// answer.
import big { Integer }
import ./elimination { Equation }

const prime = 2_147_483_629

type Residue = u32 where it < prime

// For each joint, how many joints its solved equation will have, counting itself. That's 0 for a
// joint that leads a motion, and 1 for one that can't move.
pub fn widths(equations: [Equation], is_motor: [Bool]) -> List<Size> {
  require every equation in equations { equation.size == is_motor.size }

  var solved_for = List<List<Residue>?>.filled(is_motor.size, none)
  for equation in equations {
    var reduced = equation.map(coefficient => residue(coefficient))
    for joint, solved in solved_for {
      if solved is some(row) { cancel(edit reduced, row, joint) }
    }

    pivot = elimination.choose_pivot(reduced.map(part => part != 0), is_motor) else continue
    for edit solved in solved_for {
      if edit solved is some(row) { cancel(edit row, reduced, pivot) }
    }

    solved_for[pivot] = reduced
  }

  solved_for.map(solved => if solved is some(row) { row.count(part => part != 0) } else { 0 })
}

fn residue(number: Integer) -> Residue {
  if number.is_zero() { return 0 }
  division = number.div_rem_floor(Integer.from_int(prime)) else panic("a prime isn't zero")
  Residue(division.remainder.to_int() else panic("a remainder is below the prime"))
}

fn cancel(edit equation: [Residue], using: [Residue], pivot: Int) {
  if equation[pivot] == 0 { return }
  (scale, amount) = (Int(using[pivot]), prime - Int(equation[pivot]))
  for joint, edit part in equation {
    if part != 0 or using[joint] != 0 {
      part = Residue((scale * Int(part) + amount * Int(using[joint])) % prime)
    }
  }
}
