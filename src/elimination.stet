// Exact Gauss-Jordan elimination on equations whose right side is zero.
//
// An equation has a coefficient for each joint, and a solution has a rate for each. Both are whole
// numbers. That loses nothing, since multiplying either by its denominators changes no answer.
import big { Integer }
import ./integers

pub type Equation = List<Integer>
pub type Rates = List<Integer>

// The equations that have been added, each solved for one joint, which is called its pivot. The
// other joints are free: their rates can be chosen at will, and they decide the rest.
pub type System { pub readonly is_motor: List<Bool>, solved_for: List<Equation?> }

pub fn System.new(take is_motor: List<Bool>) -> System {
  solved_for = List<Equation?>.filled(is_motor.size, none)
  System { is_motor, solved_for }
}

pub fn System.is_free(self, joint: Int) -> Bool { @solved_for[joint] is none }

// Returns false if the equation is redundant, because it follows from those before it.
pub fn System.add(edit self, equation: [Integer]) -> Bool {
  require equation.size == @is_motor.size

  reduced = @reduce(equation)
  pivot = choose_pivot(reduced, @is_motor) else return false
  for edit solved in @solved_for {
    if edit solved is some(row) and not row[pivot].is_zero() { row = cancel(row, reduced, pivot) }
  }

  @solved_for[pivot] = reduced
  true
}

// Rewrites an equation in terms of the free joints.
fn System.reduce(self, equation: [Integer]) -> Equation {
  var reduced = copy equation
  for pivot, solved in @solved_for {
    if solved is some(row) and not reduced[pivot].is_zero() {
      reduced = cancel(reduced, row, pivot)
    }
  }

  reduced
}

// A motor is the last resort, so that everything that can be is expressed in terms of the motors.
// Otherwise the last joint is taken, which leaves those that were listed first free.
fn choose_pivot(equation: [Integer], is_motor: [Bool]) -> Int? {
  var last_motor: Int? = none
  for joint in reverse 0..equation.size {
    if equation[joint].is_zero() { continue }
    if not is_motor[joint] { return joint }
    if last_motor is none { last_motor = joint }
  }

  last_motor
}

// Combines `equation` with `using`, so that the joint `pivot` drops out of it.
fn cancel(equation: [Integer], using: [Integer], pivot: Int) -> Equation {
  scale = using[pivot]
  amount = equation[pivot]
  integers.lowest_terms(List.filled_by(equation.size, joint => {
    if equation[joint].is_zero() and using[joint].is_zero() { return integers.zero() }
    scale.mul(equation[joint]).sub(amount.mul(using[joint]))
  }))
}

// The solution in which the joint `lead` moves, and every other free joint is still.
pub fn System.solution(self, lead: Int) -> Rates {
  require @is_free(lead)

  lead_rate = @whole_rate(lead)
  List.filled_by(@solved_for.size, joint => {
    if joint == lead { return lead_rate }
    row = @solved_for[joint] else return integers.zero()
    if row[lead].is_zero() { return integers.zero() }
    integers.divide_exactly(lead_rate.mul(row[lead]), row[joint]).neg()
  })
}

// A rate for the joint `lead` that makes every other joint's rate a whole number.
fn System.whole_rate(self, lead: Int) -> Integer {
  var rate = integers.one()
  for pivot, solved in @solved_for {
    if solved is some(row) and not row[lead].is_zero() { rate = integers.lcm(rate, row[pivot]) }
  }

  rate
}
