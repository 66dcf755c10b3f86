// Exact Gauss-Jordan elimination on equations whose right side is zero. A System is the last of the
// three stages that `solve` explains, in freedoms.stet.
//
// An equation has a coefficient for each joint, and a solution has a rate for each. Both are whole
// numbers. That loses nothing, since multiplying either by its denominators changes no answer.
part proofs/elimination

import big { Integer }
import ./integers

pub type Equation = List<Integer>
pub type Rates = List<Integer>

// A joint's coefficient or rate.
pub spec fn entry(numbers: [Integer], joint: Int) -> Int {
  if 0 <= joint < numbers.size { numbers[joint].value() } else { 0 }
}

// Any rates at all that a claim might try, even those that are too large for memory.
pub spec data Trial { rates: List<Int> }

pub spec fn Trial.at(self, joint: Int) -> Int {
  if 0 <= joint < @rates.size { @rates[joint] } else { 0 }
}

pub spec fn as_trial(rates: [Integer]) -> Trial { Trial { rates: rates.map(rate => rate.value()) } }

// The sum of an equation's first `count` terms.
pub spec fn total(equation: [Integer], rates: Trial, count: Int) -> Int {
  decreases count

  if count <= 0 { return 0 }
  total(equation, rates, count - 1) + entry(equation, count - 1) * rates.at(count - 1)
}

pub spec fn satisfies(rates: Trial, equation: [Integer]) -> Bool {
  total(equation, rates, equation.size) == 0
}

pub spec fn satisfies_all(rates: Trial, equations: [Equation]) -> Bool {
  every equation in equations { satisfies(rates, equation) }
}

// The equations that have been added, each solved for one joint, which is called its pivot. The
// other joints are free: their rates can be chosen at will, and they decide the rest.
pub type System { pub readonly is_motor: List<Bool>, solved_for: List<Equation?> }
  claim @solved_for.size == @is_motor.size
  claim every pivot in 0..@solved_for.size {
    if @solved_for[pivot] is some(row) { is_solved_for(row, pivot, @solved_for, @is_motor) }
  }

// An equation has its own pivot and no other. If that's a motor, it has nothing but motors.
spec fn is_solved_for(
  row: [Integer],
  pivot: Int,
  solved_for: [Equation?],
  is_motor: [Bool],
) -> Bool {
  row.size == solved_for.size
    and row.size == is_motor.size
    and entry(row, pivot) != 0
    and every joint in 0..row.size {
      if joint != pivot and entry(row, joint) != 0 {
        solved_for[joint] is none and (is_motor[joint] or not is_motor[pivot])
      }
    }
}

pub spec fn System.allows(self, rates: Trial) -> Bool {
  every pivot in 0..@solved_for.size {
    if @solved_for[pivot] is some(row) { satisfies(rates, row) }
  }
}

pub fn System.new(take is_motor: List<Bool>) -> System {
  claim result.is_motor == old is_motor
  claim every rates: Trial { result.allows(rates) }

  solved_for = List<Equation?>.filled(is_motor.size, none)
  System { is_motor, solved_for }
}

// The order of the equations makes no difference to the solutions, or to which joints are free.
pub fn System.of(take equations: List<Equation>, take is_motor: List<Bool>) -> System {
  claim result.is_motor == old is_motor
  claim every rates: Trial { result.allows(rates) == satisfies_all(rates, old equations) }

  var system = System(is_motor)
  for equation in take equations { _ = system.add(equation) }
  system
}

pub fn System.is_free(self, joint: Int) -> Bool { @solved_for[joint] is none }

// Returns false if the equation follows from those that were added before it. The program ignores
// that answer, since an Echelon has already judged what's redundant. It's kept for echelon.tests,
// as the plain check on that judgment, so this mustn't come to rely on an Echelon.
pub fn System.add(edit self, equation: [Integer]) -> Bool {
  require equation.size == @is_motor.size
  claim @is_motor == old @is_motor
  claim every rates: Trial {
    @allows(rates) == ((old self).allows(rates) and satisfies(rates, equation))
  }

  claim if not result { identical(self, old self) }
  claim if result {
    any rates: Trial { (old self).allows(rates) and not satisfies(rates, equation) }
  }

  reduced = @reduce(equation)
  pivot = choose_pivot(reduced.map(part => not part.is_zero()), @is_motor) else {
    prove every rates: Trial { satisfies(rates, reduced) } by {
      total_of_none(reduced, rates, reduced.size)
    }

    return false
  }

  // The equation is needed, since it rules out the motion that its pivot could have led.
  spec ruled_out = @led_by(pivot)
  prove @allows(ruled_out) and not satisfies(ruled_out, reduced) by {
    @led_by_is_allowed(pivot)
    total_of_one(reduced, ruled_out, pivot, reduced.size)
  }

  for edit solved in @solved_for {
    if edit solved is some(row) and not row[pivot].is_zero() { row = cancel(row, reduced, pivot) }
  }

  @solved_for[pivot] = reduced
  true
}

// Adds the equation which says that this joint's rate is zero.
pub fn System.stop(edit self, joint: Size) {
  require joint < @is_motor.size
  claim @is_motor == old @is_motor
  claim every rates: Trial {
    @allows(rates) == ((old self).allows(rates) and rates.at(joint) == 0)
  }

  var equation = List.filled(@is_motor.size, integers.zero())
  equation[joint] = integers.one()
  prove every rates: Trial { satisfies(rates, equation) == (rates.at(joint) == 0) } by {
    total_of_one(equation, rates, joint, equation.size)
  }

  _ = @add(equation)
}

// Rewrites an equation in terms of the free joints.
fn System.reduce(self, equation: [Integer]) -> Equation {
  proved require equation.size == @is_motor.size
  claim result.size == equation.size
  claim every joint in 0..result.size { @is_free(joint) or entry(result, joint) == 0 }
  claim every rates: Trial {
    if @allows(rates) { satisfies(rates, result) == satisfies(rates, equation) }
  }

  var reduced = copy equation
  for pivot, solved in @solved_for {
    // A pivot that has been canceled stays out, since no other row has it.
    invariant every joint in 0..pivot { @is_free(joint) or entry(reduced, joint) == 0 }

    if solved is some(row) and not reduced[pivot].is_zero() {
      reduced = cancel(reduced, row, pivot)
    }
  }

  reduced
}

// A motor is the last resort, so that everything that can be is expressed in terms of the motors.
// Otherwise the last joint is taken, which leaves those that were listed first free.
pub fn choose_pivot(has_joint: [Bool], is_motor: [Bool]) -> Int? {
  proved require has_joint.size == is_motor.size
  claim if result is some(pivot) {
    0 <= pivot < has_joint.size and has_joint[pivot] and every joint in 0..has_joint.size {
      not has_joint[joint] or is_motor[joint] or not is_motor[pivot]
    }
  } else {
    every joint in 0..has_joint.size { not has_joint[joint] }
  }

  var last_motor: Int? = none
  for joint in reverse 0..has_joint.size {
    if not has_joint[joint] { continue }
    if not is_motor[joint] { return joint }
    if last_motor is none { last_motor = joint }
  }

  last_motor
}

// Combines `equation` with `using`, so that the joint `pivot` drops out of it.
pub fn cancel(equation: [Integer], using: [Integer], pivot: Int) -> Equation {
  proved require equation.size == using.size and entry(using, pivot) != 0
  claim result.size == equation.size and entry(result, pivot) == 0
  claim every joint in 0..result.size {
    if entry(using, joint) == 0 { (entry(result, joint) == 0) == (entry(equation, joint) == 0) }
  }

  claim every rates: Trial {
    if satisfies(rates, using) { satisfies(rates, result) == satisfies(rates, equation) }
  }

  // A factor that these two share would only have to be divided out of every coefficient.
  shared = integers.gcd(using[pivot], equation[pivot])
  scale = integers.divide_exactly(using[pivot], shared)
  amount = integers.divide_exactly(equation[pivot], shared)
  combined = List.filled_by(equation.size, joint => {
    if equation[joint].is_zero() and using[joint].is_zero() { return integers.zero() }
    scale.mul(equation[joint]).sub(amount.mul(using[joint]))
  })

  factor = integers.common_factor(combined)
  smallest = integers.divide_all(combined, factor)
  prove every rates: Trial {
    factor.value() * total(smallest, rates, equation.size)
      == scale.value() * total(equation, rates, equation.size)
        - amount.value() * total(using, rates, equation.size)
  } by {
    total_is_linear(
      smallest,
      factor.value(),
      scale.value(),
      equation,
      amount.value(),
      using,
      rates,
      equation.size,
    )
  }

  smallest
}

// The solution in which the joint `lead` moves, and every other free joint is still.
pub fn System.solution(self, lead: Int) -> Rates {
  require @is_free(lead)
  claim result.size == @is_motor.size and entry(result, lead) > 0
  claim @allows(as_trial(result))
  claim every joint in 0..result.size {
    if joint != lead and @is_free(joint) { entry(result, joint) == 0 }
  }

  claim every joint in 0..result.size {
    if @is_motor[joint] and not @is_motor[lead] { entry(result, joint) == 0 }
  }

  lead_rate = @whole_rate(lead)
  rates = List.filled_by(@solved_for.size, joint => {
    if joint == lead { return lead_rate }
    row = @solved_for[joint] else return integers.zero()
    if row[lead].is_zero() { return integers.zero() }
    integers.divide_exactly(lead_rate.mul(row[lead]), row[joint]).neg()
  })

  prove every pivot in 0..@solved_for.size {
    if @solved_for[pivot] is some(row) { satisfies(as_trial(rates), row) }
  } by {
    if @solved_for[pivot] is some(row) { total_of_two(row, as_trial(rates), pivot, lead, row.size) }
  }

  rates
}

// A rate for the joint `lead` that makes every other joint's rate a whole number.
fn System.whole_rate(self, lead: Int) -> Integer {
  claim result.value() > 0

  var rate = integers.one()
  for pivot, solved in @solved_for {
    if solved is some(row) and not row[lead].is_zero() { rate = integers.lcm(rate, row[pivot]) }
  }

  rate
}
