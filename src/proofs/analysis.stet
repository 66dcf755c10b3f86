// Carries what's proved of the equations over to the mechanism.
part of analysis

proof fn verdict_is_right(
  found: Freedoms,
  equations: [Equation],
  mechanism: Mechanism,
  pose: Pose,
) {
  spec joints = mechanism.joints

  require every rates: Trial {
    closes_loops(rates, equations) == is_possible(rates, mechanism, pose)
  }

  require every motion in found.driven + found.held { freedoms.is_real(motion, joints, equations) }
  require every motion in found.held { holds_motors(as_trial(motion.rates), joints) }

  claim if found.held.size > 0 { can_move_when_held(mechanism, pose) }
  claim if found.driven.size + found.held.size > 0 { can_move(mechanism, pose) }

  prove every motion in found.driven + found.held {
    is_possible(as_trial(motion.rates), mechanism, pose)
      and not is_still(as_trial(motion.rates), joints)
  }

  if found.held.size > 0 {
    prove (found.driven + found.held)[found.driven.size] == found.held[0]
  }

  if found.driven.size > 0 { prove (found.driven + found.held)[0] == found.driven[0] }
}

proof fn equation_is_met(
  number: Int,
  rates: Trial,
  equations: [Equation],
  closed_loops: [Loop],
  mechanism: Mechanism,
  pose: Pose,
) {
  require 0 <= number < equations.size
  require velocity.are_equations_of(equations, closed_loops, mechanism, pose)
  claim satisfies(rates, equations[number]) == meets(rates, number, closed_loops, mechanism, pose)

  direction = Direction.all[number % 6]
  prove 6 * (number / 6) + Int(direction) == number
  prove velocity.is_equation_of(
    equations[number],
    closed_loops[number / 6],
    direction,
    mechanism,
    pose,
  )
}

proof fn redundant_means_enforced(
  number: Int,
  equations: [Equation],
  closed_loops: [Loop],
  mechanism: Mechanism,
  pose: Pose,
) {
  require 0 <= number < equations.size
  require velocity.are_equations_of(equations, closed_loops, mechanism, pose)
  claim freedoms.follows_from_earlier(equations, number)
    == is_enforced_already(number, closed_loops, mechanism, pose)

  prove every rates: Trial {
    every other in 0..equations.size {
      satisfies(rates, equations[other]) == meets(rates, other, closed_loops, mechanism, pose)
    }
  } by {
    equation_is_met(other, rates, equations, closed_loops, mechanism, pose)
  }

  prove every rates: Trial {
    closes_loops(rates, equations[..number])
      == every earlier in 0..number { meets(rates, earlier, closed_loops, mechanism, pose) }
  }
}
