// Writes the velocity equations of closed loops, and adds up the velocities along a path.
//
// A joint's rate is its speed divided by the length of its axis, which keeps the equations
// rational.
part proofs/velocity

import big { Integer }
import ./elimination {
  Equation, Trial, as_trial, entry, satisfies, satisfies_all, total, total_of_none,
}
import ./fraction { Fraction, Multiplier, are_multiples }
import ./integers
import ./kinematics { Movement, Vector, Velocity, coordinate, holds_latches }
import ./loops { Gains, Loop, Step }
import ./mechanism { Kind, Mechanism, Placement, Pose }

// The six ways that one link can move against another. Going around a loop, the joints' motions
// have to add up to nothing in each. A shift is the velocity of the point that's at the origin.
pub table Direction | label: Str {
  turn_x            | "turn x"
  turn_y            | "turn y"
  turn_z            | "turn z"
  shift_x           | "shift x"
  shift_y           | "shift y"
  shift_z           | "shift z"
}

// One Direction of a velocity.
pub spec fn part_of(velocity: Velocity, direction: Direction) -> Int {
  match direction {
    :turn_x => velocity.spin.x
    :turn_y => velocity.spin.y
    :turn_z => velocity.spin.z
    :shift_x => velocity.drift.x
    :shift_y => velocity.drift.y
    :shift_z => velocity.drift.z
  }
}

// A shift is counted in the small units of length, and a turn has no length in it.
pub spec fn units(pose: Pose, direction: Direction) -> Int {
  claim result > 0

  if Int(direction) < 3 { 1 } else { kinematics.scale(pose) }
}

// These six fractions are the velocity, in the description's own units.
pub spec fn are_parts_of(parts: [Fraction], velocity: Velocity, pose: Pose) -> Bool {
  parts.size == 6 and every direction: Direction {
    parts[Int(direction)].is_ratio(part_of(velocity, direction), units(pose, direction))
  }
}

// How a joint with a rate of 1 moves its second link, when its first is still.
pub spec fn unit_velocity(kind: Kind, pose: Pose, joint: Int) -> Velocity {
  axis = kinematics.axis(pose, joint)
  match kind {
    :hinge => Velocity { spin: axis, drift: kinematics.position(pose, joint).cross(axis) }
    :slider => Velocity { drift: axis.times(kinematics.scale(pose)) }
  }
}

// What each joint adds to a link's velocity in one Direction, at these rates.
pub spec fn gains(rates: Trial, mechanism: Mechanism, pose: Pose, direction: Direction) -> Gains {
  by_joint = range_list(0, mechanism.joints.size).map(joint => {
    rates.at(joint) * part_of(unit_velocity(mechanism.joints[joint].kind, pose, joint), direction)
  })

  Gains { by_joint }
}

// The equation says just that the joints' motions in this Direction cancel around the loop.
pub spec fn is_equation_of(
  equation: [Integer],
  steps: [Step],
  direction: Direction,
  mechanism: Mechanism,
  pose: Pose,
) -> Bool {
  opaque

  equation.size == mechanism.joints.size and every rates: Trial {
    satisfies(rates, equation) == (gains(rates, mechanism, pose, direction).along(steps) == 0)
  }
}

// How fast a joint with a rate of 1 moves its second link in each Direction.
fn twist(kind: Kind, pose: Pose, joint: Size) -> List<Fraction> {
  claim result.size == 6
  claim every direction: Direction {
    result[Int(direction)].is_ratio(
      part_of(unit_velocity(kind, pose, joint), direction),
      units(pose, direction),
    )
  }

  axis = pose.placements[joint].axis.map(part => Fraction.whole(part))
  match kind {
    :hinge =>
      axis + [moment(pose, joint, 1, 2), moment(pose, joint, 2, 0), moment(pose, joint, 0, 1)]
    :slider => List.filled(3, Fraction.zero()) + axis
  }
}

// One part of the cross product of a joint's position and its axis.
fn moment(pose: Pose, joint: Size, i: Size, j: Size) -> Fraction {
  proved require joint < pose.placements.size and i < 3 and j < 3
  spec parts = pose.placements[joint].axis
  claim result.is_ratio(
    coordinate(pose, joint, i) * parts[j].value() - coordinate(pose, joint, j) * parts[i].value(),
    kinematics.scale(pose),
  )

  Placement { position, axis, .. } = pose.placements[joint]
  (first, second) = (position[i].times(axis[j]), position[j].times(axis[i]))
  difference = first.sub(second)
  proof {
    scale = kinematics.scale(pose)
    (along_i, along_j) = (coordinate(pose, joint, i), coordinate(pose, joint, j))
    fraction.difference_is_ratio(
      difference,
      first,
      second,
      along_i * axis[j].value(),
      along_j * axis[i].value(),
      scale,
    )
  }

  difference
}

fn step_twist(mechanism: Mechanism, pose: Pose, step: Step) -> List<Fraction> {
  claim result.size == 6
  claim every direction: Direction {
    result[Int(direction)].is_ratio(
      step_part(step, direction, mechanism, pose),
      units(pose, direction),
    )
  }

  forward = twist(mechanism.joints[step.joint].kind, pose, step.joint)
  if step.is_forward { forward } else { forward.map(part => part.neg()) }
}

pub spec fn are_sums_along(
  sums: [Fraction],
  steps: [Step],
  rates: Trial,
  mechanism: Mechanism,
  pose: Pose,
) -> Bool {
  sums.size == 6 and every direction: Direction {
    sums[Int(direction)].is_ratio(
      gains(rates, mechanism, pose, direction).along(steps),
      units(pose, direction),
    )
  }
}

// How fast the link at the end of a path moves in each Direction, as seen from the one at its
// start.
pub fn along(mechanism: Mechanism, pose: Pose, steps: [Step], rates: [Integer]) -> List<Fraction> {
  claim are_sums_along(result, steps, as_trial(rates), mechanism, pose)

  var sums = List.filled(6, Fraction.zero())
  for index, step in steps {
    invariant are_sums_along(sums, steps[..index], as_trial(rates), mechanism, pose)

    prove every direction: Direction {
      gains(as_trial(rates), mechanism, pose, direction).along(steps[..index + 1])
        == gains(as_trial(rates), mechanism, pose, direction).along(steps[..index])
          + step_part(step, direction, mechanism, pose) * entry(rates, step.joint)
    } by {
      one_more_step(steps, index, direction, as_trial(rates), mechanism, pose)
    }

    rate = rates[step.joint]
    if rate.is_zero() { continue }
    parts = step_twist(mechanism, pose, step)
    sums = List.filled_by(6, at => {
      term = parts[at].times(rate)
      sum = sums[at].add(term)
      proof {
        direction = Direction.all[at]
        before = gains(as_trial(rates), mechanism, pose, direction).along(steps[..index])
        added = step_part(step, direction, mechanism, pose) * rate.value()
        fraction.multiple_is_ratio(
          term,
          parts[at],
          rate.value(),
          step_part(step, direction, mechanism, pose),
          units(pose, direction),
        )
        fraction.sum_is_ratio(sum, sums[at], term, before, added, units(pose, direction))
      }

      sum
    })
  }

  sums
}

// Returns an equation for each Direction, in order.
fn loop_equations(mechanism: Mechanism, pose: Pose, steps: [Step]) -> List<Equation> {
  claim result.size == 6
  claim every direction: Direction {
    is_equation_of(result[Int(direction)], steps, direction, mechanism, pose)
  }

  twists = steps.map(step => step_twist(mechanism, pose, step))
  Direction.all.map(direction => {
    equation_of(mechanism, pose, steps, direction, twists.map(parts => parts[Int(direction)]))
  })
}

// `parts` has what each step adds in this Direction, at a rate of 1.
fn equation_of(
  mechanism: Mechanism,
  _pose: Pose,
  steps: [Step],
  _direction: Direction,
  parts: [Fraction],
) -> Equation {
  proved require are_parts(parts, steps, _direction, mechanism, _pose)
  claim is_equation_of(result, steps, _direction, mechanism, _pose)

  coefficients = fraction.whole_ratios(parts)
  equation = by_joint(steps, coefficients, mechanism.joints.size)
  prove every multiplier: Multiplier {
    if are_multiples(parts, coefficients, multiplier) {
      is_equation_of(equation, steps, _direction, mechanism, _pose)
    }
  } by {
    if are_multiples(parts, coefficients, multiplier) {
      multiples_say_the_same(
        equation, coefficients, multiplier, parts, steps, _direction, mechanism, _pose,
      )
    }
  }

  equation
}

// Gives each step's coefficient to its joint.
fn by_joint(steps: [Step], coefficients: [Integer], joint_count: Size) -> Equation {
  proved require coefficients.size == steps.size
  claim result.size == joint_count
  claim every rates: Trial {
    total(result, rates, joint_count) == step_total(coefficients, steps, rates, steps.size)
  }

  var equation = List.filled(joint_count, integers.zero())
  prove every rates: Trial { total(equation, rates, joint_count) == 0 } by {
    total_of_none(equation, rates, joint_count)
  }

  for index, step in steps {
    invariant equation.size == joint_count
    invariant every rates: Trial {
      total(equation, rates, joint_count) == step_total(coefficients, steps, rates, index)
    }

    spec before = equation
    equation[step.joint] = equation[step.joint].add(coefficients[index])
    prove every rates: Trial {
      total(equation, rates, joint_count)
        == total(before, rates, joint_count) + entry(coefficients, index) * rates.at(step.joint)
    } by {
      total_after_adding(
        equation,
        before,
        step.joint,
        entry(coefficients, index),
        rates,
        joint_count,
      )
    }
  }

  equation
}

// There's an equation for each Direction of each loop, one loop after another.
pub spec fn are_equations_of(
  equations: [Equation],
  closed_loops: [Loop],
  mechanism: Mechanism,
  pose: Pose,
) -> Bool {
  equations.size == 6 * closed_loops.size and every index, steps in closed_loops {
    every direction: Direction {
      is_equation_of(equations[6 * index + Int(direction)], steps, direction, mechanism, pose)
    }
  }
}

pub fn equations(mechanism: Mechanism, closed_loops: [Loop], pose: Pose) -> List<Equation> {
  proved require loops.are_loops_of(closed_loops, mechanism)
  claim are_equations_of(result, closed_loops, mechanism, pose)

  // Together with the latches, the equations allow every motion that the mechanism has, and no
  // other.
  claim every rates: Trial {
    (satisfies_all(rates, result) and holds_latches(rates, pose, mechanism.joints.size))
      == kinematics.is_possible(rates, mechanism, pose)
  }

  var written = List<Equation>()
  for steps in closed_loops { written.append(loop_equations(mechanism, pose, steps)) }

  prove every rates: Trial {
    (satisfies_all(rates, written) and holds_latches(rates, pose, mechanism.joints.size))
      == kinematics.is_possible(rates, mechanism, pose)
  } by {
    equations_are_the_mechanisms(written, closed_loops, mechanism, pose, rates)
  }

  written
}
