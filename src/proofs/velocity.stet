// Why a loop's equations say that its joints' motions cancel, and why that's all that a
// mechanism asks of them.
part of velocity

// What a step adds in one Direction, at a rate of 1.
spec fn step_part(step: Step, direction: Direction, mechanism: Mechanism, pose: Pose) -> Int {
  joint = mechanism.joints.get(step.joint) else return 0
  forward = part_of(unit_velocity(joint.kind, pose, step.joint), direction)
  if step.is_forward { forward } else { -forward }
}

spec fn are_parts(
  parts: [Fraction],
  steps: [Step],
  direction: Direction,
  mechanism: Mechanism,
  pose: Pose,
) -> Bool {
  parts.size == steps.size and every index, step in steps {
    parts[index].is_ratio(step_part(step, direction, mechanism, pose), units(pose, direction))
  }
}

// The sum of the first `count` steps' terms.
spec fn step_total(coefficients: [Integer], steps: [Step], rates: Trial, count: Int) -> Int {
  decreases count

  if count <= 0 or count > steps.size { return 0 }
  step_total(coefficients, steps, rates, count - 1)
    + entry(coefficients, count - 1) * rates.at(steps[count - 1].joint)
}

proof fn total_after_adding(
  after: [Integer],
  before: [Integer],
  joint: Int,
  amount: Int,
  rates: Trial,
  count: Int,
) {
  require joint >= 0
  require every other in 0..count {
    entry(after, other) == entry(before, other) + (if other == joint { amount } else { 0 })
  }

  claim total(after, rates, count)
    == total(before, rates, count) + (if joint < count { amount * rates.at(joint) } else { 0 })
  decreases count

  if count > 0 {
    total_after_adding(after, before, joint, amount, rates, count - 1)
  }
}

// If each coefficient is the same multiple of its step's part, so is their total of the gain.
proof fn step_total_is_multiple(
  coefficients: [Integer],
  left: Int,
  right: Int,
  steps: [Step],
  direction: Direction,
  mechanism: Mechanism,
  pose: Pose,
  rates: Trial,
  count: Int,
) {
  require 0 <= count <= steps.size
  require every index, step in steps {
    left * entry(coefficients, index) == right * step_part(step, direction, mechanism, pose)
  }

  claim left * step_total(coefficients, steps, rates, count)
    == right * gains(rates, mechanism, pose, direction).along(steps[..count])
  decreases count

  if count > 0 {
    step_total_is_multiple(
      coefficients,
      left,
      right,
      steps,
      direction,
      mechanism,
      pose,
      rates,
      count - 1,
    )
    step = steps[count - 1]
    all = gains(rates, mechanism, pose, direction)
    prove all.along(steps[..count])
      == all.along(steps[..count - 1])
        + step_part(step, direction, mechanism, pose) * rates.at(step.joint)
  }
}

proof fn multiples_say_the_same(
  equation: [Integer],
  coefficients: [Integer],
  multiplier: Multiplier,
  parts: [Fraction],
  steps: [Step],
  direction: Direction,
  mechanism: Mechanism,
  pose: Pose,
) {
  require are_parts(parts, steps, direction, mechanism, pose)
  require are_multiples(parts, coefficients, multiplier)
  require equation.size == mechanism.joints.size
  require every rates: Trial {
    total(equation, rates, equation.size) == step_total(coefficients, steps, rates, steps.size)
  }

  claim is_equation_of(equation, steps, direction, mechanism, pose)

  left = multiplier.above * units(pose, direction)

  prove every rates: Trial {
    satisfies(rates, equation) == (gains(rates, mechanism, pose, direction).along(steps) == 0)
  } by {
    step_total_is_multiple(
      coefficients, left, multiplier.below, steps, direction, mechanism, pose, rates, steps.size,
    )
  }
}

spec fn differ_by(first: Velocity, second: Velocity, rate: Int, unit: Velocity) -> Bool {
  second.spin == first.spin.plus(unit.spin.times(rate))
    and second.drift == first.drift.plus(unit.drift.times(rate))
}

// Links that share a hinge's point have drifts that differ by the moment of its axis.
proof fn hinge_keeps_point(
  first: Velocity,
  second: Velocity,
  rate: Int,
  point: Vector,
  axis: Vector,
) {
  require second.spin == first.spin.plus(axis.times(rate))
  claim (second.at(point) == first.at(point))
    == (second.drift == first.drift.plus(point.cross(axis).times(rate)))
}

// A joint allows its links just those velocities that differ by a multiple of its own.
pub proof fn joint_by_direction(
  kind: Kind,
  pose: Pose,
  joint: Int,
  rate: Int,
  first: Velocity,
  second: Velocity,
) {
  claim kinematics.allows(kind, pose, joint, rate, first, second)
    == every direction in Direction.all {
      part_of(second, direction) - part_of(first, direction)
        == rate * part_of(unit_velocity(kind, pose, joint), direction)
    }

  (point, axis) = (kinematics.position(pose, joint), kinematics.axis(pose, joint))
  unit = unit_velocity(kind, pose, joint)
  prove kinematics.allows(kind, pose, joint, rate, first, second)
      == differ_by(first, second, rate, unit) by {
    if second.spin == first.spin.plus(axis.times(rate)) {
      hinge_keeps_point(first, second, rate, point, axis)
    }
  }
}

spec fn levels_in(movement: Movement, direction: Direction) -> [Int] {
  movement.by_link.map(velocity => part_of(velocity, direction))
}

spec fn fits_in(
  direction: Direction,
  movement: Movement,
  rates: Trial,
  mechanism: Mechanism,
  pose: Pose,
) -> Bool {
  gains(rates, mechanism, pose, direction).fit(levels_in(movement, direction), mechanism.joints)
}

proof fn movement_fits(
  direction: Direction,
  movement: Movement,
  rates: Trial,
  mechanism: Mechanism,
  pose: Pose,
) {
  require movement.has_rates(rates, mechanism, pose)
  claim fits_in(direction, movement, rates, mechanism, pose)

  levels = levels_in(movement, direction)
  prove every index, joint in mechanism.joints {
    levels[joint.to] - levels[joint.from] == gains(rates, mechanism, pose, direction).at(index)
  } by {
    joint_by_direction(
      joint.kind,
      pose,
      index,
      rates.at(index),
      movement.by_link[joint.from],
      movement.by_link[joint.to],
    )
  }
}

spec fn cancels_around(
  closed_loops: [Loop],
  rates: Trial,
  mechanism: Mechanism,
  pose: Pose,
) -> Bool {
  every direction: Direction {
    every steps in closed_loops { gains(rates, mechanism, pose, direction).along(steps) == 0 }
  }
}

proof fn movement_cancels(
  closed_loops: [Loop],
  movement: Movement,
  rates: Trial,
  mechanism: Mechanism,
  pose: Pose,
) {
  require loops.are_loops_of(closed_loops, mechanism) and movement.has_rates(rates, mechanism, pose)
  claim cancels_around(closed_loops, rates, mechanism, pose)

  prove every direction: Direction {
    every steps in closed_loops { gains(rates, mechanism, pose, direction).along(steps) == 0 }
  } by {
    movement_fits(direction, movement, rates, mechanism, pose)
    start = mechanism.joints[steps[steps.size - 1].joint].from
    levels = levels_in(movement, direction)
    gains(rates, mechanism, pose, direction).add_up(levels, mechanism.joints, steps, start, start)
  }
}

spec fn level_of(
  link: Int,
  direction: Direction,
  rates: Trial,
  mechanism: Mechanism,
  pose: Pose,
) -> Int {
  opaque

  gains(rates, mechanism, pose, direction).levels(mechanism).get(link) else 0
}

// Each link's velocity, as the joints' motions add up to it.
spec fn movement_at(rates: Trial, mechanism: Mechanism, pose: Pose) -> Movement {
  by_link = range_list(0, mechanism.links.size).map(link => Velocity {
    spin: Vector {
      x: level_of(link, :turn_x, rates, mechanism, pose),
      y: level_of(link, :turn_y, rates, mechanism, pose),
      z: level_of(link, :turn_z, rates, mechanism, pose),
    },
    drift: Vector {
      x: level_of(link, :shift_x, rates, mechanism, pose),
      y: level_of(link, :shift_y, rates, mechanism, pose),
      z: level_of(link, :shift_z, rates, mechanism, pose),
    },
  })

  Movement { by_link }
}

proof fn levels_differ_by_gain(
  index: Int,
  direction: Direction,
  rates: Trial,
  mechanism: Mechanism,
  pose: Pose,
) {
  spec all = gains(rates, mechanism, pose, direction)

  require 0 <= index < mechanism.joints.size and all.fit(all.levels(mechanism), mechanism.joints)

  spec joint = mechanism.joints[index]
  spec by_link = movement_at(rates, mechanism, pose).by_link
  claim part_of(by_link[joint.to], direction) - part_of(by_link[joint.from], direction)
    == rates.at(index) * part_of(unit_velocity(joint.kind, pose, index), direction)
}

proof fn canceling_rates_move(
  closed_loops: [Loop],
  rates: Trial,
  mechanism: Mechanism,
  pose: Pose,
) {
  require loops.are_loops_of(closed_loops, mechanism)
    and cancels_around(closed_loops, rates, mechanism, pose)
    and holds_latches(rates, pose, mechanism.joints.size)
  claim movement_at(rates, mechanism, pose).has_rates(rates, mechanism, pose)

  by_link = movement_at(rates, mechanism, pose).by_link
  prove every index, joint in mechanism.joints {
    kinematics.allows(
      joint.kind,
      pose,
      index,
      rates.at(index),
      by_link[joint.from],
      by_link[joint.to],
    )
  } by {
    prove every direction: Direction {
      part_of(by_link[joint.to], direction) - part_of(by_link[joint.from], direction)
        == rates.at(index) * part_of(unit_velocity(joint.kind, pose, index), direction)
    } by {
      levels_differ_by_gain(index, direction, rates, mechanism, pose)
    }

    joint_by_direction(
      joint.kind,
      pose,
      index,
      rates.at(index),
      by_link[joint.from],
      by_link[joint.to],
    )
  }
}

proof fn equations_cancel(
  equations: [Equation],
  closed_loops: [Loop],
  mechanism: Mechanism,
  pose: Pose,
  rates: Trial,
) {
  require are_equations_of(equations, closed_loops, mechanism, pose)
  claim satisfies_all(rates, equations) == cancels_around(closed_loops, rates, mechanism, pose)

  if cancels_around(closed_loops, rates, mechanism, pose) {
    prove every index, equation in equations { satisfies(rates, equation) } by {
      direction = Direction.all[index % 6]
      prove is_equation_of(equation, closed_loops[index / 6], direction, mechanism, pose)
    }
  }
}

proof fn equations_are_the_mechanisms(
  equations: [Equation],
  closed_loops: [Loop],
  mechanism: Mechanism,
  pose: Pose,
  rates: Trial,
) {
  require loops.are_loops_of(closed_loops, mechanism)
  require are_equations_of(equations, closed_loops, mechanism, pose)

  spec are_latches_held = holds_latches(rates, pose, mechanism.joints.size)
  claim (satisfies_all(rates, equations) and are_latches_held)
    == kinematics.is_possible(rates, mechanism, pose)

  equations_cancel(equations, closed_loops, mechanism, pose, rates)
  if satisfies_all(rates, equations) and are_latches_held {
    canceling_rates_move(closed_loops, rates, mechanism, pose)
  } else {
    prove every movement: Movement { not movement.has_rates(rates, mechanism, pose) } by {
      if movement.has_rates(rates, mechanism, pose) {
        movement_cancels(closed_loops, movement, rates, mechanism, pose)
      }
    }
  }
}

// The joints' motions along a walk add up to the difference between its two ends.
pub proof fn walk_adds_up(
  steps: [Step],
  start: Int,
  end: Int,
  direction: Direction,
  movement: Movement,
  rates: Trial,
  mechanism: Mechanism,
  pose: Pose,
) {
  require movement.has_rates(rates, mechanism, pose)
  require loops.is_walk(steps, mechanism.joints, start, end)
  claim gains(rates, mechanism, pose, direction).along(steps)
    == part_of(movement.between(start, end), direction)

  movement_fits(direction, movement, rates, mechanism, pose)
  levels = levels_in(movement, direction)
  gains(rates, mechanism, pose, direction).add_up(levels, mechanism.joints, steps, start, end)
  loops.walk_stays_inside(steps, mechanism, start, end)
}

proof fn one_more_step(
  steps: [Step],
  count: Int,
  direction: Direction,
  rates: Trial,
  mechanism: Mechanism,
  pose: Pose,
) {
  require 0 <= count < steps.size

  spec all = gains(rates, mechanism, pose, direction)
  claim all.along(steps[..count + 1])
    == all.along(steps[..count])
      + step_part(steps[count], direction, mechanism, pose) * rates.at(steps[count].joint)
}

pub proof fn parts_are_vectors(parts: [Fraction], velocity: Velocity, pose: Pose) {
  require are_parts_of(parts, velocity, pose)
  claim velocity.spin.stands_for(parts[..3], 1)
  claim velocity.drift.stands_for(parts[3..], kinematics.scale(pose))
}

// None of the joints that the steps cross is moving.
pub spec fn rests_along(rates: Trial, steps: [Step], mechanism: Mechanism) -> Bool {
  every step in steps {
    step.joint >= mechanism.joints.size or rates.at(step.joint) == 0
  }
}

pub proof fn rest_adds_nothing(
  steps: [Step],
  direction: Direction,
  rates: Trial,
  mechanism: Mechanism,
  pose: Pose,
) {
  require rests_along(rates, steps, mechanism)
  claim gains(rates, mechanism, pose, direction).along(steps) == 0

  if steps.size > 0 {
    rest_adds_nothing(steps[..steps.size - 1], direction, rates, mechanism, pose)
  }
}
