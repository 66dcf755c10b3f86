// Why balancing the loads in each independent motion balances them in every possible motion.
part of loads

// Two vectors in whole numbers, each with its own unit.
spec data Pair { one: Vector, one_unit: Int, other: Vector, other_unit: Int }

spec fn Pair.stands_for(self, one: [Fraction], other: [Fraction]) -> Bool {
  @one.stands_for(one, @one_unit) and @other.stands_for(other, @other_unit)
}

spec fn are_paths_of(paths: [List<Step>], mechanism: Mechanism) -> Bool {
  paths.size == mechanism.points.size
    and every point, path in paths { points.is_path_to(path, point, mechanism) }
}

// However the links make these rates, the total is the power of the first `count` points' loads.
spec fn is_total(
  total: Fraction,
  count: Int,
  rates: Trial,
  mechanism: Mechanism,
  pose: Pose,
) -> Bool {
  every movement: Movement {
    if movement.has_rates(rates, mechanism, pose) {
      total.is_ratio(movement.power_of_first(count, mechanism, pose), scale(pose) * scale(pose))
    }
  }
}

spec fn are_totals(
  totals: [Fraction],
  motions: [Motion],
  mechanism: Mechanism,
  pose: Pose,
) -> Bool {
  totals.size == motions.size and every index, motion in motions {
    is_total(totals[index], pose.sites.size, as_trial(motion.rates), mechanism, pose)
  }
}

spec fn is_recorded(
  effort: Quantity?,
  power: Quantity?,
  total: Fraction,
  motion: Motion,
  mechanism: Mechanism,
  pose: Pose,
) -> Bool {
  (above, square) = (total.numerator.value(), axis_square(pose, motion.lead))
  below = entry(motion.rates, motion.lead) * total.denominator.value()
  if is_led_by_motor(motion, mechanism) {
    power is none and effort is some(sum) and sum.is_ratio(-above, 1, below, square)
  } else {
    effort is none and is_part(power, above, below, square)
  }
}

// The first `count` motions' totals have been made into efforts and powers.
spec fn are_recorded(
  efforts: Map<Size, Quantity>,
  powers: Map<Size, Quantity>,
  totals: [Fraction],
  count: Int,
  motions: [Motion],
  mechanism: Mechanism,
  pose: Pose,
) -> Bool {
  count <= totals.size
    and count <= motions.size
    and (every index, _ in efforts { index < count })
    and (every index, _ in powers { index < count })
    and every index in 0..count {
      is_recorded(
        efforts.get(index),
        powers.get(index),
        totals[index],
        motions[index],
        mechanism,
        pose,
      )
    }
}

proof fn powers_are_exact(
  efforts: Map<Size, Quantity>,
  powers: Map<Size, Quantity>,
  totals: [Fraction],
  motions: [Motion],
  mechanism: Mechanism,
  pose: Pose,
) {
  require is_basis(motions, mechanism, pose) and are_totals(totals, motions, mechanism, pose)
  require are_recorded(efforts, powers, totals, motions.size, motions, mechanism, pose)
  claim are_powers_of(powers, motions, mechanism, pose)

  prove every index, motion in motions {
    if not is_led_by_motor(motion, mechanism) {
      is_power_in(powers.get(index), motion, mechanism, pose)
    }
  } by {
    (rate, square) = (entry(motion.rates, motion.lead), axis_square(pose, motion.lead))
    unit = scale(pose) * scale(pose)
    prove every movement: Movement {
      if movement.has_rates(as_trial(motion.rates), mechanism, pose) {
        is_part(powers.get(index), movement.load_power(mechanism, pose), rate * unit, square)
      }
    } by {
      points.same_part(
        powers.get(index),
        totals[index],
        movement.load_power(mechanism, pose),
        unit,
        rate,
        square,
      )
    }
  }
}

proof fn held_motors_have_no_power(efforts: Efforts, rates: Trial, joints: [Joint], count: Int) {
  require holds_motors(rates, joints)
  claim efforts.power(rates, joints, count) == 0
  decreases count

  if count > 0 { held_motors_have_no_power(efforts, rates, joints, count - 1) }
}

proof fn no_efforts_help(mechanism: Mechanism, pose: Pose) {
  require can_work_when_held(mechanism, pose)
  claim every efforts: Efforts {
    efforts.divisor <= 0 or not efforts.balance_loads(mechanism, pose)
  } by {
    prove every state: State {
      if efforts.divisor > 0
          and holds_motors(state.rates, mechanism.joints)
          and state.movement.load_power(mechanism, pose) != 0 {
        efforts.net_power(state, mechanism, pose) != 0
      }
    } by {
      held_motors_have_no_power(efforts, state.rates, mechanism.joints, mechanism.joints.size)
    }
  }
}

proof fn loads_rest(
  state: State,
  count: Int,
  paths: [List<Step>],
  mechanism: Mechanism,
  pose: Pose,
) {
  require are_paths_of(paths, mechanism)
  require state.is_real(mechanism, pose) and is_still(state.rates, mechanism.joints)
  claim state.movement.power_of_first(count, mechanism, pose) == 0
  decreases count

  if count > 0 {
    loads_rest(state, count - 1, paths, mechanism, pose)
    if count <= paths.size {
      points.rests_with_joints(state, count - 1, paths[count - 1], mechanism, pose)
    }
  }
}

proof fn no_power_at_rest(efforts: Efforts, paths: [List<Step>], mechanism: Mechanism, pose: Pose) {
  require are_paths_of(paths, mechanism)
  claim Gauge.net_power(efforts).is_zero_at_rest(mechanism, pose)

  prove every state: State {
    if state.is_real(mechanism, pose) and is_still(state.rates, mechanism.joints) {
      efforts.net_power(state, mechanism, pose) == 0
    }
  } by {
    loads_rest(state, pose.sites.size, paths, mechanism, pose)
    held_motors_have_no_power(efforts, state.rates, mechanism.joints, mechanism.joints.size)
  }
}

// Whatever the efforts are, a held motion that the loads have no power in is balanced.
proof fn held_motion_is_balanced(
  efforts: Efforts,
  motion: Motion,
  mechanism: Mechanism,
  pose: Pose,
) {
  require holds_motors(as_trial(motion.rates), mechanism.joints)
    and is_power_in(none, motion, mechanism, pose)
  claim Gauge.net_power(efforts).is_zero_in(motion, mechanism, pose)

  held_motors_have_no_power(
    efforts,
    as_trial(motion.rates),
    mechanism.joints,
    mechanism.joints.size,
  )
}

spec fn are_powerless(motions: [Motion], mechanism: Mechanism, pose: Pose) -> Bool {
  every motion in motions {
    is_led_by_motor(motion, mechanism) or is_power_in(none, motion, mechanism, pose)
  }
}

proof fn no_held_power(paths: [List<Step>], motions: [Motion], mechanism: Mechanism, pose: Pose) {
  require is_basis(motions, mechanism, pose) and are_paths_of(paths, mechanism)
  require are_powerless(motions, mechanism, pose)
  claim not can_work_when_held(mechanism, pose)

  idle = Efforts { by_joint: Trial { rates: [] }, divisor: 1 }
  gauge = Gauge.net_power(idle)
  no_power_at_rest(idle, paths, mechanism, pose)

  prove every state: State {
    if state.is_real(mechanism, pose) and holds_motors(state.rates, mechanism.joints) {
      state.movement.load_power(mechanism, pose) == 0
    }
  } by {
    gauge.motions_decide(state, motions, motions.size, mechanism, pose)
    held_motors_have_no_power(idle, state.rates, mechanism.joints, mechanism.joints.size)
  }
}

proof fn sum_cancels_power(
  sum: Quantity,
  total: Fraction,
  motors: Int,
  divisor: Int,
  loads: Int,
  unit: Int,
  rate: Int,
  square: Int,
) {
  spec (above, below) = (total.numerator.value(), total.denominator.value())

  require divisor > 0 and unit > 0 and rate > 0
  require total.is_ratio(loads, unit) and sum.is_ratio(-above, 1, rate * below, square)

  claim sum.is_ratio(motors, 1, rate * divisor, square) == (motors * unit + loads * divisor == 0)

  sum.has_one_ratio(-above, rate * below, motors, rate * divisor, square)
}

// Efforts add up to a motion's sum just when they balance the loads in that motion.
proof fn sum_is_balance(
  sum: Quantity,
  total: Fraction,
  efforts: Efforts,
  motion: Motion,
  mechanism: Mechanism,
  pose: Pose,
) {
  spec (rates, rate) = (as_trial(motion.rates), entry(motion.rates, motion.lead))

  require efforts.divisor > 0 and rate > 0 and kinematics.is_possible(rates, mechanism, pose)
  require is_total(total, pose.sites.size, rates, mechanism, pose)
  require is_led_by_motor(motion, mechanism)
    and is_recorded(sum, none, total, motion, mechanism, pose)

  claim add_up_to(sum, efforts, motion, mechanism, pose)
    == Gauge.net_power(efforts).is_zero_in(motion, mechanism, pose)

  prove every movement: Movement {
    if movement.has_rates(rates, mechanism, pose) {
      add_up_to(sum, efforts, motion, mechanism, pose)
        == (efforts.net_power(State { rates, movement }, mechanism, pose) == 0)
    }
  } by {
    sum_cancels_power(
      sum,
      total,
      efforts.power(rates, mechanism.joints, mechanism.joints.size),
      efforts.divisor,
      movement.load_power(mechanism, pose),
      scale(pose) * scale(pose),
      rate,
      axis_square(pose, motion.lead),
    )
  }
}

proof fn motions_decide_balance(
  efforts: Efforts,
  paths: [List<Step>],
  motions: [Motion],
  mechanism: Mechanism,
  pose: Pose,
) {
  require is_basis(motions, mechanism, pose) and are_paths_of(paths, mechanism)

  spec gauge = Gauge.net_power(efforts)
  claim efforts.balance_loads(mechanism, pose)
    == every motion in motions { gauge.is_zero_in(motion, mechanism, pose) }

  no_power_at_rest(efforts, paths, mechanism, pose)
  if every motion in motions { gauge.is_zero_in(motion, mechanism, pose) } {
    prove every state: State {
      if state.is_real(mechanism, pose) { efforts.net_power(state, mechanism, pose) == 0 }
    } by {
      gauge.motions_decide(state, motions, motions.size, mechanism, pose)
    }
  }
}

proof fn efforts_are_exact(
  sums: Map<Size, Quantity>,
  powers: Map<Size, Quantity>,
  totals: [Fraction],
  paths: [List<Step>],
  motions: [Motion],
  mechanism: Mechanism,
  pose: Pose,
) {
  require is_basis(motions, mechanism, pose) and are_paths_of(paths, mechanism)
  require are_totals(totals, motions, mechanism, pose) and are_powerless(motions, mechanism, pose)
  require are_recorded(sums, powers, totals, motions.size, motions, mechanism, pose)
  claim are_efforts_of(sums, motions, mechanism, pose)

  prove every efforts: Efforts {
    if efforts.divisor > 0 {
      efforts.balance_loads(mechanism, pose) == every index, motion in motions {
        if sums.get(index) is some(sum) { add_up_to(sum, efforts, motion, mechanism, pose) }
      }
    }
  } by {
    motions_decide_balance(efforts, paths, motions, mechanism, pose)
    prove every index, motion in motions {
      Gauge.net_power(efforts).is_zero_in(motion, mechanism, pose)
        == if sums.get(index) is some(sum) {
          add_up_to(sum, efforts, motion, mechanism, pose)
        } else {
          true
        }
    } by {
      if sums.get(index) is some(sum) {
        sum_is_balance(sum, totals[index], efforts, motion, mechanism, pose)
      } else {
        held_motion_is_balanced(efforts, motion, mechanism, pose)
      }
    }
  }
}
