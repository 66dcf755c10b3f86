// Works out what the motors have to do to balance a pose's loads. In any motion, their power and
// the loads' have to add up to zero.
part proofs/loads

import ./basis { Gauge, is_basis, is_led_by_motor }
import ./elimination { Trial, as_trial, entry }
import ./fraction { Fraction }
import ./freedoms { Motion, holds_motors, is_still }
import ./kinematics { Efforts, Movement, State, Vector, Velocity, axis_square, scale }
import ./loops { Step }
import ./mechanism { Joint, Mechanism, Pose }
import ./points { Route, are_routes_of, is_part }
import ./quantity { Quantity }
import ./velocity

// Each value is for the motion at that index, when the speed of its lead is 1.
pub type Balance =
  // For each motion that a motor leads, the sum of each motor's effort times its speed.
  | balanced(efforts: Map<Size, Quantity>)
  // The loads' power in each held motion where it isn't zero.
  | not_balanced(powers: Map<Size, Quantity>)

// The loads have power in some motion that leaves the motors still.
pub spec fn can_work_when_held(mechanism: Mechanism, pose: Pose) -> Bool {
  any state: State {
    state.is_real(mechanism, pose)
      and holds_motors(state.rates, mechanism.joints)
      and state.movement.load_power(mechanism, pose) != 0
  }
}

// The efforts, each times its motor's speed in this motion, add up to the sum.
spec fn add_up_to(
  sum: Quantity,
  efforts: Efforts,
  motion: Motion,
  mechanism: Mechanism,
  pose: Pose,
) -> Bool {
  sum.is_ratio(
    efforts.power(as_trial(motion.rates), mechanism.joints, mechanism.joints.size),
    1,
    entry(motion.rates, motion.lead) * efforts.divisor,
    axis_square(pose, motion.lead),
  )
}

// There's a sum for each motion that a motor leads. Efforts balance the loads just when they add up
// to all of those, however they're shared among motors that keep in step.
spec fn are_efforts_of(
  sums: Map<Size, Quantity>,
  motions: [Motion],
  mechanism: Mechanism,
  pose: Pose,
) -> Bool {
  (every index, motion in motions { sums.has(index) == is_led_by_motor(motion, mechanism) })
    and every efforts: Efforts {
      if efforts.divisor > 0 {
        efforts.balance_loads(mechanism, pose) == every index, motion in motions {
          if sums.get(index) is some(sum) { add_up_to(sum, efforts, motion, mechanism, pose) }
        }
      }
    }
}

// However the links make this motion, the value is the loads' power, and is left out just if that's
// zero.
spec fn is_power_in(value: Quantity?, motion: Motion, mechanism: Mechanism, pose: Pose) -> Bool {
  every movement: Movement {
    if movement.has_rates(as_trial(motion.rates), mechanism, pose) {
      is_part(
        value,
        movement.load_power(mechanism, pose),
        entry(motion.rates, motion.lead) * (scale(pose) * scale(pose)),
        axis_square(pose, motion.lead),
      )
    }
  }
}

spec fn are_powers_of(
  powers: Map<Size, Quantity>,
  motions: [Motion],
  mechanism: Mechanism,
  pose: Pose,
) -> Bool {
  (every index, _ in powers {
    index < motions.size and not is_led_by_motor(motions[index], mechanism)
  })
    and every index, motion in motions {
      is_led_by_motor(motion, mechanism) or is_power_in(powers.get(index), motion, mechanism, pose)
    }
}

pub spec fn Balance.is_exact(self, motions: [Motion], mechanism: Mechanism, pose: Pose) -> Bool {
  opaque

  match self {
    :balanced(efforts) => are_efforts_of(efforts, motions, mechanism, pose)
    :not_balanced(powers) => are_powers_of(powers, motions, mechanism, pose)
  }
}

pub fn balance(mechanism: Mechanism, pose: Pose, routes: [Route], motions: [Motion]) -> Balance {
  proved require is_basis(motions, mechanism, pose) and are_routes_of(routes, motions, mechanism)
  claim result.is_exact(motions, mechanism, pose)
  claim (result is :not_balanced(_)) == can_work_when_held(mechanism, pose)

  // It never gives up on loads that the motors could bear.
  claim if result is :not_balanced(_) {
    every efforts: Efforts {
      efforts.divisor <= 0 or not efforts.balance_loads(mechanism, pose)
    }
  }

  totals = List.filled_by(motions.size, index => power_in(mechanism, pose, routes, motions, index))
  var efforts = Map<Size, Quantity>(), powers = Map<Size, Quantity>()
  for index, motion in motions {
    invariant are_recorded(efforts, powers, totals, index, motions, mechanism, pose)

    (lead_rate, lead_axis) = (motion.rates[motion.lead], pose.placements[motion.lead].axis)
    if motion.is_driven {
      efforts[index] = quantity.per_lead(totals[index].neg(), lead_rate, lead_axis)
    } else if not totals[index].is_zero() {
      powers[index] = quantity.per_lead(totals[index], lead_rate, lead_axis)
    }
  }

  proof powers_are_exact(efforts, powers, totals, motions, mechanism, pose)
  if not powers.is_empty() {
    // Motors that are still have no power, whatever their efforts are.
    proof no_efforts_help(mechanism, pose)
    return :not_balanced(powers)
  }

  spec paths = mechanism.points.map(point => routes[point.link].path)
  proof no_held_power(paths, motions, mechanism, pose)
  proof efforts_are_exact(efforts, powers, totals, paths, motions, mechanism, pose)
  :balanced(efforts)
}

// The total power of the loads in one of the motions.
fn power_in(
  mechanism: Mechanism,
  pose: Pose,
  routes: [Route],
  motions: [Motion],
  index: Size,
) -> Fraction {
  proved require are_routes_of(routes, motions, mechanism) and index < motions.size
  claim is_total(result, pose.sites.size, as_trial(motions[index].rates), mechanism, pose)

  rates = motions[index].rates
  var total = Fraction.zero()
  for point in 0..pose.sites.size {
    invariant is_total(total, point, as_trial(rates), mechanism, pose)

    route = routes[mechanism.points[point].link]
    if not route.moves_in[index] {
      proof points.rests_in(motions[index], point, route.path, mechanism, pose)
      continue
    }

    parts = points.velocity_of(mechanism, pose, point, route.path, rates)
    power = power_of(pose, point, parts)
    sum = total.add(power)
    prove every movement: Movement {
      if movement.has_rates(as_trial(rates), mechanism, pose) {
        sum.is_ratio(movement.power_of_first(point + 1, mechanism, pose), scale(pose) * scale(pose))
      }
    } by {
      own = kinematics.loading(pose, point)
        .power(movement.of_point(point, mechanism, pose), scale(pose))
      fraction.sum_is_ratio(
        sum,
        total,
        power,
        movement.power_of_first(point, mechanism, pose),
        own,
        scale(pose) * scale(pose),
      )
    }

    total = sum
  }

  total
}

// The power of the force and the torque at one point, which has this velocity.
fn power_of(pose: Pose, point: Size, parts: [Fraction]) -> Fraction {
  claim every given: Velocity {
    if velocity.are_parts_of(parts, given, pose) {
      result.is_ratio(
        kinematics.loading(pose, point).power(given, scale(pose)),
        scale(pose) * scale(pose),
      )
    }
  }

  site = pose.sites[point]
  (pushing, turning) = (dot(site.force, parts[3..]), dot(site.torque, parts[..3]))
  power = pushing.add(turning)
  spec (load, unit) = (kinematics.loading(pose, point), scale(pose))
  prove every given: Velocity {
    if velocity.are_parts_of(parts, given, pose) {
      power.is_ratio(load.power(given, unit), unit * unit)
    }
  } by {
    velocity.parts_are_vectors(parts, given, pose)
    prove Pair { one: load.force, one_unit: unit, other: given.drift, other_unit: unit }.stands_for(
      site.force,
      parts[3..],
    )
    prove Pair { one: load.torque, one_unit: unit, other: given.spin, other_unit: 1 }.stands_for(
      site.torque,
      parts[..3],
    )
    fraction.sum_is_ratio(
      power,
      pushing,
      turning,
      load.force.dot(given.drift),
      unit * load.torque.dot(given.spin),
      unit * unit,
    )
  }

  power
}

fn dot(one: [Fraction], other: [Fraction]) -> Fraction {
  claim every pair: Pair {
    if pair.stands_for(one, other) {
      result.is_ratio(pair.one.dot(pair.other), pair.one_unit * pair.other_unit)
    }
  }

  (x, y, z) = (one[0].mul(other[0]), one[1].mul(other[1]), one[2].mul(other[2]))
  first_two = x.add(y)
  sum = first_two.add(z)
  prove every pair: Pair {
    if pair.stands_for(one, other) {
      sum.is_ratio(pair.one.dot(pair.other), pair.one_unit * pair.other_unit)
    }
  } by {
    (a, b, unit) = (pair.one, pair.other, pair.one_unit * pair.other_unit)
    fraction.product_is_ratio(x, one[0], other[0], a.x, pair.one_unit, b.x, pair.other_unit)
    fraction.product_is_ratio(y, one[1], other[1], a.y, pair.one_unit, b.y, pair.other_unit)
    fraction.product_is_ratio(z, one[2], other[2], a.z, pair.one_unit, b.z, pair.other_unit)
    fraction.sum_is_ratio(first_two, x, y, a.x * b.x, a.y * b.y, unit)
    fraction.sum_is_ratio(sum, first_two, z, a.x * b.x + a.y * b.y, a.z * b.z, unit)
  }

  sum
}
