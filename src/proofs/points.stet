// Why a point's speeds are those of the mechanism.
part of points

// A link's velocity and a place on it, in whole numbers.
spec data Shifting { link: Velocity, place: Vector, scale: Int }

spec fn Shifting.is_given_by(self, link: [Fraction], position: [Fraction]) -> Bool {
  link.size == 6
    and @link.spin.stands_for(link[..3], 1)
    and @link.drift.stands_for(link[3..], @scale)
    and @place.stands_for(position, @scale)
}

// What's worked out from a fraction holds for any whole numbers that it stands for.
pub proof fn same_part(
  value: Quantity?,
  amount: Fraction,
  above: Int,
  unit: Int,
  lead_rate: Int,
  square: Int,
) {
  spec (top, bottom) = (amount.numerator.value(), amount.denominator.value())

  require unit > 0 and lead_rate > 0 and amount.is_ratio(above, unit)
  require is_part(value, top, lead_rate * bottom, square)

  claim is_part(value, above, lead_rate * unit, square)

  if value is some(given) {
    given.has_one_ratio(top, lead_rate * bottom, above, lead_rate * unit, square)
  }
}

// Joints connect the point to the ground, so it can't move unless one of them does.
pub proof fn rests_with_joints(
  state: State,
  point: Int,
  path: [Step],
  mechanism: Mechanism,
  pose: Pose,
) {
  require is_path_to(path, point, mechanism)
  require state.is_real(mechanism, pose) and velocity.rests_along(state.rates, path, mechanism)
  claim state.movement.of_point(point, mechanism, pose) == Velocity {}

  (ground, link) = (mechanism.ground else 0, mechanism.points[point].link)
  prove every direction in Direction.all {
    part_of(state.movement.between(ground, link), direction) == 0
  } by {
    velocity.walk_adds_up(
      path, ground, link, direction, state.movement, state.rates, mechanism, pose,
    )
    velocity.rest_adds_nothing(path, direction, state.rates, mechanism, pose)
  }
}

pub proof fn rests_in(motion: Motion, point: Int, path: [Step], mechanism: Mechanism, pose: Pose) {
  spec rates = as_trial(motion.rates)

  require is_path_to(path, point, mechanism) and velocity.rests_along(rates, path, mechanism)

  claim every movement: Movement {
    if movement.has_rates(rates, mechanism, pose) {
      movement.of_point(point, mechanism, pose) == Velocity {}
    }
  } by {
    rests_with_joints(State { rates, movement }, point, path, mechanism, pose)
  }
}

proof fn no_speeds_means_still(
  speeds: Map<Direction, Quantity>,
  point: Int,
  motion: Motion,
  movement: Movement,
  mechanism: Mechanism,
  pose: Pose,
) {
  require are_point_speeds(speeds, point, as_trial(motion.rates), motion.lead, mechanism, pose)
  require movement.has_rates(as_trial(motion.rates), mechanism, pose)
  claim speeds.is_empty() == (movement.of_point(point, mechanism, pose) == Velocity {})
}

proof fn held_motions_decide(
  found: Track,
  point: Int,
  path: [Step],
  motions: [Motion],
  mechanism: Mechanism,
  pose: Pose,
) {
  require is_basis(motions, mechanism, pose) and is_path_to(path, point, mechanism)
  require found.follows(point, motions.size, motions, mechanism, pose)

  claim stays_put(point, mechanism, pose) == every index, motion in motions {
    is_led_by_motor(motion, mechanism) or found.in_motion(index).is_empty()
  }

  if stays_put(point, mechanism, pose) {
    prove every index, motion in motions {
      is_led_by_motor(motion, mechanism) or found.in_motion(index).is_empty()
    } by {
      prove every movement: Movement {
        if not is_led_by_motor(motion, mechanism)
            and movement.has_rates(as_trial(motion.rates), mechanism, pose) {
          found.in_motion(index).is_empty()
        }
      } by {
        prove State { rates: as_trial(motion.rates), movement }.is_real(mechanism, pose)
        no_speeds_means_still(found.in_motion(index), point, motion, movement, mechanism, pose)
      }
    }
  } else if every index, motion in motions {
    is_led_by_motor(motion, mechanism) or found.in_motion(index).is_empty()
  } {
    prove every state: State {
      if state.is_real(mechanism, pose) and holds_motors(state.rates, mechanism.joints) {
        state.movement.of_point(point, mechanism, pose) == Velocity {}
      }
    } by {
      prove every direction in Direction.all {
        part_of(state.movement.of_point(point, mechanism, pose), direction) == 0
      } by {
        gauge = Gauge.point_part(point, direction)
        prove every still: State {
          if still.is_real(mechanism, pose) and is_still(still.rates, mechanism.joints) {
            gauge.read(still, mechanism, pose) == 0
          }
        } by {
          rests_with_joints(still, point, path, mechanism, pose)
        }

        gauge.motions_decide(state, motions, motions.size, mechanism, pose)
      }
    }
  }
}
