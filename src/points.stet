// Works out how the declared points move, as seen from the ground.
part proofs/points

import big { Integer }
import ./basis { Gauge, is_basis, is_driven }
import ./elimination { Trial, as_trial, entry }
import ./fraction { Fraction }
import ./freedoms { Motion, holds_motors, is_still }
import ./kinematics { Movement, State, Vector, Velocity, axis_square }
import ./loops { Step }
import ./mechanism { Mechanism, Pose }
import ./speed { Speed }
import ./velocity { Direction, are_parts_of, part_of, units }

// What one point does. In each motion, it has the turns of its link and the shifts of the point
// itself that aren't zero, when the speed of the motion's lead is 1.
pub data Track { is_held: Bool, by_motion: List<Map<Direction, Speed>> }

// However the links make these rates, the speeds are the point's, leaving out just the zeros.
pub spec fn are_speeds_of(
  speeds: Map<Direction, Speed>,
  point: Int,
  rates: Trial,
  lead: Int,
  mechanism: Mechanism,
  pose: Pose,
) -> Bool {
  every movement: Movement {
    if movement.has_rates(rates, mechanism, pose) {
      every direction: Direction {
        is_part(
          speeds.get(direction),
          part_of(movement.of_point(point, mechanism, pose), direction),
          rates.at(lead) * units(pose, direction),
          axis_square(pose, lead),
        )
      }
    }
  }
}

// The value is above / (below * sqrt(square)), and is left out just if that's zero.
pub spec fn is_part(value: Speed?, above: Int, below: Int, square: Int) -> Bool {
  if value is some(given) {
    above != 0 and given.is_ratio(above, 1, below, square)
  } else {
    above == 0
  }
}

// In every motion that leaves the motors still, the point doesn't move and its link doesn't turn.
pub spec fn stays_put(point: Int, mechanism: Mechanism, pose: Pose) -> Bool {
  every state: State {
    if state.is_real(mechanism, pose) and holds_motors(state.rates, mechanism.joints) {
      state.movement.of_point(point, mechanism, pose) == Velocity {}
    }
  }
}

pub fn track(mechanism: Mechanism, pose: Pose, point: Size, motions: [Motion]) -> Track {
  proved require is_basis(motions, mechanism, pose)
  claim result.is_held == stays_put(point, mechanism, pose)
  claim result.by_motion.size == motions.size
  claim every index, motion in motions {
    are_speeds_of(
      result.by_motion[index],
      point,
      as_trial(motion.rates),
      motion.lead,
      mechanism,
      pose,
    )
  }

  path = path_to(mechanism, point)
  var is_held = true, by_motion = List<Map<Direction, Speed>>()
  for index, motion in motions {
    invariant by_motion.size == index

    invariant is_held == every done in 0..index {
      is_driven(motions[done], mechanism) or by_motion[done].is_empty()
    }

    speeds = speeds_in(motion, mechanism, pose, point, path)
    if not mechanism.joints[motion.lead].is_motor and not speeds.is_empty() { is_held = false }
    by_motion.push(speeds)
  }

  proof held_motions_decide(by_motion, point, path, motions, mechanism, pose)
  Track { is_held, by_motion }
}

// The path leads from the ground to the point's link.
pub spec fn is_path_to(path: [Step], point: Int, mechanism: Mechanism) -> Bool {
  declared = mechanism.points.get(point) else return false
  mechanism.ground is some(ground) and loops.is_walk(path, mechanism.joints, ground, declared.link)
}

pub fn path_to(mechanism: Mechanism, point: Size) -> List<Step> {
  claim is_path_to(result, point, mechanism)

  ground = mechanism.ground else panic("a mechanism with points has a ground")
  loops.path_between(mechanism, ground, mechanism.points[point].link)
    else panic("the reader refuses a loose link")
}

fn speeds_in(
  motion: Motion,
  mechanism: Mechanism,
  pose: Pose,
  point: Size,
  path: [Step],
) -> Map<Direction, Speed> {
  proved require is_path_to(path, point, mechanism) and entry(motion.rates, motion.lead) > 0
  claim are_speeds_of(result, point, as_trial(motion.rates), motion.lead, mechanism, pose)

  parts = velocity_of(mechanism, pose, point, path, motion.rates)
  (lead_rate, lead_axis) = (motion.rates[motion.lead], pose.placements[motion.lead].axis)
  spec square = axis_square(pose, motion.lead)
  var speeds = Map<Direction, Speed>()
  for at, direction in Direction.all {
    invariant every other: Direction {
      if Int(other) < at {
        is_part(
          speeds.get(other),
          parts[Int(other)].numerator.value(),
          lead_rate.value() * parts[Int(other)].denominator.value(),
          square,
        )
      } else {
        not speeds.has(other)
      }
    }

    if not parts[at].is_zero() {
      speeds[direction] = speed.per_lead(parts[at], lead_rate, lead_axis)
    }
  }

  prove every movement: Movement {
    every direction: Direction {
      if movement.has_rates(as_trial(motion.rates), mechanism, pose) {
        is_part(
          speeds.get(direction),
          part_of(movement.of_point(point, mechanism, pose), direction),
          lead_rate.value() * units(pose, direction),
          square,
        )
      }
    }
  } by {
    same_part(
      speeds.get(direction),
      parts[Int(direction)],
      part_of(movement.of_point(point, mechanism, pose), direction),
      units(pose, direction),
      lead_rate.value(),
      square,
    )
  }

  speeds
}

// For each Direction, how fast a point's link turns or the point itself shifts, at these rates.
pub fn velocity_of(
  mechanism: Mechanism,
  pose: Pose,
  point: Size,
  path: [Step],
  rates: [Integer],
) -> List<Fraction> {
  proved require is_path_to(path, point, mechanism)
  claim result.size == 6
  claim every movement: Movement {
    if movement.has_rates(as_trial(rates), mechanism, pose) {
      are_parts_of(result, movement.of_point(point, mechanism, pose), pose)
    }
  }

  link = velocity.along(mechanism, pose, path, rates)
  prove every movement: Movement {
    if movement.has_rates(as_trial(rates), mechanism, pose) {
      are_parts_of(
        link,
        movement.between(mechanism.ground else 0, mechanism.points[point].link),
        pose,
      )
    }
  } by {
    prove every direction: Direction {
      velocity.gains(as_trial(rates), mechanism, pose, direction).along(path) == part_of(
        movement.between(mechanism.ground else 0, mechanism.points[point].link),
        direction,
      )
    } by {
      velocity.walk_adds_up(
        path,
        mechanism.ground else 0,
        mechanism.points[point].link,
        direction,
        movement,
        as_trial(rates),
        mechanism,
        pose,
      )
    }
  }

  at_point(link, pose, point)
}

// Takes a link's shifts at a point, in place of the origin.
fn at_point(link: [Fraction], pose: Pose, point: Size) -> List<Fraction> {
  claim result.size == 6
  claim every given: Velocity {
    if are_parts_of(link, given, pose) {
      are_parts_of(
        result,
        Velocity { spin: given.spin, drift: given.at(kinematics.loading(pose, point).position) },
        pose,
      )
    }
  }

  position = pose.sites[point].position
  (x, y, z) =
    (shift_at(link, position, 0), shift_at(link, position, 1), shift_at(link, position, 2))
  spec (place, scale) = (kinematics.loading(pose, point).position, kinematics.scale(pose))
  prove every given: Velocity {
    if are_parts_of(link, given, pose) { given.at(place).stands_for([x, y, z], scale) }
  } by {
    prove Shifting { link: given, place, scale }.is_given_by(link, position)
  }

  link[..3] + [x, y, z]
}

// One part of the link's shift plus the cross product of its turn and the position.
fn shift_at(link: [Fraction], position: [Fraction], part: Size) -> Fraction {
  proved require part < 3
  claim every given: Shifting {
    if given.is_given_by(link, position) {
      result.is_ratio(given.link.at(given.place).part(part), given.scale)
    }
  }

  (i, j) = ((part + 1) % 3, (part + 2) % 3)
  (first, second) = (link[i].mul(position[j]), link[j].mul(position[i]))
  swing = first.sub(second)
  shift = link[3 + part].add(swing)
  prove every given: Shifting {
    if given.is_given_by(link, position) {
      shift.is_ratio(given.link.at(given.place).part(part), given.scale)
    }
  } by {
    (spin, place, scale) = (given.link.spin, given.place, given.scale)
    (ahead, behind) = (spin.part(i) * place.part(j), spin.part(j) * place.part(i))
    fraction.product_is_ratio(first, link[i], position[j], spin.part(i), 1, place.part(j), scale)
    fraction.product_is_ratio(second, link[j], position[i], spin.part(j), 1, place.part(i), scale)
    fraction.difference_is_ratio(swing, first, second, ahead, behind, scale)
    fraction.sum_is_ratio(
      shift,
      link[3 + part],
      swing,
      given.link.drift.part(part),
      ahead - behind,
      scale,
    )
  }

  shift
}
