// Works out how the declared points move, as seen from the ground.
part proofs/points

import big { Integer }
import ./basis { Gauge, is_basis, is_led_by_motor }
import ./elimination { Trial, as_trial, entry }
import ./fraction { Fraction }
import ./freedoms { Motion, holds_motors, is_still }
import ./kinematics { Movement, State, Vector, Velocity, axis_square }
import ./loops { Step }
import ./mechanism { Mechanism, Pose }
import ./quantity { Quantity }
import ./velocity { Direction, are_parts_of, part_of, units }

// What one point does. For each motion that moves it, it has the turns of its link and the shifts
// of the point itself that aren't zero, when the speed of the motion's lead is 1.
pub data Track { is_held: Bool, by_motion: Map<Size, Map<Direction, Quantity>> }

pub spec fn Track.in_motion(self, index: Int) -> Map<Direction, Quantity> {
  @by_motion.get(index) else Map()
}

// A path from the ground to a link. For each motion, it says whether any joint on the path moves.
// If none does, the link is still, and there's nothing to work out for its points.
pub data Route { path: List<Step>, moves_in: List<Bool> }

// However the links make these rates, the speeds are the point's, leaving out just the zeros.
pub spec fn are_point_speeds(
  speeds: Map<Direction, Quantity>,
  point: Int,
  rates: Trial,
  lead: Int,
  mechanism: Mechanism,
  pose: Pose,
) -> Bool {
  every movement: Movement {
    if movement.has_rates(rates, mechanism, pose) {
      every direction: Direction {
        is_part(
          speeds.get(direction),
          part_of(movement.of_point(point, mechanism, pose), direction),
          rates.at(lead) * units(pose, direction),
          axis_square(pose, lead),
        )
      }
    }
  }
}

// The value is above / (below * sqrt(square)), and is left out just if that's zero.
pub spec fn is_part(value: Quantity?, above: Int, below: Int, square: Int) -> Bool {
  if value is some(given) {
    above != 0 and given.is_ratio(above, 1, below, square)
  } else {
    above == 0
  }
}

// In every motion that leaves the motors still, the point doesn't move and its link doesn't turn.
pub spec fn stays_put(point: Int, mechanism: Mechanism, pose: Pose) -> Bool {
  every state: State {
    if state.is_real(mechanism, pose) and holds_motors(state.rates, mechanism.joints) {
      state.movement.of_point(point, mechanism, pose) == Velocity {}
    }
  }
}

pub fn track(
  mechanism: Mechanism,
  pose: Pose,
  point: Size,
  routes: [Route],
  motions: [Motion],
) -> Track {
  proved require is_basis(motions, mechanism, pose) and are_routes_of(routes, motions, mechanism)
  claim result.is_held == stays_put(point, mechanism, pose)
  claim every index, speeds in result.by_motion { index < motions.size and not speeds.is_empty() }
  claim result.follows(point, motions.size, motions, mechanism, pose)

  route = routes[mechanism.points[point].link]
  var found = Track { is_held: true, by_motion: Map() }
  for index, motion in motions {
    invariant every done, speeds in found.by_motion { done < index and not speeds.is_empty() }
    invariant found.follows(point, index, motions, mechanism, pose)
    invariant found.is_held == every done in 0..index {
      is_led_by_motor(motions[done], mechanism) or found.in_motion(done).is_empty()
    }

    if not route.moves_in[index] {
      proof rests_in(motion, point, route.path, mechanism, pose)
      continue
    }

    speeds = point_speeds(motion, mechanism, pose, point, route.path)
    if speeds.is_empty() { continue }
    if not motion.is_driven { found.is_held = false }
    found.by_motion[index] = speeds
  }

  proof held_motions_decide(found, point, route.path, motions, mechanism, pose)
  found
}

// It has the point's speeds in each of the first `count` motions.
pub spec fn Track.follows(
  self,
  point: Int,
  count: Int,
  motions: [Motion],
  mechanism: Mechanism,
  pose: Pose,
) -> Bool {
  every index, motion in motions {
    index >= count
      or are_point_speeds(
        @in_motion(index),
        point,
        as_trial(motion.rates),
        motion.lead,
        mechanism,
        pose,
      )
  }
}

// The path leads from the ground to the point's link.
pub spec fn is_path_to(path: [Step], point: Int, mechanism: Mechanism) -> Bool {
  declared = mechanism.points.get(point) else return false
  mechanism.ground is some(ground) and loops.is_walk(path, mechanism.joints, ground, declared.link)
}

spec fn Route.leads_to(self, link: Int, motions: [Motion], mechanism: Mechanism) -> Bool {
  mechanism.ground is some(ground)
    and loops.is_walk(@path, mechanism.joints, ground, link)
    and @moves_in.size == motions.size
    and every index, motion in motions {
      @moves_in[index] or velocity.rests_along(as_trial(motion.rates), @path, mechanism)
    }
}

pub spec fn are_routes_of(routes: [Route], motions: [Motion], mechanism: Mechanism) -> Bool {
  every point in mechanism.points {
    routes.get(point.link) is some(route) and route.leads_to(point.link, motions, mechanism)
  }
}

// Returns a route to each link, unless there are no points.
pub fn routes(mechanism: Mechanism, motions: [Motion]) -> List<Route> {
  claim are_routes_of(result, motions, mechanism)

  if mechanism.points.is_empty() { return [] }
  ground = mechanism.ground else panic("a mechanism with points has a ground")
  var found = List<Route?>.filled(mechanism.links.size, none)
  found[ground] = Route { path: [], moves_in: List.filled(motions.size, false) }
  for branch in loops.tree(mechanism, ground) {
    invariant every link, known in found {
      if known is some(route) { route.leads_to(link, motions, mechanism) }
    }

    before = found[branch.start] else panic("a branch starts at a link that's been reached")
    found[branch.end] = Route {
      path: before.path + [branch.step],
      moves_in: List.filled_by(motions.size, index => {
        before.moves_in[index] or not motions[index].rates[branch.step.joint].is_zero()
      }),
    }
  }

  found.map(route => route else panic("the reader refuses a loose link"))
}

fn point_speeds(
  motion: Motion,
  mechanism: Mechanism,
  pose: Pose,
  point: Size,
  path: [Step],
) -> Map<Direction, Quantity> {
  proved require is_path_to(path, point, mechanism) and entry(motion.rates, motion.lead) > 0
  claim are_point_speeds(result, point, as_trial(motion.rates), motion.lead, mechanism, pose)

  parts = velocity_of(mechanism, pose, point, path, motion.rates)
  (lead_rate, lead_axis) = (motion.rates[motion.lead], pose.placements[motion.lead].axis)
  spec square = axis_square(pose, motion.lead)
  var speeds = Map<Direction, Quantity>()
  for at, direction in Direction.all {
    invariant every other: Direction {
      if Int(other) < at {
        is_part(
          speeds.get(other),
          parts[Int(other)].numerator.value(),
          lead_rate.value() * parts[Int(other)].denominator.value(),
          square,
        )
      } else {
        not speeds.has(other)
      }
    }

    if not parts[at].is_zero() {
      speeds[direction] = quantity.per_lead(parts[at], lead_rate, lead_axis)
    }
  }

  prove every movement: Movement {
    every direction: Direction {
      if movement.has_rates(as_trial(motion.rates), mechanism, pose) {
        is_part(
          speeds.get(direction),
          part_of(movement.of_point(point, mechanism, pose), direction),
          lead_rate.value() * units(pose, direction),
          square,
        )
      }
    }
  } by {
    same_part(
      speeds.get(direction),
      parts[Int(direction)],
      part_of(movement.of_point(point, mechanism, pose), direction),
      units(pose, direction),
      lead_rate.value(),
      square,
    )
  }

  speeds
}

// For each Direction, how fast a point's link turns or the point itself shifts, at these rates.
pub fn velocity_of(
  mechanism: Mechanism,
  pose: Pose,
  point: Size,
  path: [Step],
  rates: [Integer],
) -> List<Fraction> {
  proved require is_path_to(path, point, mechanism)
  claim result.size == 6
  claim every movement: Movement {
    if movement.has_rates(as_trial(rates), mechanism, pose) {
      are_parts_of(result, movement.of_point(point, mechanism, pose), pose)
    }
  }

  link = velocity.along(mechanism, pose, path, rates)
  prove every movement: Movement {
    if movement.has_rates(as_trial(rates), mechanism, pose) {
      are_parts_of(
        link,
        movement.between(mechanism.ground else 0, mechanism.points[point].link),
        pose,
      )
    }
  } by {
    prove every direction: Direction {
      velocity.gains(as_trial(rates), mechanism, pose, direction).along(path) == part_of(
        movement.between(mechanism.ground else 0, mechanism.points[point].link),
        direction,
      )
    } by {
      velocity.walk_adds_up(
        path,
        mechanism.ground else 0,
        mechanism.points[point].link,
        direction,
        movement,
        as_trial(rates),
        mechanism,
        pose,
      )
    }
  }

  at_point(link, pose, point)
}

// Takes a link's shifts at a point, in place of the origin.
fn at_point(link: [Fraction], pose: Pose, point: Size) -> List<Fraction> {
  claim result.size == 6
  claim every given: Velocity {
    if are_parts_of(link, given, pose) {
      are_parts_of(
        result,
        Velocity { spin: given.spin, drift: given.at(kinematics.loading(pose, point).position) },
        pose,
      )
    }
  }

  position = pose.sites[point].position
  (x, y, z) =
    (shift_at(link, position, 0), shift_at(link, position, 1), shift_at(link, position, 2))
  spec (place, scale) = (kinematics.loading(pose, point).position, kinematics.scale(pose))
  prove every given: Velocity {
    if are_parts_of(link, given, pose) { given.at(place).stands_for([x, y, z], scale) }
  } by {
    prove Shifting { link: given, place, scale }.is_given_by(link, position)
  }

  link[..3] + [x, y, z]
}

// One part of the link's shift plus the cross product of its turn and the position.
fn shift_at(link: [Fraction], position: [Fraction], part: Size) -> Fraction {
  proved require part < 3
  claim every given: Shifting {
    if given.is_given_by(link, position) {
      result.is_ratio(given.link.at(given.place).part(part), given.scale)
    }
  }

  (i, j) = ((part + 1) % 3, (part + 2) % 3)
  (first, second) = (link[i].mul(position[j]), link[j].mul(position[i]))
  swing = first.sub(second)
  shift = link[3 + part].add(swing)
  prove every given: Shifting {
    if given.is_given_by(link, position) {
      shift.is_ratio(given.link.at(given.place).part(part), given.scale)
    }
  } by {
    (spin, place, scale) = (given.link.spin, given.place, given.scale)
    (ahead, behind) = (spin.part(i) * place.part(j), spin.part(j) * place.part(i))
    fraction.product_is_ratio(first, link[i], position[j], spin.part(i), 1, place.part(j), scale)
    fraction.product_is_ratio(second, link[j], position[i], spin.part(j), 1, place.part(i), scale)
    fraction.difference_is_ratio(swing, first, second, ahead, behind, scale)
    fraction.sum_is_ratio(
      shift,
      link[3 + part],
      swing,
      given.link.drift.part(part),
      ahead - behind,
      scale,
    )
  }

  shift
}
