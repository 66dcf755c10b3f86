// Works out all that's reported of one pose. The claims here are about the mechanism itself, by
// kinematics.stet's meaning of a possible motion, and not about the equations that stand for it.
part proofs/analysis

import ./basis
import ./elimination { Equation, Trial, as_trial, satisfies }
import ./freedoms { Freedoms, Motion, holds_motors, is_still }
import ./kinematics { Efforts, axis_square, is_possible }
import ./loads { Balance }
import ./loops { Loop }
import ./mechanism { Mechanism, Pose }
import ./points { Track }
import ./quantity { Quantity }
import ./velocity { Direction }

pub type Verdict = controlled | locked | not_controlled

// A motion as it's printed. It has the speed of each joint that moves, when the lead's is 1.
pub data ScaledMotion { lead: Size, is_driven: Bool, speeds: Map<Size, Quantity> }

pub data Analysis {
  verdict: Verdict,
  motions: List<ScaledMotion>,
  redundant: List<List<Direction>>,  // for each loop, the equations that follow from earlier ones
  tracks: List<Track>,               // for each point
  balance: Balance?,                 // none if the pose has no force or torque written
}

spec fn can_move(mechanism: Mechanism, pose: Pose) -> Bool {
  any rates: Trial {
    is_possible(rates, mechanism, pose) and not is_still(rates, mechanism.joints)
  }
}

spec fn can_move_when_held(mechanism: Mechanism, pose: Pose) -> Bool {
  any rates: Trial {
    is_possible(rates, mechanism, pose)
      and holds_motors(rates, mechanism.joints)
      and not is_still(rates, mechanism.joints)
  }
}

// It has the speeds that the rates give, for just the joints that move.
spec fn ScaledMotion.is_scaled_from(self, rates: Trial, pose: Pose) -> Bool {
  rates.at(@lead) > 0
    and (every joint: Size { @speeds.has(joint) == (rates.at(joint) != 0) })
    and every joint, speed in @speeds {
      speed.is_ratio(
        rates.at(joint),
        axis_square(pose, joint),
        rates.at(@lead),
        axis_square(pose, @lead),
      )
    }
}

spec fn ScaledMotion.is_possible_in(self, mechanism: Mechanism, pose: Pose) -> Bool {
  any rates: Trial {
    is_possible(rates, mechanism, pose) and @is_scaled_from(rates, pose)
  }
}

spec fn ScaledMotion.moves_point(
  self,
  point: Int,
  speeds: Map<Direction, Quantity>,
  mechanism: Mechanism,
  pose: Pose,
) -> Bool {
  any rates: Trial {
    is_possible(rates, mechanism, pose)
      and @is_scaled_from(rates, pose)
      and points.are_point_speeds(speeds, point, rates, @lead, mechanism, pose)
  }
}

spec fn are_scaled_from(shown: [ScaledMotion], motions: [Motion], pose: Pose) -> Bool {
  shown.size == motions.size and every index, motion in motions {
    shown[index].lead == motion.lead and shown[index].is_scaled_from(as_trial(motion.rates), pose)
  }
}

spec fn ScaledMotion.leaves_motors_still(self, mechanism: Mechanism) -> Bool {
  every index, joint in mechanism.joints { not joint.is_motor or not @speeds.has(index) }
}

spec fn ScaledMotion.is_led_by_motor(self, mechanism: Mechanism) -> Bool {
  mechanism.joints.get(@lead) is some(joint) and joint.is_motor
}

// The joints' motions cancel as this equation asks. Equations are counted six to a loop.
spec fn meets(
  rates: Trial,
  number: Int,
  closed_loops: [Loop],
  mechanism: Mechanism,
  pose: Pose,
) -> Bool {
  opaque

  0 <= number < 6 * closed_loops.size
    and velocity.gains(rates, mechanism, pose, Direction.all[number % 6])
        .along(closed_loops[number / 6])
      == 0
}

spec fn is_enforced_already(
  number: Int,
  closed_loops: [Loop],
  mechanism: Mechanism,
  pose: Pose,
) -> Bool {
  opaque

  every rates: Trial {
    if every earlier in 0..number { meets(rates, earlier, closed_loops, mechanism, pose) } {
      meets(rates, number, closed_loops, mechanism, pose)
    }
  }
}

pub fn of(mechanism: Mechanism, closed_loops: [Loop], pose: Pose) -> Analysis {
  proved require loops.are_loops_of(closed_loops, mechanism)

  // A pose is controlled, or locked, exactly when holding the motors stops every joint.
  claim (result.verdict == :not_controlled) == can_move_when_held(mechanism, pose)
  claim (result.verdict == :locked) == not can_move(mechanism, pose)

  // The links can make each motion at exactly these speeds, and pull no joint apart.
  claim every motion in result.motions { motion.is_possible_in(mechanism, pose) }

  // A latched joint moves in none of them.
  claim every motion in result.motions {
    every joint, placement in pose.placements {
      not (placement.is_latched and motion.speeds.has(joint))
    }
  }

  // A motion is marked as driven exactly when a motor leads it.
  claim every motion in result.motions { motion.is_driven == motion.is_led_by_motor(mechanism) }

  // A pose that isn't controlled has a motion that no motor leads, and no motor moves in those.
  claim (result.verdict == :not_controlled)
    == any motion in result.motions { not motion.is_led_by_motor(mechanism) }
  claim every motion in result.motions {
    motion.is_led_by_motor(mechanism) or motion.leaves_motors_still(mechanism)
  }

  // No freedom is counted twice, since each motion is alone in moving its lead.
  claim every i, one in result.motions {
    every j, other in result.motions { one.speeds.has(other.lead) == (i == j) }
  }

  // None is missed, since nothing can move once the leads are stopped.
  claim every rates: Trial {
    if is_possible(rates, mechanism, pose)
        and every motion in result.motions { rates.at(motion.lead) == 0 } {
      is_still(rates, mechanism.joints)
    }
  }

  // A loop's equation is named exactly when those before it already enforce it. Latches have no
  // part in that.
  claim result.redundant.size == closed_loops.size
  claim every index, named in result.redundant {
    every direction: Direction {
      named.has(direction)
        == is_enforced_already(6 * index + Int(direction), closed_loops, mechanism, pose)
    }
  }

  // None is named twice, since the report counts them.
  claim every named in result.redundant {
    every i in 0..named.size {
      every j in 0..i { named[j] != named[i] }
    }
  }

  // A point is held exactly when it can't move or turn while the motors are held.
  claim result.tracks.size == mechanism.points.size
  claim every point, track in result.tracks {
    track.is_held == points.stays_put(point, mechanism, pose)
  }

  // Each point has exactly the velocity that it's given, when the joints have a motion's speeds.
  claim every point, track in result.tracks {
    every index, motion in result.motions {
      motion.moves_point(point, track.in_motion(index), mechanism, pose)
    }
  }

  // Nothing is kept for a motion that leaves a point still, so a track is no larger than its
  // report.
  claim every track in result.tracks {
    every index, speeds in track.by_motion { index < result.motions.size and not speeds.is_empty() }
  }

  // The loads are judged whenever one is written. They aren't balanced exactly when they have power
  // while the motors are held, and then no efforts could balance them.
  claim (result.balance is not none) == pose.sites.any(site => site.is_loaded)
  claim if result.balance is some(balance) {
    (balance is :not_balanced(_)) == loads.can_work_when_held(mechanism, pose)
  }

  claim if result.balance is some(:not_balanced(_)) {
    every efforts: Efforts {
      efforts.divisor <= 0 or not efforts.balance_loads(mechanism, pose)
    }
  }

  // The efforts, or the powers, are exact at the motions' own speeds.
  claim if result.balance is some(balance) {
    any given: List<Motion> {
      are_scaled_from(result.motions, given, pose) and balance.is_exact(given, mechanism, pose)
    }
  }

  equations = velocity.equations(mechanism, closed_loops, pose)
  found = freedoms.solve(mechanism.joints, equations, pose.latched_joints())
  prove every number in 0..6 * closed_loops.size {
    found.is_redundant[number] == is_enforced_already(number, closed_loops, mechanism, pose)
  } by {
    redundant_means_enforced(number, equations, closed_loops, mechanism, pose)
  }

  motions = found.motions
  prove basis.is_basis(motions, mechanism, pose)
  shown = motions.map(motion => scaled(motion, pose))
  prove are_scaled_from(shown, motions, pose)
  prove every i, one in shown {
    every j, other in shown { one.speeds.has(other.lead) == (i == j) }
  }

  routes = points.routes(mechanism, motions)
  is_loaded = pose.sites.any(site => site.is_loaded)
  Analysis {
    verdict: verdict(found),
    motions: shown,
    redundant: List.filled_by(closed_loops.size, index => {
      Direction.all.filter(direction => found.is_redundant[6 * index + Int(direction)])
    }),
    tracks: List.filled_by(mechanism.points.size, point => {
      points.track(mechanism, pose, point, routes, motions)
    }),
    balance: if is_loaded { loads.balance(mechanism, pose, routes, motions) } else { none },
  }
}

fn verdict(found: Freedoms) -> Verdict {
  if not found.is_controlled() { return :not_controlled }
  if found.motions.is_empty() { :locked } else { :controlled }
}

fn scaled(motion: Motion, pose: Pose) -> ScaledMotion {
  claim result.lead == motion.lead and result.is_driven == motion.is_driven
  claim if as_trial(motion.rates).at(motion.lead) > 0 {
    result.is_scaled_from(as_trial(motion.rates), pose)
  }

  lead_rate = motion.rates[motion.lead]
  lead_axis = pose.placements[motion.lead].axis
  spec rates = as_trial(motion.rates)
  var speeds = Map<Size, Quantity>()
  for index, rate in motion.rates {
    invariant every joint: Size {
      speeds.has(joint) == (joint < index and rates.at(joint) != 0)
    }

    invariant every joint, found in speeds {
      found.is_ratio(
        rates.at(joint),
        axis_square(pose, joint),
        rates.at(motion.lead),
        axis_square(pose, motion.lead),
      )
    }

    if rate.is_zero() { continue }
    speeds[index] = quantity.relative(rate, pose.placements[index].axis, lead_rate, lead_axis)
  }

  ScaledMotion { lead: motion.lead, is_driven: motion.is_driven, speeds }
}
