// Works out how the declared points move, as seen from the ground.
import big { Integer }
import ./fraction { Fraction }
import ./freedoms { Motion }
import ./loops { Step }
import ./mechanism { Mechanism, Pose }
import ./speed { Speed }
import ./velocity { Direction }

// What one point does. In each motion, it has the turns of its link and the shifts of the point
// itself that aren't zero, when the speed of the motion's lead is 1.
pub data Track { is_held: Bool, by_motion: List<Map<Direction, Speed>> }

pub fn track(mechanism: Mechanism, pose: Pose, point: Size, motions: [Motion]) -> Track {
  path = path_to(mechanism, point)
  var is_held = true, by_motion = List<Map<Direction, Speed>>()
  for motion in motions {
    speeds = speeds_in(motion, mechanism, pose, point, path)
    if not mechanism.joints[motion.lead].is_motor and not speeds.is_empty() { is_held = false }
    by_motion.push(speeds)
  }

  Track { is_held, by_motion }
}

// A way from the ground to a point's link.
pub fn path_to(mechanism: Mechanism, point: Size) -> List<Step> {
  ground = mechanism.ground else panic("a mechanism with points has a ground")
  loops.path_between(mechanism, ground, mechanism.points[point].link)
    else panic("the reader refuses a loose link")
}

fn speeds_in(
  motion: Motion,
  mechanism: Mechanism,
  pose: Pose,
  point: Size,
  path: [Step],
) -> Map<Direction, Speed> {
  parts = velocity_of(mechanism, pose, point, path, motion.rates)
  var speeds = Map<Direction, Speed>()
  for direction in Direction.all {
    part = parts[Int(direction)]
    if part.is_zero() { continue }
    speeds[direction] =
      speed.per_lead(part, motion.rates[motion.lead], pose.placements[motion.lead].axis)
  }

  speeds
}

// For each Direction, how fast a point's link turns or the point itself shifts, at these rates.
pub fn velocity_of(
  mechanism: Mechanism,
  pose: Pose,
  point: Size,
  path: [Step],
  rates: [Integer],
) -> List<Fraction> {
  link = velocity.along(mechanism, pose, path, rates)
  position = pose.sites[point].position
  link[..3] + [
    link[3].add(cross_part(link, position, 1, 2)),
    link[4].add(cross_part(link, position, 2, 0)),
    link[5].add(cross_part(link, position, 0, 1)),
  ]
}

// One part of the cross product of a link's turn and a position.
fn cross_part(turn: [Fraction], position: [Fraction], i: Size, j: Size) -> Fraction {
  turn[i].mul(position[j]).sub(turn[j].mul(position[i]))
}
