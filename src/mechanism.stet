// What an engineer describes: links, the joints between them, and where those are in each pose.
import big { Integer }
import ./fraction { Fraction }

pub type Kind = hinge | slider

// `from` and `to` are positions in the list of links. A joint's speed is that of `to` as seen from
// `from`: along a slider's axis, or about a hinge's by the right-hand rule.
pub data Joint { name: Text, kind: Kind, from: Size, to: Size, is_motor: Bool = false }
  where from != to

// A point that's fixed in a link.
pub data Point { name: Text, link: Size }

// The ground is the link that points are seen from.
pub data Mechanism {
  links: List<Text>,
  joints: List<Joint>,
  ground: Size? = none,
  points: List<Point> = [],
}
  where every joint in joints { joint.from < links.size and joint.to < links.size },
    every point in points { point.link < links.size },
    if ground is some(link) { link < links.size } else { points.is_empty() }

pub type Triple = List<Fraction> where it.size == 3
pub type Axis = List<Integer> where it.size == 3 and it.any(part => not part.is_zero())

// The position is any point on a hinge's axis. A slider's makes no difference. A joint that's
// latched can't move in this pose.
pub data Placement { position: Triple, axis: Axis, is_latched: Bool }

// Where a point is in one pose, and what acts on its link there. A force or a torque that wasn't
// written is zero, and `is_loaded` says whether either was.
pub data Site { position: Triple, force: Triple, torque: Triple, is_loaded: Bool }

// There's a placement for each joint and a site for each point, in the same order.
pub data Pose { name: Text, placements: List<Placement>, sites: List<Site> }

pub fn Pose.latched_joints(self) -> List<Size> {
  claim every joint: Size {
    result.has(joint) == (joint < @placements.size and @placements[joint].is_latched)
  }

  var latched = List<Size>()
  for joint, placement in @placements {
    if placement.is_latched { latched.push(joint) }
  }

  latched
}

pub data Description { mechanism: Mechanism, poses: List<Pose> }
