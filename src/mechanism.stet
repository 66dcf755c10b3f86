// What an engineer describes: links, the joints between them, and where those are in each pose.
import big { Integer }
import ./fraction { Fraction }

pub type Kind = hinge | slider

// `from` and `to` are positions in the list of links. A joint's speed is that of `to` as seen from
// `from`: along a slider's axis, or about a hinge's by the right-hand rule.
pub data Joint { name: Text, kind: Kind, from: Size, to: Size, is_motor: Bool = false }
  where from != to

pub data Mechanism { links: List<Text>, joints: List<Joint> }
  where every joint in joints { joint.from < links.size and joint.to < links.size }

pub type Point = List<Fraction> where it.size == 3
pub type Axis = List<Integer> where it.size == 3 and it.any(part => not part.is_zero())

// The position is any point on a hinge's axis. A slider's makes no difference.
pub data Placement { position: Point, axis: Axis }

// There's a placement for each joint, in the same order.
pub data Pose { name: Text, placements: List<Placement> }

pub data Description { mechanism: Mechanism, poses: List<Pose> }
