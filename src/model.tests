// A slow, plain model of a mechanism, which shares no code with the program and knows nothing of
// loops. Its unknowns are each joint's rate and each link's velocity, and it states what a joint
// allows at the joint's own position. It counts solutions modulo a large prime.
import random

pub data SampleJoint {
  is_hinge: Bool,
  is_motor: Bool,
  from: Int,
  to: Int,
  sixths: List<Int>,  // the position, times 6
  axis: List<Int>,
  is_latched: Bool = false,
}

// The position, the force and the torque are each times 6.
pub data SamplePoint {
  link: Int,
  sixths: List<Int>,
  force: List<Int>? = none,
  torque: List<Int>? = none,
}

pub data Sample {
  link_count: Int,
  joints: List<SampleJoint>,
  ground: Int? = none,
  points: List<SamplePoint> = [],
}

type Shape = planar | spherical | crowded | scattered

// Most samples use only a few coordinates, so that joints often line up by chance.
pub fn sample(seed: u64) -> Sample {
  var rng = random.new(seed), joints = List<SampleJoint>()
  shape = Shape.all[rng.below(4)]
  link_count = rng.between(2, 8)
  for index in 0..link_count - 1 + rng.below(4) {
    // The first joints make a tree, most often a chain, and the others close loops.
    one = if index + 1 < link_count { index + 1 } else { rng.between(1, link_count - 1) }
    other = if index + 1 < link_count and rng.chance(0.7) { index } else { rng.below(one) }
    (from, to) = if rng.chance(0.5) { (one, other) } else { (other, one) }
    joints.push(sample_joint(edit rng, shape, from, to))
  }

  rng.shuffle(edit joints)
  Sample { link_count, joints }
}

// The same mechanism as `sample(seed)`, with a ground and some points.
pub fn sample_with_points(seed: u64) -> Sample {
  bare = sample(seed)
  var rng = random.new(~seed)
  points = List.filled_by(rng.between(1, 3), _ => SamplePoint {
    link: rng.below(bare.link_count),
    sixths: if rng.chance(0.3) {
      bare.joints[rng.below(bare.joints.size)].sixths
    } else {
      List.filled_by(3, _ => rng.between(-9, 9))
    },
  })

  Sample { ..bare, ground: rng.below(bare.link_count), points }
}

// The same again, with loads on some of the points. Many of their parts are zero, so that a pose
// that isn't controlled is sometimes balanced.
pub fn sample_with_loads(seed: u64) -> Sample {
  var loaded = sample_with_points(seed), rng = random.new(seed ^ 0x5555)
  for edit point in loaded.points {
    if rng.chance(0.7) { point.force = sample_load(edit rng) }
    if rng.chance(0.4) { point.torque = sample_load(edit rng) }
  }

  loaded
}

// Latches one joint, and sometimes more.
pub fn Sample.with_latches(self, seed: u64) -> Sample {
  var latched = self, rng = random.new(seed ^ 0x3333)
  first = rng.below(@joints.size)
  for index, edit joint in latched.joints { joint.is_latched = index == first or rng.chance(0.1) }
  latched
}

fn sample_load(edit rng: random.Rng) -> List<Int> {
  List.filled_by(3, _ => if rng.chance(0.5) { 0 } else { rng.between(-20, 20) })
}

fn sample_joint(edit rng: random.Rng, shape: Shape, from: Int, to: Int) -> SampleJoint {
  is_hinge = shape == :spherical or rng.chance(0.75)
  spread = if shape == :scattered { 9 } else { 1 }
  var sixths = List.filled_by(3, _ => rng.between(-spread, spread) * 2 + 1)
  var axis = List.filled_by(3, _ => rng.between(-spread, spread))
  if shape == :spherical { sixths = [1, 2, 3] }
  if shape == :planar {
    axis = if is_hinge { [0, 0, axis[2] * 2] } else { [axis[0], axis[1], 0] }
  }

  if axis.all(part => part == 0) {
    axis[if is_hinge { 2 } else { 0 }] = 1
  }

  SampleJoint { is_hinge, is_motor: rng.chance(0.4), from, to, sixths, axis }
}

pub fn Sample.description(self) -> Text {
  var text = "links", pose = "pose sample\n"
  for link in 0..@link_count { text += " link{link}" }
  for index, joint in @joints {
    text += "\n{if joint.is_hinge { "hinge" } else { "slider" }} J{index}"
    text += " link{joint.from} link{joint.to}"
    if joint.is_motor { text += "\nmotors J{index}" }
    position = in_sixths(joint.sixths)
    pose += "J{index} at {position} axis {joint.axis.map(part => "{part}").join(" ")}"
    pose += if joint.is_latched { " latched\n" } else { "\n" }
  }

  if @ground is some(link) { text += "\nground link{link}" }
  for index, point in @points {
    text += "\npoint P{index} link{point.link}"
    pose += "P{index} at {in_sixths(point.sixths)}"
    if point.force is some(force) { pose += " force {in_sixths(force)}" }
    if point.torque is some(torque) { pose += " torque {in_sixths(torque)}" }
    pose += "\n"
  }

  "{text}\n{pose}"
}

fn in_sixths(parts: [Int]) -> Text { parts.map(part => "{part}/6").join(" ") }

// An equation, as pairs of an unknown and its coefficient. The first unknowns are the joints'
// rates.
pub type Terms = List<(Int, Int)>

fn Sample.spin(self, link: Int, part: Int) -> Int { @joints.size + 6 * link + part % 3 }
fn Sample.drift(self, link: Int, part: Int) -> Int { @spin(link, part) + 3 }

// One part of the velocity of a link's point, which is drift + spin x point, times 6.
fn Sample.point_velocity(self, link: Int, sixths: [Int], part: Int, sign: Int) -> Terms {
  [
    (@drift(link, part), 6 * sign),
    (@spin(link, part + 1), sixths[(part + 2) % 3] * sign),
    (@spin(link, part + 2), -sixths[(part + 1) % 3] * sign),
  ]
}

// A point's turn x, y and z and then its shift x, y and z, each times 6.
pub fn Sample.point_parts(self, point: SamplePoint) -> List<Terms> {
  List.filled_by(6, part => {
    if part < 3 { return [(@spin(point.link, part), 6)] }
    @point_velocity(point.link, point.sixths, part - 3, 1)
  })
}

// The total power of the loads, times 36.
pub fn Sample.load_power(self) -> Terms {
  var terms = Terms()
  for point in @points {
    sizes = (point.torque else List.filled(3, 0)) + (point.force else List.filled(3, 0))
    for part, speed in @point_parts(point) {
      terms.append(speed.map(((unknown, value)) => (unknown, value * sizes[part])))
    }
  }

  terms
}

// The number of independent motions that also satisfy the `extra` equations. The ground is fixed,
// or link 0 if there's none.
pub fn Sample.motion_count(self, extra: [Terms]) -> Int {
  var equations = copy extra
  for index, joint in @joints {
    if joint.is_latched { equations.push([(index, 1)]) }
  }

  for part in 0..3 {
    equations.push([(@spin(@ground else 0, part), 1)])
    equations.push([(@drift(@ground else 0, part), 1)])
    for index, joint in @joints {
      (turn, slide) = if joint.is_hinge { (joint.axis[part], 0) } else { (0, joint.axis[part]) }
      equations.push([(@spin(joint.to, part), 1), (@spin(joint.from, part), -1), (index, -turn)])
      gap = @point_velocity(joint.to, joint.sixths, part, 1)
        + @point_velocity(joint.from, joint.sixths, part, -1)
      equations.push(gap + [(index, -6 * slide)])
    }
  }

  unknowns = @joints.size + 6 * @link_count
  unknowns - rank(equations, unknowns)
}

pub fn Sample.held_motion_count(self, extra: [Terms] = []) -> Int {
  var still = copy extra
  for index, joint in @joints {
    if joint.is_motor { still.push([(index, 1)]) }
  }

  @motion_count(still)
}

pub const prime = (1 << 61) - 1

pub fn times(a: Int, b: Int) -> Int { Int(i128(a) * b % prime) }

pub fn rank(equations: [Terms], unknowns: Int) -> Int {
  var rows = equations.map(terms => {
    var row = List.filled(unknowns, 0)
    for (unknown, coefficient) in terms { row[unknown] = (row[unknown] + coefficient) % prime }
    row
  })

  for column in 0..unknowns {
    pivot = rows.swap_remove(rows.find_where(row => row[column] != 0) else continue)
    for edit row in rows {
      amount = row[column]
      if amount == 0 { continue }
      for at in column..unknowns {
        row[at] = (times(row[at], pivot[column]) - times(pivot[at], amount)) % prime
      }
    }
  }

  equations.size - rows.size
}
