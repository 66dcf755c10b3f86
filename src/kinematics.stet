// What it means for a mechanism to move. Only claims use this, and it knows nothing of loops.
//
// Lengths are counted in a unit that's small enough to make every coordinate whole, and forces
// and torques in units that are as much smaller. A joint's rate is its speed divided by the length
// of its axis.
part proofs/kinematics

import ./elimination { Trial }
import ./fraction { Fraction }
import ./mechanism { Joint, Kind, Mechanism, Pose, Triple }
import ./quantity { square_of_length }

pub spec data Vector { x: Int = 0, y: Int = 0, z: Int = 0 }

pub spec fn Vector.plus(self, other: Vector) -> Vector {
  Vector { x: @x + other.x, y: @y + other.y, z: @z + other.z }
}

pub spec fn Vector.minus(self, other: Vector) -> Vector {
  Vector { x: @x - other.x, y: @y - other.y, z: @z - other.z }
}

pub spec fn Vector.times(self, factor: Int) -> Vector {
  Vector { x: @x * factor, y: @y * factor, z: @z * factor }
}

pub spec fn Vector.cross(self, other: Vector) -> Vector {
  Vector {
    x: @y * other.z - @z * other.y,
    y: @z * other.x - @x * other.z,
    z: @x * other.y - @y * other.x,
  }
}

pub spec fn Vector.dot(self, other: Vector) -> Int { @x * other.x + @y * other.y + @z * other.z }

pub spec fn Vector.part(self, index: Int) -> Int {
  if index == 0 { @x } else if index == 1 { @y } else { @z }
}

// Each of the fractions is this vector's part divided by `unit`.
pub spec fn Vector.stands_for(self, parts: [Fraction], unit: Int) -> Bool {
  parts.size == 3
    and parts[0].is_ratio(@x, unit)
    and parts[1].is_ratio(@y, unit)
    and parts[2].is_ratio(@z, unit)
}

// How many of the small units make one of the description's.
pub spec fn scale(pose: Pose) -> Int {
  opaque

  claim result > 0

  denominators(triples(pose))
}

// One coordinate of a joint's position, in the small units.
pub spec fn coordinate(pose: Pose, joint: Int, part: Int) -> Int {
  opaque

  require 0 <= joint < pose.placements.size, 0 <= part < 3
  claim pose.placements[joint].position[part].is_ratio(result, scale(pose))

  in_small_units(pose, joint, part)
}

pub spec fn position(pose: Pose, joint: Int) -> Vector {
  if not 0 <= joint < pose.placements.size { return Vector {} }
  Vector {
    x: coordinate(pose, joint, 0),
    y: coordinate(pose, joint, 1),
    z: coordinate(pose, joint, 2),
  }
}

pub spec fn axis(pose: Pose, joint: Int) -> Vector {
  placement = pose.placements.get(joint) else return Vector {}
  Vector {
    x: placement.axis[0].value(),
    y: placement.axis[1].value(),
    z: placement.axis[2].value(),
  }
}

pub spec fn axis_square(pose: Pose, joint: Int) -> Int {
  placement = pose.placements.get(joint) else return 0
  square_of_length(placement.axis)
}

// Where a point is, and the force and the torque at it, in the small units.
pub spec data Loading {
  position: Vector = Vector {},
  force: Vector = Vector {},
  torque: Vector = Vector {},
}

pub spec fn loading(pose: Pose, point: Int) -> Loading {
  opaque

  claim if pose.sites.get(point) is some(site) {
    result.position.stands_for(site.position, scale(pose))
      and result.force.stands_for(site.force, scale(pose))
      and result.torque.stands_for(site.torque, scale(pose))
  }

  if not 0 <= point < pose.sites.size { return Loading {} }
  first = pose.placements.size + point
  Loading {
    position: small_vector(pose, first),
    force: small_vector(pose, first + pose.sites.size),
    torque: small_vector(pose, first + 2 * pose.sites.size),
  }
}

// How a rigid link moves: its angular velocity, and the velocity of its point at the origin.
pub spec data Velocity { spin: Vector = Vector {}, drift: Vector = Vector {} }

pub spec fn Velocity.at(self, point: Vector) -> Vector { @drift.plus(@spin.cross(point)) }

pub spec fn Velocity.minus(self, other: Velocity) -> Velocity {
  Velocity { spin: @spin.minus(other.spin), drift: @drift.minus(other.drift) }
}

// The two links move just as the joint between them allows, at this rate. A hinge's links stay
// together at its position, and a slider's don't turn against each other.
pub spec fn allows(
  kind: Kind,
  pose: Pose,
  joint: Int,
  rate: Int,
  first: Velocity,
  second: Velocity,
) -> Bool {
  point = position(pose, joint)
  motion = axis(pose, joint).times(rate)
  match kind {
    :hinge => second.spin == first.spin.plus(motion) and second.at(point) == first.at(point)
    :slider => second.spin == first.spin
      and second.at(point) == first.at(point).plus(motion.times(scale(pose)))
  }
}

pub spec fn is_latched(pose: Pose, joint: Int) -> Bool {
  pose.placements.get(joint) is some(placement) and placement.is_latched
}

// Those of the first `count` joints that the pose latches are still.
pub spec fn holds_latches(rates: Trial, pose: Pose, count: Int) -> Bool {
  every joint in 0..count { not is_latched(pose, joint) or rates.at(joint) == 0 }
}

pub spec data Movement { by_link: List<Velocity> }

pub spec fn Movement.has_rates(self, rates: Trial, mechanism: Mechanism, pose: Pose) -> Bool {
  @by_link.size == mechanism.links.size
    and holds_latches(rates, pose, mechanism.joints.size)
    and every index, joint in mechanism.joints {
      allows(joint.kind, pose, index, rates.at(index), @by_link[joint.from], @by_link[joint.to])
    }
}

// The links can move so that the joints have these rates, and none is pulled apart or moves while
// it's latched.
pub spec fn is_possible(rates: Trial, mechanism: Mechanism, pose: Pose) -> Bool {
  any movement: Movement { movement.has_rates(rates, mechanism, pose) }
}

// The joints' rates and the links' velocities at one instant.
pub spec data State { rates: Trial, movement: Movement }

pub spec fn State.is_real(self, mechanism: Mechanism, pose: Pose) -> Bool {
  @movement.has_rates(@rates, mechanism, pose)
}

// How one link moves, as seen from another.
pub spec fn Movement.between(self, start: Int, end: Int) -> Velocity {
  if not (0 <= start < @by_link.size and 0 <= end < @by_link.size) { return Velocity {} }
  @by_link[end].minus(@by_link[start])
}

// The angular velocity of a point's link and the velocity of the point, as seen from the ground.
pub spec fn Movement.of_point(self, point: Int, mechanism: Mechanism, pose: Pose) -> Velocity {
  declared = mechanism.points.get(point) else return Velocity {}
  ground = mechanism.ground else return Velocity {}
  link = @between(ground, declared.link)
  Velocity { spin: link.spin, drift: link.at(loading(pose, point).position) }
}

// The power of the loads at the first `count` points, times the square of the scale.
pub spec fn Movement.power_of_first(self, count: Int, mechanism: Mechanism, pose: Pose) -> Int {
  decreases count

  if count <= 0 { return 0 }
  @power_of_first(count - 1, mechanism, pose)
    + loading(pose, count - 1).power(@of_point(count - 1, mechanism, pose), scale(pose))
}

pub spec fn Loading.power(self, point: Velocity, unit: Int) -> Int {
  @force.dot(point.drift) + unit * @torque.dot(point.spin)
}

pub spec fn Movement.load_power(self, mechanism: Mechanism, pose: Pose) -> Int {
  @power_of_first(pose.sites.size, mechanism, pose)
}

// What the motors might do. Each one's effort is its number, divided by the divisor and by the
// length of its axis. So its power is its number times its rate, over the divisor.
pub spec data Efforts { by_joint: Trial, divisor: Int }

// The power of the motors among the first `count` joints, times the divisor.
pub spec fn Efforts.power(self, rates: Trial, joints: [Joint], count: Int) -> Int {
  decreases count

  if count <= 0 or count > joints.size { return 0 }
  own = if joints[count - 1].is_motor { @by_joint.at(count - 1) * rates.at(count - 1) } else { 0 }
  @power(rates, joints, count - 1) + own
}

// The motors' power plus the loads', times the divisor and the square of the scale.
pub spec fn Efforts.net_power(self, state: State, mechanism: Mechanism, pose: Pose) -> Int {
  @power(state.rates, mechanism.joints, mechanism.joints.size) * (scale(pose) * scale(pose))
    + state.movement.load_power(mechanism, pose) * @divisor
}

// The motors' power and the loads' add to exactly zero in every possible motion.
pub spec fn Efforts.balance_loads(self, mechanism: Mechanism, pose: Pose) -> Bool {
  every state: State {
    if state.is_real(mechanism, pose) { @net_power(state, mechanism, pose) == 0 }
  }
}
