// A sum of possible motions is possible, and a gauge reads it as the sum of their readings.
part of basis

// So many times one thing, plus so many times another.
spec data Mix { one: Int, other: Int }

spec fn Mix.of(self, one: Int, other: Int) -> Int { @one * one + @other * other }

spec fn Mix.vectors(self, one: Vector, other: Vector) -> Vector {
  Vector { x: @of(one.x, other.x), y: @of(one.y, other.y), z: @of(one.z, other.z) }
}

spec fn Mix.velocities(self, one: Velocity, other: Velocity) -> Velocity {
  Velocity { spin: @vectors(one.spin, other.spin), drift: @vectors(one.drift, other.drift) }
}

spec fn link_in(state: State, link: Int) -> Velocity {
  state.movement.by_link.get(link) else Velocity {}
}

spec fn Mix.states(self, one: State, other: State, mechanism: Mechanism) -> State {
  opaque

  claim result.movement.by_link.size == mechanism.links.size
  claim every joint in 0..mechanism.joints.size {
    result.rates.at(joint) == @of(one.rates.at(joint), other.rates.at(joint))
  }

  claim every link in 0..mechanism.links.size {
    result.movement.by_link[link] == @velocities(link_in(one, link), link_in(other, link))
  }

  rates = range_list(0, mechanism.joints.size)
    .map(joint => @of(one.rates.at(joint), other.rates.at(joint)))
  by_link = range_list(0, mechanism.links.size)
    .map(link => @velocities(link_in(one, link), link_in(other, link)))
  State { rates: Trial { rates }, movement: Movement { by_link } }
}

proof fn Mix.keeps_parts(self, one: Velocity, other: Velocity, direction: Direction) {
  claim part_of(@velocities(one, other), direction)
    == @of(part_of(one, direction), part_of(other, direction))
}

proof fn Mix.keeps_joint(
  self,
  index: Int,
  one: State,
  other: State,
  mechanism: Mechanism,
  pose: Pose,
) {
  require 0 <= index < mechanism.joints.size
  require one.is_real(mechanism, pose) and other.is_real(mechanism, pose)

  spec (joint, sum) = (mechanism.joints[index], @states(one, other, mechanism))
  claim kinematics.allows(
    joint.kind,
    pose,
    index,
    sum.rates.at(index),
    sum.movement.by_link[joint.from],
    sum.movement.by_link[joint.to],
  )

  (a, b) = (link_in(one, joint.from), link_in(one, joint.to))
  (c, d) = (link_in(other, joint.from), link_in(other, joint.to))
  (rate, other_rate) = (one.rates.at(index), other.rates.at(index))
  velocity.joint_by_direction(joint.kind, pose, index, rate, a, b)
  velocity.joint_by_direction(joint.kind, pose, index, other_rate, c, d)
  velocity.joint_by_direction(
    joint.kind,
    pose,
    index,
    @of(rate, other_rate),
    @velocities(a, c),
    @velocities(b, d),
  )
  unit = velocity.unit_velocity(joint.kind, pose, index)
  prove every direction in Direction.all {
    part_of(@velocities(b, d), direction) - part_of(@velocities(a, c), direction)
      == @of(rate, other_rate) * part_of(unit, direction)
  } by {
    @keeps_parts(a, c, direction)
    @keeps_parts(b, d, direction)
    @keeps_gaps(
      part_of(a, direction),
      part_of(b, direction),
      part_of(c, direction),
      part_of(d, direction),
      rate,
      other_rate,
      part_of(unit, direction),
    )
  }
}

proof fn Mix.keeps_gaps(
  self,
  a: Int,
  b: Int,
  c: Int,
  d: Int,
  rate: Int,
  other_rate: Int,
  unit: Int,
) {
  require b - a == rate * unit and d - c == other_rate * unit
  claim @of(b, d) - @of(a, c) == @of(rate, other_rate) * unit
}

proof fn Mix.is_real(self, one: State, other: State, mechanism: Mechanism, pose: Pose) {
  require one.is_real(mechanism, pose) and other.is_real(mechanism, pose)
  claim @states(one, other, mechanism).is_real(mechanism, pose)

  sum = @states(one, other, mechanism)
  prove every index, joint in mechanism.joints {
    kinematics.allows(
      joint.kind,
      pose,
      index,
      sum.rates.at(index),
      sum.movement.by_link[joint.from],
      sum.movement.by_link[joint.to],
    )
  } by {
    @keeps_joint(index, one, other, mechanism, pose)
  }
}

proof fn Mix.keeps_difference(self, a: Velocity, b: Velocity, c: Velocity, d: Velocity) {
  claim @velocities(b, d).minus(@velocities(a, c)) == @velocities(b.minus(a), d.minus(c))
}

proof fn Mix.keeps_place(self, one: Velocity, other: Velocity, place: Vector) {
  claim @velocities(one, other).at(place) == @vectors(one.at(place), other.at(place))
}

proof fn Mix.keeps_point(
  self,
  point: Int,
  one: State,
  other: State,
  mechanism: Mechanism,
  pose: Pose,
) {
  require one.movement.by_link.size == mechanism.links.size
  require other.movement.by_link.size == mechanism.links.size
  claim @states(one, other, mechanism).movement.of_point(point, mechanism, pose) == @velocities(
    one.movement.of_point(point, mechanism, pose),
    other.movement.of_point(point, mechanism, pose),
  )

  if mechanism.points.get(point) is some(declared) and mechanism.ground is some(ground) {
    (first, second) =
      (one.movement.between(ground, declared.link), other.movement.between(ground, declared.link))
    (a, b) = (link_in(one, ground), link_in(one, declared.link))
    (c, d) = (link_in(other, ground), link_in(other, declared.link))
    prove ground < mechanism.links.size and declared.link < mechanism.links.size
    @keeps_difference(a, b, c, d)
    @keeps_place(first, second, kinematics.loading(pose, point).position)
  }
}

proof fn Mix.keeps_power(self, load: Loading, one: Velocity, other: Velocity, unit: Int) {
  claim load.power(@velocities(one, other), unit)
    == @of(load.power(one, unit), load.power(other, unit))
}

proof fn Mix.keeps_load_power(
  self,
  count: Int,
  one: State,
  other: State,
  mechanism: Mechanism,
  pose: Pose,
) {
  require one.movement.by_link.size == mechanism.links.size
  require other.movement.by_link.size == mechanism.links.size
  claim @states(one, other, mechanism).movement.power_of_first(count, mechanism, pose) == @of(
    one.movement.power_of_first(count, mechanism, pose),
    other.movement.power_of_first(count, mechanism, pose),
  )
  decreases count

  if count > 0 {
    point = count - 1
    @keeps_load_power(point, one, other, mechanism, pose)
    @keeps_point(point, one, other, mechanism, pose)
    @keeps_power(
      kinematics.loading(pose, point),
      one.movement.of_point(point, mechanism, pose),
      other.movement.of_point(point, mechanism, pose),
      kinematics.scale(pose),
    )
  }
}

proof fn Mix.keeps_motor_power(
  self,
  efforts: Efforts,
  count: Int,
  one: Trial,
  other: Trial,
  sum: Trial,
  joints: [Joint],
) {
  require every joint in 0..joints.size { sum.at(joint) == @of(one.at(joint), other.at(joint)) }
  claim efforts.power(sum, joints, count)
    == @of(efforts.power(one, joints, count), efforts.power(other, joints, count))
  decreases count

  if count > 0 {
    @keeps_motor_power(efforts, count - 1, one, other, sum, joints)
  }
}

proof fn Gauge.is_linear(
  self,
  mix: Mix,
  one: State,
  other: State,
  mechanism: Mechanism,
  pose: Pose,
) {
  require one.is_real(mechanism, pose) and other.is_real(mechanism, pose)
  claim @read(mix.states(one, other, mechanism), mechanism, pose)
    == mix.of(@read(one, mechanism, pose), @read(other, mechanism, pose))

  match self {
    :point_part(point, _) => mix.keeps_point(point, one, other, mechanism, pose)
    :net_power(efforts) => {
      (joints, sum) = (mechanism.joints, mix.states(one, other, mechanism))
      mix.keeps_load_power(pose.sites.size, one, other, mechanism, pose)
      mix.keeps_motor_power(efforts, joints.size, one.rates, other.rates, sum.rates, joints)
    }
  }
}
