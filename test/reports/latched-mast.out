Links: 6
Joints: 6
Motors: front-foot
Closed loops: 1
  Loop 1: side-knee, side-foot, front-foot, front-knee, front-hip, side-hip
Freedoms by counting joints: 0
Speeds are in radians for a hinge and in lengths for a slider, per unit of time.

Pose deployed: controlled
  Holding the motors stops every joint.
  These results apply to this pose alone, with no promise about travel beyond it.
  Latched: side-knee

  Independent motions: 1
    Motion 1, led by motor front-foot
      front-foot = 1
      front-knee = -2
      front-hip = 1

  Speeds relative to the motors:
    front-foot is a motor
    front-knee = -2*front-foot
    front-hip = front-foot
    side-foot = 0
    side-knee = 0
    side-hip = 0

  Motions left when the motors are held: 0

  Redundant constraints: 2
    Loop 1: turn z, shift z

  Points, as seen from deck:
    camera: held
    clip: held

  Loads: balanced
    front-foot = 0

Pose released: NOT CONTROLLED
  Holding the motors doesn't stop every joint.
  These results apply to this pose alone, with no promise about travel beyond it.

  Independent motions: 2
    Motion 1, led by motor front-foot
      front-foot = 1
      front-knee = -2
      front-hip = 1
    Motion 2, led by the unpowered joint side-foot
      side-foot = 1
      side-knee = -2
      side-hip = 1

  Speeds relative to the motors:
    front-foot is a motor
    front-knee = -2*front-foot
    front-hip = front-foot
    side-foot is not set by the motors
    side-knee = -2*side-foot  (not set by the motors)
    side-hip = side-foot  (not set by the motors)

  Motions left when the motors are held: 1
    Motion 2, which moves side-foot, side-knee, side-hip

  Redundant constraints: 2
    Loop 1: turn z, shift z

  Points, as seen from deck:
    camera: held
    clip: NOT HELD
      Motion 2, turn x = -1
      Motion 2, shift y = -5

  Loads: NOT BALANCED
    Power in motion 2 = 5
