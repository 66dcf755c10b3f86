Links: 2
Joints: 2
Motors: none
Closed loops: 1
  Loop 1: lower, upper
Freedoms by counting joints: -4
Speeds are in radians for a hinge and in lengths for a slider, per unit of time.

Pose true: NOT CONTROLLED
  Holding the motors doesn't stop every joint.
  These results apply to this pose alone, with no promise about travel beyond it.

  Independent motions: 1
    Motion 1, led by the unpowered joint lower
      lower = 1
      upper = -1

  Speeds relative to the motors:
    lower is not set by the motors
    upper = -lower  (not set by the motors)

  Motions left when the motors are held: 1
    Motion 1, which moves lower, upper

  Redundant constraints: 5
    Loop 1: turn x, turn y, shift x, shift y, shift z

Pose sagging: controlled, but locked
  No joint can move, whatever the motors do.
  These results apply to this pose alone, with no promise about travel beyond it.

  Independent motions: 0

  Speeds relative to the motors:
    lower = 0
    upper = 0

  Motions left when the motors are held: 0

  Redundant constraints: 4
    Loop 1: turn x, turn y, shift x, shift z
