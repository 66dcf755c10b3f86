Links: 4
Joints: 4
Motors: A
Closed loops: 1
  Loop 1: A, B, C, D
Freedoms by counting joints: -2
Speeds are in radians for a hinge and in lengths for a slider, per unit of time.

Pose raised: controlled
  Holding the motors stops every joint.
  These results apply to this pose alone, with no promise about travel beyond it.

  Independent motions: 1
    Motion 1, led by motor A
      A = 1
      B = -1
      C = 1
      D = 1

  Speeds relative to the motors:
    A is a motor
    B = -A
    C = A
    D = A

  Motions left when the motors are held: 0

  Redundant constraints: 3
    Loop 1: turn x, turn y, shift z

Pose folded flat: NOT CONTROLLED
  Holding the motors doesn't stop every joint.
  These results apply to this pose alone, with no promise about travel beyond it.

  Independent motions: 2
    Motion 1, led by motor A
      A = 1
      C = 4
      D = 5
    Motion 2, led by the unpowered joint B
      B = 1
      C = 3
      D = 4

  Speeds relative to the motors:
    A is a motor
    B is not set by the motors
    C = 4*A + 3*B  (not set by the motors)
    D = 5*A + 4*B  (not set by the motors)

  Motions left when the motors are held: 1
    Motion 2, which moves B, C, D

  Redundant constraints: 4
    Loop 1: turn x, turn y, shift x, shift z
