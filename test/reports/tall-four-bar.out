Links: 4
Joints: 4
Motors: A
Closed loops: 1
  Loop 1: A, B, C, D
Freedoms by counting joints: -2
Speeds are in radians for a hinge and in lengths for a slider, per unit of time.

Pose tall: controlled
  Holding the motors stops every joint.
  These results apply to this pose alone, with no promise about travel beyond it.

  Independent motions: 1
    Motion 1, led by motor A
      A = 1
      B = -4/5  (about -0.8000)
      C = 4/5  (about 0.8000)
      D = 1

  Speeds relative to the motors:
    A is a motor
    B = -4/5*A
    C = 4/5*A
    D = A

  Motions left when the motors are held: 0

  Redundant constraints: 3
    Loop 1: turn x, turn y, shift z
