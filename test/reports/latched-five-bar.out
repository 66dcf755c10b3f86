Links: 5
Joints: 5
Motors: A, E
Closed loops: 1
  Loop 1: A, B, C, D, E
Freedoms by counting joints: -1
Speeds are in radians for a hinge and in lengths for a slider, per unit of time.

Pose pinned: controlled
  Holding the motors stops every joint.
  These results apply to this pose alone, with no promise about travel beyond it.
  Latched: C

  Independent motions: 1
    Motion 1, led by motor A
      A = 1
      B = -1
      D = 2
      E = 2

  Speeds relative to the motors:
    A is a motor
    B = -A
    C = 0
    D = 2*A
    E = 2*A  (a motor that has to keep in step)

  Motions left when the motors are held: 0

  Redundant constraints: 3
    Loop 1: turn x, turn y, shift z
