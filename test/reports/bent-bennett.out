Links: 4
Joints: 4
Motors: A
Closed loops: 1
  Loop 1: C, B, A, D
Freedoms by counting joints: -2
Speeds are in radians for a hinge and in lengths for a slider, per unit of time.

Pose as designed: controlled
  Holding the motors stops every joint.
  These results apply to this pose alone, with no promise about travel beyond it.

  Independent motions: 1
    Motion 1, led by motor A
      A = 1
      B = -2/3*sqrt(3)  (about -1.155)
      C = 1
      D = -2/3*sqrt(3)  (about -1.155)

  Speeds relative to the motors:
    A is a motor
    B = -2/3*sqrt(3)*A
    C = A
    D = -2/3*sqrt(3)*A

  Motions left when the motors are held: 0

  Redundant constraints: 3
    Loop 1: shift x, shift y, shift z

  Points, as seen from ground:
    load: held
      Motion 1, turn x = -1/6*sqrt(6)  (about -0.4082)
      Motion 1, turn y = -1/6*sqrt(6)  (about -0.4082)
      Motion 1, shift x = -1/2*sqrt(6)  (about -1.225)
      Motion 1, shift y = -1/2*sqrt(6)  (about -1.225)

  Loads: balanced
    A = 15*sqrt(6)  (about 36.74)

Pose with a bent hinge: controlled, but locked
  No joint can move, whatever the motors do.
  These results apply to this pose alone, with no promise about travel beyond it.

  Independent motions: 0

  Speeds relative to the motors:
    A = 0  (a motor that can't move)
    B = 0
    C = 0
    D = 0

  Motions left when the motors are held: 0

  Redundant constraints: 2
    Loop 1: shift y, shift z

  Points, as seen from ground:
    load: held

  Loads: balanced
    A needs no effort  (a motor that can't move)
