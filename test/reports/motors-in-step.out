Links: 4
Joints: 4
Motors: A, D
Closed loops: 1
  Loop 1: A, B, C, D
Freedoms by counting joints: -2
Speeds are in radians for a hinge and in lengths for a slider, per unit of time.

Pose raised: controlled
  Holding the motors stops every joint.
  These results apply to this pose alone, with no promise about travel beyond it.

  Independent motions: 1
    Motion 1, led by motor A
      A = 1
      B = -1
      C = 1
      D = -1

  Speeds relative to the motors:
    A is a motor
    B = -A
    C = A
    D = -A  (a motor that has to keep in step)

  Motions left when the motors are held: 0

  Redundant constraints: 3
    Loop 1: turn x, turn y, shift z

  Points, as seen from base:
    tray: held
      Motion 1, shift x = -4
      Motion 1, shift y = 3

  Loads: balanced
    A - D = 30

Pose coupler in line with the crank: controlled
  Holding the motors stops every joint.
  These results apply to this pose alone, with no promise about travel beyond it.

  Independent motions: 1
    Motion 1, led by motor A
      A = 1
      B = -4/3  (about -1.333)
      C = 1/3  (about 0.3333)

  Speeds relative to the motors:
    A is a motor
    B = -4/3*A
    C = 1/3*A
    D = 0  (a motor that can't move)

  Motions left when the motors are held: 0

  Redundant constraints: 3
    Loop 1: turn x, turn y, shift z

  Points, as seen from base:
    tray: held
      Motion 1, turn z = -1/3  (about -0.3333)
      Motion 1, shift y = 2/3  (about 0.6667)

  Loads: balanced
    A = 1/3  (about 0.3333)
    D needs no effort  (a motor that can't move)

Pose with a bent hinge: controlled, but locked
  No joint can move, whatever the motors do.
  These results apply to this pose alone, with no promise about travel beyond it.

  Independent motions: 0

  Speeds relative to the motors:
    A = 0  (a motor that can't move)
    B = 0
    C = 0
    D = 0  (a motor that can't move)

  Motions left when the motors are held: 0

  Redundant constraints: 2
    Loop 1: turn x, shift z

  Points, as seen from base:
    tray: held

  Loads: balanced
    A needs no effort  (a motor that can't move)
    D needs no effort  (a motor that can't move)
