Links: 4
Joints: 4
Motors: X, Y, D
Closed loops: 1
  Loop 1: D, X, Y, cross
Freedoms by counting joints: -2
Speeds are in radians for a hinge and in lengths for a slider, per unit of time.

Pose cutting: controlled
  Holding the motors stops every joint.
  These results apply to this pose alone, with no promise about travel beyond it.

  Independent motions: 2
    Motion 1, led by motor X
      X = 1
      D = 3/5  (about 0.6000)
      cross = 4/5  (about 0.8000)
    Motion 2, led by motor Y
      Y = 1
      D = -4/5  (about -0.8000)
      cross = 3/5  (about 0.6000)

  Speeds relative to the motors:
    X is a motor
    Y is a motor
    D = 3/5*X - 4/5*Y  (a motor that has to keep in step)
    cross = 4/5*X + 3/5*Y

  Motions left when the motors are held: 0

  Redundant constraints: 4
    Loop 1: turn x, turn y, turn z, shift z

  Points, as seen from frame:
    tip: held
      Motion 1, shift x = 1
      Motion 2, shift y = 1

  Loads: balanced
    X + 3/5*D = -6
    Y - 4/5*D = -1/3  (about -0.3333)

Pose clamped: controlled
  Holding the motors stops every joint.
  These results apply to this pose alone, with no promise about travel beyond it.
  Latched: cross

  Independent motions: 1
    Motion 1, led by motor X
      X = 1
      Y = -4/3  (about -1.333)
      D = 5/3  (about 1.667)

  Speeds relative to the motors:
    X is a motor
    Y = -4/3*X  (a motor that has to keep in step)
    D = 5/3*X  (a motor that has to keep in step)
    cross = 0

  Motions left when the motors are held: 0

  Redundant constraints: 4
    Loop 1: turn x, turn y, turn z, shift z

  Points, as seen from frame:
    tip: held
      Motion 1, shift x = 1
      Motion 1, shift y = -4/3  (about -1.333)

  Loads: balanced
    X - 4/3*Y + 5/3*D = -50/9  (about -5.556)
