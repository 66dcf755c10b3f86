Links: 5
Joints: 4
Motors: s0, s1, s2, s3
Closed loops: 0
Freedoms by counting joints: 4
Speeds are in radians for a hinge and in lengths for a slider, per unit of time.

Pose flat: controlled
  Holding the motors stops every joint.
  These results apply to this pose alone, with no promise about travel beyond it.

  Independent motions: 4
    Motion 1, led by motor s0
      s0 = 1
    Motion 2, led by motor s1
      s1 = 1
    Motion 3, led by motor s2
      s2 = 1
    Motion 4, led by motor s3
      s3 = 1

  Speeds relative to the motors:
    s0 is a motor
    s1 is a motor
    s2 is a motor
    s3 is a motor

  Motions left when the motors are held: 0

  Redundant constraints: 0

  Points, as seen from base:
    p0: held
      Motion 1, shift z = 1
    p1: held
      Motion 2, shift z = 1
    p2: held
      Motion 3, shift z = 1
    p3: held
      Motion 4, shift z = 1

  Loads: balanced
    s0 = 1
    s1 = 1
    s2 = 1
    s3 = 1
