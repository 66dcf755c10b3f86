Links: 2
Joints: 1
Motors: shaft
Closed loops: 0
Freedoms by counting joints: 1
Speeds are in radians for a hinge and in lengths for a slider, per unit of time.

Pose level: controlled
  Holding the motors stops every joint.
  These results apply to this pose alone, with no promise about travel beyond it.

  Independent motions: 1
    Motion 1, led by motor shaft
      shaft = 1

  Speeds relative to the motors:
    shaft is a motor

  Motions left when the motors are held: 0

  Redundant constraints: 0

  Points, as seen from frame:
    tip: held
      Motion 1, turn z = 1
      Motion 1, shift y = 8

  Loads: balanced
    shaft = 398
