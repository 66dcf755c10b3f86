Links: 2
Joints: 1
Motors: pivot
Closed loops: 0
Freedoms by counting joints: 1
Speeds are in radians for a hinge and in lengths for a slider, per unit of time.

Pose half out: controlled
  Holding the motors stops every joint.
  These results apply to this pose alone, with no promise about travel beyond it.

  Independent motions: 1
    Motion 1, led by motor pivot
      pivot = 1

  Speeds relative to the motors:
    pivot is a motor

  Motions left when the motors are held: 0

  Redundant constraints: 0

  Points, as seen from base:
    tip: held
      Motion 1, turn z = -1
      Motion 1, shift x = -3/4  (about -0.7500)
      Motion 1, shift y = -2

  Loads: balanced
    pivot = 5
