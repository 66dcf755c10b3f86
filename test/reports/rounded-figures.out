Links: 2
Joints: 1
Motors: swing
Closed loops: 0
Freedoms by counting joints: 1
Speeds are in radians for a hinge and in lengths for a slider, per unit of time.

Pose p: controlled
  Holding the motors stops every joint.
  These results apply to this pose alone, with no promise about travel beyond it.

  Independent motions: 1
    Motion 1, led by motor swing
      swing = 1

  Speeds relative to the motors:
    swing is a motor

  Motions left when the motors are held: 0

  Redundant constraints: 0

  Points, as seen from base:
    far: held
      Motion 1, turn z = 1
      Motion 1, shift x = 246913/2  (about 1.235e5)
      Motion 1, shift y = 19999/2  (about 1.000e4)
    near: held
      Motion 1, turn z = 1
      Motion 1, shift x = -1/30000  (about -3.333e-5)
      Motion 1, shift y = 2469/20000000  (about 0.0001235)
