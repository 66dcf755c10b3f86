Links: 4
Joints: 3
Motors: shoulder, reach
Closed loops: 0
Freedoms by counting joints: 3
Speeds are in radians for a hinge and in lengths for a slider, per unit of time.

Pose stowed: controlled
  Holding the motors stops every joint.
  These results apply to this pose alone, with no promise about travel beyond it.
  Latched: shoulder, wrist

  Independent motions: 1
    Motion 1, led by motor reach
      reach = 1

  Speeds relative to the motors:
    shoulder = 0  (a motor that can't move)
    reach is a motor
    wrist = 0

  Motions left when the motors are held: 0

  Redundant constraints: 0

  Points, as seen from base:
    grip: held
      Motion 1, shift x = 3/5  (about 0.6000)
      Motion 1, shift z = 4/5  (about 0.8000)

  Loads: balanced
    shoulder needs no effort  (a motor that can't move)
    reach = 8
