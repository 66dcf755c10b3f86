Links: 3
Joints: 2
Motors: shoulder, reach
Closed loops: 0
Freedoms by counting joints: 2
Speeds are in radians for a hinge and in lengths for a slider, per unit of time.

Pose tilted: controlled
  Holding the motors stops every joint.
  These results apply to this pose alone, with no promise about travel beyond it.

  Independent motions: 2
    Motion 1, led by motor shoulder
      shoulder = 1
    Motion 2, led by motor reach
      reach = 1

  Speeds relative to the motors:
    shoulder is a motor
    reach is a motor

  Motions left when the motors are held: 0

  Redundant constraints: 0

  Points, as seen from wall:
    grip: held
      Motion 1, turn x = 1/2*sqrt(2)  (about 0.7071)
      Motion 1, turn y = 1/2*sqrt(2)  (about 0.7071)
      Motion 1, shift x = 2*sqrt(2)  (about 2.828)
      Motion 1, shift y = -2*sqrt(2)  (about -2.828)
      Motion 1, shift z = -3/2*sqrt(2)  (about -2.121)
      Motion 2, shift x = -3/5  (about -0.6000)
      Motion 2, shift z = -4/5  (about -0.8000)

  Loads: balanced
    shoulder = -31/2*sqrt(2)  (about -21.92)
    reach = -8
