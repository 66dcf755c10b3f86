Links: 3
Joints: 2
Motors: latched
Closed loops: 0
Freedoms by counting joints: 2
Speeds are in radians for a hinge and in lengths for a slider, per unit of time.

Pose latched: controlled
  Holding the motors stops every joint.
  These results apply to this pose alone, with no promise about travel beyond it.
  Latched: catch

  Independent motions: 1
    Motion 1, led by motor latched
      latched = 1

  Speeds relative to the motors:
    latched is a motor
    catch = 0

  Motions left when the motors are held: 0

  Redundant constraints: 0
