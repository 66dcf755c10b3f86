Links: 4
Joints: 4
Motors: shaft
Closed loops: 1
  Loop 1: shaft, pin, wrist, stroke
Freedoms by counting joints: -2
Speeds are in radians for a hinge and in lengths for a slider, per unit of time.

Pose dead center: controlled
  Holding the motors stops every joint.
  These results apply to this pose alone, with no promise about travel beyond it.
  Latched: stroke

  Independent motions: 1
    Motion 1, led by motor shaft
      shaft = 1
      pin = -5/3  (about -1.667)
      wrist = 2/3  (about 0.6667)

  Speeds relative to the motors:
    shaft is a motor
    pin = -5/3*shaft
    wrist = 2/3*shaft
    stroke = 0

  Motions left when the motors are held: 0

  Redundant constraints: 3
    Loop 1: turn x, turn y, shift z
