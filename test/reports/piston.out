Links: 4
Joints: 4
Motors: shaft
Closed loops: 1
  Loop 1: shaft, pin, wrist, stroke
Freedoms by counting joints: -2
Speeds are in radians for a hinge and in lengths for a slider, per unit of time.

Pose rising: controlled
  Holding the motors stops every joint.
  These results apply to this pose alone, with no promise about travel beyond it.

  Independent motions: 1
    Motion 1, led by motor shaft
      shaft = 1
      pin = -5/4  (about -1.250)
      wrist = 1/4  (about 0.2500)
      stroke = -5/2  (about -2.500)

  Speeds relative to the motors:
    shaft is a motor
    pin = -5/4*shaft
    wrist = 1/4*shaft
    stroke = -5/2*shaft

  Motions left when the motors are held: 0

  Redundant constraints: 3
    Loop 1: turn x, turn y, shift z

  Points, as seen from frame:
    crown: held
      Motion 1, shift x = -5/2  (about -2.500)
    bolt: held
    middle: held
      Motion 1, turn z = -1/4  (about -0.2500)
      Motion 1, shift x = -9/4  (about -2.250)
      Motion 1, shift y = 1/2  (about 0.5000)

  Loads: balanced
    shaft = -495/2  (about -247.5)
