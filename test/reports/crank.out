Links: 4
Joints: 4
Motors: shaft
Closed loops: 1
  Loop 1: shaft, pin, wrist, stroke
Freedoms by counting joints: -2
Speeds are in radians for a hinge and in lengths for a slider, per unit of time.

Pose rising: controlled
  Holding the motors stops every joint.
  These results apply to this pose alone, with no promise about travel beyond it.

  Independent motions: 1
    Motion 1, led by motor shaft
      shaft = 1
      pin = -5/4  (about -1.250)
      wrist = 1/4  (about 0.2500)
      stroke = -5/2  (about -2.500)

  Speeds relative to the motors:
    shaft is a motor
    pin = -5/4*shaft
    wrist = 1/4*shaft
    stroke = -5/2*shaft

  Motions left when the motors are held: 0

  Redundant constraints: 3
    Loop 1: turn x, turn y, shift z

  Points, as seen from frame:
    crown: held
      Motion 1, shift x = -5/2  (about -2.500)

  Loads: balanced
    shaft = -250

Pose parked: controlled, but locked
  No joint can move, whatever the motors do.
  These results apply to this pose alone, with no promise about travel beyond it.
  Latched: stroke

  Independent motions: 0

  Speeds relative to the motors:
    shaft = 0  (a motor that can't move)
    pin = 0
    wrist = 0
    stroke = 0

  Motions left when the motors are held: 0

  Redundant constraints: 3
    Loop 1: turn x, turn y, shift z

  Points, as seen from frame:
    crown: held

  Loads: balanced
    shaft needs no effort  (a motor that can't move)
