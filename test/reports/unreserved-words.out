Links: 3
Joints: 2
Motors: point
Closed loops: 0
Freedoms by counting joints: 2
Speeds are in radians for a hinge and in lengths for a slider, per unit of time.

Pose no load: NOT CONTROLLED
  Holding the motors doesn't stop every joint.
  These results apply to this pose alone, with no promise about travel beyond it.

  Independent motions: 2
    Motion 1, led by motor point
      point = 1
    Motion 2, led by the unpowered joint ground
      ground = 1

  Speeds relative to the motors:
    point is a motor
    ground is not set by the motors

  Motions left when the motors are held: 1
    Motion 2, which moves ground

  Redundant constraints: 0

  Points, as seen from ground:
    force: NOT HELD
      Motion 1, turn z = 1
      Motion 1, shift y = 2
      Motion 2, turn x = 1

Pose zero load: NOT CONTROLLED
  Holding the motors doesn't stop every joint.
  These results apply to this pose alone, with no promise about travel beyond it.

  Independent motions: 2
    Motion 1, led by motor point
      point = 1
    Motion 2, led by the unpowered joint ground
      ground = 1

  Speeds relative to the motors:
    point is a motor
    ground is not set by the motors

  Motions left when the motors are held: 1
    Motion 2, which moves ground

  Redundant constraints: 0

  Points, as seen from ground:
    force: NOT HELD
      Motion 1, turn z = 1
      Motion 1, shift y = 2
      Motion 2, turn x = 1

  Loads: balanced, but the pose isn't controlled
    point = 0
