Links: 6
Joints: 6
Motors: A, B, D
Closed loops: 1
  Loop 1: A, B, C, D
Freedoms by counting joints: 0
Speeds are in radians for a hinge and in lengths for a slider, per unit of time.

Pose free: NOT CONTROLLED
  Holding the motors doesn't stop every joint.
  These results apply to this pose alone, with no promise about travel beyond it.

  Independent motions: 3
    Motion 1, led by motor A
      A = 1
      B = -1
      C = 1
      D = 1
    Motion 2, led by the unpowered joint E
      E = 1
    Motion 3, led by the unpowered joint F
      F = 1

  Speeds relative to the motors:
    A is a motor
    B = -A  (a motor that has to keep in step)
    C = A
    D = A  (a motor that has to keep in step)
    E is not set by the motors
    F is not set by the motors

  Motions left when the motors are held: 2
    Motion 2, which moves E
    Motion 3, which moves F

  Redundant constraints: 3
    Loop 1: turn x, turn y, shift z

  Points, as seen from frame:
    tip: NOT HELD
      Motion 1, shift x = -4
      Motion 1, shift y = 3
      Motion 2, turn z = 1
      Motion 2, shift y = 2

  Loads: NOT BALANCED
    Power in motion 2 = -20

Pose flap latched: NOT CONTROLLED
  Holding the motors doesn't stop every joint.
  These results apply to this pose alone, with no promise about travel beyond it.
  Latched: E

  Independent motions: 2
    Motion 1, led by motor A
      A = 1
      B = -1
      C = 1
      D = 1
    Motion 2, led by the unpowered joint F
      F = 1

  Speeds relative to the motors:
    A is a motor
    B = -A  (a motor that has to keep in step)
    C = A
    D = A  (a motor that has to keep in step)
    E = 0
    F is not set by the motors

  Motions left when the motors are held: 1
    Motion 2, which moves F

  Redundant constraints: 3
    Loop 1: turn x, turn y, shift z

  Points, as seen from frame:
    tip: held
      Motion 1, shift x = -4
      Motion 1, shift y = 3

  Loads: balanced, but the pose isn't controlled
    A - B + D = 30
