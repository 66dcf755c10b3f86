Links: 3
Joints: 2
Motors: pan, tilt
Closed loops: 0
Freedoms by counting joints: 2
Speeds are in radians for a hinge and in lengths for a slider, per unit of time.

Pose windy: controlled
  Holding the motors stops every joint.
  These results apply to this pose alone, with no promise about travel beyond it.

  Independent motions: 2
    Motion 1, led by motor pan
      pan = 1
    Motion 2, led by motor tilt
      tilt = 1

  Speeds relative to the motors:
    pan is a motor
    tilt is a motor

  Motions left when the motors are held: 0

  Redundant constraints: 0

  Points, as seen from base:
    p0: held
      Motion 1, turn z = 1
      Motion 1, shift y = 35/99  (about 0.3535)
      Motion 2, turn y = 1
      Motion 2, shift x = 1/32  (about 0.03125)
      Motion 2, shift z = -35/99  (about -0.3535)
    p1: held
      Motion 1, turn z = 1
      Motion 1, shift x = -12/29  (about -0.4138)
      Motion 1, shift y = -14/31  (about -0.4516)
      Motion 2, turn y = 1
      Motion 2, shift x = 3/32  (about 0.09375)
      Motion 2, shift z = 14/31  (about 0.4516)
    p2: held
      Motion 1, turn z = 1
      Motion 1, shift x = 63/80  (about 0.7875)
      Motion 1, shift y = 2/29  (about 0.06897)
      Motion 2, turn y = 1
      Motion 2, shift x = 5/32  (about 0.1563)
      Motion 2, shift z = -2/29  (about -0.06897)
    p3: held
      Motion 1, turn z = 1
      Motion 1, shift x = -49/66  (about -0.7424)
      Motion 1, shift y = 33/58  (about 0.5690)
      Motion 2, turn y = 1
      Motion 2, shift x = 7/32  (about 0.2188)
      Motion 2, shift z = -33/58  (about -0.5690)

  Loads: balanced
    pan = 4470411839137/7747686571680  (about 0.5770)
    tilt = -126493879957/125697892320  (about -1.006)
