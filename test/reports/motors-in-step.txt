links base crank coupler rocker
hinge A base crank
hinge B crank coupler
hinge C coupler rocker
hinge D base rocker
motors D A
ground base
point tray coupler
pose raised
  A at 0 0 0 axis 0 0 1
  B at 3 4 0 axis 0 0 1
  C at 9 4 0 axis 0 0 1
  D at 6 0 0 axis 0 0 -1
  tray at 6 4 0 force 0 -10 0
pose coupler in line with the crank
  A at 0 0 0 axis 0 0 1
  B at 1 0 0 axis 0 0 1
  C at 4 0 0 axis 0 0 1
  D at 4 3 0 axis 0 0 1
  tray at 2 0 0 torque 0 0 1
pose with a bent hinge
  A at 0 0 0 axis 0 0 1
  B at 3 4 0 axis 0 0 1
  C at 9 4 0 axis 0 0 1
  D at 6 0 0 axis 0 1 1
  tray at 6 4 0 force 0 -10 0
