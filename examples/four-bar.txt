# A parallelogram linkage, whose crank is turned by a motor.
links ground crank coupler rocker
hinge A ground crank
hinge B crank coupler
hinge C coupler rocker
hinge D ground rocker
motors A

pose raised
  A at 0   0   0 axis 0 0 1
  B at 3/5 4/5 0 axis 0 0 1
  C at 4.6 0.8 0 axis 0 0 1
  D at 4   0   0 axis 0 0 1

pose folded flat
  A at 0 0 0 axis 0 0 1
  B at 1 0 0 axis 0 0 1
  C at 5 0 0 axis 0 0 1
  D at 4 0 0 axis 0 0 1
