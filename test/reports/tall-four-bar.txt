links ground crank coupler rocker
hinge A ground crank
hinge B crank coupler
hinge C coupler rocker
hinge D ground rocker
motors A
pose tall
  A at 0 0 0 axis 0 0 1
  B at 1 2147483629 0 axis 0 0 1
  C at 6 2147483629 0 axis 0 0 1
  D at 4 0 0 axis 0 0 1
