# The linkage of bennett.txt, with a load on its coupler. The second pose has one number that's a
# little off, which locks the linkage, so that it seems to bear the load with no effort.
links ground crank coupler rocker
hinge A ground crank
hinge B crank coupler
hinge C coupler rocker
hinge D rocker ground
motors A
ground ground
point load coupler

pose as designed
  A at  2  0 1 axis -1  1  2
  B at  1  1 0 axis  0  1  1
  C at -2  0 1 axis  1 -1  2
  D at -1 -1 0 axis  0 -1  1
  load at 0 0 0 force 10 20 30

pose with a bent hinge
  A at  2  0 1 axis -1  1  2
  B at  1  1 0 axis  0  1  1
  C at -2  0 1 axis  1 -1  2
  D at -1 -1 0 axis  0 -1  1.001
  load at 0 0 0 force 10 20 30
