# Bennett's linkage has four skew hinges. It moves only because opposite bars are equally long, and
# each hinge is square to the two bars that it joins.
links ground crank coupler rocker
hinge A ground crank
hinge B crank coupler
hinge C coupler rocker
hinge D rocker ground
motors A

pose as designed
  A at  2  0 1 axis -1  1  2
  B at  1  1 0 axis  0  1  1
  C at -2  0 1 axis  1 -1  2
  D at -1 -1 0 axis  0 -1  1

pose with a bent hinge
  A at  2  0 1 axis -1  1  2
  B at  1  1 0 axis  0  1  1
  C at -2  0 1 axis  1 -1  2
  D at -1 -1 0 axis  0 -1  1.001
