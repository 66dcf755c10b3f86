links frame left bar right flap tag
hinge A frame left
hinge B left bar
hinge C bar right
hinge D frame right
hinge E bar flap
hinge F bar tag
motors A B D
ground frame
point tip flap
pose free
  A at 0 0 0 axis 0 0 1
  B at 3 4 0 axis 0 0 1
  C at 13 4 0 axis 0 0 1
  D at 10 0 0 axis 0 0 1
  E at 8 4 0 axis 0 0 1
  F at 5 4 0 axis 1 0 0
  tip at 10 4 0 force 0 -10 0
pose flap latched
  A at 0 0 0 axis 0 0 1
  B at 3 4 0 axis 0 0 1
  C at 13 4 0 axis 0 0 1
  D at 10 0 0 axis 0 0 1
  E at 8 4 0 axis 0 0 1 latched
  F at 5 4 0 axis 1 0 0
  tip at 10 4 0 force 0 -10 0
