# A rover's folding camera mast. Two hinged legs at right angles lift the head straight up, which is
# called a Sarrus linkage. Counting joints says that it can't move.
links deck head front-shin front-thigh side-shin side-thigh
hinge front-foot deck front-shin
hinge front-knee front-shin front-thigh
hinge front-hip front-thigh head
hinge side-foot deck side-shin
hinge side-knee side-shin side-thigh
hinge side-hip side-thigh head
motors front-foot
ground deck
point camera head

pose half raised
  front-foot at 1 0 0 axis 0 1 0
  front-knee at 5 0 3 axis 0 1 0
  front-hip  at 1 0 6 axis 0 1 0
  side-foot  at 0 1 0 axis 1 0 0
  side-knee  at 0 5 3 axis 1 0 0
  side-hip   at 0 1 6 axis 1 0 0
  camera at 0 0 7 force 0 0 -50

# With the legs straight, the side knee can wobble while the motor is held.
pose fully raised
  front-foot at 1 0 0  axis 0 1 0
  front-knee at 1 0 5  axis 0 1 0
  front-hip  at 1 0 10 axis 0 1 0
  side-foot  at 0 1 0  axis 1 0 0
  side-knee  at 0 1 5  axis 1 0 0
  side-hip   at 0 1 10 axis 1 0 0
  camera at 0 0 11 force 0 0 -50

# A latch on the side knee stops the wobble.
pose deployed
  front-foot at 1 0 0  axis 0 1 0
  front-knee at 1 0 5  axis 0 1 0
  front-hip  at 1 0 10 axis 0 1 0
  side-foot  at 0 1 0  axis 1 0 0
  side-knee  at 0 1 5  axis 1 0 0 latched
  side-hip   at 0 1 10 axis 1 0 0
  camera at 0 0 11 force 0 0 -50
