links wall arm hand
hinge shoulder wall arm
slider reach hand arm
motors shoulder reach
ground wall
point grip hand
pose tilted
  shoulder at 0 0 0 axis 2 2 0
  reach axis 3 0 4
  grip at 3 0 4 force 0 0 -10 torque 1 0 0
