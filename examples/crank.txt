# A crank drives a piston, which pushes against a load.
links frame crank rod piston
hinge shaft frame crank
hinge pin crank rod
hinge wrist rod piston
slider stroke frame piston
motors shaft
ground frame
point crown piston

pose rising
  shaft at 0 0 0 axis 0 0 1
  pin   at 1 2 0 axis 0 0 1
  wrist at 5 0 0 axis 0 0 1
  stroke axis 1 0 0
  crown at 6 0 0 force -100 0 0 torque 0 0 2

pose parked
  shaft at 0 0 0 axis 0 0 1
  pin   at 1 2 0 axis 0 0 1
  wrist at 5 0 0 axis 0 0 1
  stroke axis 1 0 0 latched
  crown at 6 0 0 force -100 0 0
