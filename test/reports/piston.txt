links crank rod piston frame
hinge shaft frame crank
hinge pin crank rod
hinge wrist rod piston
slider stroke frame piston
motors shaft
point crown piston
point bolt frame
point middle rod
ground frame
pose rising
  middle at 3 1 0 force 0 -4 0 torque 0 0 2
  shaft at 0 0 0 axis 0 0 1
  pin   at 1 2 0 axis 0 0 1
  wrist at 5 0 0 axis 0 0 1
  stroke axis 1 0 0
  crown at 6 0 0 force -100 0 7
  bolt at 0 -1 0 force 9 9 9
