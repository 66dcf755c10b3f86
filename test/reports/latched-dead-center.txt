links frame crank rod piston
hinge shaft frame crank
hinge pin crank rod
hinge wrist rod piston
slider stroke frame piston
motors shaft
pose dead center
  shaft at 0 0 0 axis 0 0 1
  pin at 2 0 0 axis 0 0 1
  wrist at 5 0 0 axis 0 0 1
  stroke at 5 0 0 axis 1 0 0 latched  # the piston is still here anyway
