links ground torque wheel
hinge point ground torque
hinge ground torque wheel
motors point
ground ground
point force wheel
pose no load
  point at 0 0 0 axis 0 0 1
  ground at 2 0 0 axis 1 0 0
  force at 2 0 0
pose zero load
  point at 0 0 0 axis 0 0 1
  ground at 2 0 0 axis 1 0 0
  force at 2 0 0 force 0 0 0
