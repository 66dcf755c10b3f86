links frame crank
hinge shaft frame crank
motors shaft
ground frame
point tip crank
pose level
shaft at 0 0 0 axis 0 0 1
tip at 8 0 0 force 0 -50 0 torque 0 0 2