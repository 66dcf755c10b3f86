links frame door
hinge lower frame door
hinge upper door frame
pose true
  lower at 0 0 0 axis 0 0 1
  upper at 0 0 2 axis 0 0 3
pose sagging
  lower at 0 0 0 axis 0 0 1
  upper at 0.001 0 2 axis 0 0 3
