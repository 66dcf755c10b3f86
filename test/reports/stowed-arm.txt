links base upper fore hand
hinge shoulder base upper
slider reach upper fore
hinge wrist fore hand
motors shoulder reach
ground base
point grip hand
pose stowed
  wrist at 3 0 4 axis 0 1 0 latched
  grip at 4 0 4 force 0 0 -10
  reach axis 3 0 4
  shoulder at 0 0 0 axis 0 1 0 latched
