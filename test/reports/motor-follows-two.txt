links frame carriage tool ram
slider X frame carriage
slider Y carriage tool
slider D frame ram
slider cross ram tool
motors D
motors Y X
ground frame
point tip tool
pose cutting
  X axis 1 0 0
  Y axis 0 1 0
  D axis 3 -4 0
  cross axis 4 3 0
  tip at 0 0 0 force 6 1/3 0
pose clamped
  X axis 1 0 0
  Y axis 0 1 0
  D axis 3 -4 0
  cross axis 4 3 0 latched
  tip at 0 0 0 force 6 1/3 0
