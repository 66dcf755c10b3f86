links base yoke dish
hinge pan base yoke
hinge tilt yoke dish
motors pan tilt
ground base
point p0 dish
point p1 dish
point p2 dish
point p3 dish
pose windy
pan at 0 0 0 axis 0 0 1
tilt at 0 0 2 axis 0 1 0
p0 at 35/99 0 65/32 force 47/33 0 -91/97
p1 at -14/31 12/29 67/32 force 7/11 39/97 -9/11
p2 at 2/29 -63/80 69/32 force 15/14 -56/79 -64/91
p3 at 33/58 49/66 71/32 force 53/30 48/71 -54/91
