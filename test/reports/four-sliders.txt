links base L0 L1 L2 L3
ground base
slider s0 base L0
motors s0
point p0 L0
slider s1 base L1
motors s1
point p1 L1
slider s2 base L2
motors s2
point p2 L2
slider s3 base L3
motors s3
point p3 L3
pose flat
s0 axis 0 0 1
p0 at 0 0 0 force 0 0 -1
s1 axis 0 0 1
p1 at 0 1 0 force 0 0 -1
s2 axis 0 0 1
p2 at 1 0 0 force 0 0 -1
s3 axis 0 0 1
p3 at 1 1 0 force 0 0 -1
