# A shoulder.
links	base épaule

hinge pivot base épaule#its only joint
motors pivot
ground base
point tip épaule
pose  half	out # of its travel
	pivot at +1 .5 3. axis 0 -0 -4/2
	tip at 3 -.250 0/7 torque 0 0 5
