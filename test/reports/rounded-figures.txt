links base arm
hinge swing base arm
motors swing
ground base
point far arm
point near arm
pose p
  swing at 0 0 0 axis 0 0 1
  far at 9999.5 -123456.5 0
  near at 0.00012345 1/30000 0
