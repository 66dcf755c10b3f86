links frame left-arm left-rod right-rod right-arm
hinge A frame left-arm
hinge B left-arm left-rod
hinge C left-rod right-rod
hinge D right-rod right-arm
hinge E frame right-arm
motors A E
pose pinned
A at 0 0 0 axis 0 0 1
B at 0 2 0 axis 0 0 1
C at 2 4 0 axis 0 0 1 latched
D at 4 1 0 axis 0 0 1
E at 4 0 0 axis 0 0 1
