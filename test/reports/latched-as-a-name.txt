links latched door bolt
hinge latched latched door
slider catch door bolt
motors latched
pose latched
  latched at 0 0 0 axis 0 0 1
  catch axis 1 0 0 latched
