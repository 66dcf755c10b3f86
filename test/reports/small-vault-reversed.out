Links: 18
Joints: 21
Motors: h20, h13, h6, h5, h4, h3, h2, h1, h0
Closed loops: 4
  Loop 1: h15, h17, h19, h18, h10, h9
  Loop 2: h13, h14, h16, h15, h7, h6
  Loop 3: h8, h10, h12, h11, h4, h3
  Loop 4: h5, h7, h9, h8, h2, h1
Freedoms by counting joints: -3
Speeds are in radians for a hinge and in lengths for a slider, per unit of time.

Pose open: controlled
  Holding the motors stops every joint.
  These results apply to this pose alone, with no promise about travel beyond it.

  Independent motions: 9
    Motion 1, led by motor h20
      h20 = 1
    Motion 2, led by motor h13
      h19 = 433/62497250*sqrt(19243653242)  (about 0.9611)
      h18 = 1
      h17 = -433/62497250*sqrt(19246403121)  (about -0.9612)
      h16 = -433/62497250*sqrt(19246403121)  (about -0.9612)
      h15 = -124989/62497250*sqrt(249989)  (about -0.9999)
      h14 = 433/62497250*sqrt(19243653242)  (about 0.9611)
      h13 = 1
    Motion 3, led by motor h6
      h19 = -79239/85375  (about -0.9281)
      h18 = -183/26287987*sqrt(19243653242)  (about -0.9657)
      h17 = 79239/597454250*sqrt(48979002)  (about 0.9282)
      h16 = 183/874750*sqrt(48979002)  (about 1.464)
      h15 = 33489/9622250*sqrt(76978)  (about 0.9656)
      h14 = -58/125  (about -0.4640)
      h6 = 1
    Motion 4, led by motor h5
      h19 = -52796556/2667851359375*sqrt(19243653242)  (about -2.745)
      h18 = -237717/85375  (about -2.784)
      h17 = 15829181/2667851359375*sqrt(19246403121)  (about 0.8231)
      h16 = 12557/3906078125*sqrt(19246403121)  (about 0.4460)
      h15 = 14500737/7812156250*sqrt(249989)  (about 0.9281)
      h14 = 29011/7812156250*sqrt(19243653242)  (about 0.5152)
      h12 = 433/62497250*sqrt(19246403121)  (about 0.9612)
      h11 = 124989/62497250*sqrt(249989)  (about 0.9999)
      h10 = -433/62497250*sqrt(19243653242)  (about -0.9611)
      h9 = -433/62497250*sqrt(19246403121)  (about -0.9612)
      h8 = -1
      h7 = 433/62497250*sqrt(19246403121)  (about 0.9612)
      h5 = 1
    Motion 5, led by motor h4
      h19 = 21239/597539625*sqrt(48979002)  (about 0.2488)
      h18 = 8174/2190978625*sqrt(19246403121)  (about 0.5176)
      h17 = 24522/85375  (about 0.2872)
      h12 = 58/125  (about 0.4640)
      h11 = 11163/3207875*sqrt(76989)  (about 0.9656)
      h10 = 67/874875*sqrt(48979002)  (about 0.5360)
      h4 = 1
    Motion 6, led by motor h3
      h19 = -18386/85375  (about -0.2154)
      h18 = -10614/3285998375*sqrt(19243653242)  (about -0.4481)
      h17 = -10614/298727125*sqrt(48979002)  (about -0.2487)
      h12 = 183/874750*sqrt(48979002)  (about 1.464)
      h11 = 33489/9622250*sqrt(76978)  (about 0.9656)
      h10 = -58/125  (about -0.4640)
      h3 = 1
    Motion 7, led by motor h2
      h19 = 3271861879/37346226562500*sqrt(48979002)  (about 0.6131)
      h18 = 1633092/273872328125*sqrt(19246403121)  (about 0.8273)
      h17 = 1039645124/1333984375  (about 0.7794)
      h16 = 971181/3906250  (about 0.2486)
      h15 = 373837707/200492187500*sqrt(76989)  (about 0.5174)
      h14 = 747921/18226562500*sqrt(48979002)  (about 0.2872)
      h12 = -29011/31250  (about -0.9284)
      h11 = -2791421/801968750*sqrt(76989)  (about -0.9658)
      h10 = 29011/218718750*sqrt(48979002)  (about 0.9283)
      h9 = 29011/62500  (about 0.4642)
      h8 = 67/9623625*sqrt(19246403121)  (about 0.9659)
      h7 = 33489/62500  (about 0.5358)
      h2 = 1
    Motion 8, led by motor h1
      h19 = 5345599793/12448742187500*sqrt(48979002)  (about 3.005)
      h18 = 5445592/273872328125*sqrt(19246403121)  (about 2.758)
      h17 = -817604876/1333984375  (about -0.6129)
      h16 = -841319/3906250  (about -0.2154)
      h15 = -323849793/200492187500*sqrt(76989)  (about -0.4482)
      h14 = -1943737/54679687500*sqrt(48979002)  (about -0.2488)
      h12 = -29011/31250  (about -0.9284)
      h11 = -2791421/801968750*sqrt(76989)  (about -0.9658)
      h10 = 29011/218718750*sqrt(48979002)  (about 0.9283)
      h9 = 91511/62500  (about 1.464)
      h8 = 67/9623625*sqrt(19246403121)  (about 0.9659)
      h7 = -29011/62500  (about -0.4642)
      h1 = 1
    Motion 9, led by motor h0
      h0 = 1

  Speeds relative to the motors:
    h20 is a motor
    h19 = 433/62497250*sqrt(19243653242)*h13 - 79239/85375*h6 - 52796556/2667851359375*sqrt(19243653242)*h5 + 21239/597539625*sqrt(48979002)*h4 - 18386/85375*h3 + 3271861879/37346226562500*sqrt(48979002)*h2 + 5345599793/12448742187500*sqrt(48979002)*h1
    h18 = h13 - 183/26287987*sqrt(19243653242)*h6 - 237717/85375*h5 + 8174/2190978625*sqrt(19246403121)*h4 - 10614/3285998375*sqrt(19243653242)*h3 + 1633092/273872328125*sqrt(19246403121)*h2 + 5445592/273872328125*sqrt(19246403121)*h1
    h17 = -433/62497250*sqrt(19246403121)*h13 + 79239/597454250*sqrt(48979002)*h6 + 15829181/2667851359375*sqrt(19246403121)*h5 + 24522/85375*h4 - 10614/298727125*sqrt(48979002)*h3 + 1039645124/1333984375*h2 - 817604876/1333984375*h1
    h16 = -433/62497250*sqrt(19246403121)*h13 + 183/874750*sqrt(48979002)*h6 + 12557/3906078125*sqrt(19246403121)*h5 + 971181/3906250*h2 - 841319/3906250*h1
    h15 = -124989/62497250*sqrt(249989)*h13 + 33489/9622250*sqrt(76978)*h6 + 14500737/7812156250*sqrt(249989)*h5 + 373837707/200492187500*sqrt(76989)*h2 - 323849793/200492187500*sqrt(76989)*h1
    h14 = 433/62497250*sqrt(19243653242)*h13 - 58/125*h6 + 29011/7812156250*sqrt(19243653242)*h5 + 747921/18226562500*sqrt(48979002)*h2 - 1943737/54679687500*sqrt(48979002)*h1
    h13 is a motor
    h12 = 433/62497250*sqrt(19246403121)*h5 + 58/125*h4 + 183/874750*sqrt(48979002)*h3 - 29011/31250*h2 - 29011/31250*h1
    h11 = 124989/62497250*sqrt(249989)*h5 + 11163/3207875*sqrt(76989)*h4 + 33489/9622250*sqrt(76978)*h3 - 2791421/801968750*sqrt(76989)*h2 - 2791421/801968750*sqrt(76989)*h1
    h10 = -433/62497250*sqrt(19243653242)*h5 + 67/874875*sqrt(48979002)*h4 - 58/125*h3 + 29011/218718750*sqrt(48979002)*h2 + 29011/218718750*sqrt(48979002)*h1
    h9 = -433/62497250*sqrt(19246403121)*h5 + 29011/62500*h2 + 91511/62500*h1
    h8 = -h5 + 67/9623625*sqrt(19246403121)*h2 + 67/9623625*sqrt(19246403121)*h1
    h7 = 433/62497250*sqrt(19246403121)*h5 + 33489/62500*h2 - 29011/62500*h1
    h6 is a motor
    h5 is a motor
    h4 is a motor
    h3 is a motor
    h2 is a motor
    h1 is a motor
    h0 is a motor

  Motions left when the motors are held: 0

  Redundant constraints: 12
    Loop 1: shift x, shift y, shift z
    Loop 2: shift x, shift y, shift z
    Loop 3: shift x, shift y, shift z
    Loop 4: shift x, shift y, shift z
