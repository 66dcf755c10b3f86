links L0 L1 L2 L3 L4 L5 L6 L7 L8 L9 L10 L11 L12 L13 L14 L15 L16 L17
hinge h0 L0 L1
hinge h1 L1 L2
hinge h2 L2 L3
hinge h3 L3 L4
hinge h4 L4 L5
hinge h5 L1 L7
hinge h6 L6 L7
hinge h7 L7 L8
hinge h8 L3 L9
hinge h9 L8 L9
hinge h10 L9 L10
hinge h11 L5 L11
hinge h12 L10 L11
hinge h13 L6 L12
hinge h14 L12 L13
hinge h15 L8 L14
hinge h16 L13 L14
hinge h17 L14 L15
hinge h18 L10 L16
hinge h19 L15 L16
hinge h20 L16 L17
motors h0 h1 h2 h3 h4 h5 h6 h13 h20
pose open
h0 at 250 433 0 axis 183 -183 100
h1 at 250 433 0 axis -250 67 100
h2 at -250 433 0 axis 250 67 100
h3 at -250 433 0 axis -183 -183 100
h4 at -500 0 0 axis 67 250 100
h5 at 433 250 100 axis -433 250 0
h6 at 433 250 100 axis -183 183 100
h7 at 0 500 100 axis 250 -67 100
h8 at 0 500 100 axis -433 -250 0
h9 at 0 500 100 axis -250 -67 100
h10 at -433 250 100 axis 183 183 100
h11 at -433 250 100 axis 0 -500 0
h12 at -433 250 100 axis -67 -250 100
h13 at 500 0 200 axis -250 433 0
h14 at 250 433 200 axis 183 -183 100
h15 at 250 433 200 axis -500 0 0
h16 at 250 433 200 axis -250 67 100
h17 at -250 433 200 axis 250 67 100
h18 at -250 433 200 axis -250 -433 0
h19 at -250 433 200 axis -183 -183 100
h20 at -500 0 200 axis 67 250 100
