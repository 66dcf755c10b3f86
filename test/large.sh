#!/bin/sh
# Runs the built program, $PROGRAM, on a mechanism with many joints and on one with long numbers.
set -eu

expect_line() {
  grep -qxF -- "$1" out || { echo "expected the line '$1'"; exit 1; }
}

# A scissor lift of 334 stages has 1,000 hinges and one freedom. Each loop is flat, so three of its
# six equations are redundant.
awk 'BEGIN {
  stages = 334
  for (link = 0; link < 2 * stages; link++) print "links bar" link
  print "hinge middle0 bar0 bar1"
  for (i = 1; i < stages; i++) {
    print "hinge right" i, "bar" (2 * i - 2), "bar" (2 * i + 1)
    print "hinge left" i, "bar" (2 * i - 1), "bar" (2 * i)
    print "hinge middle" i, "bar" (2 * i), "bar" (2 * i + 1)
  }
  print "motors middle0\npose open\nmiddle0 at 0 1 0 axis 0 0 1"
  for (i = 1; i < stages; i++) {
    print "right" i, "at 3/7", 2 * i, "0 axis 0 0 1"
    print "left" i, "at -3/7", 2 * i, "0 axis 0 0 1"
    print "middle" i, "at 0", 2 * i + 1, "0 axis 0 0 1"
  }
}' > scissors
"$PROGRAM" scissors > out
expect_line 'Joints: 1000'
expect_line 'Pose open: controlled'
expect_line '  Independent motions: 1'
expect_line '    middle333 = middle0'
expect_line '  Redundant constraints: 999'

# The same lift has a unit weight at the middle of every bar. The two of stage i sink at 3/7 * i,
# so the motor has to hold back 3/7 * 333 * 334.
awk '/^pose/ {
  print "ground bar0"
  for (link = 0; link < 668; link++) print "point weight" link, "bar" link
}
{ print }
END {
  for (link = 0; link < 668; link++) print "weight" link, "at 0", link - link % 2 + 1, "0 force 0 -1 0"
}' scissors > loaded
"$PROGRAM" loaded > out
expect_line '    weight667: held'
expect_line '  Loads: balanced'
expect_line '    middle0 = -333666/7  (about -4.767e4)'

# One latch at the top bears all that weight, and so do a thousand.
sed '/^middle333 at/s/$/ latched/' loaded > latched
"$PROGRAM" latched > out
expect_line 'Pose open: controlled, but locked'
expect_line '  Latched: middle333'
expect_line '  Redundant constraints: 999'
expect_line "    middle0 needs no effort  (a motor that can't move)"

sed '/ axis /s/$/ latched/' loaded > latched
"$PROGRAM" latched > out
expect_line 'Pose open: controlled, but locked'
expect_line "  Latched: $(awk '/^hinge/ { printf "%s%s", comma, $2; comma = ", " }' latched)"
expect_line '  Redundant constraints: 999'

# A parallelogram that's lifted off the flat by one part in 10^20000 is still controlled.
hair=0.$(awk 'BEGIN { for (i = 1; i < 20000; i++) printf "0"; print 1 }')
sed "s|4/5|$hair|; s|0\.8|$hair|" "$(dirname "$0")/../examples/four-bar.txt" > thin
"$PROGRAM" thin > out
expect_line 'Pose raised: controlled'
expect_line '    D = A'
