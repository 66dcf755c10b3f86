# freedoms

This command finds exactly how a mechanism of rigid links, hinges and sliders can move. Counting
joints often gives the wrong answer for a linkage such as a rover's folding mast, and can't show the
poses where the motors lose control.

You describe the mechanism and some of its poses in a text file. For each pose, the command says
whether it's *controlled*, which means that holding the motors stops every joint. It prints the
independent motions, each joint's speed relative to the motors, any motion that's left when the
motors are held, and the redundant constraints. It can also follow points on the links, and find what
the motors must do to balance loads. Each result applies to its pose alone, and promises nothing
about travel beyond it.

## An example
This is examples/crank.txt. A motor turns a crank, which drives a piston against a force. In the
second pose, a latch holds the piston still.

    # A crank drives a piston, which pushes against a load.
    links frame crank rod piston
    hinge shaft frame crank
    hinge pin crank rod
    hinge wrist rod piston
    slider stroke frame piston
    motors shaft
    ground frame
    point crown piston

    pose rising
      shaft at 0 0 0 axis 0 0 1
      pin   at 1 2 0 axis 0 0 1
      wrist at 5 0 0 axis 0 0 1
      stroke axis 1 0 0
      crown at 6 0 0 force -100 0 0 torque 0 0 2

    pose parked
      shaft at 0 0 0 axis 0 0 1
      pin   at 1 2 0 axis 0 0 1
      wrist at 5 0 0 axis 0 0 1
      stroke axis 1 0 0 latched
      crown at 6 0 0 force -100 0 0

From the top of this project, build the command and run it on that file:

    stet release -o out/freedoms
    out/freedoms examples/crank.txt

The second command prints this report:

    Links: 4
    Joints: 4
    Motors: shaft
    Closed loops: 1
      Loop 1: shaft, pin, wrist, stroke
    Freedoms by counting joints: -2
    Speeds are in radians for a hinge and in lengths for a slider, per unit of time.

    Pose rising: controlled
      Holding the motors stops every joint.
      These results apply to this pose alone, with no promise about travel beyond it.

      Independent motions: 1
        Motion 1, led by motor shaft
          shaft = 1
          pin = -5/4  (about -1.250)
          wrist = 1/4  (about 0.2500)
          stroke = -5/2  (about -2.500)

      Speeds relative to the motors:
        shaft is a motor
        pin = -5/4*shaft
        wrist = 1/4*shaft
        stroke = -5/2*shaft

      Motions left when the motors are held: 0

      Redundant constraints: 3
        Loop 1: turn x, turn y, shift z

      Points, as seen from frame:
        crown: held
          Motion 1, shift x = -5/2  (about -2.500)

      Loads: balanced
        shaft = -250

    Pose parked: controlled, but locked
      No joint can move, whatever the motors do.
      These results apply to this pose alone, with no promise about travel beyond it.
      Latched: stroke

      Independent motions: 0

      Speeds relative to the motors:
        shaft = 0  (a motor that can't move)
        pin = 0
        wrist = 0
        stroke = 0

      Motions left when the motors are held: 0

      Redundant constraints: 3
        Loop 1: turn x, turn y, shift z

      Points, as seen from frame:
        crown: held

      Loads: balanced
        shaft needs no effort  (a motor that can't move)

So in the first pose, the piston moves back at 5/2 lengths for each radian that the shaft turns, and
the motor needs a torque of -250 to hold the load. In the second, the mechanism is *locked*: nothing
can move, and the latch bears the load. To see poses that aren't controlled, try
examples/four-bar.txt and examples/rover-mast.txt.

With no file, or with `-`, the command reads standard input. It exits with 0 after a report, whatever
the verdicts are. It exits with 1 for a mistake in the description, with 2 for a wrong command line
or a file that it can't read, and with 3 if the report couldn't be written. A pipe that closes early
ends it with 141.

## Describing a mechanism
A description declares the links, the joints and the motors, and then gives one or more poses. The
command refuses one that breaks the rules below, or the finer ones in NOTES.md, such as those for
names. But there are [mistakes that it can't notice](#mistakes-that-it-cant-notice), so read about
those before you trust a report.

### Joints and poses
- A joint is a `hinge` or a `slider`, with a name and two links. Its speed is that of the second link
  as seen from the first: along a slider's axis, or about a hinge's by the right-hand rule.
- `motors` names the joints that have a motor. A mechanism needn't have any.
- Each pose places every joint, all in one set of coordinates. `at` is any point on a hinge's axis.
  A slider may have an `at` too, which makes no difference. Only an axis's direction matters, and not
  its length.
- A number is written as `12`, `-0.25` or `3/4`, and is taken exactly. So `0.333` isn't `1/3`.

### Points and loads
Points are optional. To follow one, name the fixed link with `ground`, and the point and its link
with `point`, in either order but before the first pose. Each pose then places every point once, in
any order among the joints. A *load* is a force or a torque that's given on that line.
- There's one `ground` at most, and points need it. Alone it changes nothing, since the joints'
  speeds are the same whichever link is fixed.
- A point is named as a joint is, can't share a name with a joint or another point, and can't be a
  motor. It may be in any link, even the ground, where it's held and its load needs no effort.
- The force and the torque are each optional, but come in that order. They act on the point's link,
  the force at the point. Unlike an axis's, their sizes count as written. There's no other weight,
  and no friction.

### Latches
A joint can't move in a pose where its line ends with `latched`. The word comes once, and last. Any
hinge or slider can be latched, with a motor or without, even if it couldn't move anyway. A point
can't be latched. A latch bears whatever load it has to, and its share isn't given.

### Mistakes that it can't notice
The report is about the description as it's written. Each of these can give a reassuring answer that
isn't true of the mechanism you meant, with no warning and an exit code of 0.
- **Rounding can hide a loss of control.** A pose that's only close to losing control is called
  controlled.
- **Rounding can lock a mechanism that really moves,** which then seems to bear any load. In
  examples/bent-bennett.txt, the motor needs a torque of `15*sqrt(6)`. With `1.001` for `1` in one
  axis, the pose is `controlled, but locked` and the motor `needs no effort`, which would leave it
  undersized. If "locked" surprises you, write the numbers exactly.
- **Poses aren't checked against each other,** so a link whose length changes goes unnoticed, and so
  does a point that wanders in its link. In examples/four-bar.txt, `C at 5 1 0` for `C at 5 0 0`
  stretches two links, and the flat pose is then called controlled.
- **A file that's cut short can pass for a whole one.** A last line with no line ending is read as
  whole, since many editors leave it so. A cut can therefore shorten a number, or drop a load, a
  latch or the later poses. examples/rover-mast.txt, cut one byte before the end of its first `-50`,
  gives `front-foot = -40` in place of -400, and only one of its three poses. Check that a file that
  was copied or generated is complete.

## Reading the report
The report begins with an overview of the mechanism and its closed loops, and then has a part for
each pose. That part opens with a verdict, which is `controlled`, `NOT CONTROLLED`, or
`controlled, but locked` if no joint can move at all.

### Motions and constraints
- Each independent motion is *led* by one joint, which has a speed of 1 in it and is still in the
  others. A motion lists only the joints that move. Every possible motion is a combination of those
  shown.
- If a pose is `NOT CONTROLLED`, some motions are led by unpowered joints, and the speeds that depend
  on those are marked. The report also marks a motor that can't move, or has to keep in step with
  others.
- A loop has six equations, for turning about x, y and z and shifting along them. The redundant ones
  follow from those before them, and a flat loop has at least three. The number of motions is the
  one that counting joints gives, plus the number of redundant constraints, if nothing is
  latched.

### Points and efforts
Points and loads only add to the end of a pose's part.
- For each motion, at its printed speeds, a point has its link's angular velocity (turn x, y, z) and
  then its own velocity (shift x, y, z). Zeros are left out.
- A point is `held` if holding the motors stops all six, which can be so in a pose that isn't
  controlled. Otherwise it's `NOT HELD`.
- `Loads` appears if the pose has any force or torque, even a zero one. They're `balanced`, or
  `balanced, but the pose isn't controlled`, or `NOT BALANCED`. A locked pose balances any loads.
- `NOT BALANCED` means that the loads have power in a motion that's left when the motors are held.
  The report then gives no efforts, only a line such as `Power in motion 2 = 5` for each of those
  motions in which their power isn't zero.
- An *effort* is the torque or force that a motor puts on its joint's second link, and oppositely on
  its first. It's positive the way that the joint's speed is.
- Motors that keep in step can share a load in many ways. The leader's line, such as `A - 2*D = 30`,
  adds up each motor's effort times its speed in the leader's motion, and any efforts that meet
  those lines will do. A motor that follows gets no line of its own, and is in that of each leader
  that it follows. One that can't move `needs no effort`.

### Latched poses
- The `Latched` line names every joint that the pose latches.
- The possible motions are those in which every latched joint is still. The independent ones are
  chosen from those and numbered from 1, so one may be a combination of the unlatched pose's.
- The verdict, the speeds, the points and the loads follow from those motions. So a latched joint's
  speed reads `stroke = 0`, and a latched motor is `a motor that can't move`.
- The overview and the redundant constraints are as they'd be with no latch, and so are the other
  poses.

## What's proved
The proofs cover working out the answers. Reading the description is only tested, and so is printing
many of the answers, including the speed formulas, the points' speeds and the efforts.

A motion is *possible* if every link stays rigid, every joint holds its two links together, and every
latched joint is still (src/kinematics.stet). For any mechanism and pose, it's proved of the answers
(`of` in src/analysis.stet) that:
- Each motion is possible at exactly its speeds, square roots and signs included. A latched joint
  moves in none of them.
- No freedom is missed or counted twice.
- A pose is called controlled exactly when holding the motors stops every joint, and locked exactly
  when no joint can move. If it isn't controlled, one of its motions leaves every motor still.
- A loop's equation is found redundant exactly when it follows from those before it, with no help
  from a latch. None is counted twice, and no loop is a repeat or a sum of others.
- A point's turns and shifts are exact in each motion, as seen from the ground. It's called held
  exactly when it can't move or turn while the motors are held.
- Loads are called not balanced exactly when they have power in a motion that leaves the motors
  still. Then no efforts could balance them, and their power in each such motion is exact.
- For balanced loads, the efforts are exact: the motors' power and the loads' add to zero in every
  possible motion. Where motors keep in step, any efforts that meet their sums will do, and no others.

This much is proved of reading and printing:
- The function that reads a number gives exactly the value that was written. An accepted pose has as
  many positions as there are joints and points.
- Once the description is read, no pose affects another's part of the report.
- That part opens with the pose's verdict, and says that it promises nothing beyond the pose. A note
  on latches follows exactly when the pose has one.
- Each independent motion is printed, with the name and the exact speed of every joint that moves.
- Each point's name and verdict are printed, and so is the loads' verdict if there's a load.
- Apart from help, the standard output has only the report on the input that was read. A refused
  description gets no report, and an accepted one exits with 0 only if all its report was written.

The proofs don't show that a run finishes, or how soon. They consider rational positions, and speeds
and efforts that are rational apart from the length of their joint's axis. They take the claims of
Stet's own libraries as given.

## What's checked as it runs
The program would stop if one of these failed: that a common factor leaves no remainder, that an
index is in range, that a joint's two links differ and are in the list of links, and that if there
are points, there's a ground and joints that lead from it to every link.

## What's only tested
- **Reading a description is only tested.** The tests check which descriptions are accepted, which
  mistake is reported, and that each name, motor, position, axis, latch, force and torque reaches the
  right link, joint, point and pose unchanged. They also check that a loose link is refused, that no
  line or pose is skipped, and which words may be names.
- **So is printing the other answers,** with their names, signs and values. Those are the formulas
  under "Speeds relative to the motors", the held motions, the redundant constraints, and every line
  under a point or under "Loads", including which motors are in a sum or need no effort.
- **So are the rest of the report's words,** which are the overview, the sentence under the verdict,
  the "Latched" line and its names, each motion's heading, and the figures after "about".
- **So are the choices that NOTES.md lists:** which loops are used and in what order, which joints
  lead the motions, and how far a square root is simplified. That fractions are in lowest terms is
  only tested too.
- **So is speed.** Scripts in test/ time a large vault in many orders, many points with many motions,
  and long sums of fractions. They need Python 3.11 or later.

The tests check every line of the report for generated mechanisms, with latches and without, against
a separate model. That follows each link's velocity, and only uses the printed loops to name their
redundant equations. They also try known linkages, pairs of mistakes, damaged input, mixed line
endings, accented names, 1,000 joints, 1,000 latches, 668 loaded points and numbers of 20,000 digits.

To check the proofs, run `stet prove --thorough`. To run every test, run
`stet test --thorough --scripts`.

## Speed
These large descriptions each take a few seconds at most.

| Description | Time | Memory |
|-|-|-|
| A scissor lift of 1,000 joints | 0.2 s | 100 MB |
| The same, with a loaded point on each of its 668 bars | 0.6 s | 100 MB |
| A folding vault of 936 hinges and 69 motors, listed in order, reversed or shuffled | 3 to 5 s | 130 MB |
| 4,096 separate sliders, each with a loaded point | 1 s | 560 MB |
| A dish with 8,000 loads, written as fractions with unlike denominators | 1 s | 30 MB |
| 1,000 skew hinges that were placed at random, in 165 loops | 3 to 7 s | 75 MB |

Some kinds of description are slow:
- **Thousands of joints need a lot of memory,** which grows with the square of their number. A lift
  of 5,000 takes 5 s and 2.3 GB.
- **Long exact answers take time to find.** Tangled loops make the numbers long, and more digits in
  the positions make them longer. So do motions that are led from scattered joints, and latches far
  from the motors. Without the right motors, the joints that were declared first lead the motions, so
  their order matters: the vault with no motors takes 4 s in order, but 41 s shuffled, for a report
  of 414 MB.
- **A large mechanism that's locked by its own joints is slow if they're listed in a poor order.**
  The vault with each motor braced by an extra hinge takes 0.3 s in order, 8 s reversed and 21 s
  shuffled. It helps to list the joints outward from where it's held.
- **Many points that each move in many motions make a huge report.** A chain of 1,000 hinges with a
  point on every link prints 176 MB, in 9 s and 1.2 GB. The vault with a weight on every panel prints
  209 MB, in 14 s.
- **Thousands of points are slow if each is hundreds of moving joints from the ground.** The lift of
  5,000 joints with a loaded point on every bar takes 16 s.
- **Tens of thousands of loads are slow to add up if they have unlike denominators.** The dish with
  32,000 takes 11 s. Decimals are far quicker.
