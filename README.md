# freedoms

Finds exactly how a mechanism of rigid links, hinges and sliders can move at each of its poses. It
prints the independent motions, each joint's speed relative to the motors, any motion that's left
when the motors are held, and the redundant constraints.

    stet release -o out/freedoms
    out/freedoms examples/rover-mast.txt

With no file, it reads standard input. It exits with 0 after a report, whatever the verdicts are,
with 1 for a mistake in the description, with 2 for a wrong command line or a file that it can't
read, and with 3 if output was lost.

## Describing a mechanism

    # A crank drives a piston.
    links frame crank rod piston
    hinge shaft frame crank
    hinge pin crank rod
    hinge wrist rod piston
    slider stroke frame piston
    motors shaft

    pose rising
      shaft at 0 0 0 axis 0 0 1
      pin   at 1 2 0 axis 0 0 1
      wrist at 5 0 0 axis 0 0 1
      stroke axis 1 0 0

- A joint has a name and two links. Its speed is that of the second link as seen from the first:
  along a slider's axis, or about a hinge's by the right-hand rule.
- Each pose places every joint, all in one set of coordinates. `at` is any point on a hinge's axis.
  Only an axis's direction matters, and not its length.
- A number is written as `12`, `-0.25` or `3/4`, and is taken exactly. So `0.333` isn't `1/3`, and a
  pose that's only close to losing control is called controlled.

## Reading the report
For that description, the report's pose is:

    Pose rising: controlled
      Holding the motors stops every joint.
      These results apply to this pose alone, with no promise about travel beyond it.

      Independent motions: 1
        Motion 1, led by motor shaft
          shaft = 1
          pin = -5/4  (about -1.250)
          wrist = 1/4  (about 0.2500)
          stroke = -5/2  (about -2.500)

      Speeds relative to the motors:
        shaft is a motor
        pin = -5/4*shaft
        wrist = 1/4*shaft
        stroke = -5/2*shaft

      Motions left when the motors are held: 0

      Redundant constraints: 3
        Loop 1: turn x, turn y, shift z

- A motion lists only the joints that move. Every possible motion is a combination of those shown.
- If a pose is `NOT CONTROLLED`, some motions are led by unpowered joints, and the speeds that depend
  on those are marked. The report also marks a motor that can't move, or has to keep in step with
  others.
- A loop has six equations, for turning about x, y and z and shifting along them. The redundant ones
  follow from those before them, and a flat loop has at least three. The number of motions is the
  one that counting joints gives, plus the number of redundant constraints.

A scissor lift of 1,000 joints takes about 0.1 s and 100 MB, and memory grows with the square of the
number of joints. Tangled loops make the exact numbers long: 1,000 skew hinges that were placed at
random, in 165 loops, took 25 s.

## What's proved
For any loop equations, the solver is proved to get these right (`solve` in src/freedoms.stet):
- Every motion that it finds satisfies every equation exactly.
- If it finds a pose controlled, holding the motors stops every joint. If it doesn't, it has a motion
  in which a joint moves and no motor does.
- Its motions are independent, and no solution is left once their leading joints are stopped.
- The equations that it calls redundant could all be dropped without allowing any new motion.

The proofs cover the runs that finish. That a common factor leaves no remainder is checked at each
division, and the program would stop if it did.

## What's only tested
Reading the description, finding the loops, writing their equations, turning the solver's answer into
speeds and printing the report are only tested. So is that no redundant constraint is missed, and
that one pose has no effect on another. The tests read the printed report back for generated
mechanisms, and compare it with a separate model that follows each link's velocity and uses no
loops. They also try known linkages, damaged input, 1,000 joints and numbers of 20,000 digits.
