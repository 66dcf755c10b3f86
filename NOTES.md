# Notes

## Open questions about the spec
None.

## Rules that must always hold
1. Every motion that's reported satisfies every loop equation exactly: it pulls no joint apart.
2. A pose is called controlled only if holding the motors stops every joint.
3. A pose that's called not controlled comes with a real motion in which every motor is still.
4. No freedom is missed, and none is counted twice.
5. A constraint is called redundant only if the others already enforce it.
6. The results for a pose depend on that pose alone, and say that they promise nothing beyond it.
7. A description with a mistake in it is refused, and nothing is guessed or rounded to make it fit.
   README.md lists the mistakes that the description itself can't show.
8. With the efforts given, the motors' power and the loads' add to exactly zero in every possible
   motion. Loads are NOT BALANCED only if no efforts could do that.
9. A point is called held only if it can't move or turn while the motors are held.
10. Points and loads only add to the end of a pose's report. A description without them is read and
    reported as if they didn't exist, even if it has names such as `ground`, `point` or `force`.
11. A latched joint moves in no motion of its pose. In the rules above, a motion is possible only if
    every latched joint is still. A combination of motions in which they're all still is kept.
12. A pose with no latch is reported as if latches didn't exist, whatever other poses latch.

## Other rules
- Links, joints, motors, the ground and points come before the first pose, and a name is declared
  before it's used. `links` and `motors` may be repeated, and a mechanism needn't have a motor.
- A link's, a joint's or a point's name is a letter and then letters, digits, `_` or `-`, and isn't
  `links`, `hinge`, `slider`, `motors`, `pose` or `none`. A letter may carry accents or vowel signs.
  A pose's name is the rest of its line.
- No two links, two joints, two points or two poses share a name, and nor do a joint and a point. An
  accented letter is the same whether it was typed whole or in parts.
- A line ends with LF or CR LF. Any other line break is refused, even in a comment, since it could
  hide the text after it. But a carriage return or a form feed at either end of a line is ignored.
- `#` begins a comment, anywhere in a line. The rest has to be UTF-8 with no control characters,
  except that a tab counts as a space.
- There has to be at least one joint and one pose. A joint can't join a link to itself.
- Joints have to connect all the links, since a loose one could drift while every joint was still.
- `ground` is given once at most, before or after the points. Points need it. Alone it changes
  nothing, since joint speeds are the same whichever link is fixed.
- A point can't be a motor. It may be fixed in the ground, where it's held and its load needs no effort.
- A pose that can't move at all is "controlled, but locked", and any loads on it are balanced.
- A slider may be given an `at`, which makes no difference.
- A joint that couldn't move anyway may be latched. It's named as latched, and nothing else changes.
- Only the first mistake is reported, reading from the top, and then no pose is. Something that's
  missing, such as a joint for a loose link or a placement in a pose, is noticed where the
  declarations or that pose end. Its message gives the line of the link or of the pose's heading. A
  missing ground comes after loose links and gives the first point's line, and a pose's missing points
  come after its missing joints.
- Motions are led by motors where they can be, and otherwise by the joints that were declared first.
  If motors have to keep in step, the later ones are given in terms of the earlier.
- A motor that keeps in step with several others is in the effort line of each of them.
- Under `Loads: NOT BALANCED`, a held motion in which the loads have no power gets no line.
- Loops are numbered in the order that their last joints were declared, and each takes the shortest
  way around by the joints before that one. That decides which equations are named as redundant, but
  not how many.
- The figure after "about" is the only thing that's rounded, to four significant digits.
- A square root may keep a square factor, if that's the square of a prime above 100.
