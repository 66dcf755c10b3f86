# Notes

## Open questions about the spec
None.

## Rules that must always hold
1. Every motion that's reported is possible: it satisfies every loop equation exactly, so it pulls no
   joint apart, and it moves no joint that its pose latches.
2. No possible motion is missed, and no freedom is counted twice.
3. A pose is called controlled only if holding the motors stops every joint. Otherwise it comes with
   a possible motion in which every motor is still.
4. A constraint is called redundant only if the others already enforce it.
5. The results for a pose depend on that pose alone, whatever other poses place, load or latch. They
   say that they promise nothing beyond it.
6. A description with a mistake in it is refused, and nothing is guessed or rounded to make it fit.
   README.md lists the mistakes that the description itself can't show.
7. With the efforts given, the motors' power and the loads' add to exactly zero in every possible
   motion. Loads are NOT BALANCED only if no efforts could do that.
8. A point is called held only if it can't move or turn while the motors are held.

## Other rules
- A name is declared before it's used, and `links` and `motors` may be repeated.
- A link's, a joint's or a point's name is a letter and then letters, digits, `_` or `-`. A letter may
  carry accents or vowel signs. It can't be `links`, `hinge`, `slider`, `motors`, `pose` or `none`, but
  may be any other word, even `ground`, `point`, `force`, `torque` or `latched`. A pose's name is the
  rest of its line.
- No two links, two joints or two poses share a name. An accented letter is the same whether it was
  typed whole or in parts.
- A line ends with LF or CR LF. Any other line break is refused, even in a comment, since it could
  hide the text after it. But a carriage return or a form feed at either end of a line is ignored.
- `#` begins a comment, anywhere in a line. The rest has to be UTF-8 with no control characters,
  except that a tab counts as a space. A byte-order mark at the start of the file is ignored.
- There has to be at least one joint, and a joint can't join a link to itself. Joints have to connect
  all the links, since a loose one could drift while every joint was still.
- Only the first mistake is reported, reading from the top, and then no pose is. Something that's
  missing, such as a joint for a loose link or a placement in a pose, is noticed where the
  declarations or that pose end. Its message gives the line of the link or of the pose's heading. A
  missing ground comes after loose links and gives the first point's line, and a pose's missing points
  come after its missing joints.
- Motions are led by motors where they can be, and otherwise by the joints that were declared first.
  If motors have to keep in step, the later ones are given in terms of the earlier.
- Loops are numbered in the order that their last joints were declared, and each takes the shortest
  way around by the joints before that one. That decides which equations are named as redundant, but
  not how many.
- The figure after "about" is the only thing that's rounded, to four significant digits.
- A square root may keep a square factor, if that's the square of a prime above 100.
