# Notes

## Open questions about the spec
- **Should the poses of one file be checked against each other?** They aren't. Each is taken on its
  own, so a link that has a different length in two poses goes unnoticed. Real poses are seldom all
  rational, and an exact check would refuse most rounded ones. But a typing slip can change a verdict:
  with C at `5 0.1 0`, the flat pose of examples/four-bar.txt is called controlled. The report could
  warn of a link whose length changes, if the owner says how much of a change is too much.
- **Is a pose that can't move at all controlled?** It's called so, since holding the motors does
  stop every joint. The report also says that nothing can move.
- **Does the length of an axis matter?** It doesn't, since the spec calls it a direction. Speeds are
  true speeds, so an axis such as `1 1 0` can put a square root in one, which is printed exactly.

## Rules that must always hold
1. Every motion that's reported satisfies every loop equation exactly: it pulls no joint apart.
2. A pose is called controlled only if holding the motors stops every joint.
3. A pose that's called not controlled comes with a real motion in which every motor is still.
4. No freedom is missed, and none is counted twice.
5. A constraint is called redundant only if the others already enforce it.
6. The results for a pose depend on that pose alone, and say that they promise nothing beyond it.
7. A description with a mistake in it is refused, and nothing is guessed or rounded to make it fit.

## Other rules
- Links, joints and motors come before the first pose, and a name is declared before it's used.
  `links` and `motors` may be repeated, and a mechanism needn't have a motor.
- A link's or a joint's name is a letter and then letters, digits, `_` or `-`, and isn't a keyword
  or `none`. A letter may carry accents or vowel signs. A pose's name is the rest of its line.
- No two links, two joints or two poses share a name. An accented letter is the same whether it was
  typed whole or in parts.
- A line ends with LF or CR LF. Any other line break is refused, even in a comment, since it could
  hide the text after it. But a carriage return or a form feed at either end of a line is ignored.
- `#` begins a comment, anywhere in a line. The rest has to be UTF-8 with no control characters,
  except that a tab counts as a space.
- There has to be at least one joint and one pose. A joint can't join a link to itself.
- Joints have to connect all the links, since a loose one could drift while every joint was still.
- No link is marked as the ground, since joint speeds are the same whichever is fixed.
- A slider may be given an `at`, which makes no difference.
- Only the first mistake is reported, reading from the top, and then no pose is. Something that's
  missing, such as a joint for a loose link or a placement in a pose, is noticed where the
  declarations or that pose end. Its message gives the line of the link or of the pose's heading.
- Motions are led by motors where they can be, and otherwise by the joints that were declared first.
  If motors have to keep in step, the later ones are given in terms of the earlier.
- Loops are numbered in the order that their last joints were declared, and each takes the shortest
  way around by the joints before that one. That decides which equations are named as redundant, but
  not how many.
- The figure after "about" is the only thing that's rounded, to four significant digits.
- A square root may keep a square factor, if that's the square of a prime above 100.
