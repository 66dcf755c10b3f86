# Notes

## Open questions about the spec
- **Should the poses of one file be checked against each other?** They aren't. Each is taken on its
  own, so a link that has a different length in two poses goes unnoticed. Real poses are seldom all
  rational, and an exact check would refuse most rounded ones.
- **Is a pose that can't move at all controlled?** It's called so, since holding the motors does
  stop every joint. The report also says that nothing can move.
- **Does the length of an axis matter?** It doesn't, since the spec calls it a direction. Speeds are
  true speeds, so an axis such as `1 1 0` can put a square root in one, which is printed exactly.

## Rules that must always hold
1. Every motion that's reported satisfies every loop equation exactly: it pulls no joint apart.
2. A pose is called controlled only if holding the motors stops every joint.
3. A pose that's called not controlled comes with a real motion in which every motor is still.
4. No freedom is missed, and none is counted twice.
5. A constraint is called redundant only if the others already enforce it.
6. The results for a pose depend on that pose alone, and say that they promise nothing beyond it.
7. A description with a mistake in it is refused, and nothing is guessed or rounded to make it fit.
