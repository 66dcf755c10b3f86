# Reviews

## 2027-01-09, at 31a2697
I found no wrong answer and no panic, and one input that's far too slow.

### What I tried
- 4,000 random mechanisms of three poses each, against an exact model of my own that follows each
  link's velocity. They were flat, spherical, in line and skew, with latches, motors in step, points,
  loads and names such as `latched` or `ground`. Every verdict, speed, formula, effort, rounded
  figure and count of redundant constraints agreed. I didn't check which equations are named.
- 10,000 damaged descriptions, the mast cut short at every byte, odd numbers, names and line endings,
  and `latched` in the wrong places.
- Links, named and slow pipes, a folder, a full disk, closed streams, UTF-16, the same file twice, and
  the report piped back in.
- Scissor lifts of up to 5,000 joints, folded sheets, rings, stacked six-legged platforms and 50,000
  poses, with 3 to 15 decimal places and the joints in several orders.

### Bug: listing the same hinges from the other end takes minutes in place of seconds
**Input.** A folding barrel vault of 648 triangular panels and 936 hinges, to six decimal places, with
a motor for each of its 69 freedoms. Save this as vault.py. Its argument only sets the order of the
`hinge` lines.

```python
import math, sys
n, first, hinges = 18, {}, []
def corner(ring, k):
    a = math.pi * (k + ring % 2 / 2) / n
    return round(500 * math.cos(a), 6), round(500 * math.sin(a), 6), 100 * ring
def words(v): return " ".join(f"{x:.6f}" for x in v)
panels = [p for i in range(n) for a, b in [(i + i % 2, i + 1 - i % 2)] for k in range(n)
          for p in ([(a, k), (a, k + 1), (b, k)], [(a, k + 1), (b, k + 1), (b, k)])]
for i, (u, v, w) in enumerate(panels):
    for edge in map(tuple, map(sorted, [(u, v), (v, w), (u, w)])):
        if first.setdefault(edge, i) != i:
            p, q = corner(*edge[0]), corner(*edge[1])
            hinges.append((f"h{len(hinges)}", first[edge], i, p, [y - x for x, y in zip(p, q)]))
print("links", *(f"L{i}" for i in range(len(panels))))
for h, a, b, _, _ in hinges[::int(sys.argv[1])]: print(f"hinge {h} L{a} L{b}")
print("motors", *(f"h{i}" for i in range(936) if i < 37 or (i - 88) % 106 in (0, 52, 53, 54)))
print("pose open")
for h, _, _, p, axis in hinges: print(h, "at", words(p), "axis", words(axis))
```

| Command | Time |
|-|-|
| `python3 vault.py 1 \| tmp/main > forward` | 6 to 7 s |
| `python3 vault.py -1 \| tmp/main > backward` | 133 to 159 s |

**Right answer.** Both should take seconds. It's one mechanism in one pose with the same motors, and
it's within the 1,000 joints that README.md discusses, where the slowest case takes 25 s. Nothing
tells an engineer that the order of the joints matters to the time.

**What it did.** The second run printed nothing for over two minutes. Then it gave the same verdict,
the same 69 motions and the same 33,066 speeds as the first, in a report of the same size, 67 MB. A
like vault to three decimal places took 3 s forward, 36 s shuffled and 83 s backward.

### For the owner to decide
These aren't bugs, but each could hurt a user, and the report gives no warning.
1. **Rounded coordinates can turn an unsafe verdict into a safe one.** README.md warns that a pose
   that's close to losing control is called controlled. A four-bar with hinges at (0, 0), (1, 1/3),
   (4, 4/3) and (3, 1) is NOT CONTROLLED, but with 0.333 and 1.333 it's controlled. README.md doesn't
   warn that rounding can also lock a mechanism, which then seems to bear any load. A 20 by 20 Miura
   fold with its corners rounded to 15 places is "controlled, but locked". In examples/bennett.txt, a
   force of `10 20 30` on the coupler at the origin needs `A = 15*sqrt(6)`, but with 1.001 in one
   axis, `A needs no effort`. Should the report flag such poses, or README.md say more?
2. **A file that's cut short can still be a valid description.** examples/rover-mast.txt, cut one byte
   before the end of its first `-50`, gives `front-foot = -40` in place of -400, loses two poses and
   exits with 0. Should a last line with no line ending get a warning?
3. **A mistyped position can hide a loss of control,** since poses aren't checked against each other,
   as you've already settled. In examples/four-bar.txt, `C at 5 1 0` for `C at 5 0 0` stretches two
   links, and the flat pose is called controlled.
4. **Memory grows with the square of the joints,** as README.md says. A lift of 5,000 took 2.3 GB.
