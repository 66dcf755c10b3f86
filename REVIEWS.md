# Reviews

## 2027-01-09, at 31a2697
I found no wrong answer and no panic, and one input that's far too slow.

### What I tried
- 4,000 random mechanisms of three poses each, against an exact model of my own that follows each
  link's velocity. They were flat, spherical, in line and skew, with latches, motors in step, points,
  loads and names such as `latched` or `ground`. Every verdict, speed, formula, effort, rounded
  figure and count of redundant constraints agreed. I didn't check which equations are named.
- 10,000 damaged descriptions, the mast cut short at every byte, odd numbers, names and line endings,
  and `latched` in the wrong places.
- Links, named and slow pipes, a folder, a full disk, closed streams, UTF-16, the same file twice, and
  the report piped back in.
- Scissor lifts of up to 5,000 joints, folded sheets, rings, stacked six-legged platforms and 50,000
  poses, with 3 to 15 decimal places and the joints in several orders.

### Bug: listing the same hinges from the other end takes minutes in place of seconds
**Input.** A folding barrel vault of 648 triangular panels and 936 hinges, to six decimal places, with
a motor for each of its 69 freedoms. Save this as vault.py. Its argument only sets the order of the
`hinge` lines.

```python
import math, sys
n, first, hinges = 18, {}, []
def corner(ring, k):
    a = math.pi * (k + ring % 2 / 2) / n
    return round(500 * math.cos(a), 6), round(500 * math.sin(a), 6), 100 * ring
def words(v): return " ".join(f"{x:.6f}" for x in v)
panels = [p for i in range(n) for a, b in [(i + i % 2, i + 1 - i % 2)] for k in range(n)
          for p in ([(a, k), (a, k + 1), (b, k)], [(a, k + 1), (b, k + 1), (b, k)])]
for i, (u, v, w) in enumerate(panels):
    for edge in map(tuple, map(sorted, [(u, v), (v, w), (u, w)])):
        if first.setdefault(edge, i) != i:
            p, q = corner(*edge[0]), corner(*edge[1])
            hinges.append((f"h{len(hinges)}", first[edge], i, p, [y - x for x, y in zip(p, q)]))
print("links", *(f"L{i}" for i in range(len(panels))))
for h, a, b, _, _ in hinges[::int(sys.argv[1])]: print(f"hinge {h} L{a} L{b}")
print("motors", *(f"h{i}" for i in range(936) if i < 37 or (i - 88) % 106 in (0, 52, 53, 54)))
print("pose open")
for h, _, _, p, axis in hinges: print(h, "at", words(p), "axis", words(axis))
```

| Command | Time |
|-|-|
| `python3 vault.py 1 \| tmp/main > forward` | 6 to 7 s |
| `python3 vault.py -1 \| tmp/main > backward` | 133 to 159 s |

**Right answer.** Both should take seconds. It's one mechanism in one pose with the same motors, and
it's within the 1,000 joints that README.md discusses, where the slowest case takes 25 s. Nothing
tells an engineer that the order of the joints matters to the time.

**What it did.** The second run printed nothing for over two minutes. Then it gave the same verdict,
the same 69 motions and the same 33,066 speeds as the first, in a report of the same size, 67 MB. A
like vault to three decimal places took 3 s forward, 36 s shuffled and 83 s backward.

### For the owner to decide
These aren't bugs, but each could hurt a user, and the report gives no warning.
1. **Rounded coordinates can turn an unsafe verdict into a safe one.** README.md warns that a pose
   that's close to losing control is called controlled. A four-bar with hinges at (0, 0), (1, 1/3),
   (4, 4/3) and (3, 1) is NOT CONTROLLED, but with 0.333 and 1.333 it's controlled. README.md doesn't
   warn that rounding can also lock a mechanism, which then seems to bear any load. A 20 by 20 Miura
   fold with its corners rounded to 15 places is "controlled, but locked". In examples/bennett.txt, a
   force of `10 20 30` on the coupler at the origin needs `A = 15*sqrt(6)`, but with 1.001 in one
   axis, `A needs no effort`. Should the report flag such poses, or README.md say more?
2. **A file that's cut short can still be a valid description.** examples/rover-mast.txt, cut one byte
   before the end of its first `-50`, gives `front-foot = -40` in place of -400, loses two poses and
   exits with 0. Should a last line with no line ending get a warning?
3. **A mistyped position can hide a loss of control,** since poses aren't checked against each other,
   as you've already settled. In examples/four-bar.txt, `C at 5 1 0` for `C at 5 0 0` stretches two
   links, and the flat pose is called controlled.
4. **Memory grows with the square of the joints,** as README.md says. A lift of 5,000 took 2.3 GB.

## 2027-01-09, a second look, at 9b28d3b
I found no wrong answer and no panic, and two more inputs that are far too slow. Both need thousands
of points. The code hasn't changed since the review above, so its bug and its questions still stand.

### What I tried
- What that review left out: which equations are named as redundant. In 3,000 random mechanisms of
  three poses each, all 86,638 agreed with an exact model of my own. So did the loops' order and
  lengths, and the joints that lead the motions. The release build printed the same reports.
- Size together with points, loads and latches: uneven lifts, snake arms, umbrellas, a piano hinge,
  100,000 points on one arm, and fractions with unlike denominators. The vault above took 24 s with a
  weight on every panel, and from 3 to 46 s with twelve choices of latches.
- Names in several scripts, invisible characters, `#` in a pose's name, a spreadsheet's numbers, two
  files joined together, odd arguments, a terminal as input, pipes that don't block, and a limit on
  the report's size.

### Bug 1: a loaded point on each of many separate sliders takes minutes
**Input.** A square array of actuators, as under a deformable mirror. Each slides on the base, has a
motor, and carries one point with a unit weight. Save this as pins.py.

```python
import sys
n = int(sys.argv[1]); pins = range(n * n)
print("links base", *(f"L{i}" for i in pins), "\nground base")
for i in pins: print(f"slider s{i} base L{i}\nmotors s{i}\npoint p{i} L{i}")
print("pose flat")
for i in pins: print(f"s{i} axis 0 0 1\np{i} at {i // n} {i % n} 0 force 0 0 -1")
```

| Command | Sliders | Time | Memory | Without the points |
|-|-|-|-|-|
| `python3 pins.py 32 \| tmp/main` | 1,024 | 3 to 5 s | 100 MB | not timed |
| `python3 pins.py 64 \| tmp/main` | 4,096 | 74 s | 1.5 GB | under 1 s |
| `python3 pins.py 80 \| tmp/main` | 6,400 | 163 s | 4.5 GB | 2 s |

**Right answer.** Each point is held and moves in just one motion, and each effort is 1. That should
take seconds, since there's no loop and no long number. These are more joints than README.md times,
but it sets no limit. Its warning about points is that the report grows with the points times the
motions, and the largest report here is under 1 MB.

**What it did.** It gave that answer, after the times above.

### Bug 2: loads that are written as fractions take minutes, where decimals take under a second
**Input.** The wind's load at 8,000 points of a dish on two hinges. The argument chooses between 12
decimal places and the nearest fractions with denominators up to a million, such as `5597/605136`.
Either file is under 1 MB. Save this as dish.py.

```python
import math, sys
from fractions import Fraction
n, form = 8000, sys.argv[1]
def words(*v):
    return " ".join(f"{x:.12f}" if form == "decimal" else str(Fraction(x).limit_denominator()) for x in v)
print("links base yoke dish\nhinge pan base yoke\nhinge tilt yoke dish\nmotors pan tilt\nground base")
for i in range(n): print(f"point p{i} dish")
print("pose windy\npan at 0 0 0 axis 0 0 1\ntilt at 0 0 2 axis 0 1 0")
for i in range(n):
    r = math.sqrt((i + 0.5) / n)
    x, y = r * math.cos(2.4 * i), r * math.sin(2.4 * i)
    print(f"p{i} at", words(x, y, 2 + r * r / 4), "force", words(math.exp(x), math.sin(y), -math.cos(r)))
```

| Command | Time |
|-|-|
| `python3 dish.py decimal \| tmp/main` | under 1 s |
| `python3 dish.py fraction \| tmp/main` | 128 to 155 s |

**Right answer.** `pan` is about 0.5007 and `tilt` about -1174, in seconds. The exact efforts are long,
at about 100,000 characters each, but a plain loop over Python's fractions gets both in 4 s. README.md
warns of long numbers only for tangled loops, and this has no loop.

**What it did.** It gave the same two fractions as Python, after more than two minutes. With 1,000
points it takes 1 s, with 2,000 it takes 5 s, and with 4,000 it takes 31 s.

### For the owner to decide
I found nothing to add to the list above.
