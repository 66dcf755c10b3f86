#!/usr/bin/env python3
# The order in which a mechanism's joints are listed should make little difference to its time.
import math, random
import timed


def vault(n):
    """A folding barrel vault of 2*n*n triangular panels, with a motor for each of its freedoms.
    Returns its joints' lines, and the rest of its description."""

    def corner(ring, k):
        angle = math.pi * (k + ring % 2 / 2) / n
        return round(500 * math.cos(angle), 6), round(500 * math.sin(angle), 6), 100 * ring

    def words(numbers):
        return " ".join(f"{x:.6f}" for x in numbers)

    panels = []
    for ring in range(n):
        a, b = ring + ring % 2, ring + 1 - ring % 2
        for k in range(n):
            panels += [[(a, k), (a, k + 1), (b, k)], [(a, k + 1), (b, k + 1), (b, k)]]

    first, joints, placed, rings = {}, [], [], [[] for _ in range(n)]
    for i, (u, v, w) in enumerate(panels):
        for edge in map(tuple, map(sorted, [(u, v), (v, w), (u, w)])):
            if first.setdefault(edge, i) != i:
                p, q = corner(*edge[0]), corner(*edge[1])
                axis = [y - x for x, y in zip(p, q)]
                name = f"h{len(joints)}"
                placed.append(f"{name} at {words(p)} axis {words(axis)}")
                joints.append(f"hinge {name} L{first[edge]} L{i}")
                rings[i // (2 * n)].append(name)

    # The motors have to lead all the motions. Otherwise the joints that were listed first would
    # lead some, and each order would have other motions. The first ring is a strip with no loop, so
    # each of its hinges needs a motor. Each later ring adds two freedoms. It can fold against the
    # ring before, which its first hinge sets. And it has an end panel that hangs by one hinge,
    # which is its second in an odd ring and its last in an even one.
    motors = list(rings[0])
    for ring in range(1, n):
        motors += [rings[ring][0], rings[ring][1 if ring % 2 else -1]]

    return joints, [*(f"motors {name}" for name in motors), "pose open", *placed]


def motions(report):
    """The speeds in each motion, by the joint that leads it."""
    found = {}
    for line in report[: report.index("  Speeds relative to the motors:")]:
        if line.startswith("    Motion "):
            speeds = found[line.split()[-1]] = set()
        elif line.startswith("      "):
            speeds.add(line)

    return found


def check(name, joints, rest, orders):
    """Each order has to give the same motions as the one that's given, in a like time."""
    links = sorted({f"links {link}" for line in joints for link in line.split()[2:]})
    given = timed.run(name, links + joints + rest)
    expected = motions(given.lines)
    for how, order in orders.items():
        other = timed.run(f"{name}, {how}", links + order + rest, limit=3 * given.seconds + 1)
        assert motions(other.lines) == expected, f"{name}, {how}: the motions differ"

    return len(expected)


def drawn_orders(rng, joints):
    turn, stride = rng.randrange(len(joints)), rng.randint(2, 50)
    blocks = [joints[start : start + stride] for start in range(0, len(joints), stride)]
    return {
        "shuffled": rng.sample(joints, len(joints)),
        f"backward from joint {turn}": joints[turn::-1] + joints[:turn:-1],
        f"in strides of {stride}": [line for i in range(stride) for line in joints[i::stride]],
        "shuffled in blocks": [line for block in rng.sample(blocks, len(blocks)) for line in block],
    }


def check_large_vault(rng):
    joints, rest = vault(18)
    orders = {"shuffled": rng.sample(joints, len(joints)), "reversed": joints[::-1]}
    assert check("936 hinges", joints, rest, orders) == 69


def check_drawn_orders(rng):
    """The same goes for any order, at other sizes and with some of the motors latched."""
    for n, latch_count in (13, 0), (14, 3), (15, 1):
        joints, rest = vault(n)
        motors = [line.split()[1] for line in rest if line.startswith("motors")]
        latched = rng.sample(motors, latch_count)
        rest = [f"{line} latched" if line.split()[0] in latched else line for line in rest]
        count = check(f"{len(joints)} hinges", joints, rest, drawn_orders(rng, joints))
        assert count == 4 * n - 3 - latch_count


def check_all_latched(rng):
    """Latches are listed in the order of their joints, which shouldn't matter either."""
    joints, rest = vault(13)
    rest = [f"{line} latched" if " axis " in line else line for line in rest]
    orders = {"reversed": joints[::-1], **drawn_orders(rng, joints)}
    assert check("481 latches", joints, rest, orders) == 0


def main():
    rng = random.Random(1)
    check_large_vault(rng)
    check_drawn_orders(rng)
    check_all_latched(rng)


main()
