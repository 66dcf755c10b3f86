#!/usr/bin/env python3
# Points that each move in only a few of many motions should add little to a pose's time.
import random
import timed


def check(name, declared, placed, links):
    """Puts a unit weight on each of the links, and returns the lines that this adds to the report."""
    bare = timed.run(f"{name}, with no points", [*declared, "pose p", *placed])
    points = [f"point p{i} {link}" for i, link in enumerate(links)]
    weights = [f"p{i} at {i // 64} {i % 64} 0 force 0 0 -1" for i in range(len(links))]
    lines = [*declared, *points, "pose p", *placed, *weights]
    loaded = timed.run(name, lines, limit=3 * bare.seconds + 2)
    assert loaded.lines[: len(bare.lines)] == bare.lines, f"{name}: the points changed the motions"
    return [line.strip() for line in loaded.lines[len(bare.lines) :] if line]


def check_array(count):
    pins = range(count)
    declared = ["links base", "ground base"]
    for i in pins:
        declared += [f"links L{i}", f"slider s{i} base L{i}", f"motors s{i}"]

    placed = [f"s{i} axis 0 0 1" for i in pins]
    assert check(f"{count} sliders", declared, placed, [f"L{i}" for i in pins]) == [
        "Points, as seen from base:",
        *(line for i in pins for line in (f"p{i}: held", f"Motion {i + 1}, shift z = 1")),
        "Loads: balanced",
        *(f"s{i} = 1" for i in pins),
    ]


def check_drawn(seed, stalk, arm_count, point_count):
    """Short arms of hinges and sliders branch from the top of a stalk of latched joints. Some of
    their joints have no motor, and the points are on any links at all."""
    rng = random.Random(seed)
    declared, placed, links = ["links L0", "ground L0"], [], ["L0"]

    def add_link(parent, ending=""):
        joint, link = f"J{len(links)}", f"L{len(links)}"
        ends = " ".join(rng.sample([parent, link], 2))
        declared.extend([f"links {link}", f"{rng.choice(['hinge', 'slider'])} {joint} {ends}"])
        if rng.random() < 0.9:
            declared.append(f"motors {joint}")

        x, y, z, a, b, c = (rng.randint(1, 9) for _ in range(6))
        placed.append(f"{joint} at {x} {y} {z} axis {a} {b} {c}{ending}")
        links.append(link)

    for _ in range(stalk):
        add_link(links[-1], " latched")

    for _ in range(arm_count):
        add_link(links[stalk])
        for _ in range(rng.randrange(3)):
            add_link(links[-1])

    name = f"{point_count} points on {arm_count} arms, {stalk} joints up"
    added = check(name, declared, placed, rng.choices(links, k=point_count))
    assert sum(line.endswith((": held", ": NOT HELD")) for line in added) == point_count


check_array(4096)
check_drawn(1, stalk=0, arm_count=1500, point_count=3000)
check_drawn(2, stalk=1000, arm_count=500, point_count=3000)
check_drawn(3, stalk=5, arm_count=500, point_count=10_000)
