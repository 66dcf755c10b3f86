#!/usr/bin/env python3
# Points that each move in only a few of many motions should add little to a pose's time.
import timed


def check(name, declared, placed, links):
    """Puts a unit weight on each of the links, and returns the lines that this adds to the report."""
    bare = timed.run(f"{name}, with no points", [*declared, "pose p", *placed])
    points = [f"point p{i} {link}" for i, link in enumerate(links)]
    weights = [f"p{i} at {i // 64} {i % 64} 0 force 0 0 -1" for i in range(len(links))]
    lines = [*declared, *points, "pose p", *placed, *weights]
    loaded = timed.run(name, lines, limit=3 * bare.seconds + 2)
    assert loaded.lines[: len(bare.lines)] == bare.lines, f"{name}: the points changed the motions"
    return [line.strip() for line in loaded.lines[len(bare.lines) :] if line]


def check_array(count):
    pins = range(count)
    declared = ["links base", "ground base"]
    for i in pins:
        declared += [f"links L{i}", f"slider s{i} base L{i}", f"motors s{i}"]

    placed = [f"s{i} axis 0 0 1" for i in pins]
    assert check(f"{count} sliders", declared, placed, [f"L{i}" for i in pins]) == [
        "Points, as seen from base:",
        *(line for i in pins for line in (f"p{i}: held", f"Motion {i + 1}, shift z = 1")),
        "Loads: balanced",
        *(f"s{i} = 1" for i in pins),
    ]


check_array(4096)
