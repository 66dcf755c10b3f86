#!/usr/bin/env python3
# Fractions with unlike denominators add up to very long ones. That should take the program about
# as long as it takes Python's fractions.
import math, random, sys, time
from fractions import Fraction
import timed

sys.set_int_max_str_digits(0)


def words(numbers):
    return " ".join(map(str, numbers))


def moment(position, force):
    (x, y, z), (a, b, c) = position, force
    return y * c - z * b, z * a - x * c, x * b - y * a


def check(name, lines, sums):
    """Each of the sums has a label, and the terms that add up to its value in the report."""
    start = time.process_time()
    expected = [f"{label} = {sum(terms)}" for label, terms in sums.items()]
    report = timed.run(name, lines, limit=2 * (time.process_time() - start) + 3).lines
    printed = {line.strip().split("  (about")[0] for line in report}
    assert printed.issuperset(expected), f"{name}: a sum is wrong"


def check_dish(name, loads):
    """A dish on two hinges has a position, a force and a torque at each of its points."""
    lines = ["links base yoke dish", "hinge pan base yoke", "hinge tilt yoke dish"]
    lines += ["motors pan tilt", "ground base", *(f"point p{i} dish" for i in range(len(loads)))]
    lines += ["pose windy", "pan at 0 0 0 axis 0 0 1", "tilt at 0 0 2 axis 0 1 0"]
    pan, tilt = [], []
    for i, ((x, y, z), force, torque) in enumerate(loads):
        lines.append(f"p{i} at {x} {y} {z} force {words(force)} torque {words(torque)}")
        pan.append(-moment((x, y, z), force)[2] - torque[2])
        tilt.append(-moment((x, y, z - 2), force)[1] - torque[1])

    check(name, lines, {"pan": pan, "tilt": tilt})


def wind(i, count):
    r = math.sqrt((i + 0.5) / count)
    x, y = r * math.cos(2.4 * i), r * math.sin(2.4 * i)
    load = (x, y, 2 + r * r / 4), (math.exp(x), math.sin(y), -math.cos(r)), (0, 0, 0)
    return [[Fraction(part).limit_denominator() for part in triple] for triple in load]


def drawn(rng, largest):
    """A position, a force and a torque, each with denominators up to its own largest."""
    return [[Fraction(rng.randint(-99, 99), rng.randint(1, top)) for _ in "xyz"] for top in largest]


check_dish("wind at 8,000 points", [wind(i, 8000) for i in range(8000)])

# The same goes for any of a load's numbers, and for fewer loads with longer denominators.
rng = random.Random(1)
for count, digits in (6000, 7), (1000, 30):
    for long in "position", "force", "torque":
        largest = [10**digits if part == long else 1 for part in ("position", "force", "torque")]
        loads = [drawn(rng, largest) for _ in range(count)]
        check_dish(f"{count} {long}s with {digits} digits", loads)
