#!/usr/bin/env python3
"""Runs long lists that have no rule. Each has to be answered in seconds.

Most have zeros or repeats, which let many long rules fit by chance.
"""
import math
import random

from model import ways_to_make
from program import digest, run

rng = random.Random(1)


def expect_no_rule(terms, label, seconds=30):
    code, lines = run(terms, seconds=seconds)
    assert code == 1 and lines[0].startswith("No rule found"), (label, lines)
    return lines


def draw(count):
    return [rng.randrange(1, 10**9) for _ in range(count)]


def opening_zeros(count):
    zeros = rng.randint(2, 30)
    return [0] * zeros + draw(count - zeros)


def run_of_zeros(count):
    before, zeros = rng.randint(1, count // 3), rng.randint(2, 30)
    return draw(before) + [0] * zeros + draw(count - before - zeros)


def scattered_zeros(count):
    return [0 if rng.random() < 0.15 else term for term in draw(count)]


def each_twice(count):
    return [term for term in draw(count // 2) for _ in range(2)]


def thue_morse(count):
    values = draw(2)
    return [values[bin(n).count("1") % 2] for n in range(count)]


def steps(count):
    values = draw(count)
    return [values[math.isqrt(n)] for n in range(count)]


expect_no_rule([rng.randrange(10**30) for _ in range(1000)], "drawn numbers")

partitions = ways_to_make(397, range(1, 397))
lines = expect_no_rule([0, 0, 0, *partitions], "partitions after zeros")
assert lines[1].startswith("With 80 held back"), lines

# The digest is of the whole report, as exact elimination gives it.
woven = [term for ways in partitions[:200] for term in (ways, 0)]
lines = expect_no_rule(woven, "partitions between zeros", seconds=10)
assert lines[1].endswith("the spare term a(320).") and digest(lines) == "d80ad7eecc85a6f2", lines

for kind in [opening_zeros, run_of_zeros, scattered_zeros, each_twice, thue_morse, steps]:
    for _ in range(3):
        expect_no_rule(kind(rng.randint(400, 600)), kind.__name__)

# Where most terms are zero, some chance rules give the spare terms too.
for gap in [2, 3, 5]:
    for tail in [0, 100]:
        terms = [0 if n % gap or n >= 400 - tail else term for n, term in enumerate(draw(400))]
        expect_no_rule(terms, (gap, tail), seconds=10)

for share in [0.05, 0.1, 0.3]:
    expect_no_rule([term if rng.random() < share else 0 for term in draw(400)], share, seconds=10)
