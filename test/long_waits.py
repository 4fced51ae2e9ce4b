#!/usr/bin/env python3
"""Runs lists of hundreds of terms that are costly to fit. Each has ten seconds."""
import functools
import hashlib
import math
import random

import program
from model import carry_on

run = functools.partial(program.run, seconds=10)
rng = random.Random(1)


def ways_to_make(count, parts):
    ways = [1] + [0] * (count - 1)
    for part in parts:
        for total in range(part, count):
            ways[total] += ways[total - part]
    return ways


def digest(lines):
    return hashlib.sha256("".join(f"{line}\n" for line in lines).encode()).hexdigest()[:16]


# Each digest is of the whole report, as exact elimination gives it.
change = ways_to_make(600, [1, 5, 10, 25, 50])
code, lines = run([*change[:-1], change[-1] + 1])
assert code == 1 and lines[1].endswith("the spare term a(599)."), lines
assert digest(lines) == "f03826ead5b8cf6b", lines

code, lines = run([*change[:299], change[299] + 1])
assert code == 1 and lines[1].endswith("the spare term a(299)."), lines

code, lines = run(sum(math.comb(n, k) ** 7 for k in range(n + 1)) for n in range(240))
assert code == 0 and lines[0].endswith("a(n-6) for n >= 6"), lines
assert digest(lines) == "6532764d56cfcda1", lines

code, lines = run(term for ways in ways_to_make(200, range(1, 200)) for term in (ways, 0))
assert code == 1 and lines[1].endswith("the spare term a(320)."), lines
assert digest(lines) == "d80ad7eecc85a6f2", lines


def draw(count):
    return [rng.randrange(1, 10**9) for _ in range(count)]


def plant(order, degree, count):
    """Returns terms that follow a rule in which no coefficient is zero."""
    multipliers = [draw(degree + 1) for _ in range(order)]
    return list(carry_on(draw(order), range(count), multipliers).values())


def with_slip(terms, at):
    return [term + (n == at) for n, term in enumerate(terms)]


# A long rule is found, whatever its shape, and a slip in a spare term is named.
for order, degree in [(100, 0), (40, 2), (11, 11), (3, 35), (1, 70)]:
    terms = plant(order, degree, 300)
    code, lines = run(terms)
    assert code == 0 and lines[0].endswith(f"a(n-{order}) for n >= {order}"), (order, degree)
    for slip in [rng.randrange(240, 299), 299]:
        code, lines = run(with_slip(terms, slip))
        assert code == 1 and lines[1].endswith(f"the spare term a({slip})."), (order, degree, lines)

# That holds for any shape that the fitted terms are enough to test, and for the first of two slips.
for _ in range(20):
    order = rng.randint(1, 50)
    degree = rng.randint(0, (160 - order) // (order + 1) - 1)
    slip, later = sorted(rng.sample(range(160, 200), 2))
    code, lines = run(with_slip(with_slip(plant(order, degree, 200), slip), later))
    assert code == 1 and lines[1].endswith(f"the spare term a({slip})."), (order, degree, lines)

# Counts of change also follow many longer rules, which have powers of n.
for _ in range(4):
    parts, slip = [1, *rng.sample(range(2, 40), 4)], rng.randrange(590, 600)
    code, lines = run(with_slip(ways_to_make(600, parts), slip))
    assert code == 1 and lines[1].endswith(f"the spare term a({slip})."), (parts, lines)

# Where most terms are zero, many long rules fit by chance, and some give the spare terms too.
for gap in [2, 3, 5]:
    for tail in [0, 100]:
        terms = [0 if n % gap or n >= 400 - tail else term for n, term in enumerate(draw(400))]
        code, lines = run(terms)
        assert code == 1, (gap, tail, lines)

for share in [0.05, 0.1, 0.3]:
    code, lines = run(term if rng.random() < share else 0 for term in draw(400))
    assert code == 1, (share, lines)
