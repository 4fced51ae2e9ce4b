#!/usr/bin/env python3
"""Draws long lists that have no rule, but whose zeros or repeats let many long rules fit by chance.

Each has to be answered in seconds. A long rule that's real still has to be found.
"""
import math
import random

from model import carry_on
from program import run

rng = random.Random(1)


def draw(count):
    return [rng.randrange(1, 10**9) for _ in range(count)]


def opening_zeros(count):
    zeros = rng.randint(2, 30)
    return [0] * zeros + draw(count - zeros)


def run_of_zeros(count):
    before, zeros = rng.randint(1, count // 3), rng.randint(2, 30)
    return draw(before) + [0] * zeros + draw(count - before - zeros)


def scattered_zeros(count):
    return [0 if rng.random() < 0.15 else term for term in draw(count)]


def each_twice(count):
    return [term for term in draw(count // 2) for _ in range(2)]


def thue_morse(count):
    values = draw(2)
    return [values[bin(n).count("1") % 2] for n in range(count)]


def steps(count):
    values = draw(count)
    return [values[math.isqrt(n)] for n in range(count)]


def plant(order, degree, count):
    """Returns terms with a(n) = p(n)*a(n - order), which grow slowly enough to fit quickly."""
    multiplier = [rng.randint(1, 3) for _ in range(degree + 1)]
    terms = [rng.randint(1, 999) for _ in range(order)]
    return list(carry_on(terms, range(count), [[0]] * (order - 1) + [multiplier]).values())


for order, degree in [(81, 0), (31, 1), (33, 1)]:
    code, lines = run(plant(order, degree, 240))
    assert code == 0 and lines[0].endswith(f"a(n-{order}) for n >= {order}"), lines

# A slip in a spare term is named, for a long constant rule and for one of 64 coefficients.
for order, degree in [(81, 0), (31, 1)]:
    code, lines = run([*plant(order, degree, 239), 1])
    assert code == 1 and lines[1].endswith("the spare term a(239)."), lines

terms = [n for n in range(2, 138) if all(n % factor for factor in range(2, n))]
for n in range(33, 150):
    terms.append((n + 1) * terms[n - 33])
terms[125] += 1
code, lines = run(terms)
assert code == 1 and lines[1].endswith("the spare term a(125)."), lines

for kind in [opening_zeros, run_of_zeros, scattered_zeros, each_twice, thue_morse, steps]:
    for _ in range(3):
        code, lines = run(kind(rng.randint(400, 600)))
        assert code == 1, (kind.__name__, lines)
