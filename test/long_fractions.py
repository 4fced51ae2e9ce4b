#!/usr/bin/env python3
"""Runs long rules whose terms are long fractions. Each run has ten seconds."""
import math
import random
from fractions import Fraction

from model import gives_all, line, value_at
from program import run

EASY = 1_000_000_007


def check(terms, count, order, options, positions, moduli=(None, EASY, 10)):
    """Gives the first `count` terms, and expects their rule and those at the positions."""
    for modulus in moduli:
        code, lines = run(terms[:count], *options, modulus=modulus, seconds=10)
        expected = [line(n, terms[n], modulus) for n in positions]
        assert lines[0].endswith(f"a(n-{order}) for n >= {order}"), (options, lines[0][-99:])
        assert lines[3:] == expected, (options, modulus)
        assert code == (0 if gives_all(expected) else 4)


def die(sides, count):
    """The chances of landing on each square."""
    terms, total = [Fraction(1)], Fraction(1)
    for n in range(1, count):
        terms.append(total / sides)
        total += terms[n] - (terms[n - sides] if n >= sides else 0)
    return terms


def powers(bases, count):
    """The sums of 1/base^n."""
    scale = math.lcm(*bases)
    return [Fraction(sum((scale // base) ** n for base in bases), scale**n) for n in range(count)]


def plant(rng, order, degree, count):
    """Terms of a drawn rule that divides at every step, and has no zero among its coefficients.

    They're kept over one denominator, since `carry_on` is too slow with such long fractions.
    """
    draw = lambda: [rng.randint(1, 99) for _ in range(degree + 1)]
    lead, multipliers = [101, 7][: degree + 1], [draw() for _ in range(order)]
    terms = [Fraction(rng.randint(1, 99), rng.randint(1, 99)) for _ in range(order)]
    scale = math.lcm(*(term.denominator for term in terms))
    tops = [int(term * scale) for term in terms]
    for n in range(order, count):
        divisor = value_at(lead, n)
        top = sum(value_at(m, n) * each for m, each in zip(multipliers, reversed(tops)))
        tops, scale = [*(each * divisor for each in tops[1:]), top], scale * divisor
        terms.append(Fraction(top, scale))
    return terms


terms = powers(range(1, 20), 1001)
check(terms, 50, 19, ["--at=1000"], [1000])
check(terms, 1000, 19, [], [], [None, 10])

terms = die(100, 1260)
check(terms, 260, 100, ["--at=1259"], [1259])
check(terms, 260, 100, ["--next=1000"], range(260, 1260))
check(terms, 1000, 100, [], [], [None, 10])

# Any long rule that divides is checked on a thousand terms, and carried on for a thousand, in seconds.
rng = random.Random(1)
for degree in [0, 1]:
    order = rng.randint(60, 120) // (degree + 1)
    terms = plant(rng, order, degree, 1320)
    check(terms, 320, order, ["--next=1000"], range(320, 1320), [None, 101])
    check(terms, 1000, order, ["--at=1319"], [1319], [None])
