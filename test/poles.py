#!/usr/bin/env python3
"""Plants rules that divide by zero at one position, among the given terms or later.

The terms are worked out in Python. The printed start, later terms and exit code have to match.
"""
import collections
import random
import re
from fractions import Fraction

from model import Stop, carry_on, gives_all, line, value_at
from program import run, seeds, term_lines

LATER = 8
DISTANT = 20


def draw(rng):
    """Returns a number so large that no other rule holds by chance."""
    return rng.choice([-1, 1]) * rng.randint(10**4, 10**6)


def plant(rng, positions, pole):
    """Returns terms with (n - pole)*a(n) = p(n)*a(n-1) + ..., and the rule's order.

    Any term will do at the pole. In some of the lists the equation holds there too, as 0 = 0.
    """
    order = rng.randint(1, 2)
    multipliers = [[draw(rng), draw(rng)] for _ in range(order)]
    if order == 2 and rng.random() < 0.5 and pole in positions[order:]:
        before = positions[: positions.index(pole)]
        # Work backward from two terms that make the right side zero at the pole.
        p, q = (value_at(multiplier, pole) for multiplier in multipliers)
        terms = [Fraction(p), Fraction(-q)]
        for n in reversed(before[order:]):
            p, q = (value_at(multiplier, n) for multiplier in multipliers)
            terms.insert(0, ((n - pole) * terms[1] - p * terms[0]) / q)
    else:
        terms = [Fraction(draw(rng)) for _ in range(order)]

    return carry_on(terms, positions, multipliers, [-pole, 1], at_pole=lambda: draw(rng)), order


def check(seed):
    """Returns where the poles fell."""
    rng = random.Random(seed)
    step, first = rng.randint(1, 2), rng.choice([0, 1, -7, -100, 1000])
    end = first + 24 * step + rng.randint(0, 1)
    asked = [*range(end, end + LATER), end + DISTANT, end + DISTANT + 1]
    truth, starts, expected, places = {}, [], {}, []
    for offset in range(step):
        positions = range(first + offset, asked[-1] + 1, step)
        given = range(first + offset, end, step)
        pole = rng.choice(rng.choice([given[2:], positions[len(given) :], positions]))
        terms, order = plant(rng, positions, pole)
        truth |= terms
        start = max(positions[order], pole + step) if pole < end else positions[order]
        starts.append(start)
        is_too_late = 2 * len(range(start, end, step)) < len(given)
        places.append("too late" if is_too_late else "opening" if pole < end else "later")
        for n in positions[len(given) :]:
            expected[n] = line(n, Stop(pole) if end <= pole <= n else terms[n])

    options = ["--first", str(first), "--next", str(LATER)]
    options += ["--at", str(asked[-1]), "--at", str(asked[-2])]
    given = [str(truth[n]) for n in range(first, end)]
    code, lines = run(given, *options)
    printed = term_lines(lines)
    try:
        if "too late" in places:
            assert (code, printed) == (1, [])
        else:
            assert [int(n) for n in re.findall(r"n >= (-?\d+)", "\n".join(lines))] == starts
            assert printed == [expected[n] for n in asked]
            assert code == (0 if gives_all(printed) else 4)
    except AssertionError:
        print(f"seed {seed}, {places}, {starts}: {options} {' '.join(given)}", *lines, sep="\n")
        raise
    return tuple(places)


seen = collections.Counter(map(check, seeds(300)))
assert len(seen) == 3 + 3 * 3, f"some mix of places was never drawn: {seen}"
