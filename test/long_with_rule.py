#!/usr/bin/env python3
"""Runs long lists that follow a rule. It has to be found, or a slip in a spare term named.

Each digest is of the whole report, as exact elimination gives it.
"""
import math
import random

from model import carry_on, catalan, ways_to_make
from program import digest, run


def expect_rule(terms, order, seconds=10):
    code, lines = run(terms, seconds=seconds)
    assert code == 0 and lines[0].endswith(f"a(n-{order}) for n >= {order}"), (order, lines)
    return lines


def expect_slip(terms, at, seconds=10):
    code, lines = run(terms, seconds=seconds)
    assert code == 1 and lines[1].endswith(f"the spare term a({at})."), (at, lines)
    return lines


def with_slip(terms, at):
    return [term + (n == at) for n, term in enumerate(terms)]


def plant_full(rng, order, degree, count):
    """Returns terms that follow a rule in which no coefficient is zero."""
    multipliers = [[rng.randrange(1, 10**9) for _ in range(degree + 1)] for _ in range(order)]
    terms = [rng.randrange(1, 10**9) for _ in range(order)]
    return list(carry_on(terms, range(count), multipliers).values())


def plant_one_multiplier(rng, order, degree, count):
    """Returns terms with a(n) = p(n)*a(n - order), which grow slowly enough to fit quickly."""
    multiplier = [rng.randint(1, 3) for _ in range(degree + 1)]
    terms = [rng.randint(1, 999) for _ in range(order)]
    return list(carry_on(terms, range(count), [[0]] * (order - 1) + [multiplier]).values())


def check_a_short_rule():
    code, lines = run(map(catalan, range(2000)), "--at", "20000")
    assert code == 0 and lines[0] == "Rule: (n + 1)*a(n) = (4*n - 2)*a(n-1) for n >= 1", lines[0]
    assert lines[-1] == f"a(20000) = {catalan(20000)}"
    expect_slip([*map(catalan, range(999)), 1], 999, seconds=30)


def check_sums_of_binomials():
    terms = [sum(math.comb(n, k) ** 7 for k in range(n + 1)) for n in range(240)]
    assert digest(expect_rule(terms, 6)) == "6532764d56cfcda1"


def check_full_rules(rng):
    for order, degree in [(100, 0), (40, 2), (11, 11), (3, 35), (1, 70)]:
        terms = plant_full(rng, order, degree, 300)
        expect_rule(terms, order)
        for slip in [rng.randrange(240, 299), 299]:
            expect_slip(with_slip(terms, slip), slip)

    # The first of two slips is named, for any shape that the fitted terms are enough to test.
    for _ in range(20):
        order = rng.randint(1, 50)
        degree = rng.randint(0, (160 - order) // (order + 1) - 1)
        slip, later = sorted(rng.sample(range(160, 200), 2))
        expect_slip(with_slip(with_slip(plant_full(rng, order, degree, 200), slip), later), slip)


def check_counts_of_change(rng):
    """These also follow many longer rules, which have powers of n."""
    change = ways_to_make(600, [1, 5, 10, 25, 50])
    assert digest(expect_slip(with_slip(change, 599), 599)) == "f03826ead5b8cf6b"
    expect_slip(with_slip(change[:300], 299), 299)
    for _ in range(4):
        parts, slip = [1, *rng.sample(range(2, 40), 4)], rng.randrange(590, 600)
        expect_slip(with_slip(ways_to_make(600, parts), slip), slip)


def check_rules_with_one_multiplier(rng):
    for order, degree in [(81, 0), (31, 1), (33, 1)]:
        expect_rule(plant_one_multiplier(rng, order, degree, 240), order, seconds=30)
    for order, degree in [(81, 0), (31, 1)]:
        expect_slip([*plant_one_multiplier(rng, order, degree, 239), 1], 239, seconds=30)

    terms = [n for n in range(2, 138) if all(n % factor for factor in range(2, n))]
    for n in range(33, 150):
        terms.append((n + 1) * terms[n - 33])
    expect_slip(with_slip(terms, 125), 125, seconds=30)


check_a_short_rule()
check_sums_of_binomials()
rng = random.Random(1)
check_full_rules(rng)
check_counts_of_change(rng)
check_rules_with_one_multiplier(random.Random(1))
