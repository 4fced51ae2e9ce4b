#!/usr/bin/env python3
"""Runs long lists whose rule the spare zeros can't test. Each has ten seconds.

The search goes on after such a rule, among terms where many long rules fit by chance.
"""
import math

from model import catalan
from program import run

SPARE_ZEROS = "A rule fitted the earlier terms, but the spare terms are zeros that can't test it."


def check(terms):
    code, lines = run(terms, "--hold=3", seconds=10)
    assert code == 1 and lines[1] == SPARE_ZEROS, str(lines)[:999]


def motzkin(n):
    return sum(math.comb(n, 2 * k) * catalan(k) for k in range(n // 2 + 1))


def spread(term, gap, count):
    return [0 if n % gap else term(n // gap) for n in range(count)]


for gap in [4, 5, 25]:
    check(spread(motzkin, gap, 1800))
    check(spread(lambda n: 1, gap, 10_000))

check([1, 2, 0, 0, 0, 0, 0] * 300)
check([3, 1, 4, *spread(lambda n: 2**n, 5, 2000)])
check(term for pair in zip(spread(catalan, 5, 300), spread(motzkin, 10, 300)) for term in pair)

# Where two unrelated sequences stand among the zeros, chance rules take the spare terms from them.
for one, other in [(lambda n: 2**n, lambda n: 3**n), (catalan, lambda n: n + 1)]:
    check([one, other, lambda n: 0, lambda n: 0, lambda n: 0][n % 5](n // 5) for n in range(1000))
