#!/usr/bin/env python3
"""Asks for far terms and remainders, and compares them with Python's exact fractions.

Small planted rules are carried on one term at a time. The largest cases have closed forms.
"""
import collections
import math
import random
from fractions import Fraction

from model import OUT_OF_REACH, carry_on, gives_all, line
from program import run, seeds, term_lines

LAST = 2**63 - 1
EASY = 999_999_937 * 999_999_929  # This has 18 digits, and no factor near ten million.
MODULI = [None, None, 2, 6, 49, 1000, 1009, EASY, 2**64 - 1, 2**64, 2**127 - 1, 10**40]


def ask(terms, positions, modulus=None, options=(), seconds=10):
    """Returns the exit code and the later terms' lines. README.md's times get ten seconds here."""
    at_options = [f"--at={n}" for n in positions]
    code, lines = run(terms, *options, *at_options, modulus=modulus, seconds=seconds)
    return code, term_lines(lines)


def plant(rng, positions, given_count):
    """Returns each position's term, or a Stop if the rule has divided by zero by then."""
    order, degree = rng.randint(1, 3), rng.randint(0, 1)
    lead = [rng.choice([1, 1, 2, 3, 7]), 0]
    if degree:
        lead = [rng.choice([200 - positions[0], -rng.choice(positions[given_count:])]), 1]
    # These are large enough that no multiplier shares the lead's root.
    multipliers = [(rng.randint(5, 30), degree * rng.choice([31, -37])) for _ in range(order)]
    terms = [Fraction(rng.randint(1, 99), rng.choice([1, 1, 1, 2, 5])) for _ in range(order)]
    return carry_on(terms, positions, multipliers, lead)


def check_planted(seed):
    """Returns the kinds of line that were seen."""
    rng = random.Random(seed)
    step, first, modulus = rng.randint(1, 2), rng.choice([0, 1, -90, 1000]), rng.choice(MODULI)
    end = first + 24 * step
    truth = {}
    for offset in range(step):
        truth |= plant(rng, range(first + offset, end + 1300, step), 24)
    count = rng.choice([0, 5])
    positions = rng.sample(range(end, end + 1300), 4) + rng.sample(range(end + 990, end + 1010), 4)
    expected = [line(n, truth[n], modulus) for n in sorted({*range(end, end + count), *positions})]
    terms = [truth[n] for n in range(first, end)]
    code, lines = ask(terms, positions, modulus, [f"--first={first}", f"--next={count}"])
    assert lines == expected, f"seed {seed}"
    assert code == (0 if gives_all(lines) else 4), f"seed {seed}"
    return {(each.split()[1], each.endswith(")")) for each in lines}


def check_twenty_constants():
    roots = [root for root in range(-10, 10) if root]

    def term(n, modulus=None):
        return sum(pow(root, n, modulus) for root in roots)

    terms = [term(n) for n in range(60)]
    assert ask(terms, [LAST], EASY) == (0, [line(LAST, term(LAST, EASY), EASY)])
    for modulus in [None, 1000]:
        assert ask(terms, [249_999], modulus) == (0, [line(249_999, term(249_999), modulus)])
    terms = [Fraction(term(n), 11**n) for n in range(60)]
    expected = Fraction(term(LAST, EASY), pow(11, LAST, EASY))
    assert ask(terms, [LAST], EASY) == (0, [line(LAST, expected, EASY)])
    assert ask([n**18 for n in range(60)], [LAST]) == (0, [line(LAST, LAST**18, None)])


def check_long_coefficients():
    for digits in [240, 400]:
        roots = [10**digits // divisor for divisor in range(2, 21)]
        terms = [sum(root**n for root in roots) for n in range(50)]
        n = 250_000 // digits
        assert ask(terms, [n]) == (0, [line(n, sum(root**n for root in roots), None)])
    ratio = Fraction(10**3000 + 1, 10**3000 - 1)
    assert ask([ratio**n for n in range(7)], [1000]) == (4, [line(1000, OUT_OF_REACH)])


def check_twenty_by_position(order, degree):
    def term(n, modulus=None):
        top = sum(pow(root, n, modulus) for root in range(2, 2 + order))
        return Fraction(top, math.prod(3 * n + 1 + 5 * k for k in range(degree)))

    far = 10**7
    assert ask(map(term, range(60)), [far], EASY) == (0, [line(far, term(far, EASY), EASY)])


def check_whole_terms_of_a_rule_that_divides():
    terms = [2 ** (100_000 - n) * 3**n for n in range(8)]
    assert ask(terms, [100_000, 100_001], 1000) == (
        4,
        [line(100_000, 3**100_000, 1000), "a(100001) has no remainder modulo 1000"],
    )


def check_the_edge_of_reach():
    # A million digits are within reach, above the line or below it.
    million = "1" + "0" * 999_999
    for base, text in [(10, million), (Fraction(1, 10), f"1/{million}")]:
        expected = [f"a(999999) = {text}", line(10**18, OUT_OF_REACH), line(LAST, OUT_OF_REACH)]
        assert ask([base**n for n in range(8)], [999_999, 10**18, LAST]) == (4, expected)

    # The terms on the way are large, though the leap lands only on zeros.
    terms = [2 ** (n // 3) if n % 3 == 1 else 0 for n in range(30)]
    assert ask(terms, [3 * 2**60 + 27]) == (4, [line(3 * 2**60 + 27, OUT_OF_REACH)])
    terms = [Fraction(3, 2) ** n + Fraction(1, 7) for n in range(10)]
    assert ask(terms, [LAST], 10) == (4, [line(LAST, OUT_OF_REACH)])

    # This is ten times as far as README.md gives a time for.
    terms = [Fraction(1, n + 1) for n in range(8)]
    far = 7 + 10**8
    assert ask(terms, [far, far + 1], EASY, seconds=60) == (
        4,
        [line(far, Fraction(1, far + 1), EASY), line(far + 1, OUT_OF_REACH)],
    )


seen = collections.Counter()
for seed in seeds(60):
    seen.update(check_planted(seed))
assert len(seen) == 4, f"some kind of line was never drawn: {seen}"
check_twenty_constants()
check_long_coefficients()
for order, degree in [(9, 1), (4, 3), (1, 9)]:
    check_twenty_by_position(order, degree)
check_whole_terms_of_a_rule_that_divides()
check_the_edge_of_reach()
