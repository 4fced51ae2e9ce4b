#!/usr/bin/env python3
"""Asks for far terms and remainders, and compares them with Python's exact fractions.

Small planted rules are carried on one term at a time. The largest cases have closed forms.
"""
import collections
import math
import os
import random
import subprocess
import sys
from fractions import Fraction

if hasattr(sys, "set_int_max_str_digits"):
    sys.set_int_max_str_digits(0)

LAST = 2**63 - 1
EASY = 999_999_937 * 999_999_929  # This has 18 digits, and no factor near ten million.
MODULI = [None, None, 2, 6, 49, 1000, 1009, EASY, 2**64 - 1, 2**64, 2**127 - 1, 10**40]


def run(terms, positions, modulus=None, options=(), seconds=10):
    """Returns the exit code and the lines for later terms. The ticket allows ten seconds."""
    command = [os.environ["PROGRAM"], *options, *(f"--at={n}" for n in positions)]
    command += [f"--mod={modulus}"] if modulus else []
    given = " ".join(map(str, terms))
    done = subprocess.run(command, input=given, capture_output=True, text=True, timeout=seconds)
    return done.returncode, [line for line in done.stdout.splitlines() if line.startswith("a(")]


def line(n, term, modulus):
    if modulus is None:
        return f"a({n}) = {term}"
    if math.gcd(term.denominator, modulus) > 1:
        return f"a({n}) has no remainder modulo {modulus}"
    remainder = term.numerator * pow(term.denominator, -1, modulus) % modulus
    return f"a({n}) = {remainder} (mod {modulus})"


def out_of_reach(n):
    return f"a({n}) isn't predicted: it's out of reach"


def plant(rng, positions, given_count):
    """Returns each position's term, or its line if the rule has divided by zero by then."""
    order, degree = rng.randint(1, 3), rng.randint(0, 1)
    lead = [rng.choice([1, 1, 2, 3, 7]), 0]
    if degree:
        lead = [rng.choice([200 - positions[0], -rng.choice(positions[given_count:])]), 1]
    # These are large enough that no multiplier shares the lead's root.
    multipliers = [(rng.randint(5, 30), degree * rng.choice([31, -37])) for _ in range(order)]
    terms = [Fraction(rng.randint(1, 99), rng.choice([1, 1, 1, 2, 5])) for _ in range(order)]
    for n in positions[order:]:
        if lead[0] + lead[1] * n == 0:
            stopped = "a({}) isn't predicted: the rule divides by zero at n = {}"
            terms += [stopped.format(later, n) for later in positions[len(terms) :]]
            break
        right = sum((m[0] + m[1] * n) * terms[-1 - back] for back, m in enumerate(multipliers))
        terms.append(right / (lead[0] + lead[1] * n))
    return dict(zip(positions, terms))


def check_planted(seed):
    """Returns the kinds of line that were seen."""
    rng = random.Random(seed)
    step, first, modulus = rng.randint(1, 2), rng.choice([0, 1, -90, 1000]), rng.choice(MODULI)
    end = first + 24 * step
    truth = {}
    for offset in range(step):
        truth |= plant(rng, range(first + offset, end + 1300, step), 24)
    count = rng.choice([0, 5])
    positions = rng.sample(range(end, end + 1300), 4) + rng.sample(range(end + 990, end + 1010), 4)
    expected = [
        truth[n] if isinstance(truth[n], str) else line(n, truth[n], modulus)
        for n in sorted({*range(end, end + count), *positions})
    ]
    terms = [truth[n] for n in range(first, end)]
    code, lines = run(terms, positions, modulus, [f"--first={first}", f"--next={count}"])
    assert lines == expected, f"seed {seed}"
    assert code == (0 if all(") = " in each for each in lines) else 4), f"seed {seed}"
    return {(each.split()[1], each.endswith(")")) for each in lines}


def check_twenty_constants():
    roots = [root for root in range(-10, 10) if root]

    def term(n, modulus=None):
        return sum(pow(root, n, modulus) for root in roots)

    terms = [term(n) for n in range(60)]
    assert run(terms, [LAST], EASY) == (0, [line(LAST, term(LAST, EASY), EASY)])
    for modulus in [None, 1000]:
        assert run(terms, [249_999], modulus) == (0, [line(249_999, term(249_999), modulus)])
    terms = [Fraction(term(n), 11**n) for n in range(60)]
    expected = Fraction(term(LAST, EASY), pow(11, LAST, EASY))
    assert run(terms, [LAST], EASY) == (0, [line(LAST, expected, EASY)])
    assert run([n**18 for n in range(60)], [LAST]) == (0, [line(LAST, LAST**18, None)])


def check_long_coefficients():
    for digits in [240, 400]:
        roots = [10**digits // divisor for divisor in range(2, 21)]
        terms = [sum(root**n for root in roots) for n in range(50)]
        n = 250_000 // digits
        assert run(terms, [n]) == (0, [line(n, sum(root**n for root in roots), None)])
    ratio = Fraction(10**3000 + 1, 10**3000 - 1)
    assert run([ratio**n for n in range(7)], [1000]) == (4, [out_of_reach(1000)])


def check_twenty_by_position(order, degree):
    def term(n, modulus=None):
        top = sum(pow(root, n, modulus) for root in range(2, 2 + order))
        return Fraction(top, math.prod(3 * n + 1 + 5 * k for k in range(degree)))

    far = 10**7
    assert run(map(term, range(60)), [far], EASY) == (0, [line(far, term(far, EASY), EASY)])


def check_whole_terms_of_a_rule_that_divides():
    terms = [2 ** (100_000 - n) * 3**n for n in range(8)]
    assert run(terms, [100_000, 100_001], 1000) == (
        4,
        [line(100_000, 3**100_000, 1000), "a(100001) has no remainder modulo 1000"],
    )


def check_the_edge_of_reach():
    # A million digits are within reach, above the line or below it.
    million = "1" + "0" * 999_999
    for base, text in [(10, million), (Fraction(1, 10), f"1/{million}")]:
        expected = [f"a(999999) = {text}", out_of_reach(10**18), out_of_reach(LAST)]
        assert run([base**n for n in range(8)], [999_999, 10**18, LAST]) == (4, expected)

    # The terms on the way are large, though the leap lands only on zeros.
    terms = [2 ** (n // 3) if n % 3 == 1 else 0 for n in range(30)]
    assert run(terms, [3 * 2**60 + 27]) == (4, [out_of_reach(3 * 2**60 + 27)])
    terms = [Fraction(3, 2) ** n + Fraction(1, 7) for n in range(10)]
    assert run(terms, [LAST], 10) == (4, [out_of_reach(LAST)])

    # This is ten times as far as the ticket gives a time for.
    terms = [Fraction(1, n + 1) for n in range(8)]
    far = 7 + 10**8
    assert run(terms, [far, far + 1], EASY, seconds=60) == (
        4,
        [line(far, Fraction(1, far + 1), EASY), out_of_reach(far + 1)],
    )


seen = collections.Counter()
for seed in range(int(sys.argv[1]) if len(sys.argv) > 1 else 60):
    seen.update(check_planted(seed))
assert len(seen) == 4, f"some kind of line was never drawn: {seen}"
check_twenty_constants()
check_long_coefficients()
for order, degree in [(9, 1), (4, 3), (1, 9)]:
    check_twenty_by_position(order, degree)
check_whole_terms_of_a_rule_that_divides()
check_the_edge_of_reach()
