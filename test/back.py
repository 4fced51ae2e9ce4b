#!/usr/bin/env python3
"""Asks for earlier terms, and works them out again in Python from the printed equation alone.

The largest cases have closed forms.
"""
import collections
import random
import re
from fractions import Fraction

from model import BEHIND_OPENING, Stop, carry_on, gives_all, line
from program import run, seeds, term_lines

RULE = re.compile(r"Rule: (.*) = (.*) for (?:n|even n|odd n) >= ")


def plant(rng, positions):
    """The numbers are small, so multipliers are often zero, at one position or at all of them."""
    order, degree = rng.randint(0, 3), rng.randint(0, 1)

    def multiplier(choices):
        scale, root = rng.choice(choices), positions[0] + rng.randint(-6, 4)
        return [-scale * root, scale] if degree else [scale]

    def term():
        return Fraction(rng.randint(-3, 3), rng.choice([1, 1, 2]))

    lead = multiplier([1, 1, 2, 3])
    multipliers = [multiplier([-2, -1, 0, 0, 1, 3]) for _ in range(order)]
    start = order + rng.choice([0, 0, 0, 0, 1, 2])
    return carry_on([term() for _ in range(start)], positions, multipliers, lead, at_pole=term)


def run_back(rule, given, wanted):
    """Returns what the rule makes of each wanted position. They're listed from the highest down."""
    text = "({}) - ({})".format(*rule).replace("^", "**")
    backs = [0, *map(int, re.findall(r"a\(n-(\d+)\)", text))]
    depth = max(backs)

    def imbalance(n, terms):
        return eval(text, {"n": n, "a": terms.__getitem__})

    if any(imbalance(n, given) for n in given if n - depth in given):
        return dict.fromkeys(wanted, BEHIND_OPENING)
    terms = dict(given)
    for position in wanted:
        n = position + depth
        others = [terms[n - back] for back in backs if back != depth]
        stops = [term for term in others if isinstance(term, Stop)]
        if stops:
            terms[position] = max(stops)
            continue
        at_zero, at_one = (imbalance(n, terms | {position: Fraction(x)}) for x in (0, 1))
        terms[position] = Stop(n) if at_zero == at_one else at_zero / (at_zero - at_one)
    return {position: terms[position] for position in wanted}


def check_planted(seed):
    """Returns the kinds of line that were seen."""
    rng = random.Random(seed)
    step, first = rng.randint(1, 2), rng.choice([0, 1, 2, -9, 1000])
    count, modulus = rng.randint(0, 14), rng.choice([None, None, None, 6, 1009, 2**64])
    end = first + 24 * step + rng.randint(0, 1)
    given = {}
    for offset in range(step):
        given |= plant(rng, range(first + offset, end, step))

    terms = [given[n] for n in range(first, end)]
    options = [f"--first={first}", "--next=2", f"--at={end + 9}"]
    code, plain = run(terms, *options, modulus=modulus)
    rules = RULE.findall("\n".join(plain))
    earlier = {}
    for offset, rule in enumerate(rules):
        strand = {n: given[n] for n in range(first + offset, end, len(rules))}
        wanted = range(first + offset - len(rules), first - count - 1, -len(rules))
        earlier |= run_back(rule, strand, wanted)

    lines = [line(n, earlier[n], modulus) for n in sorted(earlier)]
    expected = (code if gives_all(lines) else 4, plain[:-3] + lines + plain[-3:])
    assert run(terms, *options, f"--back={count}", modulus=modulus) == expected, f"seed {seed}"
    return {re.sub(r"[-\d/]+", "", each) for each in lines}


def check_a_thousand(term, given_count, modulus=None):
    code, lines = run(map(term, range(given_count)), "--back=1000", modulus=modulus)
    assert (code, term_lines(lines)) == (0, [line(n, term(n), modulus) for n in range(-1000, 0)])


def check_a_hundred_coefficients():
    rng = random.Random(1)
    multipliers = [rng.randint(1, 9) for _ in range(98)] + [7]
    first_terms = [Fraction(rng.randint(-9, 9)) for _ in range(99)]
    terms = carry_on(first_terms, range(260), [[m] for m in multipliers])
    for n in range(98, 98 - 1000, -1):
        rest = sum(m * terms[n - 1 - back] for back, m in enumerate(multipliers[:-1]))
        terms[n - 99] = (terms[n] - rest) / 7
    check_a_thousand(terms.__getitem__, 260)


seen = collections.Counter()
for seed in seeds(400):
    seen.update(check_planted(seed))
assert len(seen) == 5, f"some kind of line was never drawn: {seen}"
check_a_thousand(lambda n: sum(Fraction(root) ** n for root in range(-10, 10) if root), 60)
check_a_thousand(lambda n: sum(Fraction(root) ** n for root in range(2, 21)), 60)
check_a_thousand(lambda n: Fraction(3_141_592_661) ** n + 1, 8, 1_000_000_007)
check_a_thousand(lambda n: sum(Fraction(root) ** n for root in range(2, 11)) / (3 * n + 1), 60)
check_a_hundred_coefficients()
