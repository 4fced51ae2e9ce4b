#!/usr/bin/env python3
"""Plants rules in sequences, and checks what the built program prints by Python's own arithmetic."""
import random
import re
from fractions import Fraction

from model import carry_on
from program import run, seeds

LATER = 8
RULE = re.compile(
    r"Rule: (.*) = (.*) for (n|even n|odd n) >= (-?\d+)\n"
    r"(?:  Starting from (.*)\n)?(?:  After an irregular opening of (.*)\n)?"
    r"  Confirmed by (.*), held back from fitting"
)


def values(text):
    return {int(n): Fraction(term) for n, term in re.findall(r"a\((-?\d+)\) = ([-\d/]+)", text)}


def plant(rng, positions, degree):
    """Returns terms that follow a random rule after a random opening, and the rule's size."""
    order = rng.randint(1, 2 if degree else 4)
    # The lead is never zero, so the sequence goes on forever.
    lead = [rng.choice([1, 1, 3]), 2][: degree + 1]
    multipliers = [[rng.randint(-4, 4) for _ in range(degree + 1)] for _ in range(order)]
    start = order + rng.choice([0, 0, 1, 3])
    terms = [Fraction(rng.randint(-9, 9), rng.choice([1, 1, 2])) for _ in range(start)]
    return carry_on(terms, positions, multipliers, lead), (order + 1) * (degree + 1)


def replay(rule, end):
    """Works out terms from nothing but a printed rule and its printed starting point."""
    left, right, which, start, starting_point, _, _ = rule
    assert which == "n" or int(start) % 2 == (which == "odd n")
    terms = values(starting_point)
    for n in range(int(start), end, 1 if which == "n" else 2):
        lead = eval(left.replace("^", "**"), {"n": n, "a": lambda _: Fraction(1)})
        terms[n] = eval(right.replace("^", "**"), {"n": n, "a": terms.__getitem__}) / lead
    return terms


def span(text, step):
    """Returns the positions in a text such as "3 terms, a(5) to a(7)", having checked their count."""
    if not text:
        return []
    ends = [int(n) for n in re.findall(r"a\((-?\d+)\)", text)]
    positions = range(ends[0], ends[-1] + 1, step)
    assert len(positions) == int(text.split()[0]) and positions[-1] == ends[-1]
    return list(positions)


def printed_size(rule):
    equation = f"{rule[0]} = {rule[1]}"
    reach = max(map(int, re.findall(r"a\(n-(\d+)\)", equation)), default=0)
    multipliers = re.sub(r"a\(n(-\d+)?\)", "", equation)
    degree = max((int(power or 1) for power in re.findall(r"n(?:\^(\d+))?", multipliers)), default=0)
    return (reach // (1 if rule[2] == "n" else 2) + 1) * (degree + 1), degree


def check(seed):
    rng = random.Random(seed)
    strands, degree, first = rng.randint(1, 2), rng.randint(0, 2), rng.choice([0, 1, -5, 1000])
    count = 30 * strands + rng.randint(0, 1)
    end = first + count
    truth, size = {}, 0
    for offset in range(strands):
        terms, strand_size = plant(rng, range(first + offset, end + LATER, strands), degree)
        truth |= terms
        size += strand_size

    options = ["--first", str(first), "--next", str(LATER)]
    given = [str(truth[n]) for n in range(first, end)]
    code, lines = run(given, *options)
    try:
        assert code == 0
        rules = RULE.findall("\n".join(lines))
        replayed = {}
        for rule in rules:
            replayed |= replay(rule, end + LATER)
        assert all(term == truth[n] for n, term in replayed.items())
        assert all(n in replayed for n in range(first + count // 2 + 1, end + LATER))
        opening = [n for rule in rules for n in span(rule[5], len(rules))]
        assert sorted([*opening, *replayed]) == list(range(first, end + LATER))
        spare = [n for rule in rules for n in span(rule[6], len(rules))]
        assert sorted(spare) == list(range(end - count // 5, end))

        predicted = values("\n".join(lines[-LATER:]))
        assert predicted == {n: truth[n] for n in range(end, end + LATER)}

        sizes, degrees = zip(*map(printed_size, rules))
        is_constant = max(degrees) == 0
        assert is_constant or degree > 0
        assert sum(sizes) <= size or (is_constant and degree > 0)
    except Exception:
        print(f"seed {seed}: {options} {' '.join(given)}", *lines, sep="\n")
        raise


for seed in seeds(300):
    check(seed)
