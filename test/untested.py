#!/usr/bin/env python3
"""Checks that the lines on what there were too few terms to test are true and whole.

It plants rules on both sides of every limit. Each has to be found exactly if no line names it.
The limits are read from the printed lines alone.
"""
import itertools
import random
import re
from collections import namedtuple

from model import carry_on
from program import run

Rule = namedtuple("Rule", "order degree opening")
GEOMETRIC = Rule(order=1, degree=0, opening=0)
rng = random.Random(1)


def draw():
    """Returns a number so large that no equation holds by chance."""
    return rng.randint(10**5, 10**6)


def plant(rule, positions):
    multipliers = [[draw() for _ in range(rule.degree + 1)] for _ in range(rule.order)]
    return carry_on([draw() for _ in range(rule.opening + rule.order)], positions, multipliers)


def search(terms, options):
    """Returns the exit code and the report, for terms that are given by position."""
    code, lines = run((terms[n] for n in sorted(terms)), *options)
    return code, "\n".join(lines)


def is_named(report, rule, positions):
    """True if a line of the report names this rule, for a whole sequence or for one strand."""
    formula = re.search(r"up to d, takes (.*)\nterms to fit, after any irregular opening", report)[1]
    takes = rule.opening + eval(formula, {"r": rule.order, "d": rule.degree})
    for line in re.findall(r"^  (.*)", report, re.MULTILINE):
        limit = int((re.findall(r"\d+", line) or [0])[0])
        if line.startswith("constant multipliers"):
            named = rule.degree == 0 and rule.order * positions.step > limit
        elif line.startswith("position-dependent multipliers"):
            named = rule.degree > 0 and rule.order * positions.step > limit
        elif line.startswith("multipliers with a power of n above"):
            named = rule.degree > limit
        elif line.startswith("any other rule that takes more than"):
            named = takes > limit
        elif line.startswith("a woven rule that takes more than"):
            parity = "odd" if positions.start % 2 else "even"
            named = positions.step == 2 and takes > int(re.search(rf"(\d+) for {parity} n", line)[1])
        else:
            assert line == "a rule that gives fewer than half of its sequence's terms", line
            named = 2 * (len(positions) - rule.opening - rule.order) < len(positions)
        if named:
            return True
    return False


def rules_to_try(count, fitting_count):
    """Yields each shape that fits or nearly fits, with no opening and with those at a limit."""
    for order, degree in itertools.product(range(1, count), range(count)):
        to_spare = fitting_count - order - (order + 1) * (degree + 1)
        to_half = count // 2 - order
        for opening in {0, to_spare, to_spare + 1, to_half, to_half + 1}:
            if 0 <= opening <= max(to_spare + 1, 0) and to_spare >= -max(order, degree) - 2:
                yield Rule(order, degree, opening)


def check(count, first, hold):
    options = ["--first", str(first), "--hold", str(hold)]
    whole = range(first, first + count)
    _, report = search({n: draw() for n in whole}, options)
    for strands in [[whole], [whole[::2], whole[1::2]], [whole[1::2], whole[::2]]]:
        fitted = [n for n in strands[0] if n < whole.stop - hold]
        for rule in rules_to_try(len(strands[0]), len(fitted)):
            planted = list(zip([rule, GEOMETRIC], strands))
            terms = {n: term for each in planted for n, term in plant(*each).items()}
            code, printed = search(terms, options)
            expected = 1 if any(is_named(report, *each) for each in planted) else 0
            assert code == expected, f"{count} terms, {options}, {planted}\n{printed}"
            assert expected == 0 or printed == report, printed


for count in range(6, 20):
    check(count, first=count % 3 - 1, hold=3)
check(30, first=0, hold=6)
check(31, first=1, hold=2)
check(31, first=-3, hold=20)
