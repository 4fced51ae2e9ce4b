#!/usr/bin/env python3
"""Runs short lists whose terms have many thousands of digits."""
import math
from fractions import Fraction

from program import run

for base in [10**6000 + 1, 10**30000 + 1, 3141592661]:
    code, lines = run((base**n for n in range(10)), "--next", "1")
    assert code == 0 and lines[-1] == f"a(10) = {base**10}"

# a(n) = base^n/n! has over a million digits from n = 34 on. --next goes past that, and --at stops.
base = 10**30000 + 1
for flip in [1, -1]:
    terms = [(Fraction(base**n) / math.factorial(n)) ** flip for n in range(9)]
    code, lines = run(terms, "--mod", str(2 * base), "--next", "28", "--at", "36", "--at", "99")
    assert code == 4 and lines[-2] == f"a(36) has no remainder modulo {2 * base}", lines[-2][:99]
    assert lines[-1] == "a(99) isn't predicted: it's out of reach", lines[-1][:99]
