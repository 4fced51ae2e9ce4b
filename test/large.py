#!/usr/bin/env python3
"""Runs long lists, huge terms and distant positions through the built program."""
import math
import random
from fractions import Fraction

from model import catalan
from program import run

code, lines = run(map(catalan, range(2000)), "--at", "20000")
assert code == 0 and lines[0] == "Rule: (n + 1)*a(n) = (4*n - 2)*a(n-1) for n >= 1", lines[0]
assert lines[-1] == f"a(20000) = {catalan(20000)}"

code, lines = run([*map(catalan, range(999)), 1])
assert code == 1 and lines[1].endswith("the spare term a(999)."), lines

rng = random.Random(1)
code, lines = run(rng.randrange(10**30) for _ in range(1000))
assert code == 1 and lines[0].startswith("No rule found"), lines

partitions = [1] + [0] * 396
for part in range(1, len(partitions)):
    for n in range(part, len(partitions)):
        partitions[n] += partitions[n - part]
code, lines = run([0, 0, 0, *partitions])
assert code == 1 and lines[1].startswith("With 80 held back"), lines

for base in [10**6000 + 1, 10**30000 + 1, 3141592661]:
    code, lines = run((base**n for n in range(10)), "--next", "1")
    assert code == 0 and lines[-1] == f"a(10) = {base**10}"

# a(n) = base^n/n! has over a million digits from n = 34 on. --next goes past that, and --at stops.
base = 10**30000 + 1
for flip in [1, -1]:
    terms = [(Fraction(base**n) / math.factorial(n)) ** flip for n in range(9)]
    code, lines = run(terms, "--mod", str(2 * base), "--next", "28", "--at", "36", "--at", "99")
    assert code == 4 and lines[-2] == f"a(36) has no remainder modulo {2 * base}", lines[-2][:99]
    assert lines[-1] == "a(99) isn't predicted: it's out of reach", lines[-1][:99]
