#!/usr/bin/env python3
"""Runs lists of hundreds of terms that are costly to fit. Each has ten seconds."""
import hashlib
import math
import os
import subprocess


def run(terms):
    given = " ".join(map(str, terms))
    command = [os.environ["PROGRAM"]]
    done = subprocess.run(command, input=given, capture_output=True, text=True, timeout=10)
    return done.returncode, done.stdout.splitlines()


def ways_to_make(count, parts):
    ways = [1] + [0] * (count - 1)
    for part in parts:
        for total in range(part, count):
            ways[total] += ways[total - part]
    return ways


def digest(lines):
    return hashlib.sha256("".join(f"{line}\n" for line in lines).encode()).hexdigest()[:16]


# Each digest is of the whole report, as exact elimination gives it.
change = ways_to_make(600, [1, 5, 10, 25, 50])
code, lines = run([*change[:-1], change[-1] + 1])
assert code == 1 and lines[1].endswith("the spare term a(599)."), lines
assert digest(lines) == "f03826ead5b8cf6b", lines

code, lines = run(sum(math.comb(n, k) ** 7 for k in range(n + 1)) for n in range(240))
assert code == 0 and lines[0].endswith("a(n-6) for n >= 6"), lines
assert digest(lines) == "6532764d56cfcda1", lines

code, lines = run(term for ways in ways_to_make(200, range(1, 200)) for term in (ways, 0))
assert code == 1 and lines[1].endswith("the spare term a(320)."), lines
assert digest(lines) == "d80ad7eecc85a6f2", lines
