"""Starts the built program for the scripts."""
import hashlib
import os
import subprocess
import sys

if hasattr(sys, "set_int_max_str_digits"):
    sys.set_int_max_str_digits(0)


def run(terms, *options, modulus=None, seconds=30):
    """Returns the exit code and the lines that were printed. It fails if the run takes too long."""
    command = [os.environ["PROGRAM"], *options, *([f"--mod={modulus}"] if modulus else [])]
    given = " ".join(map(str, terms))
    done = subprocess.run(command, input=given, stdout=subprocess.PIPE, text=True, timeout=seconds)
    return done.returncode, done.stdout.splitlines()


def term_lines(lines):
    """Returns the lines for earlier and later terms, without the report."""
    return [line for line in lines if line.startswith("a(")]


def digest(lines):
    """Stands for a whole report in a test."""
    return hashlib.sha256("".join(f"{line}\n" for line in lines).encode()).hexdigest()[:16]


def seeds(count):
    """A script that's run by hand can be given another count."""
    return range(int(sys.argv[1]) if len(sys.argv) > 1 else count)
