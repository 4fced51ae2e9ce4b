"""Works out in Python what the program should print. It takes nothing from the program's code."""
import collections
import math
from fractions import Fraction

# Each of these stands in place of a term. A Stop says where the rule divides by zero.
Stop = collections.namedtuple("Stop", "n")
BEHIND_OPENING = "the irregular opening breaks the rule"
OUT_OF_REACH = "it's out of reach"


def line(n, term, modulus=None):
    if isinstance(term, str):
        return f"a({n}) isn't predicted: {term}"
    if isinstance(term, Stop):
        return f"a({n}) isn't predicted: the rule divides by zero at n = {term.n}"
    if modulus is None:
        return f"a({n}) = {term}"
    if math.gcd(term.denominator, modulus) > 1:
        return f"a({n}) has no remainder modulo {modulus}"
    remainder = term.numerator * pow(term.denominator, -1, modulus) % modulus
    return f"a({n}) = {remainder} (mod {modulus})"


def gives_all(lines):
    """True if each of these lines gives its term or its remainder."""
    return all(") = " in each for each in lines)


def value_at(polynomial, n):
    """A polynomial is a list of coefficients, with the constant first."""
    return sum(coefficient * n**power for power, coefficient in enumerate(polynomial))


def carry_on(first_terms, positions, multipliers, lead=(1,), at_pole=None):
    """Returns each position's term, by lead(n)*a(n) = multipliers[0](n)*a(n-1) + ...

    Where the lead is zero, `at_pole` draws a term. Without it, there's a Stop from there on.
    """
    terms = list(first_terms)
    for n in positions[len(terms) :]:
        divisor = value_at(lead, n)
        if divisor != 0:
            right = sum(value_at(m, n) * term for m, term in zip(multipliers, reversed(terms)))
            terms.append(Fraction(right) / divisor)
        elif at_pole:
            terms.append(at_pole())
        else:
            terms += [Stop(n)] * (len(positions) - len(terms))
            break
    return dict(zip(positions, terms))


def catalan(n):
    return math.comb(2 * n, n) // (n + 1)


def ways_to_make(count, parts):
    """How many ways there are to add the parts up to each total below `count`."""
    ways = [1] + [0] * (count - 1)
    for part in parts:
        for total in range(part, count):
            ways[total] += ways[total - part]
    return ways
