# findrule

You've counted the first cases of a problem, and want the pattern. findrule takes your list of exact
terms and looks for a recurrence, which is a rule that gives each term from earlier ones. It holds
the last few terms back, and trusts a rule only if it predicts those *spare* terms. Then it prints
the simplest rule that it found, and any earlier or later terms that you ask for.

## Running it
`stet build` writes the program to tmp/main, which you can copy to your PATH as `findrule`. Give it
the terms, and say which others you want:

    $ tmp/main 1 1 2 5 14 42 132 429 --next 2 --at 30
    Rule: (n + 1)*a(n) = (4*n - 2)*a(n-1) for n >= 1
      Starting from a(0) = 1
      Confirmed by 3 spare terms, a(5) to a(7), held back from fitting
    a(8) = 1430
    a(9) = 4862
    a(30) = 3814986502092304

The next examples show two sequences that take turns, the remainder of a far term, and a list that's
too short.

    $ echo 7, 1, 2, 1/3, 4, 1/9, 8, 1/27, 16, 1/81, 32 | tmp/main --first 1
    Two sequences are woven together.
    Rule: a(n) = 2*a(n-2) for odd n >= 5
      Starting from a(3) = 2
      After an irregular opening of 1 term, a(1)
      Confirmed by 2 spare terms, a(9) to a(11), held back from fitting
    Rule: 3*a(n) = a(n-2) for even n >= 4
      Starting from a(2) = 1
      Confirmed by 1 spare term, a(10), held back from fitting

    $ tmp/main 0 1 1 2 3 5 8 13 --mod 1000000007 --at 1000000000000000000
    Rule: a(n) = a(n-1) + a(n-2) for n >= 2
      Starting from a(0) = 0, a(1) = 1
      Confirmed by 3 spare terms, a(5) to a(7), held back from fitting
    a(1000000000000000000) = 209783453 (mod 1000000007)

    $ tmp/main 1 2 4 8 16 --next 1
    Too few terms to test a rule, so nothing is predicted.
    With 3 held back, it takes at least 6 terms, and you gave 5.

| Option | What it does |
|-|-|
| `-f`, `--file FILE` | Reads the terms from a file. With no terms and no file, it reads standard input |
| `--back COUNT` | Prints this many terms before the given ones, from 0 to 1000 |
| `-n`, `--next COUNT` | Prints this many terms after the given ones |
| `--at POSITION` | Prints one later term, at a position below 2^63, and can be repeated |
| `--mod M` | Prints the remainders of earlier and later terms modulo M, which is any whole number of 2 or more |
| `--first POSITION` | Numbers the first term, which is otherwise a(0) |
| `--hold COUNT` | Holds back this many of the last terms, 2 or more. The default is a fifth, and at least 3 |

Terms are integers or fractions of any size, separated by white space or commas. Write a thousand as
1000, and not as 1,000, and one and a half as 3/2. Two kinds of list are refused as unclear:
- Three or more nonblank lines, each with exactly two entries, look like a table of positions and
  terms. Give just the terms, with `--first` to number them.
- A list that white space divides is refused if it has words with a comma inside, and each of those
  could be one number, with thousands commas (1,024) or a decimal comma (1,5). Commas at a word's
  ends don't count, so `55,89, 144,233` is refused too. Put a space after each comma between terms.

A term straight after the position of an `--at` is refused, since it may be meant as a second
position. Repeat `--at` for each position, and put the terms first, or after `--`.

It exits with 0 if it found a rule, 1 if it found none, 2 for bad input, 3 if there are too few
terms to test any rule, and 4 if a requested term or remainder isn't given. The rest are still
printed.

## The rules that it finds
It looks for rules that add up multiples of earlier terms. The multipliers are constants, or failing
that, polynomials in n. The first terms may be an irregular opening that the rule doesn't give. Two
sequences may be woven together, and then each *strand* has its own rule.

A rule has to give at least half of the terms, or half of its strand's. Besides the spare ones, it
has to give at least as many terms as it has coefficients.

Spare zeros don't confirm a rule if every term that its equation takes them from is zero too, since
any multipliers would give them. So `1 0 0 0 0 2 0 0 0 0 4 0 0 0 0` has no rule, and you're told to
give more terms, or to hold back more. The exception is where the terms end in at least as many
zeros as the rule reaches back, so that only zeros follow. In a woven pair, this goes by each strand.

## Terms before the first
    $ tmp/main 2 5 14 42 132 429 1430 4862 --first 2 --back 3
    Rule: (n + 1)*a(n) = (4*n - 2)*a(n-1) for n >= 3
      Starting from a(2) = 2
      Confirmed by 3 spare terms, a(7) to a(9), held back from fitting
    a(-1) = -1/2
    a(0) = 1
    a(1) = 1

Each comes from the rule's equation, at the n where the wanted term is the one furthest back. In a
woven pair, it goes by its own strand's rule. The lines come before any later terms, in rising order
of position. A term that can't be given gets `a(N) isn't predicted: ` and one of two reasons:
- `the rule divides by zero at n = 0`, or at another n. That happened in solving for this term, or
  for one that it rests on. For factorials, it stops a(-1) and every term before it.
- `the irregular opening breaks the rule`. The equation already fails on your first terms, so it
  isn't carried past them in that strand. To see what it would give there, leave the opening out,
  and raise `--first` to match.

## Far terms and remainders
`--mod` leaves the search and its report exact. The remainder of p/q, in lowest terms, is the R from
0 to M - 1 for which q*R - p is a multiple of M, so -1/2 modulo 7 is 3. If q shares a factor with M,
the line is `a(N) has no remainder modulo M`.

M is *easy* if it shares no factor with a given term's denominator, or with anything that the rule
divides by after the given terms, up to N. Then no exact term is needed. Otherwise you still get the
true remainder, which is taken from the exact term. In a woven pair, all this goes by N's strand.

If the rule divides by zero on the way to a later term, that term's line says so, however far off it
happens.

## Limits and slow cases
A confirmed rule is evidence, and not a proof that the pattern goes on.

The spare terms have to test a rule, but not each of its multipliers. With `--hold 2`,
`0 1 2 1 0 1 6 1 0 1 18 1 0 1 54 1 0 1` gets a(n) = a(n-2) + 3*a(n-4) - 3*a(n-6), though any number
in place of both 3s would give its two spare terms.

Not every unclear list is refused. A table on one line, or 16 384, is still read as separate terms.
So is a table of numbers with one odd line, such as a last row that has no term.

A position from `--at` gets `a(N) isn't predicted: it's out of reach` in just two cases:
- The multipliers depend on position, and N is over 100 million past the last given position.
- `--mod` is absent or M isn't easy, and a term up to N has over a million digits in its numerator
  or denominator. Near that size, you may get the answer instead.

A term that `--next` covers is never out of reach. If the rule divides by zero on the way to N, the
line says that instead.

### The search
Thirty terms take an instant. Hundreds usually take under a second, even if their rule has a hundred
coefficients, and a thousand take one to a few seconds. These are still slow:
- A list with no rule, whose terms repeat and then end in a long run of one number. 400 terms that
  come in equal pairs before such a run take 10 seconds, and 850 take 5 minutes. Leave the run out.
  A thousand terms with zeros between and after them take 8 seconds.
- Thousands of terms with no rule. Two thousand take about 7 seconds.
- Some long lists whose rule the spare zeros can't test, since the search goes on as if they had
  none. With `--hold 3`, a thousand terms seldom take over 2 seconds, but two sparse sequences that
  are woven together can take 8. Three thousand can take half a minute, or far longer. Hold back
  enough to take in a term that isn't zero.

### Earlier terms
A thousand earlier terms usually take under a second, even for a rule of a hundred coefficients.
Long coefficients are slow, with or without `--mod`, since each exact term is worked out and reduced.
With two coefficients of 100 digits, a thousand terms take half a minute.

### Later terms
These times are for a rule of up to 20 coefficients, and an M of up to 18 digits.

| Multipliers | What's asked for | Time |
|-|-|-|
| Constant | A remainder at any position, with an easy M | An instant |
| Constant | A whole term of 250,000 digits, or its remainder | Up to 2 seconds |
| Constant | A term that's out of reach | Up to 5 seconds |
| By position | A remainder at ten million, with an easy M | Up to 2 seconds |

These are still slow:
- Where the multipliers depend on position and M is absent or not easy, every exact term on the way
  is worked out. Catalan's number at 300,000 takes 20 seconds, even modulo 1000. Finding that a term
  is out of reach takes 15 seconds for factorials, some ten minutes for Catalan's numbers, and far
  longer for fractions that grow both above and below the line. Short terms take half a minute or
  more for 100 million positions.
- With those multipliers, an easy M of 2^64 or more takes about ten times as long as a smaller one.
- A rule of a hundred constant coefficients can take minutes to say "out of reach".
- A fraction with a million digits both above and below the line takes up to 15 seconds to reduce.
  `--next`, and `--at` within 1,000 positions, reduce every term on the way.

## What's proved
The proofs are about runs that finish. They begin once your input has been split into terms and your
options have been passed on. In a woven pair, each strand goes by its own rule.

- A confirmed rule gives every term exactly from its starting point, and never divides by zero among
  them. That's checked for each proposed rule, and it's the check that's proved. It gives every
  spare term, and as many others as "The rules that it finds" asks for.
- As many terms are spare as were asked for. Woven strands cover all the terms, and each has a spare
  one. A rule and its starting point are worked out from the terms before the spare ones alone,
  though the spare terms help to choose among such rules. It has passed the check for spare zeros.
- Terms are predicted only from the rule that was found. The search ends with "too few" exactly when
  fewer than three terms are left for fitting. When no rule is found, the limits on reach and on
  powers of n follow from the formula that's printed below them.
- Without `--mod`, a later line `a(N) = …` has the term that carrying the rule on gives, if it was
  worked out one term at a time. That covers `--next`, multipliers that depend on position, and an
  `--at` near the given terms. With `--mod`, such a term is found to have no remainder only if its
  denominator shares a factor with M.
- If a later term is withheld for a division by zero, the rule has one at the n that's named,
  between the given terms and that term. A term of `--next` is never out of reach.
- An earlier term meets the rule's equation exactly, and rests on no term that's missing. It's
  withheld only for the two reasons above, and a division by zero is at the n that's named.
- A term such as -12 or -3/4, with no plus sign or leading zeros, is read as just that number, and
  terms are written in the same form. Fractions are in lowest terms if the library's greatest common
  divisor is right. That reducing one keeps its value is checked on every call.
- The last step to a remainder, which divides one whole number by another modulo M, is right. The
  numbers that the search works out modulo a prime stay below that prime.

## What's only tested
- It's only tested that a rule is found and is the simplest, that no coefficient rests on a single
  term, that it starts just after it last divides by zero, and that just the right rules are turned
  down for spare zeros. On short lists, the search is compared with src/plain_search.tests.
- The search takes shortcuts modulo primes, whose values are only tested. Each is drawn from some
  10^16 by a hash of the terms, so no fixed number can hide a rule. An unlucky draw still could, or
  could name the wrong spare term as failed, but it can't produce a rule that misses a term.
- Far terms of a rule with constant multipliers are reached by doubling, and remainders are worked
  out modulo M. Neither uses chance, and both are compared with terms worked out one by one. Far
  means over 1,000 positions on, or fewer if a coefficient has over 19 digits.
- Tests alone show that `--at` is out of reach only in its two cases, that the first division by
  zero is never missed, and that earlier terms are woven and numbered rightly, name the right one of
  several divisions by zero, and change no other line.
- All printing is only tested, apart from later lines without `--mod`. That includes the rule, the
  count of fitted terms, and the rest of the list of what couldn't be tested.
- Splitting and refusing input, numbering its terms, the options, which later terms are printed and
  in what order, the exit codes, the library's greatest common divisor and speed are only tested.

## Running the proofs and tests
    stet test                       # the tests in src/, quickly
    stet prove --thorough           # the proofs
    stet test --thorough --scripts  # the tests in full, and the scripts in test/

A change has to pass the last two. The scripts need Python 3.9 or later, and they need `--thorough`,
since they time their runs and the program isn't optimized without it. To run just one, use
`stet build` and then a command such as `PROGRAM=tmp/main test/far.py`. Each script begins by saying
what it checks. They start the program by test/program.py, and work out their own answers with
test/model.py.
