# findrule

Finds a recurrence for a list of exact terms, and trusts it only after it has predicted terms that
were held back. Build it with `stet build`, which writes tmp/main, and copy that to your PATH as
`findrule`.

    $ findrule 1 1 2 5 14 42 132 429 --next 2 --at 30
    Rule: (n + 1)*a(n) = (4*n - 2)*a(n-1) for n >= 1
      Starting from a(0) = 1
      Confirmed by 3 spare terms, a(5) to a(7), held back from fitting
    a(8) = 1430
    a(9) = 4862
    a(30) = 3814986502092304

    $ echo 7, 1, 2, 1/3, 4, 1/9, 8, 1/27, 16, 1/81, 32 | findrule --first 1
    Two sequences are woven together.
    Rule: a(n) = 2*a(n-2) for odd n >= 5
      Starting from a(3) = 2
      After an irregular opening of 1 term, a(1)
      Confirmed by 2 spare terms, a(9) to a(11), held back from fitting
    Rule: 3*a(n) = a(n-2) for even n >= 4
      Starting from a(2) = 1
      Confirmed by 1 spare term, a(10), held back from fitting

    $ findrule 0 1 1 2 3 5 8 13 --mod 1000000007 --at 1000000000000000000
    Rule: a(n) = a(n-1) + a(n-2) for n >= 2
      Starting from a(0) = 0, a(1) = 1
      Confirmed by 3 spare terms, a(5) to a(7), held back from fitting
    a(1000000000000000000) = 209783453 (mod 1000000007)

    $ findrule 1 2 4 8 16 --next 1
    Too few terms to test a rule, so nothing is predicted.
    With 3 held back, it takes at least 6 terms, and you gave 5.

Terms are integers or fractions of any size, separated by white space or commas. Write a thousand as
1000, and not as 1,000, and one and a half as 3/2. Two kinds of list are refused as unclear:
- Three or more nonblank lines, each with exactly two entries, look like a table of positions and
  terms. Give just the terms, with `--first` to number them.
- A list that white space divides is refused if it has words with a comma inside, and each of those
  could be one number, with thousands commas (1,024) or a decimal comma (1,5). Commas at a word's
  ends don't count, so `55,89, 144,233` is refused too. Put a space after each comma between terms.

Those rules have a limit. A table on one line, or 16 384, is still read as separate terms. So is a
table of numbers with one odd line, such as a last row that has no term.

| Option | What it does |
|-|-|
| `-f`, `--file FILE` | Reads the terms from a file. With no terms and no file, it reads standard input |
| `--back COUNT` | Prints this many terms before the given ones, from 0 to 1000 |
| `-n`, `--next COUNT` | Prints this many terms after the given ones |
| `--at POSITION` | Prints one later term, at a position below 2^63, and can be repeated |
| `--mod M` | Prints the remainders of earlier and later terms modulo M, which is any whole number of 2 or more |
| `--first POSITION` | Numbers the first term, which is otherwise a(0) |
| `--hold COUNT` | Holds back this many of the last terms, 2 or more. The default is a fifth, and at least 3 |

A term straight after the position of an `--at` is refused, since it may be meant as a second
position. Repeat `--at` for each position, and put the terms first, or after `--`.

It exits with 0 if it found a rule, 1 if it found none, 2 for bad input, 3 if there are too few
terms to test any rule, and 4 if a requested term or remainder isn't given. The rest are still
printed.

It looks for rules that add up multiples of earlier terms. The multipliers are constants, or failing
that, polynomials in n. A confirmed rule is evidence, and not a proof that the pattern goes on.

Spare zeros don't confirm a rule if every term that its equation takes them from is zero too, since
any multipliers would give them. So `1 0 0 0 0 2 0 0 0 0 4 0 0 0 0` has no rule, and you're told to
give more terms, or to hold back more. The exception is where the terms end in at least as many
zeros as the rule reaches back, so that only zeros follow. In a woven pair, this goes by each strand.

The spare terms have to test a rule, but not each of its multipliers. With `--hold 2`,
`0 1 2 1 0 1 6 1 0 1 18 1 0 1 54 1 0 1` gets a(n) = a(n-2) + 3*a(n-4) - 3*a(n-6), though any number
in place of both 3s would give its two spare terms.

Thirty terms take an instant. Hundreds usually take under a second, even if their rule has a hundred
coefficients, and a thousand take one to a few seconds. These are still slow:
- A list with no rule, whose terms repeat and then end in a long run of one number. 400 terms that
  come in equal pairs before such a run take 10 seconds, and 850 take 5 minutes. Leave the run out.
  A thousand terms with zeros between and after them take 8 seconds.
- Thousands of terms with no rule. Two thousand take about 7 seconds.
- Some long lists whose rule the spare zeros can't test, since the search goes on as if they had
  none. With `--hold 3`, a thousand terms seldom take over 2 seconds, but two sparse sequences that
  are woven together can take 8. Three thousand can take half a minute, or far longer. Hold back
  enough to take in a term that isn't zero.

## Terms before the first
    $ findrule 2 5 14 42 132 429 1430 4862 --first 2 --back 3
    Rule: (n + 1)*a(n) = (4*n - 2)*a(n-1) for n >= 3
      Starting from a(2) = 2
      Confirmed by 3 spare terms, a(7) to a(9), held back from fitting
    a(-1) = -1/2
    a(0) = 1
    a(1) = 1

Each comes from the rule's equation, at the n where the wanted term is the one furthest back. In a
woven pair, it goes by its own strand's rule. The lines come before any later terms, in rising order
of position. A term that can't be given gets `a(N) isn't predicted: ` and one of two reasons:
- `the rule divides by zero at n = 0`, or at another n. That happened in solving for this term, or
  for one that it rests on. For factorials, it stops a(-1) and every term before it.
- `the irregular opening breaks the rule`. The equation already fails on your first terms, so it
  isn't carried past them. To see what it would give there, leave the opening out, and raise
  `--first` to match.

A thousand earlier terms usually take under a second, even for a rule of a hundred coefficients.
Long coefficients are slow, with or without `--mod`, since each exact term is worked out and reduced.
With two coefficients of 100 digits, a thousand terms take half a minute.

## Far terms and remainders
`--mod` leaves the search and its report exact. The remainder of p/q, in lowest terms, is the R from
0 to M - 1 for which q*R - p is a multiple of M, so -1/2 modulo 7 is 3. If q shares a factor with M,
the line is `a(N) has no remainder modulo M`.

M is *easy* if it shares no factor with a given term's denominator, or with anything that the rule
divides by after the given terms, up to N. Then no exact term is needed. Otherwise you still get the
true remainder, which is taken from the exact term. In a woven pair, all this goes by N's strand.

A position from `--at` gets `a(N) isn't predicted: it's out of reach` in just two cases:
- The multipliers depend on position, and N is over 100 million past the last given position.
- `--mod` is absent or M isn't easy, and a term up to N has over a million digits in its numerator
  or denominator. Near that size, you may get the answer instead.

A term that `--next` covers is never out of reach. If the rule divides by zero on the way to N, the
line says that instead, however far off it happens.

For a rule of up to 20 coefficients, and M of up to 18 digits:

| Multipliers | What's asked for | Time |
|-|-|-|
| Constant | A remainder at any position, with an easy M | An instant |
| Constant | A whole term of 250,000 digits, or its remainder | Up to 2 seconds |
| Constant | A term that's out of reach | Up to 5 seconds |
| By position | A remainder at ten million, with an easy M | Up to 2 seconds |

These are still slow:
- Where the multipliers depend on position and M is absent or not easy, every exact term on the way
  is worked out. Catalan's number at 300,000 takes 20 seconds, even modulo 1000. Finding that a term
  is out of reach takes 15 seconds for factorials, some ten minutes for Catalan's numbers, and far
  longer for fractions that grow both above and below the line. Short terms take half a minute or
  more for 100 million positions.
- With those multipliers, an easy M of 2^64 or more takes about ten times as long as a smaller one.
- A rule of a hundred constant coefficients can take minutes to say "out of reach".
- A fraction with a million digits both above and below the line takes up to 15 seconds to reduce.
  `--next`, and `--at` within 1,000 positions, reduce every term on the way.

## What's proved, and what's tested
The proofs are about runs that finish. None of them says that a rule will be found. They begin once
your input has been split into terms and your options have been passed on. The only printed lines
that they cover are those for later terms without `--mod`. The rest of the printing is only tested.

Proved about the rule:
- It gives every term exactly from its starting point, and never divides by zero among them. That's
  checked for each proposed rule, and it's the check that's proved.
- It gives at least half of its sequence's terms. It gives every spare term, and at least as many
  other terms as it has coefficients.
- As many terms are spare as were asked for. Woven strands cover all the terms, and each strand has
  a spare one.
- Spare terms are never used in fitting. The rule, with its starting point, is one of those that the
  fitting code works out when it's given just the terms before the spare ones, their positions, a
  reach and a power of n. The spare terms do help to choose among such rules: they pass over
  hopeless ones, and many may be tried on them before one passes.
- It has passed the check that its spare terms aren't just zeros that can't test it. That the check
  itself is right is only tested.
- The search ends with "too few" exactly when fewer than three terms are left for fitting.
- A term is predicted only from the rule that the search found.
- When no rule is found, the limits on reach and on powers of n follow from the formula that's
  printed below them. The count of terms that's put into it, and the rest of that list, are only
  tested.

Proved about later and earlier terms. In a woven pair, each goes by its own strand's rule:
- Without `--mod`, a later line `a(N) = …` has the term that carrying the rule on gives at N. That's
  proved for terms that are worked out one by one: those of `--next`, those whose multipliers depend
  on position, and those of `--at` near the given terms. Near means within 1,000 positions, or fewer
  if a coefficient has over 19 digits. That distance isn't proved.
- With `--mod`, such a term is found to have no remainder only if its denominator shares a factor
  with M.
- If a later term is withheld because the rule divides by zero, it does so at the n that's named.
  That n is in the term's strand, after the given terms, and no later than the term.
- A term of `--next` is never out of reach. That one of `--at` is given when it should be is only
  tested.
- An earlier term meets the rule's equation exactly, together with the terms after it, and rests on
  no term that's missing. That it's printed at the right position is only tested.
- An earlier term is withheld for just two reasons. Either the opening breaks the equation, which
  stops that whole strand, or solving for the term, or for one that it rests on, divides by zero at
  the n that's named.

Proved about numbers:
- A term such as -12 or -3/4, with no plus sign or leading zeros, is read as just that number,
  however long it is. A term is written out in the same form.
- Fractions are in lowest terms, provided that the library's greatest common divisor is right, which
  is only tested. That reducing a fraction keeps its value is checked on every call.
- With `--mod`, only the last step to a remainder is proved. It divides one whole number by another
  modulo M, and gives the right R from 0 to M - 1, or none exactly when the second number shares a
  factor with M. That those two numbers are the term's is only tested.
- The search takes shortcuts modulo a prime, and their numbers stay below that prime. That their
  values are right is only tested.

Only tested:
- That a rule is found and is the simplest, and that none of its coefficients rests on a single
  term. On lists of up to 24 terms, the whole search is compared with src/plain_search.tests, which
  has no shortcuts. The shortcuts work modulo primes of 61 bits, which are drawn by a hash of the
  terms, so no fixed number can hide a rule. A draw could still be unlucky, if that one of some
  10^16 primes divides a number that matters. That can't produce a rule that misses a term.
- That just the right rules are turned down for their spare zeros, and that the report says so. On
  drawn lists that are mostly zeros, the search is compared with the plain one, and a slip in some
  multiplier has to make each confirmed rule miss a spare term, unless it predicts only zeros.
  test/spare_zeros.py times long lists of that kind.
- That the list of what couldn't be tested is true and whole. test/untested.py plants rules on both
  sides of each limit.
- That long rules are found, and that most long lists with zeros or repeats take seconds.
  test/long_with_rule.py and test/long_without_rule.py draw some of each. A rule of over 12 coefficients is
  worked out by way of primes, which src/long_fit.tests compares with exact elimination.
- That a long rule with fractions is checked on a thousand terms, or carried on for a thousand, in
  seconds. test/long_fractions.py allows ten, and compares the terms with Python's.
- Which spare term failed. That's worked out modulo a drawn prime, and isn't checked exactly.
  test/long_with_rule.py plants slips in rules of many sizes.
- How a rule, its opening and its spare terms are printed. test/planted.py plants rules, and works
  out the terms again in Python from the printed rule alone.
- Farther terms of a rule with constant multipliers, which are reached by doubling, and remainders,
  which are worked out modulo M itself. Neither uses a drawn prime or any other chance.
  src/leaper.tests and src/forecast.tests compare them with terms that are worked out one by one.
  test/far.py compares them with Python's fractions, and with closed forms at the sizes in the table
  above, where it allows ten seconds.
- Weaving the strands' earlier terms together, numbering and printing them, and which n is named if
  there are several. That they don't depend on COUNT, and that `--back` changes no other line.
  test/back.py works them out again in Python from the printed equation, and compares the whole
  output with that of a run without `--back`.
- That a position from `--at` is out of reach only in the two cases. test/far.py asks for terms at
  each limit, and for some beyond.
- That no far division by zero is missed. src/roots.tests plants them as far as positions go.
- That a rule starts just after it last divides by zero, and that a later stop is the first one.
  test/poles.py plants such rules.
- Splitting the input into terms, refusing what isn't one or is unclear, numbering their positions,
  passing on the options, refusing a term after a position, which later terms are printed and in
  what order, and the exit codes.
