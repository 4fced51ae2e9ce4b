# Reviews

## 2027-01-07, at 5b40f0b
I found no wrong term, wrong remainder or panic. I found two long waits, both with fractions.

### Bugs
**1. A near term of a rule with fractions takes up to minutes, where a farther one takes an
instant.** Here a(n) is 1 + 1/2^n + … + 1/19^n, whose rule has 20 constant coefficients:

    python3 -c "from fractions import Fraction as F
    print(*(sum(F(1, j**n) for j in range(1, 20)) for n in range(50)))" > powers
    findrule -f powers --at 1000

It should take at most 2 seconds, which README.md's table allows such a rule for a term of 250,000
digits or its remainder. This one has about 8,400 above the line and as many below. It took 27
seconds, and 28 with `--mod 10`. `--at 1049` took 30 seconds, and `--at 1050` under 0.1.
README.md's warning about reducing every term is about fractions of a million digits.
- With the file `die` below, cut to 260 terms, `--at 1259` took 85 seconds, and `--at 1260` 0.6.
- `--next 1000` is as slow: 71 seconds for those 260 terms, where a plain loop over Python's
  fractions takes 10. For 80 terms of the sum up to 1/30^n it took 143 seconds, and Python 37.

**2. A thousand fractions with a long rule take over a minute.** These are the chances of landing on
square n with a hundred-sided die:

    python3 -c "from fractions import Fraction as F
    p = [F(1)]
    for _ in range(999): p.append(sum(p[-100:]) / 100)
    print(*p)" > die
    findrule -f die

It should take "one to a few seconds", as README.md says of a thousand terms. The list has a rule,
so it's none of the slow kinds that are named there. It took 72 seconds, though the first 260 terms
give the rule in half a second. A thousand terms of `powers` took 33 seconds.

### For the owner to decide
- **Should more lists be refused as unclear?** Each of these is read as other terms than were meant,
  and gets a confirmed rule, a prediction and exit code 0. README.md's rules allow them all.
  - `1 000, 2 000, … 8 000` and `1,000,2,000,…,8,000` give a(16) = 9. A term written `000` is a sign.
  - `1 1/2, 2 1/2, … 8 1/2` gives a(16) = 9, and `1,00,000 2,00,000 … 10,00,000` gives a(30) = 11.
  - The table `1 2`, `2 4`, … `8 256`, with a last line of just `9`, gives a(17) = 512 and
    a(18) = 10. Twelve rows of n, n^2 and n^3 give a(36) = 13.
  - A column 1, an empty line, 4, 8, … 256 loses the gap, so 512 is printed as a(8), and not a(9).
    An empty cell between two tabs does the same, though one between two commas is refused.
- **Is a long, silent wait acceptable where README.md warns of it?** Catalan's numbers with
  `--at 10000000 --mod 1000` were still running when I stopped them at 150 seconds, and README.md
  says that the wait ends in "out of reach". `--back 1000 --mod 7` took 46 seconds with two
  coefficients of 100 digits.
- **Should `--back` go past an irregular opening?** `1 1 2 4 8 16 32 64 128 --back 2` gives no term.
  That's the open question in NOTES.md, and the program says why it gives none.

### What I tried
- 20,000 drawn lists, single and woven, with openings, fractions and multipliers that are zero at
  some n, under mixes of `--back`, `--next`, `--at`, `--mod`, `--hold` and `--first` at its limits.
  Every term, reason and exit code agreed with my own Python model of the printed rule.
- 3,000 planted rules of up to 35 coefficients, most with about the fewest terms that can test them.
  All but one were found. That one dies out after two terms, which NOTES.md says is refused.
- 3,000 lists of up to 160 terms with steps, zeros, repeats and slips: no panic and no long wait.
- Catalan, Motzkin, Apéry, factorials, derangements, binomials and harmonic numbers run backward, and
  `--back` with counts at and past its limits. `--back 1000` on some 20 long rules took up to 3 seconds.
- Far terms of rules with fractions. Apart from bug 1, they took up to twice the times in the table.
- A byte-order mark, each line end, brackets, a list given twice or cut short, a link, a pipe, a
  folder, a full disk and the program's own output as input.

## 2027-01-07, at fbd5c1e
A second review of the same code, mostly of the search, the command line and long rules. I found no
wrong term and no panic, and one more long wait. The code hasn't changed, so the two above are open.

### Bugs
**1. A long rule with constant multipliers takes minutes to say that a term is out of reach.** These
whole numbers count the ways to total n with a hundred-sided die:

    python3 -c "a = [1]
    for _ in range(259): a.append(sum(a[-100:]))
    print(*a)" > ways
    findrule -f ways --at 10000000

It should say `a(10000000) isn't predicted: it's out of reach` in seconds, since the terms all but
double at each step. It printed that after 88 seconds. Leaving out `--mod` by mistake is enough:
`--at 1000000000000000000` took 83 seconds, and 0.2 with `--mod 1000000007`. For 520 terms of a
200-sided die it took 279 seconds, and for a 19-sided one 3. README.md's table stops at 20
coefficients, so it promises no time here, but its list of what's slow doesn't warn of this either.

### For the owner to decide
- **Should a second number after `--at` be taken as a term?** It is, and any terms on standard input
  are then ignored. With Catalan's numbers in `list`, `findrule --at {100..110} < list` finds the
  rule of 101, 102, … 110, prints `a(100) = 201` and exits with 0. And
  `findrule 1 1 2 5 14 42 132 429 --at 100 200` finds no rule. The help does say to repeat `--at`.
- **Should spare terms confirm a rule that they can't test?** `1 0 0 0 0 2 0 0 0 0 4 0 0 0 0 -n 1`
  gives a(n) = 2*a(n-5), "Confirmed by 3 spare terms", and a(15) = 8. Those three are zeros, which
  any multiplier would give, and `1 2 4` alone is too few. NOTES.md allows it, since a fitted term
  checks the 2, but SPEC.md trusts a rule for predicting terms that were held back.
- **Should the report warn that a confirmed rule can stop holding?** The ways to pay 0 to 99 cents in
  euro coins get a rule with an opening of 13 terms, which 20 spare terms confirm. It gives
  a(100) = 4561, and the true count is 4563, since two 50s and the euro first count there. The rule
  does give every term that it says it does. Only README.md says that this is evidence and not proof.

### What I tried
- The search against a brute-force one that I wrote in Python from NOTES.md. On 12,000 lists of 12 to
  44 terms, built from factorials, binomials, steps and factors that are zero at some n, they agreed
  on every rule's reach, power of n and starting point.
- The same on 40,000 lists of up to 34 terms, with zeros, repeats, slips, and various `--hold` and
  `--first`. Every printed rule gave its terms, and none could have started a term sooner. In 14, the
  program found no rule where mine found one. The twelve that I read were full of zeros or repeats,
  which the report says can take more terms. One is `0 1 0 9 0 75 0 245 0 567 0 1089 0 1859 0 2925 0
  4335`, with (n - 2)*(n - 4)*a(n) = n^2*a(n-2). Adding 7 to `--first` changed the outcome for just
  one list, which was mostly zeros.
- Some 60 well-known sequences at 30 to 1,000 terms, with 20 later terms compared with the true ones:
  partitions, coins, lattice walks, sums of powers of binomials, Bell and Bernoulli numbers. Rules of
  up to 389 coefficients were found. Predictions were off only where the pattern changes after the list.
- 1,500 lists of 200 to 500 terms with steps, repeats and changes of rule. The slowest took 7 seconds.
- Large input: 30,000 Fibonacci numbers on one line of 94 MB took 2 seconds. The time grows faster
  than the count of terms, even with a short rule. 100,000 terms of n modulo 7 took 4 seconds, as
  many of 1/n took 41, and I stopped a million of the first at 60.
- A million terms of `--next` with `--mod`, 3,000 of `--at`, and a rule of 192 coefficients at
  `--first 2000000000`: each took under 2 seconds.
- Negative terms as arguments, `--`, repeated options, numbers such as 0x10 and 1e3, Unicode's minus
  and thin spaces, UTF-16, control characters, and a closed standard input.
