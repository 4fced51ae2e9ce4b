# Reviews

## 2027-01-07, at 5b40f0b
I found no wrong term, wrong remainder or panic. I found two long waits, both with fractions.

### Bugs
**1. A near term of a rule with fractions takes up to minutes, where a farther one takes an
instant.** Here a(n) is 1 + 1/2^n + … + 1/19^n, whose rule has 20 constant coefficients:

    python3 -c "from fractions import Fraction as F
    print(*(sum(F(1, j**n) for j in range(1, 20)) for n in range(50)))" > powers
    findrule -f powers --at 1000

It should take at most 2 seconds, which README.md's table allows such a rule for a term of 250,000
digits or its remainder. This one has about 8,400 above the line and as many below. It took 27
seconds, and 28 with `--mod 10`. `--at 1049` took 30 seconds, and `--at 1050` under 0.1.
README.md's warning about reducing every term is about fractions of a million digits.
- With the file `die` below, cut to 260 terms, `--at 1259` took 85 seconds, and `--at 1260` 0.6.
- `--next 1000` is as slow: 71 seconds for those 260 terms, where a plain loop over Python's
  fractions takes 10. For 80 terms of the sum up to 1/30^n it took 143 seconds, and Python 37.

**2. A thousand fractions with a long rule take over a minute.** These are the chances of landing on
square n with a hundred-sided die:

    python3 -c "from fractions import Fraction as F
    p = [F(1)]
    for _ in range(999): p.append(sum(p[-100:]) / 100)
    print(*p)" > die
    findrule -f die

It should take "one to a few seconds", as README.md says of a thousand terms. The list has a rule,
so it's none of the slow kinds that are named there. It took 72 seconds, though the first 260 terms
give the rule in half a second. A thousand terms of `powers` took 33 seconds.

### For the owner to decide
- **Should more lists be refused as unclear?** Each of these is read as other terms than were meant,
  and gets a confirmed rule, a prediction and exit code 0. README.md's rules allow them all.
  - `1 000, 2 000, … 8 000` and `1,000,2,000,…,8,000` give a(16) = 9. A term written `000` is a sign.
  - `1 1/2, 2 1/2, … 8 1/2` gives a(16) = 9, and `1,00,000 2,00,000 … 10,00,000` gives a(30) = 11.
  - The table `1 2`, `2 4`, … `8 256`, with a last line of just `9`, gives a(17) = 512 and
    a(18) = 10. Twelve rows of n, n^2 and n^3 give a(36) = 13.
  - A column 1, an empty line, 4, 8, … 256 loses the gap, so 512 is printed as a(8), and not a(9).
    An empty cell between two tabs does the same, though one between two commas is refused.
- **Is a long, silent wait acceptable where README.md warns of it?** Catalan's numbers with
  `--at 10000000 --mod 1000` were still running when I stopped them at 150 seconds, and README.md
  says that the wait ends in "out of reach". `--back 1000 --mod 7` took 46 seconds with two
  coefficients of 100 digits.
- **Should `--back` go past an irregular opening?** `1 1 2 4 8 16 32 64 128 --back 2` gives no term.
  That's the open question in NOTES.md, and the program says why it gives none.

### What I tried
- 20,000 drawn lists, single and woven, with openings, fractions and multipliers that are zero at
  some n, under mixes of `--back`, `--next`, `--at`, `--mod`, `--hold` and `--first` at its limits.
  Every term, reason and exit code agreed with my own Python model of the printed rule.
- 3,000 planted rules of up to 35 coefficients, most with about the fewest terms that can test them.
  All but one were found. That one dies out after two terms, which NOTES.md says is refused.
- 3,000 lists of up to 160 terms with steps, zeros, repeats and slips: no panic and no long wait.
- Catalan, Motzkin, Apéry, factorials, derangements, binomials and harmonic numbers run backward, and
  `--back` with counts at and past its limits. `--back 1000` on some 20 long rules took up to 3 seconds.
- Far terms of rules with fractions. Apart from bug 1, they took up to twice the times in the table.
- A byte-order mark, each line end, brackets, a list given twice or cut short, a link, a pipe, a
  folder, a full disk and the program's own output as input.
