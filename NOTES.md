# Notes

## Open questions about the spec
- Should the spare terms have to test every multiplier, and not just one? As it is, a strand's rule
  that its zeros can't test may come back inside a single rule, which the other strand's spare terms
  confirm. `0 1 2 1 0 1 6 1 0 1 18 1 0 1 54 1 0 1 --hold 2` gets
  a(n) = a(n-2) + 3*a(n-4) - 3*a(n-6), and any number in place of both 3s gives those spare terms.

## Rules that must always hold
1. The rule that I'm shown gives every one of my terms exactly, from its stated starting point.
2. The terms that are held back play no part in fitting, and the count of them that I'm told is true.
   They really test the rule that I'm shown.
3. If I gave too few terms to test a rule, I'm told so. Nothing is predicted without a tested rule.
4. A later term, however far, is exactly what carrying the rule on, one term at a time, would give.
   Where the rule gives nothing, no term and no remainder is made up.
5. I get the simplest rule found, and constant multipliers come before ones that depend on position.
6. My terms are read exactly as I wrote them, however large, or else refused.
7. No shortcut for speed loses a rule, and no fixed number hides one.
8. A remainder that I'm shown is always that of the exact term. It never rests on luck, or on which
   other terms I asked for.
9. The search's own remainders stay below their prime.
10. An earlier term is exact, and doesn't depend on which other terms I asked for.
11. Asking for earlier terms changes no other line that's printed.

## Other rules
- A rule has to give at least half of the terms, and a woven rule half of its strand's. With no bound
  on the opening, any list that ends in a few equal terms would have a rule.
- The spare terms may accept or reject any number of rules, provided that each was worked out in full
  from the fitted terms alone. They never change one.
- Within a kind of multiplier, the simplest rule has the fewest coefficients, counting zeros:
  (terms reached back + 1) × (highest power of n + 1). On a tie, it's the one that reaches back less.
- A woven pair has the coefficients of both its rules, and loses a tie with a single rule. It counts
  as constant only if both rules are. Each strand gets its own simplest rule, constant ones first.
- A rule has no added constant. a(n) = 2*a(n-1) + 1 is found as a(n) = 3*a(n-1) - 2*a(n-2).
- A rule has to give at least as many of the fitted terms as it has coefficients, and one of those
  without having been adjusted for it. So Fibonacci's rule takes five terms, and three spare.
- No coefficient may rest on a single term. With any one of the terms that a rule gives left out, the
  others, spare ones included, still have to fix its nonzero coefficients. So zeros or repeats alone
  confirm no rule about the terms between them, and a true rule is refused too if its sequence dies
  out before any term has checked it.
- Spare zeros go by the printed equation. A term that it skips tests nothing, and one that it has
  counts even where its multiplier is zero at that n.
- Once a rule is turned down for its spare zeros, so is any longer one that reaches at least as far
  back, with powers at least as high, unless it starts sooner. It's taken for that rule in disguise.
- A rule starts after the last given position at which it would divide by zero. The terms before its
  starting point are called the irregular opening.
- When no rule is found, the command lists every kind of rule that there were too few terms to test,
  by reach, power of n, strand and opening, and says how many terms a rule takes. If a single rule
  fitted and then failed, it names the spare term, but not the rule, which may be of any size, and
  may be a chance fit. The lines about spare zeros take that line's place. A pair gets them only if
  each strand has a rule that's confirmed, or was turned down just for its zeros.
- Where a rule would divide by zero at a later position, that term and those after it in its strand
  are each reported as not predicted. That line comes before "out of reach" and "has no remainder",
  however far off the position is.
- An earlier term comes from the rule's equation, as it's printed, at the n where that term is the
  one furthest back. So the rule a(n) = 0 gives zeros, and a zero on the left side stops nothing.
- If an irregular opening breaks the rule's equation, no earlier term of that strand is predicted.
  An opening that's only there because the rule divides by zero, and that meets the equation, is no
  obstacle.
- An earlier term isn't predicted if solving for it divides by zero, or if its equation has another
  term that isn't predicted, even one whose multiplier is zero at that n. The line names the highest
  n at which that went wrong. A term that the printed equation skips isn't needed, so
  a(n) = n*a(n-2) goes on giving the odd positions after it has stopped giving the even ones.
- `--mod` changes only the lines for earlier and later terms. A term has no remainder just if its
  denominator, in lowest terms, shares a factor with M, whatever the rule divides by on the way.
- M is written in decimal digits, with or without a plus sign or leading zeros, and is printed
  without them. So 1e9, 7.0 and 14/2 are refused.
- A position is out of reach only if `--next` doesn't cover it, and either its multipliers depend on
  position and it's over 100 million past the given terms, or exact terms are needed and one of its
  strand's, up to it, has over a million digits. In the second case it may get its answer instead.
- If any requested term or remainder isn't given, the exit code is 4, and the rest are still printed.
- Later terms are printed in order of position, once each. `--at` refuses a position that isn't
  after the given terms.
- Any word that would be read as a term is refused straight after the position of an `--at`, even a
  negative number or a fraction. That complaint comes before the one about terms beside `--file`.
- A decimal such as 0.333 is refused, since it may have been rounded.
- A table is refused as one before any other complaint about its entries or commas. A carriage return
  alone ends a line too.
- Two commas with no term between them are refused.
