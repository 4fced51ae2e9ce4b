# Notes

## Rules that must always hold
1. The rule that I'm shown gives every one of my terms exactly, from its stated starting point.
2. The terms that are held back play no part in fitting. They may accept or reject any number of
   rules that were worked out in full without them, but they never change one. They really test the
   rule that I'm shown, and the count of them that I'm told is true.
3. If I gave too few terms to test a rule, I'm told so. Nothing is predicted without a tested rule.
4. An earlier or later term, however far, is exactly what running the rule one term at a time would
   give, and a remainder is that of the exact term, and never rests on luck. Where the rule gives
   nothing, no term and no remainder is made up.
5. An earlier term or a remainder doesn't depend on which other terms I asked for, and asking for
   earlier terms changes no other line that's printed.
6. I get the simplest rule found, and constant multipliers come before ones that depend on position.
7. My terms are read exactly as I wrote them, however large, or else refused.
8. No shortcut for speed loses a rule, and no fixed number hides one.
9. The numbers that the search works out modulo a prime stay below that prime.

## Other rules
### Finding a rule
- Within a kind of multiplier, the simplest rule has the fewest coefficients, counting zeros:
  (terms reached back + 1) × (highest power of n + 1). On a tie, it's the one that reaches back less.
- Each strand of a woven pair gets its own simplest rule, constant ones first. The pair has the
  coefficients of both, counts as constant only if both are, and loses a tie with a single rule.
- A rule has no added constant. a(n) = 2*a(n-1) + 1 is found as a(n) = 3*a(n-1) - 2*a(n-2).
- A rule starts after the last given position at which it would divide by zero. The terms before its
  starting point are called the irregular opening.
- A rule has to give one of the fitted terms without having been adjusted for it, so Fibonacci's
  takes five terms, and three spare. And no coefficient may rest on a single term: with any one of
  the terms that the rule gives left out, the others, spare ones included, still have to fix its
  nonzero coefficients. So zeros or repeats alone confirm no rule about the terms between them, and
  a true rule is refused too if its sequence dies out before any term has checked it.
- Once a rule is turned down for its spare zeros, so is any longer one that reaches at least as far
  back, with powers at least as high, unless it starts sooner. It's taken for that rule in disguise.
- When no rule is found, the report lists every kind of rule that there were too few terms to test,
  by reach, power of n, strand and opening, and says how many terms a rule takes. If a single rule
  fitted and then failed, it names the spare term, but not the rule, which may be of any size, and
  may be a chance fit. The lines about spare zeros take that line's place. A pair gets them only if
  each strand has a rule that's confirmed, or was turned down just for its spare zeros.

### Which terms an equation has
- Spare zeros and earlier terms both go by the equation as it's printed. A term that it skips tests
  nothing and isn't needed, and one that it has counts even where its multiplier is zero at that n.
  So a(n) = n*a(n-2) goes on giving the odd earlier positions after it has stopped giving the even.

### Earlier and later terms
- Going back, a zero on the left side stops nothing, and the rule a(n) = 0 gives zeros. If several
  divisions by zero stop an earlier term, its line names the highest n.
- An irregular opening that's only there because the rule divides by zero, and that meets the
  equation, stops no earlier term.
- Where a rule would divide by zero at a later position, that term and those after it in its strand
  each get the line that says so, even in place of "has no remainder".
- Later terms are printed in order of position, once each.

### What's refused
- `--at` refuses a position that isn't after the given terms.
- Even a negative number or a fraction is refused straight after the position of an `--at`. Terms
  beside `--file` are refused too, but that complaint comes second.
- M is written in decimal digits, with or without a plus sign or leading zeros, and is printed
  without them. So 1e9, 7.0 and 14/2 are refused.
- A decimal such as 0.333 is refused, since it may have been rounded, and so are two commas with no
  term between them.
- A table is refused as one before any other complaint about its entries or commas. A carriage return
  alone ends a line too.
