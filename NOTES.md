# Notes

## Open questions about the spec
- **How long may an irregular opening be?** The spec doesn't say. With no bound, any list that ends
  in a few equal terms would have a rule. So a rule has to give at least half of the terms, and a
  woven rule half of its strand's.
- **May a second rule be tried after the first fails on the spare terms?** Yes. The spare terms only
  accept or reject a finished rule, and never change one.
- **Does a tail of zeros confirm any rule that predicts it?** No. Almost any list could then be given
  a rule of its own, so no coefficient may rest on a single term (see below). A true rule is refused
  too if its sequence dies out before any term has checked it.
- **Is a decimal such as 0.333 exact?** It may have been rounded, so it's refused. Write a fraction.
- **Should other unclear lists be refused, as 1,000 2,000 is?** They aren't. Decimal commas, as in
  0,5 1,5, and lines that each have a position and a term, are read as twice as many terms. They look
  just like two sequences woven together.
- **May the spare terms choose among rules that the fitted terms leave open?** Yes. Refusing such
  rules should speed up long lists that are mostly zeros, but could lose some true ones.
- **Should `--at` jump ahead when the multipliers are constant?** It doesn't, so the billionth square
  takes minutes. A jump would need a proof of its own.

## Rules that must always hold
1. The rule that I'm shown gives every one of my terms exactly, from its stated starting point.
2. The terms that are held back play no part in fitting, and the count of them that I'm told is true.
3. If I gave too few terms to test a rule, I'm told so. Nothing is predicted without a tested rule.
4. A later term is exactly what the rule gives. Where the rule gives nothing, none is made up.
5. I get the simplest rule found, and constant multipliers come before ones that depend on position.
6. My terms are read exactly as I wrote them, however large, or else refused.

## Other rules
- Within a kind of multiplier, the simplest rule has the fewest coefficients, counting zeros:
  (terms reached back + 1) × (highest power of n + 1). On a tie, it's the one that reaches back less.
- A woven pair has the coefficients of both its rules, and loses a tie with a single rule. It counts
  as constant only if both rules are. Each strand gets its own simplest rule, constant ones first.
- A rule has no added constant. a(n) = 2*a(n-1) + 1 is found as a(n) = 3*a(n-1) - 2*a(n-2).
- A rule has to give at least as many of the fitted terms as it has coefficients, and one of those
  without having been adjusted for it. So Fibonacci's rule takes five terms, and three spare.
- No coefficient may rest on a single term. With any one of the terms that a rule gives left out, the
  others, spare ones included, still have to fix its nonzero coefficients. So zeros or repeats alone
  confirm no rule about the terms between them.
- A rule starts after the last given position at which it would divide by zero. The terms before its
  starting point are called the irregular opening.
- When no rule is found, the command lists every kind of rule that there were too few terms to test,
  by reach, power of n, strand and opening, and says how many terms a rule takes. If a single rule
  fitted and then failed, it names the spare term, but not the rule. It may leave that out for a
  rule with powers of n and more than 64 coefficients.
- Where a rule would divide by zero at a later position, that term and those after it in its strand
  are each reported as not predicted.
- Later terms are printed in order of position, once each. `--at` refuses a position that isn't
  after the given terms.
- Two commas with no term between them are refused.
- A list such as 512 1,024 2,048 is refused, since every comma between its digits could mark
  thousands. If one of them couldn't, or no white space divides the list, they all separate terms.
