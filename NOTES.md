# Notes

## Open questions about the spec
- **How long may an irregular opening be?** The spec doesn't say. With no bound, any list that ends
  in a few equal terms would have a rule. So a rule has to give at least half of the terms.
- **May a second rule be tried after the first fails on the spare terms?** Yes. The spare terms only
  accept or reject a finished rule, and never change one.
- **Is a decimal such as 0.333 exact?** It may have been rounded, so it's refused. Write a fraction.

## Rules that must always hold
1. The rule that I'm shown gives every one of my terms exactly, from its stated starting point.
2. The terms that are held back play no part in fitting, and the count of them that I'm told is true.
3. If I gave too few terms to test a rule, I'm told so. Nothing is predicted without a tested rule.
4. A later term is exactly what the rule gives. Where the rule gives nothing, none is made up.
5. I get the simplest rule found, and constant multipliers come before ones that depend on position.
6. My terms are read exactly as I wrote them, however large, or else refused.
