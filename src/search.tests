import ./samples { generate, sequence_of }

fn summarize(found: Confirmed) -> Text {
  "order {found.shape.order} degree {found.shape.degree} from {found.rule.start}"
}

fn outcome(terms: Str) -> Text {
  sequence = sequence_of(terms)
  match search(sequence, default_spare_count(sequence.terms.size)) {
    :found(found) => summarize(found)
    :no_rule(some(position)) => "failed at {position}"
    :no_rule(none) => "no rule"
    :too_few(needed) => "needs {needed}"
  }
}

test outcome {
  ""                        => "needs 6"
  "1 2 4 8 16"              => "needs 6"
  "1 2 4 8 16 32"           => "order 1 degree 0 from 1"
  "1 2 4 8 16 31"           => "failed at 5"
  "1 2 4 8 16 31 57 99 163 256 386 562 794 1093" => "order 5 degree 0 from 5"
  "0 0 0 0 0 0"             => "order 0 degree 0 from 0"
  "1 3 3 1 0 0 0 0"         => "order 0 degree 0 from 4"
  "1 1 2 3 5 8 13"          => "no rule"
  "1 1 2 3 5 8 13 21"       => "order 2 degree 0 from 2"
  "7 0 7 1 1 2 3 5 8 13 21" => "order 2 degree 0 from 5"
}

test "a rule has to give at least half of the terms" {
  expect outcome(generate(30, (n, _) => if n < 14 { n * n * n % 11 } else { 20 }))
    == "order 1 degree 0 from 15"
  expect outcome(generate(30, (n, _) => if n < 15 { n * n * n % 11 } else { 20 })) == "no rule"
}

test "a change to any spare term rejects the rule, and is never fitted" {
  changed = each(24..30)
  terms = generate(30, (n, _) => 2.pow(n) + if n == changed { 1 } else { 0 })
  expect outcome(terms) == "failed at {changed}"
}

test "finds no rule for well-known sequences that have none" {
  terms = each(
    "2 3 5 7 11 13 17 19 23 29 31 37 41 43 47 53 59 61 67 71 73 79 83 89 97 101 103 107 109 113",
    "1 1 2 3 5 7 11 15 22 30 42 56 77 101 135 176 231 297 385 490 627 792 1002 1255 1575 1958",
    "3 1 4 1 5 9 2 6 5 3 5 8 9 7 9 3 2 3 8 4 6 2 6 4 3 3 8 3 2 7",
    generate(30, (n, _) => n.count_ones() % 2),
    generate(30, (n, _) => n.isqrt()),
    generate(30, (n, _) => (n + 1).trailing_zeros()),
    generate(30, (n, _) => if (n + 1).count_ones() == 1 { 1 } else { 0 }),
    generate(30, (n, _) => u64(n + 1).bit_width()),
  )
  expect search(sequence_of(terms), 6) is :no_rule(_)
}
