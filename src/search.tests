import big { Integer }
import random
import ./drawn { carry_on, draw_sequence, draw_sparse }
import ./plain_search { plain_search }
import ./recurrence { Recurrence }
import ./reduced { Reduced }
import ./samples { confirmed_in, generate, sequence_of }

fn summarize(found: Confirmed) -> Text {
  "order {found.shape.order} degree {found.shape.degree} from {found.rule.start}"
}

fn outcome(terms: Str) -> Text {
  sequence = sequence_of(terms)
  describe(search(sequence, default_spare_count(sequence.terms.size)))
}

fn describe(searched: Outcome) -> Text {
  match searched {
    :found(answer) => confirmed_in(answer).map(summarize).join(" with ")
    :no_rule(some(:failed(position))) => "failed at {position}"
    :no_rule(some(:spare_zeros)) => "spare zeros"
    :no_rule(none) => "no rule"
    :too_few(needed) => "needs {needed}"
  }
}

test outcome {
  ""                        => "needs 6"
  "1 2 4 8 16"              => "needs 6"
  "1 2 4 8 16 32"           => "order 1 degree 0 from 1"
  "1 2 4 8 16 31"           => "failed at 5"
  "1 2 4 8 16 31 57 99 163 256 386 562 794 1093" => "order 5 degree 0 from 5"
  "0 0 0 0 0 0"             => "order 0 degree 0 from 0"
  "1 3 3 1 0 0 0 0"         => "order 0 degree 0 from 4"
  "1 1 2 3 5 8 13"          => "no rule"
  "1 1 2 3 5 8 13 21"       => "order 2 degree 0 from 2"
  "7 0 7 1 1 2 3 5 8 13 21" => "order 2 degree 0 from 5"
}

test "a rule has to give at least half of the terms" {
  expect outcome(generate(30, (n, _) => if n < 14 { n * n * n % 11 } else { 20 }))
    == "order 1 degree 0 from 15"
  expect outcome(generate(30, (n, _) => if n < 15 { n * n * n % 11 } else { 20 })) == "no rule"
}

test "a change to any spare term rejects the rule, and is never fitted" {
  changed = each(24..30)
  terms = generate(30, (n, _) => 2.pow(n) + if n == changed { 1 } else { 0 })
  expect outcome(terms) == "failed at {changed}"
}

test "a rule that it takes the spare terms to work out isn't found" {
  // (7*n^2 - 126*n + 488)*a(n) = (5*n^2 - 90*n + 328)*a(n-2) gives these from a(3) on.
  expect search(sequence_of("1 0 2 0 1 0 2 0 2 0 2 0 4 0 2 0"), 4) is :no_rule(_)
}

test "finds no rule for well-known sequences that have none" {
  terms = each(
    "2 3 5 7 11 13 17 19 23 29 31 37 41 43 47 53 59 61 67 71 73 79 83 89 97 101 103 107 109 113",
    "1 1 2 3 5 7 11 15 22 30 42 56 77 101 135 176 231 297 385 490 627 792 1002 1255 1575 1958",
    "3 1 4 1 5 9 2 6 5 3 5 8 9 7 9 3 2 3 8 4 6 2 6 4 3 3 8 3 2 7",
    generate(30, (n, _) => n.count_ones() % 2),
    generate(30, (n, _) => n.isqrt()),
    generate(30, (n, _) => (n + 1).trailing_zeros()),
    generate(30, (n, _) => if (n + 1).count_ones() == 1 { 1 } else { 0 }),
    generate(30, (n, _) => u64(n + 1).bit_width()),
  )
  expect search(sequence_of(terms), 6) is :no_rule(_)
}

fn factorial(n: Int) -> Int {
  if n == 0 { 1 } else { n * factorial(n - 1) }
}

test "finds multipliers that depend on position" {
  derangements = "1 0 1 2 9 44 265 1854 14833 133496 1334961"
  harmonic = "0 1 3/2 11/6 25/12 137/60 49/20 363/140 761/280 7129/2520 7381/2520"
  apery = "1 5 73 1445 33001 819005 21460825 584307365 16367912425 468690849005 13657436403073"
    + " 403676083788125 12073365010564729 364713572395983725 11111571997143198073"
    + " 341034504521827105445 10534522198396293262825"
  expect outcome(derangements) == "order 2 degree 1 from 2"
  expect outcome(harmonic) == "order 2 degree 1 from 2"
  expect outcome(apery) == "order 2 degree 3 from 2"
  expect outcome("5 5 2 6 24 120 720 5040 40320 362880") == "order 1 degree 1 from 3"
}

test "constant multipliers come first, even if they take more coefficients" {
  // n*a(n) = (n + 5)*a(n-1) also holds.
  choose_five = generate(20, (n, earlier) => if n == 0 { 1 } else { earlier[n - 1] * (n + 5) / n })
  expect outcome(choose_five) == "order 6 degree 0 from 6"
}

test "a rule that would divide by zero among the terms gives way to one that doesn't" {
  // (n - 1 - zero_at)*a(n) = n*(n - zero_at)*a(n-1) holds, but misses a fitted or a spare term.
  zero_at = each(10, 14)
  expect outcome(generate(18, (n, _) => (n - zero_at) * factorial(n)))
    .starts_with("order 2 degree 1")
}

test "a tail of zeros confirms a rule only if the terms before it bear the rule out" {
  zeros = " 0".repeat(10)
  expect outcome("3 1 4 1 5 9 2 6 5 3 5 8 9 7" + zeros) == "no rule"
  expect outcome("0 0 3 1 4 1 5 9 2 6 5 3 5 8" + zeros) == "no rule"
  expect outcome("1 13 78 286 715 1287 1716 1716 1287 715 286 78 13 1" + zeros)
    == "order 1 degree 1 from 1"
}

test "zeros between the terms don't bear a rule out" {
  // A rule that reaches back 8 terms fits too, and the spare terms reject that one.
  expect outcome("3 0 1 0 4 0 1 0 5 0 9 0 2 0 6 0 5" + " 0".repeat(13)) == "failed at 24"

  // Only the 5 and the 7 speak for 5*a(n) = 7*a(n-11), and any two numbers would do as well.
  expect outcome(generate(30, (n, _) => if n == 8 { 5 } else if n == 19 { 7 } else { 0 }))
    == "no rule"
}

test "a rule that the terms do bear out is found despite zeros and repeats" {
  expect outcome("1 0 8 0 28 0 56 0 70 0 56 0 28 0 8 0 1" + " 0".repeat(13))
    == "order 1 degree 1 from 1 with order 0 degree 0 from 0"
  expect outcome("1 0 2 0 4 0 8 0") == "order 2 degree 0 from 2"
  expect outcome("3 1 4 1 5 3 1 4 1 5 3 1 4 1") == "order 5 degree 0 from 5"
  expect outcome(generate(30, (n, _) => if n % 11 == 5 { 1 } else { 0 }))
    == "order 11 degree 0 from 11"
}

type Gap = Int where 1 <= it <= 5
type LastDrawn = Int where 15 <= it <= 23

// The numbers are large, so that no equation holds by chance.
test "drawn numbers have no rule, whatever pattern lies between and after them" (
  seed: u64,
  gap: Gap,
  last: LastDrawn,
) {
  for (start, ratio) in [(0, 1), (7, 1), (1, -1), (1, 2)] {
    var rng = random.new(seed)
    terms = generate(30, (n, _) => {
      is_drawn = n <= last and (last - n) % gap == 0
      start * ratio.pow(n) + if is_drawn { 1 + rng.below(1_000_000_000) } else { 0 }
    })

    expect search(sequence_of(terms), 6) is :no_rule(_)
  }
}

// The outcome with just the last two terms held back.
fn outcome_holding_two(terms: Str) -> Text { describe(search(sequence_of(terms), 2)) }

test "the search goes on past a rule that the spare zeros can't test" {
  // The pair has a(n) = 3*a(n-4) for even n, and a single rule comes next.
  expect outcome_holding_two("0 1 2 1 0 1 6 1 0 1 18 1 0 1 54 1 0 1") == "order 6 degree 0 from 6"

  // a(n) = 2*a(n-5) - a(n-10) is the simplest. The rule that's found takes a(35) from a(33).
  expect outcome_holding_two(generate(37, (n, _) => if n % 5 == 2 or n % 5 == 3 {
    n / 5 + 1
  } else {
    0
  })) == "order 5 degree 2 from 5"
}

test "a rule that the spare zeros can't test isn't confirmed in disguise" {
  // a(n) = -2*a(n-5) - 2*a(n-6), less itself a step back, takes a(18) from a(17) = 4.
  expect outcome_holding_two("-1 0 0 0 0 1 0 0 0 0 -2 -2 0 0 0 4 8 4 0 0") == "spare zeros"
}

test "spare zeros test a rule that takes them from other numbers" {
  // a(n) = (n - 16)*a(n-4) takes the last one from -384.
  expect outcome_holding_two("1 1 0 0 -12 -11 0 0 96 77 0 0 -384 -231 0 0 0")
    == "order 4 degree 1 from 4"
}

test "one strand's spare zeros are blamed only if the other has a rule" {
  expect outcome_holding_two("1 3 0 1 2 4 0 1 4 5 0 9 8 2 0 6") == "no rule"
}

test "two rules are woven together only if that's simpler than one" {
  expect outcome("1 2 1 2 1 2 1 2 1 2") == "order 2 degree 0 from 2"
  expect outcome("1 1 2 3 8 15 48 105 384 945 3840 10395 46080 135135") == "order 2 degree 1 from 2"
  powers = generate(30, (n, _) => (2 + n % 2).pow(n / 2))
  expect outcome(powers) == "order 1 degree 0 from 1 with order 1 degree 0 from 1"
  expect outcome("1 0 1 0 2 0 5 0 14 0 42 0 132")
    == "order 1 degree 1 from 1 with order 0 degree 0 from 0"
}

test "both strands need a rule" {
  // The primes from 5 to 19 happen to follow a rule, which the spare terms reject.
  expect outcome("1 2 1 3 1 5 1 7 1 11 1 13 1 17 1 19 1 23 1 29") == "failed at 16"
}

fn expect_same_as_plain(whole: Sequence, spare_count: Size) {
  searched = search(whole, spare_count)
  rules: List<Recurrence> = match searched {
    :found(answer) => confirmed_in(answer).map(found => found.rule)
    :no_rule(some(:failed(failed_at))) => {
      // The report calls this a spare term.
      expect whole.terms.size - spare_count <= failed_at - whole.first < whole.terms.size
      []
    }
    :no_rule(none | some(:spare_zeros)) | :too_few(_) => []
  }

  // The terms are here so that a failure shows them.
  shown = "from a({whole.first}), holding {spare_count}: {whole.terms}"
  expect (shown, rules) == (shown, plain_search(whole, spare_count, :refused))
  if rules.is_empty() {
    has_spare_zeros = not plain_search(whole, spare_count, :allowed).is_empty()
    expect (shown, searched is :no_rule(some(:spare_zeros))) == (shown, has_spare_zeros)
  }
}

test "agrees with a plain search on drawn sequences" (seed: u64) {
  set_time_limit(120s)
  var rng = random.new(seed)
  for count in 7..=22 by 3 {
    expect_same_as_plain(draw_sequence(edit rng, count + rng.below(3)), rng.between(2, 4))
  }
}

test "agrees with a plain search on lists that are mostly zeros" (seed: u64) {
  set_time_limit(120s)
  var rng = random.new(seed)
  for count in 12..=24 by 4 {
    expect_same_as_plain(draw_sparse(edit rng, count + rng.below(4)), rng.between(2, 3))
  }
}

// True if the rule would miss a spare term, with one of its printed multipliers raised by 1.
fn would_notice_a_slip(found: Confirmed) -> Bool {
  rule = Recurrence { ..found.rule, start: found.sequence.terms.size - found.spare_count }
  for index, multiplier in rule.multipliers {
    if multiplier.is_zero() { continue }
    var slipped = copy rule
    slipped.multipliers[index].coefficients[0] = multiplier.coefficients[0].add_int(1)
    if slipped.first_miss(found.sequence) is not none { return true }
  }

  false
}

test "the spare terms would notice a wrong multiplier, unless only zeros are predicted" (
  seed: u64,
) {
  var rng = random.new(seed)
  for count in 10..=30 by 2 {
    :found(answer) = search(draw_sparse(edit rng, count), rng.between(2, 4)) else continue
    for found in confirmed_in(answer) {
      expect would_notice_a_slip(found) or carry_on(found, 30).all(term => term.numerator.is_zero())
    }
  }
}

test "agrees with a plain search on every short list of zeros and ones" {
  set_time_limit(120s)
  count = each(5..=11)
  for bits in 0..1 << count {
    expect_same_as_plain(sequence_of(generate(count, (n, _) => (bits >> n) & 1)), 2)
  }
}

// Their shortest rule divides by zero just after the zero term, and longer rules are its multiples.
test "agrees with a plain search wherever the shortest rule would divide by zero" {
  zero_at = each(0..18)
  expect_same_as_plain(sequence_of(generate(18, (n, _) => (n - zero_at) * factorial(n))), 3)
  expect_same_as_plain(
    sequence_of(List.filled_by(18, n => "{n - zero_at}/{factorial(n)}").join(" ")),
    3,
  )
}

// Few drawn sequences end in zeros with so little to spare that one equation decides.
test "agrees with a plain search where a rule is only just borne out" {
  terms = each("-2 1 3 3 1 0 0 0 0", "-3 -10 -10 0 5 2 0 0 0 0 0", "-1 0 15 40 45 24 5 0 0 0 0 0")
  expect_same_as_plain(sequence_of(terms), 3)
}

// Just enough terms to test a rule that reaches back two, and whose coefficients are all next to
// multiples of `number`. Modulo that number, they look like the terms of a simpler rule.
fn disguised_terms(edit rng: random.Rng, number: Int) -> Text {
  near = List.filled_by(5, _ => {
    Integer.from_int(number).mul_int(rng.between(-2, 2)).add_int(rng.below(3))
  })

  degree = rng.below(2)
  var terms = copy near[..2]
  for n in 2..8 + 3 * degree {
    multiplier = near[2].add(near[3].mul_int(degree * n))
    terms.push(multiplier.mul(terms[n - 1]).add(near[4].mul(terms[n - 2])))
  }

  terms.map(term => "{term}").join(" ")
}

test "no number hides a rule, even one that a search has worked modulo" (seed: u64) {
  set_time_limit(120s)
  var rng = random.new(seed)
  used = Int(Reduced(sequence_of("2 1 1 1 1")).field.prime)
  for number in [used, 3_141_592_661, 1_000_000_007, 2.pow(32), 2.pow(61) - 1] {
    for _ in 0..5 {
      expect_same_as_plain(sequence_of(disguised_terms(edit rng, number)), 3)
    }
  }
}
