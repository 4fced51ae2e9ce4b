import random
import ./drawn { carry_on, draw_confirmed }
import ./samples { sequence_of }
import ./search

test "a leap lands on the term that single steps reach" (seed: u64) {
  var rng = random.new(seed)
  for found in draw_confirmed(edit rng).filter(found => found.rule.is_constant()) {
    terms = carry_on(found, 300)
    var leaper = Leaper(found), count = rng.between(1, 150)
    while count <= terms.size {
      expect leaper.term_after(u64(count)) == terms[count - 1]
      count += rng.between(1, if rng.chance(0.5) { 3 } else { 150 })
    }
  }
}

fn far_term(terms: Str, count: u64) -> Text {
  :found(:single(found)) = search.search(sequence_of(terms), 3) else panic("the sample has a rule")
  var leaper = Leaper(found)
  "{leaper.term_after(count)}"
}

test far_term {
  "5 0 0 0 0 0", 1 << 63                         => "0"
  "1 1 0 -1 -1 0 1 1", 6_000_000_000_000_000_002 => "-1"
  "1/6 1/3 1/2 2/3 5/6 1 7/6 4/3", 1_000_000_000 => "166666668"
  "1/6 1/3 1/2 2/3 5/6 1 7/6 4/3", 1_000_000_001 => "1000000009/6"
}
