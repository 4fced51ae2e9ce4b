// Words what the search found, and the line for each term that was asked for.
import big { Integer }
import ./congruence { Modulus }
import ./fitter { highest_degree, longest_order }
import ./formula
import ./fraction { Fraction }
import ./search { Answer }
import ./sequence { Offset, Sequence, count_in_strand }
import ./trial { Confirmed, NearMiss }

pub fn answer_found(answer: Answer) -> Text {
  match answer {
    :single(found) => rule_found(found, "n")
    :woven(first, second) =>
      "Two sequences are woven together.\n{strand_found(first)}\n{strand_found(second)}"
  }
}

fn strand_found(found: Confirmed) -> Text { rule_found(found, parity(found.sequence.first)) }

fn parity(position: Int) -> Str {
  if position % 2 == 0 { "even n" } else { "odd n" }
}

fn rule_found(found: Confirmed, positions: Str) -> Text {
  Confirmed { sequence, rule, spare_count, .. } = found
  count = sequence.terms.size
  opening = rule.start - rule.order()
  equation = formula.equation(rule, sequence.step)
  var lines: List<Text> = ["Rule: {equation} for {positions} >= {sequence.position(rule.start)}"]
  if rule.order() > 0 {
    lines.push("  Starting from {values(sequence, opening, rule.start)}")
  }

  if opening > 0 {
    lines.push("  After an irregular opening of {span(sequence, 0, opening, "term")}")
  }

  spares = span(sequence, count - spare_count, count, "spare term")
  lines.push("  Confirmed by {spares}, held back from fitting")
  lines.join("\n")
}

pub fn no_rule(whole: Sequence, spare_count: Size, near_miss: NearMiss?) -> Text {
  var lines: List<Text> = ["No rule found, so nothing is predicted."]
  match near_miss {
    some(:failed(position)) =>
      lines.push("A rule fitted the earlier terms, but didn't give the spare term a({position}).")
    some(:spare_zeros) => {
      lines.push(
        "A rule fitted the earlier terms, but the spare terms are zeros that can't test it."
      )
      lines.push("Give more terms, or hold back more with --hold.")
    }
    none => {}
  }

  given = whole.terms.size.with_noun("term")
  lines.push("With {spare_count.with_commas()} held back, {given} are too few to test:")
  for rules in untested(whole.first, whole.terms.size - spare_count) { lines.push("  {rules}") }
  lines.push(
    "A rule that reaches back r terms, with powers of n up to d, takes r + (r + 1)*(d + 1)"
  )
  lines.push("terms to fit, after any irregular opening. Zeros and repeats can make it take more.")
  lines.join("\n")
}

// The first three are the plainest cases of the fourth. The longer a rule is, the lower its powers
// have to be, and listing each such limit would take dozens of lines for a long sequence.
fn untested(first_position: Int, fitting_count: Size) -> List<Text> {
  var kinds: List<Text> = [
    "constant multipliers{beyond_reach(fitting_count, degree: 0)}",
    "position-dependent multipliers{beyond_reach(fitting_count, degree: 1)}",
  ]
  degree = highest_degree(fitting_count)
  if degree > 0 {
    kinds.push("multipliers with a power of n above {degree.with_commas()}")
  }

  kinds.push("any other rule that takes more than {fitting_count.with_noun("term")} to fit")
  kinds.push(
    "a woven rule that takes more than {strand_limit(first_position, fitting_count, 0)}, "
      + "or {strand_limit(first_position, fitting_count, 1)}"
  )
  kinds.push("a rule that gives fewer than half of its sequence's terms")
  kinds
}

// As in "12 for even n".
fn strand_limit(first_position: Int, fitting_count: Size, offset: Offset) -> Text {
  "{count_in_strand(fitting_count, offset).with_commas()} for {parity(first_position + offset)}"
}

pub fn too_few(term_count: Size, spare_count: Size, needed: Int) -> Text {
  "Too few terms to test a rule, so nothing is predicted.\n"
    + "With {spare_count.with_commas()} held back, it takes at least {needed.with_noun("term")}, "
    + "and you gave {term_count.with_commas()}."
}

// Narrows a kind of multiplier to the rules that are too long to fit, unless they all are.
fn beyond_reach(fitting_count: Size, degree: Size) -> Text {
  order = longest_order(fitting_count, degree)
  if order == 0 { "" } else { " that reach back more than {order.with_noun("term")}" }
}

// As in "a(0) = 1, a(1) = 1".
fn values(sequence: Sequence, from: Int, end: Int) -> Text {
  List
    .filled_by(end - from, i => "a({sequence.position(from + i)}) = {sequence.terms[from + i]}")
    .join(", ")
}

// As in "3 terms, a(5) to a(7)".
fn span(sequence: Sequence, from: Int, end: Int, noun: Str) -> Text {
  text = "{(end - from).with_noun(noun)}, a({sequence.position(from)})"
  if end - from == 1 { text } else { "{text} to a({sequence.position(end - 1)})" }
}

// What there is to say of an earlier or a later term.
pub type TermLine =
  | term(Fraction)
  // It's none if the term has no remainder.
  | remainder(Integer?, Modulus)
  // The rule divides by zero at this n.
  | blocked(stop: Int)
  | behind_opening
  | out_of_reach

// True if the line gives the term or the remainder that was asked for.
pub fn TermLine.is_given(self) -> Bool { self is :term(_) | :remainder(some(_), _) }

pub fn term_line(position: Int, line: TermLine) -> Text {
  claim if line is :term(term) { result == "a({position}) = {term}" }
  claim if line is :blocked(stop) {
    result == "a({position}) isn't predicted: the rule divides by zero at n = {stop}"
  }

  claim if line is :out_of_reach { result == "a({position}) isn't predicted: it's out of reach" }

  match line {
    :term(term) => "a({position}) = {term}"
    :remainder(some(number), modulus) => "a({position}) = {number} (mod {modulus})"
    :remainder(none, modulus) => "a({position}) has no remainder modulo {modulus}"
    :blocked(stop) => "a({position}) isn't predicted: the rule divides by zero at n = {stop}"
    :behind_opening => "a({position}) isn't predicted: the irregular opening breaks the rule"
    :out_of_reach => "a({position}) isn't predicted: it's out of reach"
  }
}
