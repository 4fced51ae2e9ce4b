// Words what the search found.
import ./fit { Shape }
import ./fitter { terms_to_fit }
import ./formula
import ./search { Answer }
import ./sequence { Sequence }
import ./trial { Confirmed }

pub fn answer_found(answer: Answer) -> Text {
  match answer {
    :single(found) => rule_found(found, "n")
    :woven(first, second) =>
      "Two sequences are woven together.\n{strand_found(first)}\n{strand_found(second)}"
  }
}

fn strand_found(found: Confirmed) -> Text {
  rule_found(found, if found.sequence.first % 2 == 0 { "even n" } else { "odd n" })
}

fn rule_found(found: Confirmed, positions: Str) -> Text {
  Confirmed { sequence, rule, spare_count, .. } = found
  count = sequence.terms.size
  opening = rule.start - rule.order()
  equation = formula.equation(rule, sequence.step)
  var lines: List<Text> = ["Rule: {equation} for {positions} >= {sequence.position(rule.start)}"]
  if rule.order() > 0 {
    lines.push("  Starting from {values(sequence, opening, rule.start)}")
  }

  if opening > 0 {
    lines.push("  After an irregular opening of {span(sequence, 0, opening, "term")}")
  }

  spares = span(sequence, count - spare_count, count, "spare term")
  lines.push("  Confirmed by {spares}, held back from fitting")
  lines.join("\n")
}

pub fn no_rule(term_count: Size, spare_count: Size, first_failure: Int?) -> Text {
  var lines: List<Text> = ["No rule found, so nothing is predicted."]
  if first_failure is some(position) {
    lines.push("A rule fitted the earlier terms, but didn't give the spare term a({position}).")
  }

  given = term_count.with_noun("term")
  lines.push("With {spare_count.with_commas()} held back, {given} are too few to test:")
  lines.push("  constant multipliers{beyond_reach(term_count - spare_count, degree: 0)}")
  lines.push("  position-dependent multipliers{beyond_reach(term_count - spare_count, degree: 1)}")
  lines.join("\n")
}

pub fn too_few(term_count: Size, spare_count: Size, needed: Int) -> Text {
  "Too few terms to test a rule, so nothing is predicted.\n"
    + "With {spare_count.with_commas()} held back, it takes at least {needed.with_noun("term")}, "
    + "and you gave {term_count.with_commas()}."
}

// Narrows a kind of multiplier to the rules that are too long to fit, unless they all are.
fn beyond_reach(fitting_count: Int, degree: Size) -> Text {
  var order = 0
  while terms_to_fit(Shape { order: order + 1, degree }) <= fitting_count { order += 1 }
  if order == 0 { "" } else { " that reach back more than {order.with_noun("term")}" }
}

// As in "a(0) = 1, a(1) = 1".
fn values(sequence: Sequence, from: Int, end: Int) -> Text {
  List
    .filled_by(end - from, i => "a({sequence.position(from + i)}) = {sequence.terms[from + i]}")
    .join(", ")
}

// As in "3 terms, a(5) to a(7)".
fn span(sequence: Sequence, from: Int, end: Int, noun: Str) -> Text {
  text = "{(end - from).with_noun(noun)}, a({sequence.position(from)})"
  if end - from == 1 { text } else { "{text} to a({sequence.position(end - 1)})" }
}
