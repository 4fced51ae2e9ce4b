// Writes a recurrence as an equation, such as (n + 1)*a(n) = (4*n - 2)*a(n-1).
import ./polynomial { Polynomial }
import ./recurrence { Recurrence }

// One part of a sum, with its sign kept apart so that it can be joined with + or -.
data Summand { negative: Bool, text: Text }

// `step` is how far apart the positions of the rule's terms are.
pub fn equation(rule: Recurrence, step: Int) -> Text {
  var right = List<Summand>()
  for index, multiplier in rule.multipliers {
    right.extend(multiple(multiplier, "a(n-{(index + 1) * step})"))
  }

  "{sum(multiple(rule.lead, "a(n)"))} = {sum(right)}"
}

// Returns one summand, or none at all if the multiplier is zero.
fn multiple(multiplier: Polynomial, term: Str) -> List<Summand> {
  parts = monomials(multiplier)
  highest = parts.first() else return []
  inside = sum(parts.map(part => Summand { ..part, negative: part.negative != highest.negative }))
  factor = if parts.size > 1 { "({inside})" } else { inside }
  [Summand { negative: highest.negative, text: product(factor, term) }]
}

// The parts that aren't zero, with the highest power first.
fn monomials(polynomial: Polynomial) -> List<Summand> {
  var parts = List<Summand>()
  for power, coefficient in reverse polynomial.coefficients {
    if coefficient.is_zero() { continue }
    digits = "{coefficient.magnitude}"
    text = match power {
      0 => digits
      1 => product(digits, "n")
      else => product(digits, "n^{power}")
    }

    parts.push(Summand { negative: coefficient.negative, text })
  }

  parts
}

fn product(factor: Str, rest: Str) -> Text {
  if factor == "1" { rest } else { "{factor}*{rest}" }
}

fn sum(summands: [Summand]) -> Text {
  first = summands.first() else return "0"
  var text = if first.negative { "-{first.text}" } else { first.text }
  for summand in summands[1..] {
    text.add(if summand.negative { " - " } else { " + " })
    text.add(summand.text)
  }

  text
}
