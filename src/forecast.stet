// Works out later terms from a confirmed rule.
import ./fraction { Fraction }
import ./polynomial { value_at }
import ./recurrence { Recurrence, determines }
import ./search { Answer }
import ./trial { Confirmed }

// The rule would divide by zero at this position, so it gives no term there or after.
pub data Undetermined { position: Int }

// Carries one rule forward. It keeps only the terms that the rule reaches back to, so that a
// distant term doesn't take the memory of all those before it.
type Runner { rule: Recurrence, step: Int, last_position: Int, recent: List<Fraction> }
  claim @recent.size == @rule.order() + 1

fn Runner.new(found: Confirmed) -> Runner {
  claim result.rule == found.rule and result.step == found.sequence.step
  claim result.last_position == found.sequence.position(found.sequence.terms.size - 1)
  claim result.recent == found.sequence.terms[found.sequence.terms.size - result.recent.size..]

  terms = found.sequence.terms
  Runner {
    rule: found.rule,
    step: found.sequence.step,
    last_position: found.sequence.position(terms.size - 1),
    recent: terms[terms.size - found.rule.order() - 1..],
  }
}

fn Runner.advance(edit self) {
  claim @rule == old @rule and @step == old @step
  claim fails == (value_at(@rule.lead.coefficients, old @last_position + @step) == 0)
  claim if fails { identical(self, old self) }
  claim if succeeds {
    @last_position == old @last_position + @step
      and @recent[..@rule.order()] == (old @recent)[1..]
      and determines(@rule, @last_position, old @recent, @recent[@rule.order()])
  }

  position = @last_position + @step
  term = @rule.term_after(position, @recent) else fail Undetermined { position }
  _ = @recent.remove(0)
  @recent.push(term)
  @last_position = position
}

pub type Forecast { runners: List<Runner> }

pub fn Forecast.new(answer: Answer) -> Forecast {
  match answer {
    :single(found) => Forecast { runners: [Runner(found)] }
    :woven(first, second) => Forecast { runners: [Runner(first), Runner(second)] }
  }
}

// Positions have to be asked for in rising order, and come after those of the given terms.
pub fn Forecast.term_at(edit self, position: Int) -> Fraction {
  edit runner = @runners.first_where(
    each => position.floor_mod(each.step) == each.last_position.floor_mod(each.step)
  ) else panic("every position is in a strand")
  if position < runner.last_position { panic("positions are asked for in rising order") }
  while runner.last_position < position { runner.advance() }
  runner.recent[runner.rule.order()]
}
