// Carries one rule forward exactly, one term at a time.
import ./forecast_spec { History, carries_on, is_blocked, is_in_sequence, reaches }
import ./fraction { Fraction }
import ./out_of_reach { OutOfReach, Request, is_huge }
import ./polynomial { value_at }
import ./recurrence { determines }
import ./trial { Confirmed, position_of }

// The rule would divide by zero at this position, so it gives no term there or after.
pub data Undetermined { position: Int }

// It keeps only the terms that the rule reaches back to, so that a distant term doesn't take the
// memory of all those before it.
pub type Runner {
  pub readonly found: Confirmed,
  last_position: Int,
  recent: List<Fraction>,
  history: ProofOnly<History>,
}
  claim 1 <= @found.sequence.step <= 2
  claim carries_on(@found, @history.terms)
  claim @last_position == position_of(@found, @history.terms.size - 1)
  claim @recent.size == @found.rule.order() + 1 and @recent.size <= @history.terms.size
  claim @recent == @history.terms[@history.terms.size - @recent.size..]

pub fn Runner.new(found: Confirmed) -> Runner {
  proved require 1 <= found.sequence.step <= 2
  claim result.found == found

  terms = found.sequence.terms
  Runner {
    found,
    last_position: found.sequence.position(terms.size - 1),
    recent: terms[terms.size - found.rule.order() - 1..],
    history: proof_only(History { terms }),
  }
}

fn Runner.advance(edit self) {
  claim @found == old @found
  claim fails
    == (value_at(@found.rule.lead.coefficients, old @last_position + @found.sequence.step) == 0)
  claim if fails { identical(self, old self) }
  claim if fails Undetermined { position } { position == @last_position + @found.sequence.step }
  claim if succeeds {
    @last_position == old @last_position + @found.sequence.step
      and @recent[..@found.rule.order()] == (old @recent)[1..]
      and determines(@found.rule, @last_position, old @recent, @recent[@found.rule.order()])
  }

  position = @last_position + @found.sequence.step
  term = @found.rule.term_after(position, @recent) else fail Undetermined { position }
  proof recurrence.older_terms_are_ignored(
    @found.rule, position, @history.terms, @recent.size, term,
  )
  @history = proof_only(History { terms: @history.terms + [term] })
  _ = @recent.remove(0)
  @recent.push(term)
  @last_position = position
}

pub fn Runner.term_at(edit self, position: Int, request: Request) -> Fraction {
  proved require is_in_sequence(@found, position)
  claim @found == old @found
  claim if succeeds { reaches(@found, position, result) }
  claim if fails Undetermined { position: stop } { is_blocked(@found, position, stop) }
  claim if fails OutOfReach(_) { request == :at }

  if position < @last_position { panic("positions are asked for in rising order") }
  while @last_position < position {
    invariant @found == old @found and @last_position <= position

    last = @recent[@found.rule.order()]
    if request is :at and (is_huge(last.numerator) or is_huge(last.denominator)) {
      fail OutOfReach {}
    }

    @advance()
  }

  @recent[@found.rule.order()]
}
