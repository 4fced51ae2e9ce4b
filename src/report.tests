// Runs the whole command, to test what it says of the rule, or of finding none.
import big { Integer }
import server/scenarios { CommandResult, run_command }
import ./main { printed, with_tool }

// A rule is found

test "states an irregular opening, with the positions and the spare terms that were asked for"
    with scenarios {
  with_tool(() => {
    expect run_command("--first 1 --hold 2 9 1 1 2 3 5 8 13") == printed(0, """
      Rule: a(n) = a(n-1) + a(n-2) for n >= 4
        Starting from a(2) = 1, a(3) = 1
        After an irregular opening of 1 term, a(1)
        Confirmed by 2 spare terms, a(7) to a(8), held back from fitting
      """)
    expect run_command("--hold 1 1 1 1 1 1 1").exit_code == 2
  })
}

test "multipliers are written for the user's positions" with scenarios {
  with_tool(() => {
    expect run_command("1 1 2 5 14 42 132 429") == printed(0, """
      Rule: (n + 1)*a(n) = (4*n - 2)*a(n-1) for n >= 1
        Starting from a(0) = 1
        Confirmed by 3 spare terms, a(5) to a(7), held back from fitting
      """)
    expect run_command("--first -3 1 1 2 5 14 42 132 429").stdout
      .starts_with("Rule: (n + 4)*a(n) = (4*n + 10)*a(n-1) for n >= -2\n")
  })
}

test "a high power of n is written out, for terms that a file has one to a line" with scenarios {
  with_tool(() => {
    apery = "1 5 73 1445 33001 819005 21460825 584307365 16367912425 468690849005 13657436403073"
      + " 403676083788125 12073365010564729 364713572395983725 11111571997143198073"
      + " 341034504521827105445 10534522198396293262825 "
    scenarios.write_file("apery.txt", apery.replace(" ", "\n"))
    expect run_command("-f apery.txt --next 1") == printed(0, """
      Rule: n^3*a(n) = (34*n^3 - 51*n^2 + 27*n - 5)*a(n-1) - (n^3 - 3*n^2 + 3*n - 1)*a(n-2) for n >= 2
        Starting from a(0) = 1, a(1) = 5
        Confirmed by 3 spare terms, a(14) to a(16), held back from fitting
      a(17) = 327259338516161442321485
      """)
  })
}

test "each woven sequence has its own rule, opening and spare terms" with scenarios {
  with_tool(() => {
    expect run_command("--first -1 7 1 2 2 4 6 8 24 16 120 32 720 64") == printed(0, """
      Two sequences are woven together.
      Rule: a(n) = 2*a(n-2) for odd n >= 3
        Starting from a(1) = 2
        After an irregular opening of 1 term, a(-1)
        Confirmed by 2 spare terms, a(9) to a(11), held back from fitting
      Rule: 2*a(n) = (n + 2)*a(n-2) for even n >= 2
        Starting from a(0) = 1
        Confirmed by 1 spare term, a(10), held back from fitting
      """)
  })
}

test "finds the rule of 1 + 3141592661^n" with scenarios {
  with_tool(() => {
    terms = List.filled_by(9, n => "{Integer.from_int(3_141_592_661).pow(n).add_int(1)}")
    expect run_command("--next 1", input: terms[..8].join(" ")) == printed(0, """
      Rule: a(n) = 3141592662*a(n-1) - 3141592661*a(n-2) for n >= 2
        Starting from a(0) = 2, a(1) = 3141592662
        Confirmed by 3 spare terms, a(5) to a(7), held back from fitting
      a(8) = {terms[8]}
      """)
  })
}

// No rule is found

// The whole report, around the lines that depend on the terms.
fn no_rule_report(details: Str) -> CommandResult {
  printed(1, """
    No rule found, so nothing is predicted.
    {details}
      a rule that gives fewer than half of its sequence's terms
    A rule that reaches back r terms, with powers of n up to d, takes r + (r + 1)*(d + 1)
    terms to fit, after any irregular opening. Zeros and repeats can make it take more.
    """)
}

// The lines on what couldn't be tested. `reaches` are for constant and position-dependent
// multipliers, and `strands` are for even and odd n.
fn too_few_to_test(
  held: Int,
  given: Int,
  reaches: (Int, Int),
  power: Int,
  fitted: Int,
  strands: (Int, Int),
) -> Text {
  """
    With {held} held back, {given} terms are too few to test:
      constant multipliers that reach back more than {reaches.0} terms
      position-dependent multipliers that reach back more than {reaches.1} terms
      multipliers with a power of n above {power}
      any other rule that takes more than {fitted} terms to fit
      a woven rule that takes more than {strands.0} for even n, or {strands.1} for odd n
    """
}

test "says when there are too few terms" with scenarios {
  with_tool(() => {
    expect run_command("1 2 4 8 16 --next 1 --at 9") == printed(3, """
      Too few terms to test a rule, so nothing is predicted.
      With 3 held back, it takes at least 6 terms, and you gave 5.
      """)
    expect run_command("").exit_code == 3
    expect run_command("--hold 99 --file terms").exit_code == 3
  })
}

test "says where a rule failed, and what couldn't be tested" with scenarios {
  with_tool(() => {
    expect run_command("1 2 4 8 16 31 --next 1 --at 9") == no_rule_report("""
      A rule fitted the earlier terms, but didn't give the spare term a(5).
      With 3 held back, 6 terms are too few to test:
        constant multipliers that reach back more than 1 term
        position-dependent multipliers
        any other rule that takes more than 3 terms to fit
        a woven rule that takes more than 2 for even n, or 1 for odd n
      """)
  })
}

// The first `count` terms of (n!)^power.
fn factorial_powers(count: Size, power: Size) -> Text {
  var term = Integer.from_int(1), terms = "1"
  for n in 1..count {
    term = term.mul(Integer.from_int(n).pow(power))
    terms.add(" {term}")
  }

  terms
}

test "says when a short rule's powers are too high to test" with scenarios {
  with_tool(() => {
    expect run_command("", input: factorial_powers(30, 11)) == no_rule_report(
      too_few_to_test(
        held: 6,
        given: 30,
        reaches: (11, 7),
        power: 10,
        fitted: 24,
        strands: (12, 12),
      )
    )
    expect run_command("", input: factorial_powers(30, 10)).stdout
      .starts_with("Rule: a(n) = n^10*a(n-1) for n >= 1\n")
    expect run_command("", input: factorial_powers(31, 11)).stdout
      .starts_with("Rule: a(n) = n^11*a(n-1) for n >= 1\n")
  })
}

// Spare zeros

fn spare_zeros_report(limits: Str) -> CommandResult {
  no_rule_report("""
    A rule fitted the earlier terms, but the spare terms are zeros that can't test it.
    Give more terms, or hold back more with --hold.
    {limits}
    """)
}

test "spare zeros don't confirm a rule that they can't test" with scenarios {
  with_tool(() => {
    expect run_command("--next 1", input: "1 0 0 0 0 2 0 0 0 0 4 0 0 0 0") == spare_zeros_report(
      too_few_to_test(held: 3, given: 15, reaches: (5, 3), power: 4, fitted: 12, strands: (6, 6))
    )
  })
}

test "spare zeros don't confirm a strand's rule either, until more are held back" with scenarios {
  with_tool(() => {
    terms = "1 0 0 0 2 0 0 0 4 0 0 0 8 0 0 0"
    expect run_command("--next 1", input: terms) == spare_zeros_report(
      too_few_to_test(held: 3, given: 16, reaches: (6, 3), power: 5, fitted: 13, strands: (7, 6))
    )
    expect run_command("--next 1 --hold 4", input: terms) == printed(0, """
      Two sequences are woven together.
      Rule: a(n) = 2*a(n-4) for even n >= 4
        Starting from a(0) = 1, a(2) = 0
        Confirmed by 2 spare terms, a(12) to a(14), held back from fitting
      Rule: a(n) = 0 for odd n >= 1
        Confirmed by 2 spare terms, a(13) to a(15), held back from fitting
      a(16) = 16
      """)
  })
}

test "spare zeros don't confirm a longer form of a rule that they can't test" with scenarios {
  with_tool(() => {
    terms = "-1 0 0 0 0 1 0 0 0 0 -2 -2 0 0 0 4 8 4 0 0\n"
    expect run_command("--hold 2 --next 1", input: terms) == spare_zeros_report(
      too_few_to_test(held: 2, given: 20, reaches: (8, 5), power: 7, fitted: 18, strands: (9, 9))
    )
  })
}

test "spare zeros confirm a rule by which only zeros follow" with scenarios {
  with_tool(() => {
    expect run_command("--next 1", input: "1 10 45 120 210 252 210 120 45 10 1 0 0 0 0")
      == printed(0, """
        Rule: n*a(n) = -(n - 11)*a(n-1) for n >= 1
          Starting from a(0) = 1
          Confirmed by 3 spare terms, a(12) to a(14), held back from fitting
        a(15) = 0
        """)
  })
}

test "the spare terms have to test a rule, but not each of its multipliers" with scenarios {
  with_tool(() => {
    expect run_command("--hold 2 --next 1", input: "0 1 2 1 0 1 6 1 0 1 18 1 0 1 54 1 0 1\n")
      == printed(0, """
        Rule: a(n) = a(n-2) + 3*a(n-4) - 3*a(n-6) for n >= 6
          Starting from a(0) = 0, a(1) = 1, a(2) = 2, a(3) = 1, a(4) = 0, a(5) = 1
          Confirmed by 2 spare terms, a(16) to a(17), held back from fitting
        a(18) = 162
        """)
  })
}
