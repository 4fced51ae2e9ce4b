// These tests run the real main on a simulated machine.
import big { Integer }
import random
import server/scenarios { CommandResult, run_command }

fn with_tool(scene: fn()) {
  scenarios.run(
    main,
    autostart: false,
    files: [("terms", "1, -1/2, 1/4,\n-1/8 1/16\n-1/32\n")],
    scene,
  )
}

fn printed(exit_code: u8, text: Str) -> CommandResult {
  CommandResult { exit_code, stdout: "{text}\n" }
}

fn refusal(message: Str) -> CommandResult {
  CommandResult { exit_code: 2, stderr: "findrule: {message}\n" }
}

// The whole report, around the lines that depend on the terms.
fn no_rule_report(details: Str) -> CommandResult {
  printed(1, """
    No rule found, so nothing is predicted.
    {details}
      a rule that gives fewer than half of its sequence's terms
    A rule that reaches back r terms, with powers of n up to d, takes r + (r + 1)*(d + 1)
    terms to fit, after any irregular opening. Zeros and repeats can make it take more.
    """)
}

// The lines on what couldn't be tested. `reaches` are for constant and position-dependent
// multipliers, and `strands` are for even and odd n.
fn too_few_to_test(
  held: Int,
  given: Int,
  reaches: (Int, Int),
  power: Int,
  fitted: Int,
  strands: (Int, Int),
) -> Text {
  """
    With {held} held back, {given} terms are too few to test:
      constant multipliers that reach back more than {reaches.0} terms
      position-dependent multipliers that reach back more than {reaches.1} terms
      multipliers with a power of n above {power}
      any other rule that takes more than {fitted} terms to fit
      a woven rule that takes more than {strands.0} for even n, or {strands.1} for odd n
    """
}

fn spare_zeros_report(limits: Str) -> CommandResult {
  no_rule_report("""
    A rule fitted the earlier terms, but the spare terms are zeros that can't test it.
    Give more terms, or hold back more with --hold.
    {limits}
    """)
}

test "terms come from the command line, a file or standard input" with scenarios {
  with_tool(() => {
    expected = printed(0, """
      Rule: 2*a(n) = -a(n-1) for n >= 1
        Starting from a(0) = 1
        Confirmed by 3 spare terms, a(3) to a(5), held back from fitting
      """)
    expect run_command("1 -1/2 1/4, -1/8,1/16 -1/32") == expected
    expect run_command("--file terms") == expected
    expect run_command("", input: "\u{feff}1\r\n-1/2\r\n1/4\r\n-1/8\r\n1/16\r\n-1/32") == expected
  })
}

test "input that isn't a list of exact terms is refused" with scenarios {
  with_tool(() => {
    expect run_command("1 0.5")
      == refusal(`"0.5" isn't an exact term: write an integer, or a fraction such as -3/4`)
    expect run_command("1,2,,4") == refusal("term 3 is missing: there's nothing before its comma")
    expect run_command("--next 1", input: "1, 2, , 8, 16, 32, 64\n")
      == refusal("term 3 is missing: there's nothing before its comma")
    expect run_command("--file terms 64")
      == refusal("give the terms or --file, but not both (see --help)")
    expect run_command("--file x") == refusal(`"x": no such file or folder`)
    expect run_command("--file terms 1").exit_code == 2
    expect run_command("", input: ['1', 0xff]).exit_code == 2
  })
}

test "nothing is predicted from terms that have commas between their thousands" with scenarios {
  with_tool(() => {
    expect run_command("1,000 2,000 3,000 4,000 5,000 6,000 7,000 8,000 --next 1") == refusal(
      `"1,000" could be one term or several: remove its commas, or put a space after each. `
        + "If it's a decimal, write it as a fraction, such as 3/2"
    )
  })
}

test "nothing is predicted from a term with a decimal comma" with scenarios {
  with_tool(() => {
    expect run_command("1,5 3 6 12 24 48 96 192 --next 1") == refusal(
      `"1,5" could be one term or several: remove its commas, or put a space after each. `
        + "If it's a decimal, write it as a fraction, such as 3/2"
    )
  })
}

test "nothing is predicted from a table of positions and terms" with scenarios {
  with_tool(() => {
    expected = refusal(
      "these look like positions and terms: give just the terms, with --first to number them"
    )
    var fibonacci = "", term = 0, next = 1
    for n in 0..20 {
      fibonacci.add("{n} {term}\n")
      (term, next) = (next, term + next)
    }

    expect run_command("--at 50", input: fibonacci) == expected
    expect run_command("--next 1", input: "2,1\r\n4,2\r\n\r\n6,5\r\n8,14\r\n10,42\r\n12,132\r\n")
      == expected
    expect run_command("--next 1", input: "1,2\n4,8\n16,32,64\n") == printed(0, """
      Rule: a(n) = 2*a(n-1) for n >= 1
        Starting from a(0) = 1
        Confirmed by 3 spare terms, a(4) to a(6), held back from fitting
      a(7) = 128
      """)
  })
}

test "states an irregular opening, with the positions and the spare terms that were asked for"
    with scenarios {
  with_tool(() => {
    expect run_command("--first 1 --hold 2 9 1 1 2 3 5 8 13") == printed(0, """
      Rule: a(n) = a(n-1) + a(n-2) for n >= 4
        Starting from a(2) = 1, a(3) = 1
        After an irregular opening of 1 term, a(1)
        Confirmed by 2 spare terms, a(7) to a(8), held back from fitting
      """)
    expect run_command("--hold 1 1 1 1 1 1 1").exit_code == 2
  })
}

test "multipliers are written for the user's positions" with scenarios {
  with_tool(() => {
    expect run_command("1 1 2 5 14 42 132 429") == printed(0, """
      Rule: (n + 1)*a(n) = (4*n - 2)*a(n-1) for n >= 1
        Starting from a(0) = 1
        Confirmed by 3 spare terms, a(5) to a(7), held back from fitting
      """)
    expect run_command("--first -3 1 1 2 5 14 42 132 429").stdout
      .starts_with("Rule: (n + 4)*a(n) = (4*n + 10)*a(n-1) for n >= -2\n")
  })
}

test "each woven sequence has its own rule, opening and spare terms" with scenarios {
  with_tool(() => {
    expect run_command("--first -1 7 1 2 2 4 6 8 24 16 120 32 720 64") == printed(0, """
      Two sequences are woven together.
      Rule: a(n) = 2*a(n-2) for odd n >= 3
        Starting from a(1) = 2
        After an irregular opening of 1 term, a(-1)
        Confirmed by 2 spare terms, a(9) to a(11), held back from fitting
      Rule: 2*a(n) = (n + 2)*a(n-2) for even n >= 2
        Starting from a(0) = 1
        Confirmed by 1 spare term, a(10), held back from fitting
      """)
  })
}

test "finds the rule of 1 + 3141592661^n" with scenarios {
  with_tool(() => {
    terms = List.filled_by(9, n => "{Integer.from_int(3_141_592_661).pow(n).add_int(1)}")
    expect run_command("--next 1", input: terms[..8].join(" ")) == printed(0, """
      Rule: a(n) = 3141592662*a(n-1) - 3141592661*a(n-2) for n >= 2
        Starting from a(0) = 2, a(1) = 3141592662
        Confirmed by 3 spare terms, a(5) to a(7), held back from fitting
      a(8) = {terms[8]}
      """)
  })
}

test "says when there are too few terms" with scenarios {
  with_tool(() => {
    expect run_command("1 2 4 8 16 --next 1 --at 9") == printed(3, """
      Too few terms to test a rule, so nothing is predicted.
      With 3 held back, it takes at least 6 terms, and you gave 5.
      """)
    expect run_command("").exit_code == 3
    expect run_command("--hold 99 --file terms").exit_code == 3
  })
}

test "says where a rule failed, and what couldn't be tested" with scenarios {
  with_tool(() => {
    expect run_command("1 2 4 8 16 31 --next 1 --at 9") == no_rule_report("""
      A rule fitted the earlier terms, but didn't give the spare term a(5).
      With 3 held back, 6 terms are too few to test:
        constant multipliers that reach back more than 1 term
        position-dependent multipliers
        any other rule that takes more than 3 terms to fit
        a woven rule that takes more than 2 for even n, or 1 for odd n
      """)
  })
}

// The first `count` terms of (n!)^power.
fn factorial_powers(count: Size, power: Size) -> Text {
  var term = Integer.from_int(1), terms = "1"
  for n in 1..count {
    term = term.mul(Integer.from_int(n).pow(power))
    terms.add(" {term}")
  }

  terms
}

test "says when a short rule's powers are too high to test" with scenarios {
  with_tool(() => {
    expect run_command("", input: factorial_powers(30, 11)) == no_rule_report(
      too_few_to_test(
        held: 6,
        given: 30,
        reaches: (11, 7),
        power: 10,
        fitted: 24,
        strands: (12, 12),
      )
    )
    expect run_command("", input: factorial_powers(30, 10)).stdout
      .starts_with("Rule: a(n) = n^10*a(n-1) for n >= 1\n")
    expect run_command("", input: factorial_powers(31, 11)).stdout
      .starts_with("Rule: a(n) = n^11*a(n-1) for n >= 1\n")
  })
}

test "prints the later terms that were asked for, in order and once each" with scenarios {
  with_tool(() => {
    expect run_command("--first 1 2 4 8 16 32 64 --at 70 --at 8 --next 2 --at 10 --at 70")
      == printed(0, """
        Rule: a(n) = 2*a(n-1) for n >= 2
          Starting from a(1) = 2
          Confirmed by 3 spare terms, a(4) to a(6), held back from fitting
        a(7) = 128
        a(8) = 256
        a(10) = 1024
        a(70) = 1180591620717411303424
        """)
    expect run_command("--file terms --at 5")
      == refusal("--at has to be after the given terms, so 6 or more")
    expect run_command("--file terms --next -1").exit_code == 2
  })
}

test "makes up no term where the rule divides by zero" with scenarios {
  with_tool(() => {
    expect run_command("1/9 1/8 1/7 1/6 1/5 1/4 1/3 1/2 --next 3") == printed(4, """
      Rule: (n - 9)*a(n) = (n - 10)*a(n-1) for n >= 1
        Starting from a(0) = 1/9
        Confirmed by 3 spare terms, a(5) to a(7), held back from fitting
      a(8) = 1
      a(9) isn't predicted: the rule divides by zero at n = 9
      a(10) isn't predicted: the rule divides by zero at n = 9
      """)
  })
}

// The exit code, and the lines that follow the report.
fn later_lines(command: Str) -> (Int, Text) {
  result = run_command(command)
  (result.exit_code, result.stdout.lines().filter(line => line.starts_with("a(")).join("\n"))
}

test "--mod gives true remainders, even where the rule divides by a factor of M" with scenarios {
  with_tool(() => {
    expect run_command("1 1 2 5 14 42 132 429 --mod 1000 --next 3 --at 1023") == printed(0, """
      Rule: (n + 1)*a(n) = (4*n - 2)*a(n-1) for n >= 1
        Starting from a(0) = 1
        Confirmed by 3 spare terms, a(5) to a(7), held back from fitting
      a(8) = 430 (mod 1000)
      a(9) = 862 (mod 1000)
      a(10) = 796 (mod 1000)
      a(1023) = 125 (mod 1000)
      """)
    expect later_lines("32 -16 8 -4 2 -1 --mod 7 --next 2")
      == (0, "a(6) = 4 (mod 7)\na(7) = 5 (mod 7)")
  })
}

test "a term that has no remainder doesn't stop those after it" with scenarios {
  with_tool(() => {
    expect later_lines("0 1/2 2 9/2 8 25/2 18 49/2 32 81/2 --mod 6 --next 3")
      == (
        4,
        """
          a(10) = 2 (mod 6)
          a(11) has no remainder modulo 6
          a(12) = 0 (mod 6)
          """,
      )
  })
}

test "--mod takes just a whole number of 2 or more, of any size" with scenarios {
  with_tool(() => {
    for bad in ["1", "0", "-7", "7.0", "14/2", "1e9", "1,000", "seven", ""] {
      result = run_command("1 2 4 8 16 32 --next 1 --mod={bad}")
      expect result.exit_code == 2 and result.stdout == "" and result.stderr.contains("--mod")
    }

    huge = "9".repeat(6000)
    expect later_lines("1 2 4 8 16 32 --next 1 --mod {huge}") == (0, "a(6) = 64 (mod {huge})")
    expect later_lines("1 2 4 8 16 32 --next 1 --mod +02") == (0, "a(6) = 0 (mod 2)")
  })
}

test "a division by zero is named, however far off it is" with scenarios {
  with_tool(() => {
    expect later_lines(
      "1/12 1/11 1/10 1/9 1/8 1/7 1/6 1/5 1/4 1/3 --mod 7 --next 3 --at 1000000000000000000"
    )
      == (
        4,
        """
          a(10) = 4 (mod 7)
          a(11) = 1 (mod 7)
          a(12) isn't predicted: the rule divides by zero at n = 12
          a(1000000000000000000) isn't predicted: the rule divides by zero at n = 12
          """,
      )
    pole = 123_456_789_012_345_678
    terms = List.filled_by(10, n => "1/{pole - n}").join(" ")
    for options in ["", "--mod 7"] {
      expect later_lines("{terms} --at {pole} {options}")
        == (4, "a({pole}) isn't predicted: the rule divides by zero at n = {pole}")
    }
  })
}

test "constant multipliers reach any position, while the terms stay short" with scenarios {
  with_tool(() => {
    expect later_lines("--first -20 0 1/2 2 9/2 8 25/2 18 49/2 32 81/2 --at {Int.max_value()}")
      == (0, "a(9223372036854775807) = 85070591730234616216331789258423533929/2")
    expect later_lines(
      "0 1/2 2 9/2 8 25/2 18 49/2 32 81/2 --mod 6 --at 1000000000000000001 --at 1000000000000000002"
    )
      == (
        4,
        """
          a(1000000000000000001) has no remainder modulo 6
          a(1000000000000000002) = 0 (mod 6)
          """,
      )
  })
}

test "where one strand's terms grow out of reach, the other's are still given" with scenarios {
  with_tool(() => {
    terms = "1 1 3 9 9 25 27 49 81 81 243 121 729 169 2187 225 6561 289 19683 361"
    expect later_lines("{terms} --at 1000000000000000000 --at 1000000000000000001 --at 40")
      == (
        4,
        """
          a(40) = 3486784401
          a(1000000000000000000) isn't predicted: it's out of reach
          a(1000000000000000001) = 1000000000000000002000000000000000001
          """,
      )
  })
}

test "constant multipliers give a remainder at any position" with scenarios {
  with_tool(() => {
    expect later_lines(
      "0 1 1 2 3 5 8 13 --mod 1000000007 --at 1000000000000000000 --at 100 --next 1"
    )
      == (
        0,
        """
          a(8) = 21 (mod 1000000007)
          a(100) = 687995182 (mod 1000000007)
          a(1000000000000000000) = 209783453 (mod 1000000007)
          """,
      )
    modulus = "1" + "0".repeat(30)
    options = "--first 1 --mod {modulus} --next 1 --at 1000000000000000000 --at 1000000000000000001"
    expect later_lines("7 1 2 -1/3 4 1/9 8 -1/27 16 1/81 32 {options}")
      == (
        0,
        """
          a(12) = 893004115226337448559670781893 (mod {modulus})
          a(1000000000000000000) = 266417982829999999999999999997 (mod {modulus})
          a(1000000000000000001) = 835311563087743740081787109376 (mod {modulus})
          """,
      )
  })
}

test "multipliers that depend on position give far remainders, within their reach" with scenarios {
  with_tool(() => {
    expect later_lines("1 1 2 5 14 42 132 429 --mod 1000000007 --at 1000000 --at 100000008")
      == (
        4,
        """
          a(1000000) = 70646122 (mod 1000000007)
          a(100000008) isn't predicted: it's out of reach
          """,
      )
  })
}

test "earlier terms come in rising order, between the report and the later ones" with scenarios {
  with_tool(() => {
    expect run_command("--first 1 --back 4 --next 1", input: "1 1 2 3 5 8 13 21") == printed(0, """
      Rule: a(n) = a(n-1) + a(n-2) for n >= 3
        Starting from a(1) = 1, a(2) = 1
        Confirmed by 3 spare terms, a(6) to a(8), held back from fitting
      a(-3) = 2
      a(-2) = -1
      a(-1) = 1
      a(0) = 0
      a(9) = 34
      """)
    expect run_command("--first 2 --back 3", input: "2 5 14 42 132 429 1430 4862")
      == printed(0, """
        Rule: (n + 1)*a(n) = (4*n - 2)*a(n-1) for n >= 3
          Starting from a(2) = 2
          Confirmed by 3 spare terms, a(7) to a(9), held back from fitting
        a(-1) = -1/2
        a(0) = 1
        a(1) = 1
        """)
  })
}

test "an earlier term of a woven pair goes by its own strand's rule" with scenarios {
  with_tool(() => {
    expect run_command("--back 3", input: "1 1 2 3 4 9 8 27 16 81 32 243") == printed(0, """
      Two sequences are woven together.
      Rule: a(n) = 2*a(n-2) for even n >= 2
        Starting from a(0) = 1
        Confirmed by 1 spare term, a(10), held back from fitting
      Rule: a(n) = 3*a(n-2) for odd n >= 3
        Starting from a(1) = 1
        Confirmed by 2 spare terms, a(9) to a(11), held back from fitting
      a(-3) = 1/9
      a(-2) = 1/2
      a(-1) = 1/3
      """)
  })
}

test "makes up no earlier term where solving for it divides by zero" with scenarios {
  with_tool(() => {
    expect run_command("--first 1 --back 3 --next 1", input: "1 2 6 24 120 720 5040 40320")
      == printed(4, """
        Rule: a(n) = n*a(n-1) for n >= 2
          Starting from a(1) = 1
          Confirmed by 3 spare terms, a(6) to a(8), held back from fitting
        a(-2) isn't predicted: the rule divides by zero at n = 0
        a(-1) isn't predicted: the rule divides by zero at n = 0
        a(0) = 1
        a(9) = 362880
        """)
  })
}

test "makes up no earlier term before an opening that breaks the rule" with scenarios {
  with_tool(() => {
    expect later_lines("7 1 2 1/3 4 1/9 8 1/27 16 1/81 32 --first 1 --back 2 --next 1")
      == (
        4,
        """
          a(-1) isn't predicted: the irregular opening breaks the rule
          a(0) = 3
          a(12) = 1/243
          """,
      )
    expect later_lines("7 1 2 1/3 4 1/9 8 1/27 16 1/81 32 --first 1 --back 1") == (0, "a(0) = 3")
  })
}

test "--mod gives the remainders of earlier terms too" with scenarios {
  with_tool(() => {
    expect run_command("--back 2 --mod 10 --at 100", input: "6 12 24 48 96 192") == printed(4, """
      Rule: a(n) = 2*a(n-1) for n >= 1
        Starting from a(0) = 6
        Confirmed by 3 spare terms, a(3) to a(5), held back from fitting
      a(-2) has no remainder modulo 10
      a(-1) = 3 (mod 10)
      a(100) = 6 (mod 10)
      """)
    expect later_lines("1 1 2 5 14 42 132 429 --back 2 --mod 2")
      == (4, "a(-2) = 0 (mod 2)\na(-1) has no remainder modulo 2")
    expect later_lines("1 1 2 5 14 42 132 429 --back 1 --mod 7") == (0, "a(-1) = 3 (mod 7)")
  })
}

test "--back changes nothing without a rule, and doesn't widen --at" with scenarios {
  with_tool(() => {
    expect run_command("--back 1", input: "1 2 4 8 16") == printed(3, """
      Too few terms to test a rule, so nothing is predicted.
      With 3 held back, it takes at least 6 terms, and you gave 5.
      """)
    expect run_command("1 2 4 8 16 31 --back 1") == run_command("1 2 4 8 16 31")
    expect run_command("--file terms --back 3 --at -1")
      == refusal("--at has to be after the given terms, so 6 or more")
  })
}

test "--back takes just a whole number from 0 to 1000" with scenarios {
  with_tool(() => {
    for bad in ["1001", "-1", "1.0", "4/2", "1e2", "1,000", "99999999999999999999", "two", ""] {
      result = run_command("1 2 4 8 16 32 --back={bad}")
      expect result.exit_code == 2 and result.stdout == "" and result.stderr.contains("--back")
    }

    expect run_command("--file terms --back 0") == run_command("--file terms")
    expect later_lines("7 7 7 7 7 7 --first -2147483648 --back 1000")
      == (0, List.filled_by(1000, index => "a({index - 2_147_484_648}) = 7").join("\n"))
    expect run_command("--help").stdout.contains("--back COUNT")
  })
}

fn stray_term_refusal() -> CommandResult {
  refusal(
    "a term can't come straight after the position of --at: "
      + "repeat --at for each position, or put the terms first (see --help)"
  )
}

test "a second position isn't taken for a term" with scenarios {
  with_tool(() => {
    catalan = "1 1 2 5 14 42 132 429"
    expect run_command("--at 100 101 102 103 104 105 106 107 108 109 110", input: catalan)
      == stray_term_refusal()
    expect run_command("{catalan} --at=100 200") == stray_term_refusal()
    expect run_command("--file terms --at 100 101") == stray_term_refusal()
    expect run_command("--at 30 --at 20 -- {catalan}") == printed(0, """
      Rule: (n + 1)*a(n) = (4*n - 2)*a(n-1) for n >= 1
        Starting from a(0) = 1
        Confirmed by 3 spare terms, a(5) to a(7), held back from fitting
      a(20) = 6564120420
      a(30) = 3814986502092304
      """)
    expect run_command("--file terms --at 100 -- 101")
      == refusal("give the terms or --file, but not both (see --help)")
  })
}

test "options may stand anywhere among the terms, unless a term follows a position" (seed: u64)
    with scenarios {
  with_tool(() => {
    var rng = random.new(seed)
    terms = ["-1", "+1/2", "-1/4", "1/8,", "-1/16", "1/32"]
    options = ["--at -3", "--at=9", "--at 12", "--first -10", "-n1", "--mod=7", "--back 1"]
    expected = run_command("{terms.join(" ")} {options.join(" ")}")
    expect expected.exit_code == 0
    for _ in 0..10 {
      var pieces = terms.map(term => "{term}")
      for option in options { pieces.insert(rng.below(pieces.size + 1), option) }
      if rng.chance(0.5) {
        last = pieces.find_last_where(piece => options.has(piece)) else panic("there are options")
        pieces.insert(last + 1, "--")
      }

      is_stray = List
        .filled_by(pieces.size - 1, i => pieces[i].starts_with("--at") and terms.has(pieces[i + 1]))
        .has(true)
      command = pieces.join(" ")
      expect (command, run_command(command))
        == (command, if is_stray { stray_term_refusal() } else { expected })
    }
  })
}

test "spare zeros don't confirm a rule that they can't test" with scenarios {
  with_tool(() => {
    expect run_command("--next 1", input: "1 0 0 0 0 2 0 0 0 0 4 0 0 0 0") == spare_zeros_report(
      too_few_to_test(held: 3, given: 15, reaches: (5, 3), power: 4, fitted: 12, strands: (6, 6))
    )
  })
}

test "spare zeros don't confirm a strand's rule either, until more are held back" with scenarios {
  with_tool(() => {
    terms = "1 0 0 0 2 0 0 0 4 0 0 0 8 0 0 0"
    expect run_command("--next 1", input: terms) == spare_zeros_report(
      too_few_to_test(held: 3, given: 16, reaches: (6, 3), power: 5, fitted: 13, strands: (7, 6))
    )
    expect run_command("--next 1 --hold 4", input: terms) == printed(0, """
      Two sequences are woven together.
      Rule: a(n) = 2*a(n-4) for even n >= 4
        Starting from a(0) = 1, a(2) = 0
        Confirmed by 2 spare terms, a(12) to a(14), held back from fitting
      Rule: a(n) = 0 for odd n >= 1
        Confirmed by 2 spare terms, a(13) to a(15), held back from fitting
      a(16) = 16
      """)
  })
}

test "spare zeros confirm a rule by which only zeros follow" with scenarios {
  with_tool(() => {
    expect run_command("--next 1", input: "1 10 45 120 210 252 210 120 45 10 1 0 0 0 0")
      == printed(0, """
        Rule: n*a(n) = -(n - 11)*a(n-1) for n >= 1
          Starting from a(0) = 1
          Confirmed by 3 spare terms, a(12) to a(14), held back from fitting
        a(15) = 0
        """)
  })
}

test "a high power of n is written out, for terms that a file has one to a line" with scenarios {
  with_tool(() => {
    apery = "1 5 73 1445 33001 819005 21460825 584307365 16367912425 468690849005 13657436403073"
      + " 403676083788125 12073365010564729 364713572395983725 11111571997143198073"
      + " 341034504521827105445 10534522198396293262825 "
    scenarios.write_file("apery.txt", apery.replace(" ", "\n"))
    expect run_command("-f apery.txt --next 1") == printed(0, """
      Rule: n^3*a(n) = (34*n^3 - 51*n^2 + 27*n - 5)*a(n-1) - (n^3 - 3*n^2 + 3*n - 1)*a(n-2) for n >= 2
        Starting from a(0) = 1, a(1) = 5
        Confirmed by 3 spare terms, a(14) to a(16), held back from fitting
      a(17) = 327259338516161442321485
      """)
  })
}

test "the spare terms have to test a rule, but not each of its multipliers" with scenarios {
  with_tool(() => {
    expect run_command("--hold 2 --next 1", input: "0 1 2 1 0 1 6 1 0 1 18 1 0 1 54 1 0 1\n")
      == printed(0, """
        Rule: a(n) = a(n-2) + 3*a(n-4) - 3*a(n-6) for n >= 6
          Starting from a(0) = 0, a(1) = 1, a(2) = 2, a(3) = 1, a(4) = 0, a(5) = 1
          Confirmed by 2 spare terms, a(16) to a(17), held back from fitting
        a(18) = 162
        """)
  })
}

test "spare zeros don't confirm a longer form of a rule that they can't test" with scenarios {
  with_tool(() => {
    terms = "-1 0 0 0 0 1 0 0 0 0 -2 -2 0 0 0 4 8 4 0 0\n"
    expect run_command("--hold 2 --next 1", input: terms) == spare_zeros_report(
      too_few_to_test(held: 2, given: 20, reaches: (8, 5), power: 7, fitted: 18, strands: (9, 9))
    )
  })
}

test "an opening stops earlier terms only if it breaks the equation" with scenarios {
  with_tool(() => {
    expect run_command("--back 1 -n 1", input: "1 1 2 4 8 16 32 64 128\n") == printed(4, """
      Rule: a(n) = 2*a(n-1) for n >= 2
        Starting from a(1) = 1
        After an irregular opening of 1 term, a(0)
        Confirmed by 3 spare terms, a(6) to a(8), held back from fitting
      a(-1) isn't predicted: the irregular opening breaks the rule
      a(9) = 256
      """)
    expect run_command("--first -2 --back 2", input: "0 -1/2 1 1 2 5 14 42 132 429\n")
      == printed(0, """
        Rule: (n + 1)*a(n) = (4*n - 2)*a(n-1) for n >= 0
          Starting from a(-1) = -1/2
          After an irregular opening of 1 term, a(-2)
          Confirmed by 3 spare terms, a(5) to a(7), held back from fitting
        a(-4) = 0
        a(-3) = 0
        """)
  })
}

test "earlier terms go on between those that divide by zero, if the equation skips them"
    with scenarios {
  with_tool(() => {
    expect run_command("--back 5", input: "1 1 2 3 8 15 48 105 384 945 3840 10395\n")
      == printed(4, """
        Rule: a(n) = n*a(n-2) for n >= 2
          Starting from a(0) = 1, a(1) = 1
          Confirmed by 3 spare terms, a(9) to a(11), held back from fitting
        a(-5) = 1/3
        a(-4) isn't predicted: the rule divides by zero at n = 0
        a(-3) = -1
        a(-2) isn't predicted: the rule divides by zero at n = 0
        a(-1) = 1
        """)
  })
}
