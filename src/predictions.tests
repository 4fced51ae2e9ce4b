// Runs the whole command, to test the lines for earlier and later terms.
import server/scenarios { run_command }
import ./main { later_lines, printed, refusal, with_tool }

// Later terms

test "prints the later terms that were asked for, in order and once each" with scenarios {
  with_tool(() => {
    expect run_command("--first 1 2 4 8 16 32 64 --at 70 --at 8 --next 2 --at 10 --at 70")
      == printed(0, """
        Rule: a(n) = 2*a(n-1) for n >= 2
          Starting from a(1) = 2
          Confirmed by 3 spare terms, a(4) to a(6), held back from fitting
        a(7) = 128
        a(8) = 256
        a(10) = 1024
        a(70) = 1180591620717411303424
        """)
    expect run_command("--file terms --at 5")
      == refusal("--at has to be after the given terms, so 6 or more")
    expect run_command("--file terms --next -1").exit_code == 2
  })
}

test "makes up no term where the rule divides by zero" with scenarios {
  with_tool(() => {
    expect run_command("1/9 1/8 1/7 1/6 1/5 1/4 1/3 1/2 --next 3") == printed(4, """
      Rule: (n - 9)*a(n) = (n - 10)*a(n-1) for n >= 1
        Starting from a(0) = 1/9
        Confirmed by 3 spare terms, a(5) to a(7), held back from fitting
      a(8) = 1
      a(9) isn't predicted: the rule divides by zero at n = 9
      a(10) isn't predicted: the rule divides by zero at n = 9
      """)
  })
}

// Far terms

test "constant multipliers reach any position, while the terms stay short" with scenarios {
  with_tool(() => {
    expect later_lines("--first -20 0 1/2 2 9/2 8 25/2 18 49/2 32 81/2 --at {Int.max_value()}")
      == (0, "a(9223372036854775807) = 85070591730234616216331789258423533929/2")
    expect later_lines(
      "0 1/2 2 9/2 8 25/2 18 49/2 32 81/2 --mod 6 --at 1000000000000000001 --at 1000000000000000002"
    )
      == (
        4,
        """
          a(1000000000000000001) has no remainder modulo 6
          a(1000000000000000002) = 0 (mod 6)
          """,
      )
  })
}

test "where one strand's terms grow out of reach, the other's are still given" with scenarios {
  with_tool(() => {
    terms = "1 1 3 9 9 25 27 49 81 81 243 121 729 169 2187 225 6561 289 19683 361"
    expect later_lines("{terms} --at 1000000000000000000 --at 1000000000000000001 --at 40")
      == (
        4,
        """
          a(40) = 3486784401
          a(1000000000000000000) isn't predicted: it's out of reach
          a(1000000000000000001) = 1000000000000000002000000000000000001
          """,
      )
  })
}

test "a division by zero is named, however far off it is" with scenarios {
  with_tool(() => {
    expect later_lines(
      "1/12 1/11 1/10 1/9 1/8 1/7 1/6 1/5 1/4 1/3 --mod 7 --next 3 --at 1000000000000000000"
    )
      == (
        4,
        """
          a(10) = 4 (mod 7)
          a(11) = 1 (mod 7)
          a(12) isn't predicted: the rule divides by zero at n = 12
          a(1000000000000000000) isn't predicted: the rule divides by zero at n = 12
          """,
      )
    pole = 123_456_789_012_345_678
    terms = List.filled_by(10, n => "1/{pole - n}").join(" ")
    for options in ["", "--mod 7"] {
      expect later_lines("{terms} --at {pole} {options}")
        == (4, "a({pole}) isn't predicted: the rule divides by zero at n = {pole}")
    }
  })
}

// Remainders of later terms

test "--mod gives true remainders, even where the rule divides by a factor of M" with scenarios {
  with_tool(() => {
    expect run_command("1 1 2 5 14 42 132 429 --mod 1000 --next 3 --at 1023") == printed(0, """
      Rule: (n + 1)*a(n) = (4*n - 2)*a(n-1) for n >= 1
        Starting from a(0) = 1
        Confirmed by 3 spare terms, a(5) to a(7), held back from fitting
      a(8) = 430 (mod 1000)
      a(9) = 862 (mod 1000)
      a(10) = 796 (mod 1000)
      a(1023) = 125 (mod 1000)
      """)
    expect later_lines("32 -16 8 -4 2 -1 --mod 7 --next 2")
      == (0, "a(6) = 4 (mod 7)\na(7) = 5 (mod 7)")
  })
}

test "a term that has no remainder doesn't stop those after it" with scenarios {
  with_tool(() => {
    expect later_lines("0 1/2 2 9/2 8 25/2 18 49/2 32 81/2 --mod 6 --next 3")
      == (
        4,
        """
          a(10) = 2 (mod 6)
          a(11) has no remainder modulo 6
          a(12) = 0 (mod 6)
          """,
      )
  })
}

test "constant multipliers give a remainder at any position" with scenarios {
  with_tool(() => {
    expect later_lines(
      "0 1 1 2 3 5 8 13 --mod 1000000007 --at 1000000000000000000 --at 100 --next 1"
    )
      == (
        0,
        """
          a(8) = 21 (mod 1000000007)
          a(100) = 687995182 (mod 1000000007)
          a(1000000000000000000) = 209783453 (mod 1000000007)
          """,
      )
    modulus = "1" + "0".repeat(30)
    options = "--first 1 --mod {modulus} --next 1 --at 1000000000000000000 --at 1000000000000000001"
    expect later_lines("7 1 2 -1/3 4 1/9 8 -1/27 16 1/81 32 {options}")
      == (
        0,
        """
          a(12) = 893004115226337448559670781893 (mod {modulus})
          a(1000000000000000000) = 266417982829999999999999999997 (mod {modulus})
          a(1000000000000000001) = 835311563087743740081787109376 (mod {modulus})
          """,
      )
  })
}

test "multipliers that depend on position give far remainders, within their reach" with scenarios {
  with_tool(() => {
    expect later_lines("1 1 2 5 14 42 132 429 --mod 1000000007 --at 1000000 --at 100000008")
      == (
        4,
        """
          a(1000000) = 70646122 (mod 1000000007)
          a(100000008) isn't predicted: it's out of reach
          """,
      )
  })
}

// Earlier terms

test "earlier terms come in rising order, between the report and the later ones" with scenarios {
  with_tool(() => {
    expect run_command("--first 1 --back 4 --next 1", input: "1 1 2 3 5 8 13 21") == printed(0, """
      Rule: a(n) = a(n-1) + a(n-2) for n >= 3
        Starting from a(1) = 1, a(2) = 1
        Confirmed by 3 spare terms, a(6) to a(8), held back from fitting
      a(-3) = 2
      a(-2) = -1
      a(-1) = 1
      a(0) = 0
      a(9) = 34
      """)
    expect run_command("--first 2 --back 3", input: "2 5 14 42 132 429 1430 4862")
      == printed(0, """
        Rule: (n + 1)*a(n) = (4*n - 2)*a(n-1) for n >= 3
          Starting from a(2) = 2
          Confirmed by 3 spare terms, a(7) to a(9), held back from fitting
        a(-1) = -1/2
        a(0) = 1
        a(1) = 1
        """)
  })
}

test "an earlier term of a woven pair goes by its own strand's rule" with scenarios {
  with_tool(() => {
    expect run_command("--back 3", input: "1 1 2 3 4 9 8 27 16 81 32 243") == printed(0, """
      Two sequences are woven together.
      Rule: a(n) = 2*a(n-2) for even n >= 2
        Starting from a(0) = 1
        Confirmed by 1 spare term, a(10), held back from fitting
      Rule: a(n) = 3*a(n-2) for odd n >= 3
        Starting from a(1) = 1
        Confirmed by 2 spare terms, a(9) to a(11), held back from fitting
      a(-3) = 1/9
      a(-2) = 1/2
      a(-1) = 1/3
      """)
  })
}

test "makes up no earlier term where solving for it divides by zero" with scenarios {
  with_tool(() => {
    expect run_command("--first 1 --back 3 --next 1", input: "1 2 6 24 120 720 5040 40320")
      == printed(4, """
        Rule: a(n) = n*a(n-1) for n >= 2
          Starting from a(1) = 1
          Confirmed by 3 spare terms, a(6) to a(8), held back from fitting
        a(-2) isn't predicted: the rule divides by zero at n = 0
        a(-1) isn't predicted: the rule divides by zero at n = 0
        a(0) = 1
        a(9) = 362880
        """)
  })
}

test "earlier terms go on between those that divide by zero, if the equation skips them"
    with scenarios {
  with_tool(() => {
    expect run_command("--back 5", input: "1 1 2 3 8 15 48 105 384 945 3840 10395\n")
      == printed(4, """
        Rule: a(n) = n*a(n-2) for n >= 2
          Starting from a(0) = 1, a(1) = 1
          Confirmed by 3 spare terms, a(9) to a(11), held back from fitting
        a(-5) = 1/3
        a(-4) isn't predicted: the rule divides by zero at n = 0
        a(-3) = -1
        a(-2) isn't predicted: the rule divides by zero at n = 0
        a(-1) = 1
        """)
  })
}

test "makes up no earlier term before an opening that breaks the rule" with scenarios {
  with_tool(() => {
    expect later_lines("7 1 2 1/3 4 1/9 8 1/27 16 1/81 32 --first 1 --back 2 --next 1")
      == (
        4,
        """
          a(-1) isn't predicted: the irregular opening breaks the rule
          a(0) = 3
          a(12) = 1/243
          """,
      )
    expect later_lines("7 1 2 1/3 4 1/9 8 1/27 16 1/81 32 --first 1 --back 1") == (0, "a(0) = 3")
  })
}

test "an opening stops earlier terms only if it breaks the equation" with scenarios {
  with_tool(() => {
    expect run_command("--back 1 -n 1", input: "1 1 2 4 8 16 32 64 128\n") == printed(4, """
      Rule: a(n) = 2*a(n-1) for n >= 2
        Starting from a(1) = 1
        After an irregular opening of 1 term, a(0)
        Confirmed by 3 spare terms, a(6) to a(8), held back from fitting
      a(-1) isn't predicted: the irregular opening breaks the rule
      a(9) = 256
      """)
    expect run_command("--first -2 --back 2", input: "0 -1/2 1 1 2 5 14 42 132 429\n")
      == printed(0, """
        Rule: (n + 1)*a(n) = (4*n - 2)*a(n-1) for n >= 0
          Starting from a(-1) = -1/2
          After an irregular opening of 1 term, a(-2)
          Confirmed by 3 spare terms, a(5) to a(7), held back from fitting
        a(-4) = 0
        a(-3) = 0
        """)
  })
}

test "--mod gives the remainders of earlier terms too" with scenarios {
  with_tool(() => {
    expect run_command("--back 2 --mod 10 --at 100", input: "6 12 24 48 96 192") == printed(4, """
      Rule: a(n) = 2*a(n-1) for n >= 1
        Starting from a(0) = 6
        Confirmed by 3 spare terms, a(3) to a(5), held back from fitting
      a(-2) has no remainder modulo 10
      a(-1) = 3 (mod 10)
      a(100) = 6 (mod 10)
      """)
    expect later_lines("1 1 2 5 14 42 132 429 --back 2 --mod 2")
      == (4, "a(-2) = 0 (mod 2)\na(-1) has no remainder modulo 2")
    expect later_lines("1 1 2 5 14 42 132 429 --back 1 --mod 7") == (0, "a(-1) = 3 (mod 7)")
  })
}

test "--back changes nothing without a rule, and doesn't widen --at" with scenarios {
  with_tool(() => {
    expect run_command("--back 1", input: "1 2 4 8 16") == printed(3, """
      Too few terms to test a rule, so nothing is predicted.
      With 3 held back, it takes at least 6 terms, and you gave 5.
      """)
    expect run_command("1 2 4 8 16 31 --back 1") == run_command("1 2 4 8 16 31")
    expect run_command("--file terms --back 3 --at -1")
      == refusal("--at has to be after the given terms, so 6 or more")
  })
}
