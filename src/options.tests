// Runs the whole command, to test what it accepts and refuses.
import random
import server/scenarios { CommandResult, run_command }
import ./main { later_lines, printed, refusal, with_tool }

// Reading the terms

test "terms come from the command line, a file or standard input" with scenarios {
  with_tool(() => {
    expected = printed(0, """
      Rule: 2*a(n) = -a(n-1) for n >= 1
        Starting from a(0) = 1
        Confirmed by 3 spare terms, a(3) to a(5), held back from fitting
      """)
    expect run_command("1 -1/2 1/4, -1/8,1/16 -1/32") == expected
    expect run_command("--file terms") == expected
    expect run_command("", input: "\u{feff}1\r\n-1/2\r\n1/4\r\n-1/8\r\n1/16\r\n-1/32") == expected
  })
}

test "input that isn't a list of exact terms is refused" with scenarios {
  with_tool(() => {
    expect run_command("1 0.5")
      == refusal(`"0.5" isn't an exact term: write an integer, or a fraction such as -3/4`)
    expect run_command("1,2,,4") == refusal("term 3 is missing: there's nothing before its comma")
    expect run_command("--next 1", input: "1, 2, , 8, 16, 32, 64\n")
      == refusal("term 3 is missing: there's nothing before its comma")
    expect run_command("--file terms 64")
      == refusal("give the terms or --file, but not both (see --help)")
    expect run_command("--file x") == refusal(`"x": no such file or folder`)
    expect run_command("--file terms 1").exit_code == 2
    expect run_command("", input: ['1', 0xff]).exit_code == 2
  })
}

test "nothing is predicted from terms that have commas between their thousands" with scenarios {
  with_tool(() => {
    expect run_command("1,000 2,000 3,000 4,000 5,000 6,000 7,000 8,000 --next 1") == refusal(
      `"1,000" could be one term or several: remove its commas, or put a space after each. `
        + "If it's a decimal, write it as a fraction, such as 3/2"
    )
  })
}

test "nothing is predicted from a term with a decimal comma" with scenarios {
  with_tool(() => {
    expect run_command("1,5 3 6 12 24 48 96 192 --next 1") == refusal(
      `"1,5" could be one term or several: remove its commas, or put a space after each. `
        + "If it's a decimal, write it as a fraction, such as 3/2"
    )
  })
}

test "nothing is predicted from a table of positions and terms" with scenarios {
  with_tool(() => {
    expected = refusal(
      "these look like positions and terms: give just the terms, with --first to number them"
    )
    var fibonacci = "", term = 0, next = 1
    for n in 0..20 {
      fibonacci.add("{n} {term}\n")
      (term, next) = (next, term + next)
    }

    expect run_command("--at 50", input: fibonacci) == expected
    expect run_command("--next 1", input: "2,1\r\n4,2\r\n\r\n6,5\r\n8,14\r\n10,42\r\n12,132\r\n")
      == expected
    expect run_command("--next 1", input: "1,2\n4,8\n16,32,64\n") == printed(0, """
      Rule: a(n) = 2*a(n-1) for n >= 1
        Starting from a(0) = 1
        Confirmed by 3 spare terms, a(4) to a(6), held back from fitting
      a(7) = 128
      """)
  })
}

// The options' values

test "--mod takes just a whole number of 2 or more, of any size" with scenarios {
  with_tool(() => {
    for bad in ["1", "0", "-7", "7.0", "14/2", "1e9", "1,000", "seven", ""] {
      result = run_command("1 2 4 8 16 32 --next 1 --mod={bad}")
      expect result.exit_code == 2 and result.stdout == "" and result.stderr.contains("--mod")
    }

    huge = "9".repeat(6000)
    expect later_lines("1 2 4 8 16 32 --next 1 --mod {huge}") == (0, "a(6) = 64 (mod {huge})")
    expect later_lines("1 2 4 8 16 32 --next 1 --mod +02") == (0, "a(6) = 0 (mod 2)")
  })
}

test "--back takes just a whole number from 0 to 1000" with scenarios {
  with_tool(() => {
    for bad in ["1001", "-1", "1.0", "4/2", "1e2", "1,000", "99999999999999999999", "two", ""] {
      result = run_command("1 2 4 8 16 32 --back={bad}")
      expect result.exit_code == 2 and result.stdout == "" and result.stderr.contains("--back")
    }

    expect run_command("--file terms --back 0") == run_command("--file terms")
    expect later_lines("7 7 7 7 7 7 --first -2147483648 --back 1000")
      == (0, List.filled_by(1000, index => "a({index - 2_147_484_648}) = 7").join("\n"))
    expect run_command("--help").stdout.contains("--back COUNT")
  })
}

// Where the options stand

fn stray_term_refusal() -> CommandResult {
  refusal(
    "a term can't come straight after the position of --at: "
      + "repeat --at for each position, or put the terms first (see --help)"
  )
}

test "a second position isn't taken for a term" with scenarios {
  with_tool(() => {
    catalan = "1 1 2 5 14 42 132 429"
    expect run_command("--at 100 101 102 103 104 105 106 107 108 109 110", input: catalan)
      == stray_term_refusal()
    expect run_command("{catalan} --at=100 200") == stray_term_refusal()
    expect run_command("--file terms --at 100 101") == stray_term_refusal()
    expect run_command("--at 30 --at 20 -- {catalan}") == printed(0, """
      Rule: (n + 1)*a(n) = (4*n - 2)*a(n-1) for n >= 1
        Starting from a(0) = 1
        Confirmed by 3 spare terms, a(5) to a(7), held back from fitting
      a(20) = 6564120420
      a(30) = 3814986502092304
      """)
    expect run_command("--file terms --at 100 -- 101")
      == refusal("give the terms or --file, but not both (see --help)")
  })
}

test "options may stand anywhere among the terms, unless a term follows a position" (seed: u64)
    with scenarios {
  with_tool(() => {
    var rng = random.new(seed)
    terms = ["-1", "+1/2", "-1/4", "1/8,", "-1/16", "1/32"]
    options = ["--at -3", "--at=9", "--at 12", "--first -10", "-n1", "--mod=7", "--back 1"]
    expected = run_command("{terms.join(" ")} {options.join(" ")}")
    expect expected.exit_code == 0
    for _ in 0..10 {
      var pieces = terms.map(term => "{term}")
      for option in options { pieces.insert(rng.below(pieces.size + 1), option) }
      if rng.chance(0.5) {
        last = pieces.find_last_where(piece => options.has(piece)) else panic("there are options")
        pieces.insert(last + 1, "--")
      }

      is_stray = List
        .filled_by(pieces.size - 1, i => pieces[i].starts_with("--at") and terms.has(pieces[i + 1]))
        .has(true)
      command = pieces.join(" ")
      expect (command, run_command(command))
        == (command, if is_stray { stray_term_refusal() } else { expected })
    }
  })
}
