// These tests run the real main on a simulated machine.
import server/scenarios { CommandResult, run_command }

fn with_tool(scene: fn()) {
  scenarios.run(
    main,
    autostart: false,
    files: [("terms", "1, -1/2, 1/4,\n-1/8 1/16\n-1/32\n")],
    scene,
  )
}

fn refusal(message: Str) -> CommandResult {
  CommandResult { exit_code: 2, stderr: "findrule: {message}\n" }
}

test "terms come from the command line, a file or standard input" with scenarios {
  with_tool(() => {
    expected = CommandResult { stdout: "Read 6 terms.\n" }
    expect run_command("1 -1/2 1/4, -1/8,1/16 -1/32") == expected
    expect run_command("--file terms") == expected
    expect run_command("", input: "\u{feff}1\r\n-1/2\r\n1/4\r\n-1/8\r\n1/16\r\n-1/32") == expected
  })
}

test "input that isn't a list of exact terms is refused" with scenarios {
  with_tool(() => {
    expect run_command("1 0.5")
      == refusal(`"0.5" isn't an exact term: write an integer, or a fraction such as -3/4`)
    expect run_command("1,2,,4") == refusal("term 3 is missing: there's nothing before its comma")
    expect run_command("--file x") == refusal(`"x": no such file or folder`)
    expect run_command("--file terms 1").exit_code == 2
    expect run_command("", input: ['1', 0xff]).exit_code == 2
  })
}
