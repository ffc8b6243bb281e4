// The command line itself. The other tests that run the whole program are in end_to_end/.
import server/scenarios { run_command, start_command }

// Runs a scene on a simulated machine that has the program installed. It's here, and not in
// testing/, because only this file can name `main`.
pub fn with_tool(settings: [Str] = [], scene: fn()) {
  scenarios.run(main, autostart: false, settings: settings, scene)
}

test "the seed that's printed replays the evening" with scenarios {
  with_tool(() => {
    first = run_command("").stdout
    (_, some(rest)) = first.cut_text("(seed ") else panic("no seed was printed")
    expect run_command("--seed {rest.cut(')').0}").stdout == first
  })
}

test "a wrong option is refused" with scenarios {
  with_tool(() => {
    for arguments in ["--seed -1", "--seed hen", "--seed 18446744073709551616", "--color puce"] {
      ran = run_command(arguments)
      expect ran.exit_code == 2 and ran.stdout == ""
    }
  })
}

test "a reader that goes away ends the program quietly" with scenarios {
  with_tool(() => {
    process = start_command("--seed 1")
    process.close_output()
    expect process.wait_for_exit(1m) == 141
    expect process.stderr() == ""
  })
}

test "--coach takes only 1 to 9" with scenarios {
  with_tool(() => {
    ran = run_command("--coach {each("0", "10", "x", "-1")}")
    expect ran.exit_code == 2 and ran.stdout == "" and ran.stderr.lines().size == 1
  })
}
