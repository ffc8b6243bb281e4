// These tests run the real main on a simulated machine.
import server/scenarios { run_command, start_command }

fn with_tool(scene: fn()) { scenarios.run(main, autostart: false, scene) }

test "a pipe gets plain stills from the welcome to the results" with scenarios {
  with_tool(() => {
    ran = run_command("--seed 7")
    expect ran.exit_code == 0 and ran.stderr == ""
    expect ran.stdout.is_ascii() and not ran.stdout.contains("\u{1b}")
    lines = ran.stdout.lines()
    expect lines.all(line => line.size <= 80)
    expect lines[frame.line_count - 1].starts_with(" Good evening!")
    expect lines[lines.size - 9].starts_with(" Darkness.")
    expect lines[lines.size - 7].starts_with("Top Hen: ")
  })
}

test "the seed that's printed replays the evening" with scenarios {
  with_tool(() => {
    first = run_command("").stdout
    (_, some(rest)) = first.cut_text("(seed ") else panic("no seed was printed")
    expect run_command("--seed {rest.cut(')').0}").stdout == first
  })
}

test "a wrong option is refused" with scenarios {
  with_tool(() => {
    for arguments in ["--seed -1", "--seed hen", "--seed 18446744073709551616", "--color puce"] {
      ran = run_command(arguments)
      expect ran.exit_code == 2 and ran.stdout == ""
    }
  })
}

test "a reader that goes away ends the program quietly" with scenarios {
  with_tool(() => {
    process = start_command("--seed 1")
    process.close_output()
    expect process.wait_for_exit(1m) == 141
    expect process.stderr() == ""
  })
}
