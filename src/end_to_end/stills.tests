// Stills, in a pipe and on a terminal, with and without --step.
import server/scenarios { run_command, start_command }
import /src/frame
import /src/main { with_tool }
import /src/testing/output { results_in, screen }

test "a pipe gets plain stills from the welcome to the results" with scenarios {
  with_tool(() => {
    ran = run_command("--seed 7")
    expect ran.exit_code == 0 and ran.stderr == ""
    expect ran.stdout.is_ascii() and not ran.stdout.contains("\u{1b}")
    lines = ran.stdout.lines()
    expect lines.all(line => line.size <= 80)
    expect lines[frame.line_count - 1].starts_with(" Good evening!")
    expect lines[lines.size - 9].starts_with(" Darkness.")
    expect results_in(ran.stdout).starts_with("Top Hen: ")
  })
}

test "a fling gets its still, and so does the time check that's due while she's in the air"
    with scenarios {
  with_tool(() => {
    lines = run_command("--seed 11").stdout.lines().map(line => "{line.trim()}")
    at = lines.find("Dot hops off, and Hetty is FLUNG INTO THE RAFTERS!") else panic("she's flung")
    expect lines[at + frame.line_count + 1].starts_with("Ten seconds of sun!")
  })
}

test "a dumb terminal gets stills with no escapes, and the card again after a wrong name"
    with scenarios {
  with_tool(["TERM=dumb"], () => {
    process = start_command("--seed 7 --coach 1", has_terminal: true)
    process.type_text("Mabel\nDot\n")
    expect process.wait_for_exit(1s) == 0
    output = process.terminal_output()
    expect not output.contains("\u{1b}") and output.count(" Evening 1 of 1, seed 7") == 2
    expect output.contains("Top Hen: Vera (seed 7)")
  })
}

test "--step waits for each line, and runs on when the input ends" with scenarios {
  with_tool(() => {
    process = start_command("--seed 7 --step")
    expect process.wait_for_exit(1h) is none
    expect process.stdout().count("TOP HEN AT SUNDOWN") == 1
    process.type_text("\n")
    expect process.wait_for_exit(1h) is none
    expect process.stdout().count("TOP HEN AT SUNDOWN") == 2
    process.close_input()
    expect process.wait_for_exit(1s) == 0
  })
}

test "with --step, a window of 80x24 shows the hen who's been flung" with scenarios {
  with_tool(() => {
    process = start_command("--seed 7 --step --color off", has_terminal: true)
    while not screen(process).any(line => line.contains("Vera is FLUNG")) {
      process.type_text("\n")
      expect process.wait_for_exit(1s) is none
    }

    expect screen(process)[..2].any(line => line.contains("V>") or line.contains("<V"))
    process.signal(:kill)
  })
}

test "with --step, every still stays whole in a window of 80x24 until Enter" with scenarios {
  with_tool(() => {
    process = start_command("--seed 7 --step --color off", has_terminal: true)
    stills = run_command("--seed 7").stdout.lines().map(line => "{line.trim_end()}")
    for still in stills[..stills.size - 7].chunks(frame.line_count + 1) {
      expect process.wait_for_exit(1m) is none
      lines = screen(process).map(line => "{line.trim_end()}")
      expect lines[..frame.line_count] == still[..frame.line_count]
      expect lines[frame.line_count].starts_with(" Press Enter")
      process.type_text("\n")
    }

    expect process.wait_for_exit(1s) == 0
    expect screen(process).any(line => line.starts_with("Top Hen: "))
  })
}

test "with --step, the answer to a shout stays in the window long enough to read" with scenarios {
  with_tool(() => {
    process = start_command("--seed 7 --step --color off", has_terminal: true)
    (shout, answer) = each(("Una 9", ` "Una! Perch 9!"`), ("Mabel 9", " The hens look blank."))
    expect process.wait_for_exit(1s) is none
    process.type_text("{shout}\n")
    expect process.wait_for_exit(1.5s) is none
    expect screen(process).any(line => line.contains(answer))
    process.signal(:kill)
  })
}
