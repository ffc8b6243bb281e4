// These tests run the real main on a simulated machine.
import tasks
import extra/tui
import server/scenarios { HostProcess, run_command, start_command }
import ./frame
import ./testing/output { answers_in, results_in, scorecard_of, screen, stepped_with }

// Runs a scene on a simulated machine that has the program installed. It's here, and not in
// testing/, because only this file can name `main`.
pub fn with_tool(settings: [Str] = [], scene: fn()) {
  scenarios.run(main, autostart: false, settings: settings, scene)
}

test "a pipe gets plain stills from the welcome to the results" with scenarios {
  with_tool(() => {
    ran = run_command("--seed 7")
    expect ran.exit_code == 0 and ran.stderr == ""
    expect ran.stdout.is_ascii() and not ran.stdout.contains("\u{1b}")
    lines = ran.stdout.lines()
    expect lines.all(line => line.size <= 80)
    expect lines[frame.line_count - 1].starts_with(" Good evening!")
    expect lines[lines.size - 9].starts_with(" Darkness.")
    expect results_in(ran.stdout).starts_with("Top Hen: ")
  })
}

test "a fling gets its still, and so does the time check that's due while she's in the air"
    with scenarios {
  with_tool(() => {
    lines = run_command("--seed 11").stdout.lines().map(line => "{line.trim()}")
    at = lines.find("Dot hops off, and Hetty is FLUNG INTO THE RAFTERS!") else panic("she's flung")
    expect lines[at + frame.line_count + 1].starts_with("Ten seconds of sun!")
  })
}

test "the seed that's printed replays the evening" with scenarios {
  with_tool(() => {
    first = run_command("").stdout
    (_, some(rest)) = first.cut_text("(seed ") else panic("no seed was printed")
    expect run_command("--seed {rest.cut(')').0}").stdout == first
  })
}

test "a wrong option is refused" with scenarios {
  with_tool(() => {
    for arguments in ["--seed -1", "--seed hen", "--seed 18446744073709551616", "--color puce"] {
      ran = run_command(arguments)
      expect ran.exit_code == 2 and ran.stdout == ""
    }
  })
}

test "a reader that goes away ends the program quietly" with scenarios {
  with_tool(() => {
    process = start_command("--seed 1")
    process.close_output()
    expect process.wait_for_exit(1m) == 141
    expect process.stderr() == ""
  })
}

test "a terminal gets an animation in real time, with the same result as the stills"
    with scenarios {
  with_tool(() => {
    process = start_command("--seed 7 --color off", has_terminal: true)
    _ = tasks.sleep(10.5s)
    expect screen(process)[20].contains("seed 7   0:50")
    expect process.wait_for_exit(50s) is none
    expect process.wait_for_exit(20s) == 0

    expect screen(process).join("\n").contains(results_in(run_command("--seed 7").stdout))
  })
}

test "a short window keeps the commentary, and says what it needs" with scenarios {
  with_tool(() => {
    process = start_command("--seed 7 --color off", has_terminal: true)
    process.resize(60, 12)
    _ = tasks.sleep(1s)
    lines = screen(process, 60, 12)
    expect lines[10].starts_with(" Good evening!") and lines[11].contains("80x24")
    process.signal(:kill)
  })
}

test "a line typed during the animation reaches the hen" with scenarios {
  with_tool(() => {
    process = start_command("--seed 7 --color off", has_terminal: true)
    process.type_text("Una")
    _ = tasks.sleep(500ms)
    process.type_text(" 9\n")
    _ = tasks.sleep(200ms)
    lines = screen(process)
    expect lines[22].starts_with(` "Una! Perch 9!" yells the crowd`)
    expect lines[23].trim() == `Shout "Quill 3" and Enter:`

    process.close_input()
    expect process.wait_for_exit(90s) == 0
  })
}

test "--step waits for each line, and runs on when the input ends" with scenarios {
  with_tool(() => {
    process = start_command("--seed 7 --step")
    expect process.wait_for_exit(1h) is none
    expect process.stdout().count("TOP HEN AT SUNDOWN") == 1
    process.type_text("\n")
    expect process.wait_for_exit(1h) is none
    expect process.stdout().count("TOP HEN AT SUNDOWN") == 2
    process.close_input()
    expect process.wait_for_exit(1s) == 0
  })
}

test "with --step, a window of 80x24 shows the hen who's been flung" with scenarios {
  with_tool(() => {
    process = start_command("--seed 7 --step --color off", has_terminal: true)
    while not screen(process).any(line => line.contains("Vera is FLUNG")) {
      process.type_text("\n")
      expect process.wait_for_exit(1s) is none
    }

    expect screen(process)[..2].any(line => line.contains("V>") or line.contains("<V"))
    process.signal(:kill)
  })
}

test "with --step, every still stays whole in a window of 80x24 until Enter" with scenarios {
  with_tool(() => {
    process = start_command("--seed 7 --step --color off", has_terminal: true)
    stills = run_command("--seed 7").stdout.lines().map(line => "{line.trim_end()}")
    for still in stills[..stills.size - 7].chunks(frame.line_count + 1) {
      expect process.wait_for_exit(1m) is none
      lines = screen(process).map(line => "{line.trim_end()}")
      expect lines[..frame.line_count] == still[..frame.line_count]
      expect lines[frame.line_count].starts_with(" Press Enter")
      process.type_text("\n")
    }

    expect process.wait_for_exit(1s) == 0
    expect screen(process).any(line => line.starts_with("Top Hen: "))
  })
}

test "with --step, the answer to a shout stays in the window long enough to read" with scenarios {
  with_tool(() => {
    process = start_command("--seed 7 --step --color off", has_terminal: true)
    (shout, answer) = each(("Una 9", ` "Una! Perch 9!"`), ("Mabel 9", " The hens look blank."))
    expect process.wait_for_exit(1s) is none
    process.type_text("{shout}\n")
    expect process.wait_for_exit(1.5s) is none
    expect screen(process).any(line => line.contains(answer))
    process.signal(:kill)
  })
}

test "live, the next frame answers a whole line, and none answers a part" with scenarios {
  with_tool(() => {
    process = start_command("--seed 7 --color off", has_terminal: true)
    _ = tasks.sleep(500ms)
    process.type_text("Una 9; Hetty 1\n")
    _ = tasks.sleep(1s / 15)
    expect screen(process)[22].trim() == `"Una 9! Hetty 1!" yells the crowd, and heads turn.`
    process.close_input()
    expect process.wait_for_exit(90s) == 0
    expect not process.terminal_output().contains("cocks her head")
  })
}

// Each frame of a live evening with seed 7, which takes a line of the input after each.
fn frames_with(input: Str) -> List<List<Text>> {
  process = start_command("--seed 7 --color off", piped_input: input, has_terminal: true)
  expect process.wait_for_exit(90s) == 0
  var pane = tui.Pane.new(80, 24, 0), frames = List<List<Text>>()
  for drawn in process.terminal_output().split_text("\u{1b}[?25l")[1..] {
    _ = pane.push(drawn.bytes)
    frames.push(pane.frame(0).text().lines().map(line => "{line.trim_end()}"))
  }

  frames
}

test "live, a fling happens on time, but is told after the answer has been up for a second"
    with scenarios {
  set_time_limit(120s)
  with_tool(() => {
    blank_lines = each(396, 397)
    quiet = frames_with("")
    frames = frames_with("\n".repeat(blank_lines) + "Hetty 9; Zelda 10\n")
    expect quiet[398][22].contains(", and Vera is ")
    for frame in frames[blank_lines + 1..].first_items(15) {
      expect frame[22] == ` The hens look blank. Try "Quill 3" or "Hetty down".`
    }

    expect frames[blank_lines + 16][22].contains(", and Vera is ")
    expect frames.map(frame => copy frame[..22]) == quiet.map(frame => copy frame[..22])
    expect frames.last() is some(last) and last.has("Top Hen: Vera (seed 7)")
  })
}

test "--coach takes only 1 to 9" with scenarios {
  with_tool(() => {
    ran = run_command("--coach {each("0", "10", "x", "-1")}")
    expect ran.exit_code == 2 and ran.stdout == "" and ran.stderr.lines().size == 1
  })
}

test "a dumb terminal gets stills with no escapes, and the card again after a wrong name"
    with scenarios {
  with_tool(["TERM=dumb"], () => {
    process = start_command("--seed 7 --coach 1", has_terminal: true)
    process.type_text("Mabel\nDot\n")
    expect process.wait_for_exit(1s) == 0
    output = process.terminal_output()
    expect not output.contains("\u{1b}") and output.count(" Evening 1 of 1, seed 7") == 2
    expect output.contains("Top Hen: Vera (seed 7)")
  })
}
