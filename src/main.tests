// These tests run the real main on a simulated machine.
import tasks
import extra/tui
import server/scenarios { HostProcess, run_command, start_command }
import ./frame
import ./testing/output { answers_in, results_in, scorecard_of, screen, stepped_with }

// Runs a scene on a simulated machine that has the program installed. It's here, and not in
// testing/, because only this file can name `main`.
pub fn with_tool(settings: [Str] = [], scene: fn()) {
  scenarios.run(main, autostart: false, settings: settings, scene)
}

test "a pipe gets plain stills from the welcome to the results" with scenarios {
  with_tool(() => {
    ran = run_command("--seed 7")
    expect ran.exit_code == 0 and ran.stderr == ""
    expect ran.stdout.is_ascii() and not ran.stdout.contains("\u{1b}")
    lines = ran.stdout.lines()
    expect lines.all(line => line.size <= 80)
    expect lines[frame.line_count - 1].starts_with(" Good evening!")
    expect lines[lines.size - 9].starts_with(" Darkness.")
    expect results_in(ran.stdout).starts_with("Top Hen: ")
  })
}

test "a fling gets its still, and so does the time check that's due while she's in the air"
    with scenarios {
  with_tool(() => {
    lines = run_command("--seed 11").stdout.lines().map(line => "{line.trim()}")
    at = lines.find("Dot hops off, and Hetty is FLUNG INTO THE RAFTERS!") else panic("she's flung")
    expect lines[at + frame.line_count + 1].starts_with("Ten seconds of sun!")
  })
}

test "the seed that's printed replays the evening" with scenarios {
  with_tool(() => {
    first = run_command("").stdout
    (_, some(rest)) = first.cut_text("(seed ") else panic("no seed was printed")
    expect run_command("--seed {rest.cut(')').0}").stdout == first
  })
}

test "a wrong option is refused" with scenarios {
  with_tool(() => {
    for arguments in ["--seed -1", "--seed hen", "--seed 18446744073709551616", "--color puce"] {
      ran = run_command(arguments)
      expect ran.exit_code == 2 and ran.stdout == ""
    }
  })
}

test "a reader that goes away ends the program quietly" with scenarios {
  with_tool(() => {
    process = start_command("--seed 1")
    process.close_output()
    expect process.wait_for_exit(1m) == 141
    expect process.stderr() == ""
  })
}

test "a terminal gets an animation in real time, with the same result as the stills"
    with scenarios {
  with_tool(() => {
    process = start_command("--seed 7 --color off", has_terminal: true)
    _ = tasks.sleep(10.5s)
    expect screen(process)[20].contains("seed 7   0:50")
    expect process.wait_for_exit(50s) is none
    expect process.wait_for_exit(20s) == 0

    expect screen(process).join("\n").contains(results_in(run_command("--seed 7").stdout))
  })
}

test "a short window keeps the commentary, and says what it needs" with scenarios {
  with_tool(() => {
    process = start_command("--seed 7 --color off", has_terminal: true)
    process.resize(60, 12)
    _ = tasks.sleep(1s)
    lines = screen(process, 60, 12)
    expect lines[10].starts_with(" Good evening!") and lines[11].contains("80x24")
    process.signal(:kill)
  })
}

test "a line typed during the animation reaches the hen" with scenarios {
  with_tool(() => {
    process = start_command("--seed 7 --color off", has_terminal: true)
    process.type_text("Una")
    _ = tasks.sleep(500ms)
    process.type_text(" 9\n")
    _ = tasks.sleep(200ms)
    lines = screen(process)
    expect lines[22].starts_with(` "Una! Perch 9!" yells the crowd`)
    expect lines[23].trim() == `Shout "Quill 3" and Enter:`

    process.close_input()
    expect process.wait_for_exit(90s) == 0
  })
}

test "--step waits for each line, and runs on when the input ends" with scenarios {
  with_tool(() => {
    process = start_command("--seed 7 --step")
    expect process.wait_for_exit(1h) is none
    expect process.stdout().count("TOP HEN AT SUNDOWN") == 1
    process.type_text("\n")
    expect process.wait_for_exit(1h) is none
    expect process.stdout().count("TOP HEN AT SUNDOWN") == 2
    process.close_input()
    expect process.wait_for_exit(1s) == 0
  })
}

test "with --step, a window of 80x24 shows the hen who's been flung" with scenarios {
  with_tool(() => {
    process = start_command("--seed 7 --step --color off", has_terminal: true)
    while not screen(process).any(line => line.contains("Vera is FLUNG")) {
      process.type_text("\n")
      expect process.wait_for_exit(1s) is none
    }

    expect screen(process)[..2].any(line => line.contains("V>") or line.contains("<V"))
    process.signal(:kill)
  })
}

test "with --step, every still stays whole in a window of 80x24 until Enter" with scenarios {
  with_tool(() => {
    process = start_command("--seed 7 --step --color off", has_terminal: true)
    stills = run_command("--seed 7").stdout.lines().map(line => "{line.trim_end()}")
    for still in stills[..stills.size - 7].chunks(frame.line_count + 1) {
      expect process.wait_for_exit(1m) is none
      lines = screen(process).map(line => "{line.trim_end()}")
      expect lines[..frame.line_count] == still[..frame.line_count]
      expect lines[frame.line_count].starts_with(" Press Enter")
      process.type_text("\n")
    }

    expect process.wait_for_exit(1s) == 0
    expect screen(process).any(line => line.starts_with("Top Hen: "))
  })
}

test "with --step, the answer to a shout stays in the window long enough to read" with scenarios {
  with_tool(() => {
    process = start_command("--seed 7 --step --color off", has_terminal: true)
    (shout, answer) = each(("Una 9", ` "Una! Perch 9!"`), ("Mabel 9", " The hens look blank."))
    expect process.wait_for_exit(1s) is none
    process.type_text("{shout}\n")
    expect process.wait_for_exit(1.5s) is none
    expect screen(process).any(line => line.contains(answer))
    process.signal(:kill)
  })
}

test "the same shouts give the same evening, however the lines end" with scenarios {
  with_tool(() => {
    heckled = run_command("--seed 7 --step", input: "Una 9\n\nd1\n").stdout
    expect heckled.contains(`"Una! Perch 9!"`) and heckled.contains(`"Dot! Perch 1!"`)
    expect run_command("--seed 7 --step", input: "Una 9\r\n\r\nd1").stdout == heckled
    expect run_command("--seed 7 --step").stdout.last_bytes(500) != heckled.last_bytes(500)
  })
}

test "bytes that aren't text are just noise" with scenarios {
  with_tool(() => {
    ran = run_command("--seed 7 --step", input: [0xff, 0, 0x1b, '\n'])
    expect ran.exit_code == 0 and ran.stdout.contains("The hens look blank.")
  })
}

test "two or three shouts on a line are all heard, and get one answer" with scenarios {
  with_tool(() => {
    (line, yells, results) = each(
      ("Una 9; Hetty 1", "Una 9! Hetty 1!", "1. Dot   102.3 cm  perch 1|2. Quill  73.9 cm"),
      ("Hetty 1; Una 9", "Hetty 1! Una 9!", "1. Dot   102.3 cm  perch 1|2. Quill  73.9 cm"),
      ("u9;h1;z5", "Una 9! Hetty 1! Zelda 5!", "1. Zelda  87.9 cm  perch 1"),
      ("Zelda 5; Una, get down!", "Zelda 5! Una down!", "1. Dot    98.1 cm  perch 4"),
      ("Una 1; Una 9", "Una 1! Una 9!", "1. Dot    93.5 cm  perch 6"),
    )

    output = stepped_with(line)
    expect answers_in(output) == ["\"{yells}\" yells the crowd, and heads turn."]
    for result in results.split('|') { expect results_in(output).contains(result) }
  })
}

test "the later of two shouts at a hen replaces the earlier" with scenarios {
  with_tool(() => {
    expect results_in(stepped_with("Una 1; Una 9")) == results_in(stepped_with("Una 9"))
  })
}

const una_is_called = `"Una! Perch 9!" yells the crowd, and Una cocks her head.`

test "blank parts are skipped, and a line of them is a blank line" with scenarios {
  with_tool(() => {
    output = stepped_with(";Una 9;; ;")
    expect output == stepped_with("Una 9") and answers_in(output) == [una_is_called]
    quiet = stepped_with("")
    expect answers_in(quiet).is_empty()
    for blank_lines in [0, 32] { expect stepped_with(" ; ;", blank_lines) == quiet }
  })
}

test "a line with a typo or a fourth shout does nothing" with scenarios {
  with_tool(() => {
    output = stepped_with(each("Una 9; Hetty 10", "Una 9; Mabel 1", "u9;h1;z5;d2"))
    expect answers_in(output) == [`The hens look blank. Try "Quill 3" or "Hetty down".`]
    expect results_in(output) == results_in(stepped_with(""))
  })
}

test "a missed semicolon spoils the line, and costs a coach no breath" with scenarios {
  with_tool(() => {
    line = each(
      "Una 9, Hetty 1",
      "Una 9: Hetty 1",
      "Una 9 Hetty 1; z5",
      "Una DOWN, Hetty 1",
      "Una 9 and Hetty down",
    )

    refusal = `The hens look blank. Try "Quill 3" or "Hetty down".`
    output = stepped_with(line)
    expect answers_in(output) == [refusal]
    expect results_in(output) == results_in(stepped_with(""))

    coached = run_command("--seed 7 --coach 1 --step", input: "Una\n{line}\n9\n").stdout
    expect coached.contains(refusal) and coached.contains(una_is_called)
    expect coached.cut_text(una_is_called).0.count("out of breath") == 0
  })
}

test "other words may come between a hen's name and her place" with scenarios {
  with_tool(() => {
    output = stepped_with("Una go to perch 9")
    expect answers_in(output) == [una_is_called] and output.contains("1. Dot    93.5 cm  perch 6")
  })
}

// Dot and Quill are sulking at the fifth still.
test "a sulking hen ignores her own shout, and doesn't stop the others" with scenarios {
  with_tool(() => {
    output = stepped_with(each("Dot 3; Una 9", "Una 9; Dot 3"), blank_lines: 4)
    expect answers_in(output) == [una_is_called]
    expect output.contains("1. Dot   175.0 cm  rafters") and output.contains("2. Zelda  74.6 cm")
  })
}

test "if no shout on a line is heard, the first gets the answer" with scenarios {
  with_tool(() => {
    output = stepped_with("Dot 3; Quill 5", blank_lines: 4)
    expect answers_in(output) == ["Dot is sulking, and pretends not to hear."]
    expect results_in(output) == results_in(stepped_with(""))
  })
}

test "after sundown, a line is too late just once, understood or not" with scenarios {
  with_tool(() => {
    output = stepped_with(each("Una 9; Hetty 1", "Una 9; nonsense"), blank_lines: 32)
    expect answers_in(output) == ["Too late for advice. It's too dark to fly."]
  })
}

test "a hen who's flung before she can follow a shout follows it from the rafters" with scenarios {
  with_tool(() => {
    (line, results) = each(
      ("Vera down; Una down", "1. Hetty  63.9 cm  perch 2|Vera    0.0 cm  straw"),
      ("Vera 9; Una down", "1. Vera   72.4 cm  perch 9"),
      ("Una down", "1. Vera  175.0 cm  rafters"),
    )

    output = stepped_with(line, blank_lines: 30)
    expect output.cut_text("yells the crowd").1 is some(rest) and rest.contains(", and Vera is ")
    for result in results.split('|') { expect results_in(output).contains(result) }
  })
}

test "live, the next frame answers a whole line, and none answers a part" with scenarios {
  with_tool(() => {
    process = start_command("--seed 7 --color off", has_terminal: true)
    _ = tasks.sleep(500ms)
    process.type_text("Una 9; Hetty 1\n")
    _ = tasks.sleep(1s / 15)
    expect screen(process)[22].trim() == `"Una 9! Hetty 1!" yells the crowd, and heads turn.`
    process.close_input()
    expect process.wait_for_exit(90s) == 0
    expect not process.terminal_output().contains("cocks her head")
  })
}

// Each frame of a live evening with seed 7, which takes a line of the input after each.
fn frames_with(input: Str) -> List<List<Text>> {
  process = start_command("--seed 7 --color off", piped_input: input, has_terminal: true)
  expect process.wait_for_exit(90s) == 0
  var pane = tui.Pane.new(80, 24, 0), frames = List<List<Text>>()
  for drawn in process.terminal_output().split_text("\u{1b}[?25l")[1..] {
    _ = pane.push(drawn.bytes)
    frames.push(pane.frame(0).text().lines().map(line => "{line.trim_end()}"))
  }

  frames
}

test "live, a fling happens on time, but is told after the answer has been up for a second"
    with scenarios {
  set_time_limit(120s)
  with_tool(() => {
    blank_lines = each(396, 397)
    quiet = frames_with("")
    frames = frames_with("\n".repeat(blank_lines) + "Hetty 9; Zelda 10\n")
    expect quiet[398][22].contains(", and Vera is ")
    for frame in frames[blank_lines + 1..].first_items(15) {
      expect frame[22] == ` The hens look blank. Try "Quill 3" or "Hetty down".`
    }

    expect frames[blank_lines + 16][22].contains(", and Vera is ")
    expect frames.map(frame => copy frame[..22]) == quiet.map(frame => copy frame[..22])
    expect frames.last() is some(last) and last.has("Top Hen: Vera (seed 7)")
  })
}

test "--coach takes only 1 to 9" with scenarios {
  with_tool(() => {
    ran = run_command("--coach {each("0", "10", "x", "-1")}")
    expect ran.exit_code == 2 and ran.stdout == "" and ran.stderr.lines().size == 1
  })
}

test "a hen who loses her scuffle forgets the shout that she heard on her way" with scenarios {
  with_tool(() => {
    output = stepped_with("Hetty 1", blank_lines: 25)
    expect answers_in(output) == [`"Hetty! Perch 1!" yells the crowd, and Hetty cocks her head.`]
    expect results_in(output) == results_in(stepped_with(""))
    expect output.contains("1. Vera  175.0 cm  rafters")
    expect output.contains("2. Hetty  80.5 cm  perch 2")
  })
}

test "after last light, the prompt asks for no shout, and one gets no answer" with scenarios {
  with_tool(() => {
    output = stepped_with("u9;h1", blank_lines: 33)
    prompts = output.lines().filter(line => line.starts_with(" Press Enter"))
    expect prompts[33] == " Press Enter to go on."
    expect answers_in(output).is_empty() and output == stepped_with("")
  })
}

test "a shout can be spelled in several ways, but not as a question" with scenarios {
  with_tool(() => {
    for line in ["Una9", "Una 09", "Una, before sundown, 9"] {
      expect stepped_with(line) == stepped_with("Una 9")
    }

    expect answers_in(stepped_with("Una 9?"))
      == [`The hens look blank. Try "Quill 3" or "Hetty down".`]
  })
}

test "a refusal shifts the next still, and so the moment of the next shout" with scenarios {
  with_tool(() => {
    expect stepped_with("Una 9; Hetty 10\nUna 9", blank_lines: 2)
      .contains("Top Hen: Dot (seed 7)\n1. Dot    93.5 cm  perch 1")

    tie = results_in(stepped_with("Una 9", blank_lines: 3))
    expect tie.starts_with("Top Hen: Dot & Vera (seed 7)") and tie.count(" cm  rafters") == 2
  })
}

test "a dumb terminal gets stills with no escapes, and the card again after a wrong name"
    with scenarios {
  with_tool(["TERM=dumb"], () => {
    process = start_command("--seed 7 --coach 1", has_terminal: true)
    process.type_text("Mabel\nDot\n")
    expect process.wait_for_exit(1s) == 0
    output = process.terminal_output()
    expect not output.contains("\u{1b}") and output.count(" Evening 1 of 1, seed 7") == 2
    expect output.contains("Top Hen: Vera (seed 7)")
  })
}
