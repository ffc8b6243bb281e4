// These tests run the real main on a simulated machine.
import tasks
import extra/tui
import server/scenarios { HostProcess, run_command, start_command }
import ./card
import ./frame
import ./testing/output { answers_in, results_in, scorecard_of, screen, stepped_with }

// Runs a scene on a simulated machine that has the program installed. It's here, and not in
// testing/, because only this file can name `main`.
pub fn with_tool(settings: [Str] = [], scene: fn()) {
  scenarios.run(main, autostart: false, settings: settings, scene)
}

test "a pipe gets plain stills from the welcome to the results" with scenarios {
  with_tool(() => {
    ran = run_command("--seed 7")
    expect ran.exit_code == 0 and ran.stderr == ""
    expect ran.stdout.is_ascii() and not ran.stdout.contains("\u{1b}")
    lines = ran.stdout.lines()
    expect lines.all(line => line.size <= 80)
    expect lines[frame.line_count - 1].starts_with(" Good evening!")
    expect lines[lines.size - 9].starts_with(" Darkness.")
    expect results_in(ran.stdout).starts_with("Top Hen: ")
  })
}

test "a fling gets its still, and so does the time check that's due while she's in the air"
    with scenarios {
  with_tool(() => {
    lines = run_command("--seed 11").stdout.lines().map(line => "{line.trim()}")
    at = lines.find("Dot hops off, and Hetty is FLUNG INTO THE RAFTERS!") else panic("she's flung")
    expect lines[at + frame.line_count + 1].starts_with("Ten seconds of sun!")
  })
}

test "the seed that's printed replays the evening" with scenarios {
  with_tool(() => {
    first = run_command("").stdout
    (_, some(rest)) = first.cut_text("(seed ") else panic("no seed was printed")
    expect run_command("--seed {rest.cut(')').0}").stdout == first
  })
}

test "a wrong option is refused" with scenarios {
  with_tool(() => {
    for arguments in ["--seed -1", "--seed hen", "--seed 18446744073709551616", "--color puce"] {
      ran = run_command(arguments)
      expect ran.exit_code == 2 and ran.stdout == ""
    }
  })
}

test "a reader that goes away ends the program quietly" with scenarios {
  with_tool(() => {
    process = start_command("--seed 1")
    process.close_output()
    expect process.wait_for_exit(1m) == 141
    expect process.stderr() == ""
  })
}

test "a terminal gets an animation in real time, with the same result as the stills"
    with scenarios {
  with_tool(() => {
    process = start_command("--seed 7 --color off", has_terminal: true)
    _ = tasks.sleep(10.5s)
    expect screen(process)[20].contains("seed 7   0:50")
    expect process.wait_for_exit(50s) is none
    expect process.wait_for_exit(20s) == 0

    expect screen(process).join("\n").contains(results_in(run_command("--seed 7").stdout))
  })
}

test "a short window keeps the commentary, and says what it needs" with scenarios {
  with_tool(() => {
    process = start_command("--seed 7 --color off", has_terminal: true)
    process.resize(60, 12)
    _ = tasks.sleep(1s)
    lines = screen(process, 60, 12)
    expect lines[10].starts_with(" Good evening!") and lines[11].contains("80x24")
    process.signal(:kill)
  })
}

test "a line typed during the animation reaches the hen" with scenarios {
  with_tool(() => {
    process = start_command("--seed 7 --color off", has_terminal: true)
    process.type_text("Una")
    _ = tasks.sleep(500ms)
    process.type_text(" 9\n")
    _ = tasks.sleep(200ms)
    lines = screen(process)
    expect lines[22].starts_with(` "Una! Perch 9!" yells the crowd`)
    expect lines[23].trim() == `Shout "Quill 3" and Enter:`

    process.close_input()
    expect process.wait_for_exit(90s) == 0
  })
}

test "--step waits for each line, and runs on when the input ends" with scenarios {
  with_tool(() => {
    process = start_command("--seed 7 --step")
    expect process.wait_for_exit(1h) is none
    expect process.stdout().count("TOP HEN AT SUNDOWN") == 1
    process.type_text("\n")
    expect process.wait_for_exit(1h) is none
    expect process.stdout().count("TOP HEN AT SUNDOWN") == 2
    process.close_input()
    expect process.wait_for_exit(1s) == 0
  })
}

test "with --step, a window of 80x24 shows the hen who's been flung" with scenarios {
  with_tool(() => {
    process = start_command("--seed 7 --step --color off", has_terminal: true)
    while not screen(process).any(line => line.contains("Vera is FLUNG")) {
      process.type_text("\n")
      expect process.wait_for_exit(1s) is none
    }

    expect screen(process)[..2].any(line => line.contains("V>") or line.contains("<V"))
    process.signal(:kill)
  })
}

test "with --step, every still stays whole in a window of 80x24 until Enter" with scenarios {
  with_tool(() => {
    process = start_command("--seed 7 --step --color off", has_terminal: true)
    stills = run_command("--seed 7").stdout.lines().map(line => "{line.trim_end()}")
    for still in stills[..stills.size - 7].chunks(frame.line_count + 1) {
      expect process.wait_for_exit(1m) is none
      lines = screen(process).map(line => "{line.trim_end()}")
      expect lines[..frame.line_count] == still[..frame.line_count]
      expect lines[frame.line_count].starts_with(" Press Enter")
      process.type_text("\n")
    }

    expect process.wait_for_exit(1s) == 0
    expect screen(process).any(line => line.starts_with("Top Hen: "))
  })
}

test "with --step, the answer to a shout stays in the window long enough to read" with scenarios {
  with_tool(() => {
    process = start_command("--seed 7 --step --color off", has_terminal: true)
    (shout, answer) = each(("Una 9", ` "Una! Perch 9!"`), ("Mabel 9", " The hens look blank."))
    expect process.wait_for_exit(1s) is none
    process.type_text("{shout}\n")
    expect process.wait_for_exit(1.5s) is none
    expect screen(process).any(line => line.contains(answer))
    process.signal(:kill)
  })
}

test "the same shouts give the same evening, however the lines end" with scenarios {
  with_tool(() => {
    heckled = run_command("--seed 7 --step", input: "Una 9\n\nd1\n").stdout
    expect heckled.contains(`"Una! Perch 9!"`) and heckled.contains(`"Dot! Perch 1!"`)
    expect run_command("--seed 7 --step", input: "Una 9\r\n\r\nd1").stdout == heckled
    expect run_command("--seed 7 --step").stdout.last_bytes(500) != heckled.last_bytes(500)
  })
}

test "bytes that aren't text are just noise" with scenarios {
  with_tool(() => {
    ran = run_command("--seed 7 --step", input: [0xff, 0, 0x1b, '\n'])
    expect ran.exit_code == 0 and ran.stdout.contains("The hens look blank.")
  })
}

test "two or three shouts on a line are all heard, and get one answer" with scenarios {
  with_tool(() => {
    (line, yells, results) = each(
      ("Una 9; Hetty 1", "Una 9! Hetty 1!", "1. Dot   102.3 cm  perch 1|2. Quill  73.9 cm"),
      ("Hetty 1; Una 9", "Hetty 1! Una 9!", "1. Dot   102.3 cm  perch 1|2. Quill  73.9 cm"),
      ("u9;h1;z5", "Una 9! Hetty 1! Zelda 5!", "1. Zelda  87.9 cm  perch 1"),
      ("Zelda 5; Una, get down!", "Zelda 5! Una down!", "1. Dot    98.1 cm  perch 4"),
      ("Una 1; Una 9", "Una 1! Una 9!", "1. Dot    93.5 cm  perch 6"),
    )

    output = stepped_with(line)
    expect answers_in(output) == ["\"{yells}\" yells the crowd, and heads turn."]
    for result in results.split('|') { expect results_in(output).contains(result) }
  })
}

test "the later of two shouts at a hen replaces the earlier" with scenarios {
  with_tool(() => {
    expect results_in(stepped_with("Una 1; Una 9")) == results_in(stepped_with("Una 9"))
  })
}

const una_is_called = `"Una! Perch 9!" yells the crowd, and Una cocks her head.`

test "blank parts are skipped, and a line of them is a blank line" with scenarios {
  with_tool(() => {
    output = stepped_with(";Una 9;; ;")
    expect output == stepped_with("Una 9") and answers_in(output) == [una_is_called]
    quiet = stepped_with("")
    expect answers_in(quiet).is_empty()
    for blank_lines in [0, 32] { expect stepped_with(" ; ;", blank_lines) == quiet }
  })
}

test "a line with a typo or a fourth shout does nothing" with scenarios {
  with_tool(() => {
    output = stepped_with(each("Una 9; Hetty 10", "Una 9; Mabel 1", "u9;h1;z5;d2"))
    expect answers_in(output) == [`The hens look blank. Try "Quill 3" or "Hetty down".`]
    expect results_in(output) == results_in(stepped_with(""))
  })
}

test "a missed semicolon spoils the line, and costs a coach no breath" with scenarios {
  with_tool(() => {
    line = each(
      "Una 9, Hetty 1",
      "Una 9: Hetty 1",
      "Una 9 Hetty 1; z5",
      "Una DOWN, Hetty 1",
      "Una 9 and Hetty down",
    )

    refusal = `The hens look blank. Try "Quill 3" or "Hetty down".`
    output = stepped_with(line)
    expect answers_in(output) == [refusal]
    expect results_in(output) == results_in(stepped_with(""))

    coached = run_command("--seed 7 --coach 1 --step", input: "Una\n{line}\n9\n").stdout
    expect coached.contains(refusal) and coached.contains(una_is_called)
    expect coached.cut_text(una_is_called).0.count("out of breath") == 0
  })
}

test "other words may come between a hen's name and her place" with scenarios {
  with_tool(() => {
    output = stepped_with("Una go to perch 9")
    expect answers_in(output) == [una_is_called] and output.contains("1. Dot    93.5 cm  perch 6")
  })
}

// Dot and Quill are sulking at the fifth still.
test "a sulking hen ignores her own shout, and doesn't stop the others" with scenarios {
  with_tool(() => {
    output = stepped_with(each("Dot 3; Una 9", "Una 9; Dot 3"), blank_lines: 4)
    expect answers_in(output) == [una_is_called]
    expect output.contains("1. Dot   175.0 cm  rafters") and output.contains("2. Zelda  74.6 cm")
  })
}

test "if no shout on a line is heard, the first gets the answer" with scenarios {
  with_tool(() => {
    output = stepped_with("Dot 3; Quill 5", blank_lines: 4)
    expect answers_in(output) == ["Dot is sulking, and pretends not to hear."]
    expect results_in(output) == results_in(stepped_with(""))
  })
}

test "after sundown, a line is too late just once, understood or not" with scenarios {
  with_tool(() => {
    output = stepped_with(each("Una 9; Hetty 1", "Una 9; nonsense"), blank_lines: 32)
    expect answers_in(output) == ["Too late for advice. It's too dark to fly."]
  })
}

test "a hen who's flung before she can follow a shout follows it from the rafters" with scenarios {
  with_tool(() => {
    (line, results) = each(
      ("Vera down; Una down", "1. Hetty  63.9 cm  perch 2|Vera    0.0 cm  straw"),
      ("Vera 9; Una down", "1. Vera   72.4 cm  perch 9"),
      ("Una down", "1. Vera  175.0 cm  rafters"),
    )

    output = stepped_with(line, blank_lines: 30)
    expect output.cut_text("yells the crowd").1 is some(rest) and rest.contains(", and Vera is ")
    for result in results.split('|') { expect results_in(output).contains(result) }
  })
}

test "live, the next frame answers a whole line, and none answers a part" with scenarios {
  with_tool(() => {
    process = start_command("--seed 7 --color off", has_terminal: true)
    _ = tasks.sleep(500ms)
    process.type_text("Una 9; Hetty 1\n")
    _ = tasks.sleep(1s / 15)
    expect screen(process)[22].trim() == `"Una 9! Hetty 1!" yells the crowd, and heads turn.`
    process.close_input()
    expect process.wait_for_exit(90s) == 0
    expect not process.terminal_output().contains("cocks her head")
  })
}

// Each frame of a live evening with seed 7, which takes a line of the input after each.
fn frames_with(input: Str) -> List<List<Text>> {
  process = start_command("--seed 7 --color off", piped_input: input, has_terminal: true)
  expect process.wait_for_exit(90s) == 0
  var pane = tui.Pane.new(80, 24, 0), frames = List<List<Text>>()
  for drawn in process.terminal_output().split_text("\u{1b}[?25l")[1..] {
    _ = pane.push(drawn.bytes)
    frames.push(pane.frame(0).text().lines().map(line => "{line.trim_end()}"))
  }

  frames
}

test "live, a fling happens on time, but is told after the answer has been up for a second"
    with scenarios {
  set_time_limit(120s)
  with_tool(() => {
    blank_lines = each(396, 397)
    quiet = frames_with("")
    frames = frames_with("\n".repeat(blank_lines) + "Hetty 9; Zelda 10\n")
    expect quiet[398][22].contains(", and Vera is ")
    for frame in frames[blank_lines + 1..].first_items(15) {
      expect frame[22] == ` The hens look blank. Try "Quill 3" or "Hetty down".`
    }

    expect frames[blank_lines + 16][22].contains(", and Vera is ")
    expect frames.map(frame => copy frame[..22]) == quiet.map(frame => copy frame[..22])
    expect frames.last() is some(last) and last.has("Top Hen: Vera (seed 7)")
  })
}

test "each coached evening has the next seed, and ends as it does without a coach" with scenarios {
  with_tool(() => {
    ran = run_command("--seed 7 --coach 3", input: "Dot\no\nEDNA\n")
    expect ran.exit_code == 0 and ran.stderr == "" and ran.stdout.is_ascii()
    expect ran.stdout.starts_with(card.lines(Show.new(7), :plain, 1, 3).join("\n"))
    for (seed, name) in [(7, "Dot"), (8, "Olive"), (9, "Edna")] {
      results = results_in(run_command("--seed {seed}").stdout)
      expect ran.stdout.contains("{results}\n{name} earned ")
    }

    expect scorecard_of(ran.stdout)
      == ["7 Dot 5 0 26 26 0", "8 Olive 1 0 26 26 0", "9 Edna 3 0 0 0 0", "Total score: 0"]
  })
}

test "with --step, a coach's shouts are scored against par" with scenarios {
  with_tool(() => {
    (input, results, row, refusals) = each(
      ("Zelda\n5\n", "1. Zelda  93.3 cm  perch 1|she'd have been third", "7 Zelda 1 1 32 6 +26", 0),
      ("Dot\nZelda 5\n", "1. Zelda  93.3 cm|Dot     0.0 cm  straw", "7 Dot 5 1 17 26 -9", 0),
      ("Una\n9\nHetty 1\n", "1. Dot    93.5 cm|3. Una    60.1 cm", "7 Una 3 1 9 3 +6", 1),
      ("Una\n9\nHetty 1\nHetty 1\n", "1. Dot    80.7 cm|2. Hetty  60.4 cm", "7 Una 3 2 6 3 +3", 1),
    )

    output = run_command("--seed 7 --coach 1 --step", input: input).stdout
    for result in results.split('|') { expect output.contains(result) }
    expect output.count("You're out of breath") == refusals
    expect scorecard_of(output) == [row, "Total score: {row.cut_last(' ').1 else ""}"]
  })
}

test "without --coach, shouts need no breath, and a bare one isn't understood" with scenarios {
  with_tool(() => {
    output = run_command("--seed 7 --step", input: "Una 9\nHetty 1\n9\n").stdout
    expect output.count("yells the crowd") == 2 and output.count("The hens look blank") == 1
    expect not output.contains("@") and not output.contains("Scorecard")
    expect run_command("--seed 7 --step", input: "Una 9\nHetty 1\n").stdout
      .contains("1. Dot    82.8")
  })
}

test "a card asks until it gets a name, and no evening starts once the input has ended"
    with scenarios {
  with_tool(() => {
    ran = run_command("--seed 86 --coach 3", input: "\nKitty 9\nMabel\nk{each("\n", "")}")
    expect ran.exit_code == 0 and ran.stdout.count("That's not one of them.") == 3
    expect ran.stdout.count("Top Hen: ") == 1 and ran.stdout.contains("Top Hen: Kitty & Dot")
    expect scorecard_of(ran.stdout) == ["86 Kitty 1 0 32 32 0", "Total score: 0"]
  })
}

test "with no pick, it says that no evening was played" with scenarios {
  with_tool(() => {
    ran = run_command("--seed 86 --coach 3", input: each("", "Kittycat\n"))
    expect ran.exit_code == 0 and ran.stdout.ends_with("\nNo evening was played.\n")
    expect not ran.stdout.contains("TOP HEN") and not ran.stdout.contains("Scorecard")
  })
}

test "--coach takes only 1 to 9" with scenarios {
  with_tool(() => {
    ran = run_command("--coach {each("0", "10", "x", "-1")}")
    expect ran.exit_code == 2 and ran.stdout == "" and ran.stderr.lines().size == 1
  })
}

test "the largest seed is followed by 0, and every line fits" with scenarios {
  with_tool(() => {
    output = run_command("--seed 18446744073709551615 --coach 2", input: "Beryl\nBeryl\n").stdout
    expect scorecard_of(output)
      == ["18446744073709551615 Beryl 1 0 39 39 0", "0 Beryl 1 0 28 28 0", "Total score: 0"]

    expect output.lines().all(line => line.size <= 80)
    for banner in output.lines().filter(line => line.contains("TOP HEN")) {
      expect banner.contains("seed 18446744073709551615   ") or banner.contains("seed 0   ")
      expect banner.contains("   Beryl ") and banner.contains(" point")
      expect banner.contains(" can shout ") or banner.contains(" too late ")
    }
  })
}

// Seed 7's results and Dot's score, above the whole of seed 8's card.
fn expect_second_card(lines: [Text]) {
  expect lines[1] == "Top Hen: Vera (seed 7)" and lines[7].starts_with("5. Dot ")
  expect lines[8] == "Dot earned 26 points against a par of 26, so your score is 0."
  expect lines[11] == " Evening 2 of 2, seed 8" and lines[23].trim_end().ends_with("Type her name:")
}

test "on a terminal, the next card leaves the results in view, however often it has to ask"
    with scenarios {
  set_time_limit(120s)
  with_tool(() => {
    options = each("--color off", "--color off --step", "--color full --step")
    process = start_command("--seed 7 --coach 2 {options}", has_terminal: true)
    expect process.wait_for_exit(1h) is none and not process.terminal_output().contains("TOP HEN")
    process.type_text("Dot\n")
    while not process.terminal_output().contains("Top Hen: Vera") {
      expect not process.terminal_output().contains(" par ")
      if options.contains("--step") { process.type_text("\n") }
      expect process.wait_for_exit(5s) is none
    }

    expect_second_card(screen(process))
    for line in ["", "Dot 3", "down"] {
      process.type_text("{line}\n")
      expect process.wait_for_exit(1m) is none
      expect_second_card(screen(process))
      expect screen(process)[23].starts_with(" That's not one of them.")
    }

    process.close_input()
    expect process.wait_for_exit(1s) == 0
    expect scorecard_of(screen(process).join("\n"))[..2] == ["7 Dot 5 0 26 26 0", "Total score: 0"]
  })
}

test "live, a coach is heard, and then has to wait" with scenarios {
  with_tool(() => {
    process = start_command("--seed 7 --coach 1 --color off", has_terminal: true)
    for (line, wait, answer, breath) in [
      ("Una", 1s, "Good evening!", "can shout"),
      ("9", 2s, `"Una! Perch 9!"`, "out of breath"),
      ("down", 0.5s, "You're out of breath", "out of breath"),
    ] {
      process.type_text("{line}\n")
      _ = tasks.sleep(200ms)
      expect screen(process)[22].contains(answer) and screen(process)[20].contains(breath)
      _ = tasks.sleep(wait)
    }

    _ = tasks.sleep(300ms)
    expect screen(process)[20].contains("can shout")
    expect screen(process)[23].trim() == `Shout "3" or "Zelda 3":`
    process.signal(:int)
    expect process.wait_for_exit(100ms) == 130
    expect not process.terminal_output().contains("Scorecard")
    expect not process.terminal_output().contains("No evening")
  })
}

test "a hen who loses her scuffle forgets the shout that she heard on her way" with scenarios {
  with_tool(() => {
    output = stepped_with("Hetty 1", blank_lines: 25)
    expect answers_in(output) == [`"Hetty! Perch 1!" yells the crowd, and Hetty cocks her head.`]
    expect results_in(output) == results_in(stepped_with(""))
    expect output.contains("1. Vera  175.0 cm  rafters")
    expect output.contains("2. Hetty  80.5 cm  perch 2")
  })
}

test "after last light, the prompt asks for no shout, and one gets no answer" with scenarios {
  with_tool(() => {
    output = stepped_with("u9;h1", blank_lines: 33)
    prompts = output.lines().filter(line => line.starts_with(" Press Enter"))
    expect prompts[33] == " Press Enter to go on."
    expect answers_in(output).is_empty() and output == stepped_with("")
  })
}

test "a shout can be spelled in several ways, but not as a question" with scenarios {
  with_tool(() => {
    for line in ["Una9", "Una 09", "Una, before sundown, 9"] {
      expect stepped_with(line) == stepped_with("Una 9")
    }

    expect answers_in(stepped_with("Una 9?"))
      == [`The hens look blank. Try "Quill 3" or "Hetty down".`]
  })
}

test "a refusal shifts the next still, and so the moment of the next shout" with scenarios {
  with_tool(() => {
    expect stepped_with("Una 9; Hetty 10\nUna 9", blank_lines: 2)
      .contains("Top Hen: Dot (seed 7)\n1. Dot    93.5 cm  perch 1")

    tie = results_in(stepped_with("Una 9", blank_lines: 3))
    expect tie.starts_with("Top Hen: Dot & Vera (seed 7)") and tie.count(" cm  rafters") == 2
  })
}

test "a pick may have spaces and capitals, but no punctuation" with scenarios {
  with_tool(() => {
    output = run_command("--seed 7 --coach 1", input: "Dot!\n  dO  \n").stdout
    expect output.count("That's not one of them.") == 1
    expect scorecard_of(output) == ["7 Dot 5 0 26 26 0", "Total score: 0"]
  })
}

test "a coach's line does just what its first shout does" with scenarios {
  with_tool(() => {
    output = run_command("--seed 7 --coach 1 --step", input: "Una\n1;9\n").stdout
    expect output == run_command("--seed 7 --coach 1 --step", input: "Una\n1\n").stdout
    expect scorecard_of(output) == ["7 Una 2 1 12 3 +9", "Total score: +9"]
  })
}

// Quill is first in the row, and Vera is last.
test "a coach's prompt names the next hen in the row, but a refusal always names the first two"
    with scenarios {
  with_tool(() => {
    (pick, next) = each(("Vera", "Quill"), ("Quill", "Hetty"))
    output = run_command("--seed 7 --coach 1 --step", input: "{pick}\ncluck\n").stdout
    expect output.contains(
      " Press Enter to go on, or first shout \"3\", \"down\" or \"{next} 3\".\n"
    )
    expect output.contains(`The hens look blank. Try "Quill 3" or "Hetty down".`)

    process = start_command("--seed 7 --coach 1 --color off", has_terminal: true)
    process.type_text("{pick}\n")
    _ = tasks.sleep(200ms)
    expect screen(process)[23].trim() == "Shout \"3\" or \"{next} 3\":"
    process.signal(:kill)
  })
}

test "a seed of ten digits cuts the banner's title, but only for a coach" with scenarios {
  with_tool(() => {
    (options, banner) = each(
      ("--coach 1", "TOP HEN   seed 1000000000   1:00   Agnes 0 points   can shout"),
      ("", "TOP HEN AT SUNDOWN   seed 1000000000   1:00"),
    )

    output = run_command("--seed 1000000000 {options}", input: "Agnes\n").stdout
    expect output.lines().first_where(line => line.contains("TOP HEN")) is some(first)
      and first.trim_chars("\"").trim() == banner
  })
}

test "a dumb terminal gets stills with no escapes, and the card again after a wrong name"
    with scenarios {
  with_tool(["TERM=dumb"], () => {
    process = start_command("--seed 7 --coach 1", has_terminal: true)
    process.type_text("Mabel\nDot\n")
    expect process.wait_for_exit(1s) == 0
    output = process.terminal_output()
    expect not output.contains("\u{1b}") and output.count(" Evening 1 of 1, seed 7") == 2
    expect output.contains("Top Hen: Vera (seed 7)")
  })
}
