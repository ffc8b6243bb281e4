// The coaching game, from the first card to the scorecard.
import tasks
import server/scenarios { run_command, start_command }
import /src/card
import /src/main { with_tool }
import /src/show { Show }
import /src/testing/output { results_in, scorecard_of, screen }

// Seed 7's results and Dot's score, above the whole of seed 8's card.
fn expect_second_card(lines: [Text]) {
  expect lines[1] == "Top Hen: Vera (seed 7)" and lines[7].starts_with("5. Dot ")
  expect lines[8] == "Dot earned 26 points against a par of 26, so your score is 0."
  expect lines[11] == " Evening 2 of 2, seed 8" and lines[23].trim_end().ends_with("Type her name:")
}

test "each coached evening has the next seed, and ends as it does without a coach" with scenarios {
  with_tool(() => {
    ran = run_command("--seed 7 --coach 3", input: "Dot\no\nEDNA\n")
    expect ran.exit_code == 0 and ran.stderr == "" and ran.stdout.is_ascii()
    expect ran.stdout.starts_with(card.lines(Show.new(7), :plain, 1, 3).join("\n"))
    for (seed, name) in [(7, "Dot"), (8, "Olive"), (9, "Edna")] {
      results = results_in(run_command("--seed {seed}").stdout)
      expect ran.stdout.contains("{results}\n{name} earned ")
    }

    expect scorecard_of(ran.stdout)
      == ["7 Dot 5 0 26 26 0", "8 Olive 1 0 26 26 0", "9 Edna 3 0 0 0 0", "Total score: 0"]
  })
}

test "a card asks until it gets a name, and no evening starts once the input has ended"
    with scenarios {
  with_tool(() => {
    ran = run_command("--seed 86 --coach 3", input: "\nKitty 9\nMabel\nk{each("\n", "")}")
    expect ran.exit_code == 0 and ran.stdout.count("That's not one of them.") == 3
    expect ran.stdout.count("Top Hen: ") == 1 and ran.stdout.contains("Top Hen: Kitty & Dot")
    expect scorecard_of(ran.stdout) == ["86 Kitty 1 0 32 32 0", "Total score: 0"]
  })
}

test "a pick may have spaces and capitals, but no punctuation" with scenarios {
  with_tool(() => {
    output = run_command("--seed 7 --coach 1", input: "Dot!\n  dO  \n").stdout
    expect output.count("That's not one of them.") == 1
    expect scorecard_of(output) == ["7 Dot 5 0 26 26 0", "Total score: 0"]
  })
}

test "with no pick, it says that no evening was played" with scenarios {
  with_tool(() => {
    ran = run_command("--seed 86 --coach 3", input: each("", "Kittycat\n"))
    expect ran.exit_code == 0 and ran.stdout.ends_with("\nNo evening was played.\n")
    expect not ran.stdout.contains("TOP HEN") and not ran.stdout.contains("Scorecard")
  })
}

test "on a terminal, the next card leaves the results in view, however often it has to ask"
    with scenarios {
  set_time_limit(120s)
  with_tool(() => {
    options = each("--color off", "--color off --step", "--color full --step")
    process = start_command("--seed 7 --coach 2 {options}", has_terminal: true)
    expect process.wait_for_exit(1h) is none and not process.terminal_output().contains("TOP HEN")
    process.type_text("Dot\n")
    while not process.terminal_output().contains("Top Hen: Vera") {
      expect not process.terminal_output().contains(" par ")
      if options.contains("--step") { process.type_text("\n") }
      expect process.wait_for_exit(5s) is none
    }

    expect_second_card(screen(process))
    for line in ["", "Dot 3", "down"] {
      process.type_text("{line}\n")
      expect process.wait_for_exit(1m) is none
      expect_second_card(screen(process))
      expect screen(process)[23].starts_with(" That's not one of them.")
    }

    process.close_input()
    expect process.wait_for_exit(1s) == 0
    expect scorecard_of(screen(process).join("\n"))[..2] == ["7 Dot 5 0 26 26 0", "Total score: 0"]
  })
}

test "with --step, a coach's shouts are scored against par" with scenarios {
  with_tool(() => {
    (input, results, row, refusals) = each(
      ("Zelda\n5\n", "1. Zelda  93.3 cm  perch 1|she'd have been third", "7 Zelda 1 1 32 6 +26", 0),
      ("Dot\nZelda 5\n", "1. Zelda  93.3 cm|Dot     0.0 cm  straw", "7 Dot 5 1 17 26 -9", 0),
      ("Una\n9\nHetty 1\n", "1. Dot    93.5 cm|3. Una    60.1 cm", "7 Una 3 1 9 3 +6", 1),
      ("Una\n9\nHetty 1\nHetty 1\n", "1. Dot    80.7 cm|2. Hetty  60.4 cm", "7 Una 3 2 6 3 +3", 1),
    )

    output = run_command("--seed 7 --coach 1 --step", input: input).stdout
    for result in results.split('|') { expect output.contains(result) }
    expect output.count("You're out of breath") == refusals
    expect scorecard_of(output) == [row, "Total score: {row.cut_last(' ').1 else ""}"]
  })
}

test "a coach's line does just what its first shout does" with scenarios {
  with_tool(() => {
    output = run_command("--seed 7 --coach 1 --step", input: "Una\n1;9\n").stdout
    expect output == run_command("--seed 7 --coach 1 --step", input: "Una\n1\n").stdout
    expect scorecard_of(output) == ["7 Una 2 1 12 3 +9", "Total score: +9"]
  })
}

test "live, a coach is heard, and then has to wait" with scenarios {
  with_tool(() => {
    process = start_command("--seed 7 --coach 1 --color off", has_terminal: true)
    for (line, wait, answer, breath) in [
      ("Una", 1s, "Good evening!", "can shout"),
      ("9", 2s, `"Una! Perch 9!"`, "out of breath"),
      ("down", 0.5s, "You're out of breath", "out of breath"),
    ] {
      process.type_text("{line}\n")
      _ = tasks.sleep(200ms)
      expect screen(process)[22].contains(answer) and screen(process)[20].contains(breath)
      _ = tasks.sleep(wait)
    }

    _ = tasks.sleep(300ms)
    expect screen(process)[20].contains("can shout")
    expect screen(process)[23].trim() == `Shout "3" or "Zelda 3":`
    process.signal(:int)
    expect process.wait_for_exit(100ms) == 130
    expect not process.terminal_output().contains("Scorecard")
    expect not process.terminal_output().contains("No evening")
  })
}

test "without --coach, shouts need no breath, and a bare one isn't understood" with scenarios {
  with_tool(() => {
    output = run_command("--seed 7 --step", input: "Una 9\nHetty 1\n9\n").stdout
    expect output.count("yells the crowd") == 2 and output.count("The hens look blank") == 1
    expect not output.contains("@") and not output.contains("Scorecard")
    expect run_command("--seed 7 --step", input: "Una 9\nHetty 1\n").stdout
      .contains("1. Dot    82.8")
  })
}

// Quill is first in the row, and Vera is last.
test "a coach's prompt names the next hen in the row, but a refusal always names the first two"
    with scenarios {
  with_tool(() => {
    (pick, next) = each(("Vera", "Quill"), ("Quill", "Hetty"))
    output = run_command("--seed 7 --coach 1 --step", input: "{pick}\ncluck\n").stdout
    expect output.contains(
      " Press Enter to go on, or first shout \"3\", \"down\" or \"{next} 3\".\n"
    )
    expect output.contains(`The hens look blank. Try "Quill 3" or "Hetty down".`)

    process = start_command("--seed 7 --coach 1 --color off", has_terminal: true)
    process.type_text("{pick}\n")
    _ = tasks.sleep(200ms)
    expect screen(process)[23].trim() == "Shout \"3\" or \"{next} 3\":"
    process.signal(:kill)
  })
}

test "the largest seed is followed by 0, and every line fits" with scenarios {
  with_tool(() => {
    output = run_command("--seed 18446744073709551615 --coach 2", input: "Beryl\nBeryl\n").stdout
    expect scorecard_of(output)
      == ["18446744073709551615 Beryl 1 0 39 39 0", "0 Beryl 1 0 28 28 0", "Total score: 0"]

    expect output.lines().all(line => line.size <= 80)
    for banner in output.lines().filter(line => line.contains("TOP HEN")) {
      expect banner.contains("seed 18446744073709551615   ") or banner.contains("seed 0   ")
      expect banner.contains("   Beryl ") and banner.contains(" point")
      expect banner.contains(" can shout ") or banner.contains(" too late ")
    }
  })
}

test "a seed of ten digits cuts the banner's title, but only for a coach" with scenarios {
  with_tool(() => {
    (options, banner) = each(
      ("--coach 1", "TOP HEN   seed 1000000000   1:00   Agnes 0 points   can shout"),
      ("", "TOP HEN AT SUNDOWN   seed 1000000000   1:00"),
    )

    output = run_command("--seed 1000000000 {options}", input: "Agnes\n").stdout
    expect output.lines().first_where(line => line.contains("TOP HEN")) is some(first)
      and first.trim_chars("\"").trim() == banner
  })
}
