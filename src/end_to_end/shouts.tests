// How a line of shouts is read and answered, and what it does to the results.
import server/scenarios { run_command }
import /src/main { with_tool }
import /src/testing/output { answers_in, results_in, stepped_with }

const una_is_called = `"Una! Perch 9!" yells the crowd, and Una cocks her head.`
const refusal = `The hens look blank. Try "Quill 3" or "Hetty down".`

test "the same shouts give the same evening, however the lines end" with scenarios {
  with_tool(() => {
    heckled = run_command("--seed 7 --step", input: "Una 9\n\nd1\n").stdout
    expect heckled.contains(`"Una! Perch 9!"`) and heckled.contains(`"Dot! Perch 1!"`)
    expect run_command("--seed 7 --step", input: "Una 9\r\n\r\nd1").stdout == heckled
    expect run_command("--seed 7 --step").stdout.last_bytes(500) != heckled.last_bytes(500)
  })
}

test "a shout can be spelled in several ways, but not as a question" with scenarios {
  with_tool(() => {
    for line in ["Una9", "Una 09", "Una, before sundown, 9"] {
      expect stepped_with(line) == stepped_with("Una 9")
    }

    expect answers_in(stepped_with("Una 9?")) == [refusal]
  })
}

test "other words may come between a hen's name and her place" with scenarios {
  with_tool(() => {
    output = stepped_with("Una go to perch 9")
    expect answers_in(output) == [una_is_called] and output.contains("1. Dot    93.5 cm  perch 6")
  })
}

test "bytes that aren't text are just noise" with scenarios {
  with_tool(() => {
    ran = run_command("--seed 7 --step", input: [0xff, 0, 0x1b, '\n'])
    expect ran.exit_code == 0 and ran.stdout.contains("The hens look blank.")
  })
}

test "two or three shouts on a line are all heard, and get one answer" with scenarios {
  with_tool(() => {
    (line, yells, results) = each(
      ("Una 9; Hetty 1", "Una 9! Hetty 1!", "1. Dot   102.3 cm  perch 1|2. Quill  73.9 cm"),
      ("Hetty 1; Una 9", "Hetty 1! Una 9!", "1. Dot   102.3 cm  perch 1|2. Quill  73.9 cm"),
      ("u9;h1;z5", "Una 9! Hetty 1! Zelda 5!", "1. Zelda  87.9 cm  perch 1"),
      ("Zelda 5; Una, get down!", "Zelda 5! Una down!", "1. Dot    98.1 cm  perch 4"),
      ("Una 1; Una 9", "Una 1! Una 9!", "1. Dot    93.5 cm  perch 6"),
    )

    output = stepped_with(line)
    expect answers_in(output) == ["\"{yells}\" yells the crowd, and heads turn."]
    for result in results.split('|') { expect results_in(output).contains(result) }
  })
}

test "the later of two shouts at a hen replaces the earlier" with scenarios {
  with_tool(() => {
    expect results_in(stepped_with("Una 1; Una 9")) == results_in(stepped_with("Una 9"))
  })
}

test "blank parts are skipped, and a line of them is a blank line" with scenarios {
  with_tool(() => {
    output = stepped_with(";Una 9;; ;")
    expect output == stepped_with("Una 9") and answers_in(output) == [una_is_called]
    quiet = stepped_with("")
    expect answers_in(quiet).is_empty()
    for blank_lines in [0, 32] { expect stepped_with(" ; ;", blank_lines) == quiet }
  })
}

test "a line with a typo or a fourth shout does nothing" with scenarios {
  with_tool(() => {
    output = stepped_with(each("Una 9; Hetty 10", "Una 9; Mabel 1", "u9;h1;z5;d2"))
    expect answers_in(output) == [refusal]
    expect results_in(output) == results_in(stepped_with(""))
  })
}

test "a missed semicolon spoils the line, and costs a coach no breath" with scenarios {
  with_tool(() => {
    line = each(
      "Una 9, Hetty 1",
      "Una 9: Hetty 1",
      "Una 9 Hetty 1; z5",
      "Una DOWN, Hetty 1",
      "Una 9 and Hetty down",
    )

    output = stepped_with(line)
    expect answers_in(output) == [refusal]
    expect results_in(output) == results_in(stepped_with(""))

    coached = run_command("--seed 7 --coach 1 --step", input: "Una\n{line}\n9\n").stdout
    expect coached.contains(refusal) and coached.contains(una_is_called)
    expect coached.cut_text(una_is_called).0.count("out of breath") == 0
  })
}

test "a refusal shifts the next still, and so the moment of the next shout" with scenarios {
  with_tool(() => {
    expect stepped_with("Una 9; Hetty 10\nUna 9", blank_lines: 2)
      .contains("Top Hen: Dot (seed 7)\n1. Dot    93.5 cm  perch 1")

    tie = results_in(stepped_with("Una 9", blank_lines: 3))
    expect tie.starts_with("Top Hen: Dot & Vera (seed 7)") and tie.count(" cm  rafters") == 2
  })
}

// Dot and Quill are sulking at the fifth still.
test "a sulking hen ignores her own shout, and doesn't stop the others" with scenarios {
  with_tool(() => {
    output = stepped_with(each("Dot 3; Una 9", "Una 9; Dot 3"), blank_lines: 4)
    expect answers_in(output) == [una_is_called]
    expect output.contains("1. Dot   175.0 cm  rafters") and output.contains("2. Zelda  74.6 cm")
  })
}

test "if no shout on a line is heard, the first gets the answer" with scenarios {
  with_tool(() => {
    output = stepped_with("Dot 3; Quill 5", blank_lines: 4)
    expect answers_in(output) == ["Dot is sulking, and pretends not to hear."]
    expect results_in(output) == results_in(stepped_with(""))
  })
}

test "a hen who loses her scuffle forgets the shout that she heard on her way" with scenarios {
  with_tool(() => {
    output = stepped_with("Hetty 1", blank_lines: 25)
    expect answers_in(output) == [`"Hetty! Perch 1!" yells the crowd, and Hetty cocks her head.`]
    expect results_in(output) == results_in(stepped_with(""))
    expect output.contains("1. Vera  175.0 cm  rafters")
    expect output.contains("2. Hetty  80.5 cm  perch 2")
  })
}

test "a hen who's flung before she can follow a shout follows it from the rafters" with scenarios {
  with_tool(() => {
    (line, results) = each(
      ("Vera down; Una down", "1. Hetty  63.9 cm  perch 2|Vera    0.0 cm  straw"),
      ("Vera 9; Una down", "1. Vera   72.4 cm  perch 9"),
      ("Una down", "1. Vera  175.0 cm  rafters"),
    )

    output = stepped_with(line, blank_lines: 30)
    expect output.cut_text("yells the crowd").1 is some(rest) and rest.contains(", and Vera is ")
    for result in results.split('|') { expect results_in(output).contains(result) }
  })
}

test "after sundown, a line is too late just once, understood or not" with scenarios {
  with_tool(() => {
    output = stepped_with(each("Una 9; Hetty 1", "Una 9; nonsense"), blank_lines: 32)
    expect answers_in(output) == ["Too late for advice. It's too dark to fly."]
  })
}

test "after last light, the prompt asks for no shout, and one gets no answer" with scenarios {
  with_tool(() => {
    output = stepped_with("u9;h1", blank_lines: 33)
    prompts = output.lines().filter(line => line.starts_with(" Press Enter"))
    expect prompts[33] == " Press Enter to go on."
    expect answers_in(output).is_empty() and output == stepped_with("")
  })
}
