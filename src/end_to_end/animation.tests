// A live evening on a terminal.
import tasks
import extra/tui
import server/scenarios { run_command, start_command }
import /src/main { with_tool }
import /src/testing/output { results_in, screen }

// Each frame of a live evening with seed 7, which takes a line of the input after each.
fn frames_with(input: Str) -> List<List<Text>> {
  process = start_command("--seed 7 --color off", piped_input: input, has_terminal: true)
  expect process.wait_for_exit(90s) == 0
  var pane = tui.Pane.new(80, 24, 0), frames = List<List<Text>>()
  for drawn in process.terminal_output().split_text("\u{1b}[?25l")[1..] {
    _ = pane.push(drawn.bytes)
    frames.push(pane.frame(0).text().lines().map(line => "{line.trim_end()}"))
  }

  frames
}

test "a terminal gets an animation in real time, with the same result as the stills"
    with scenarios {
  with_tool(() => {
    process = start_command("--seed 7 --color off", has_terminal: true)
    _ = tasks.sleep(10.5s)
    expect screen(process)[20].contains("seed 7   0:50")
    expect process.wait_for_exit(50s) is none
    expect process.wait_for_exit(20s) == 0

    expect screen(process).join("\n").contains(results_in(run_command("--seed 7").stdout))
  })
}

test "a short window keeps the commentary, and says what it needs" with scenarios {
  with_tool(() => {
    process = start_command("--seed 7 --color off", has_terminal: true)
    process.resize(60, 12)
    _ = tasks.sleep(1s)
    lines = screen(process, 60, 12)
    expect lines[10].starts_with(" Good evening!") and lines[11].contains("80x24")
    process.signal(:kill)
  })
}

test "a line typed during the animation reaches the hen" with scenarios {
  with_tool(() => {
    process = start_command("--seed 7 --color off", has_terminal: true)
    process.type_text("Una")
    _ = tasks.sleep(500ms)
    process.type_text(" 9\n")
    _ = tasks.sleep(200ms)
    lines = screen(process)
    expect lines[22].starts_with(` "Una! Perch 9!" yells the crowd`)
    expect lines[23].trim() == `Shout "Quill 3" and Enter:`

    process.close_input()
    expect process.wait_for_exit(90s) == 0
  })
}

test "live, the next frame answers a whole line, and none answers a part" with scenarios {
  with_tool(() => {
    process = start_command("--seed 7 --color off", has_terminal: true)
    _ = tasks.sleep(500ms)
    process.type_text("Una 9; Hetty 1\n")
    _ = tasks.sleep(1s / 15)
    expect screen(process)[22].trim() == `"Una 9! Hetty 1!" yells the crowd, and heads turn.`
    process.close_input()
    expect process.wait_for_exit(90s) == 0
    expect not process.terminal_output().contains("cocks her head")
  })
}

test "live, a fling happens on time, but is told after the answer has been up for a second"
    with scenarios {
  set_time_limit(120s)
  with_tool(() => {
    blank_lines = each(396, 397)
    quiet = frames_with("")
    frames = frames_with("\n".repeat(blank_lines) + "Hetty 9; Zelda 10\n")
    expect quiet[398][22].contains(", and Vera is ")
    for frame in frames[blank_lines + 1..].first_items(15) {
      expect frame[22] == ` The hens look blank. Try "Quill 3" or "Hetty down".`
    }

    expect frames[blank_lines + 16][22].contains(", and Vera is ")
    expect frames.map(frame => copy frame[..22]) == quiet.map(frame => copy frame[..22])
    expect frames.last() is some(last) and last.has("Top Hen: Vera (seed 7)")
  })
}
