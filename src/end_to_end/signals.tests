// Ctrl-C, Ctrl-Z and the other ways to end or stop the program.
import tasks
import unix
import extra/tui
import server/scenarios { HostProcess, start_command }
import /src/main { with_tool }
import /src/testing/output { screen }

// Ends or stops the program, in each way that it can tidy up for, and returns its last words to the
// terminal. The simulated machine resumes it at once after :tstp, so those end at `redraw`.
fn interrupt(process: HostProcess, redraw: Str) -> Text {
  sent = process.terminal_output().size
  signal: unix.SignalKind = each(:int, :quit, :term, :hup, :tstp)
  process.signal(signal)
  expected = if signal is :tstp { none } else { Int(signal.exit_code()) }
  expect process.wait_for_exit(100ms) == expected
  output = process.terminal_output()
  (last_words, rest) = output[sent..].cut_text(redraw)
  expect (rest is not none) == (signal is :tstp)
  last_words
}

// A key throws away the output that the terminal hasn't taken yet. These are the screens that could
// be left, with it cut at evenly spaced points.
fn cut_off_screens(output: Str, last_words: Str, cuts: Int) -> List<tui.Pane> {
  var panes = List<tui.Pane>()
  for taken in 0..=output.size by output.size / cuts {
    var pane = tui.Pane.new(80, 24, 0)
    _ = pane.push(concat([output.bytes[..taken], last_words]))
    panes.push(pane)
  }

  panes
}

// What the shell prints next shows at once, with a cursor, and is plain, and wraps.
fn expect_fit_for_the_shell(take pane: tui.Pane) {
  expect not pane.is_updating()
  _ = pane.push("$".repeat(81))
  (column, row) = pane.frame(0).cursor else panic("the cursor should show")
  expect column == 1 and pane.frame(0).text().lines()[row - 1] == "$".repeat(80)
  expect pane.frame(0).runs()[row - 1].all(run => run.style == tui.Style {})
}

test "Ctrl-C stops the show at once, with the cursor back and no winner" with scenarios {
  with_tool(() => {
    process = start_command("--seed 7 --color full", has_terminal: true)
    _ = tasks.sleep(500ms)
    process.signal(:int)
    expect process.wait_for_exit(100ms) == 130
    output = process.terminal_output()
    expect output.split_text("\u{1b}[?25").last() is some(rest) and rest.starts_with("h")
    expect not output.contains("Top Hen:")
  })
}

test "a show that's interrupted during nightfall prints no results either" with scenarios {
  with_tool(() => {
    process = start_command("--seed 7 --color off", has_terminal: true)
    _ = tasks.sleep(64s)
    expect screen(process)[22].starts_with(" Last light!")
    process.signal(:int)
    expect process.wait_for_exit(100ms) == 130
    expect not process.terminal_output().contains("Top Hen:")
  })
}

test "whatever output a key or a signal throws away, the terminal is left fit for the shell"
    with scenarios {
  with_tool(() => {
    process = start_command("--seed 7 --color {each("off", "full")}", has_terminal: true)
    _ = tasks.sleep(100ms)
    output = process.terminal_output()
    last_words = interrupt(process, redraw: "\u{1b}[2J")
    for pane in cut_off_screens(output, last_words, cuts: 50) {
      expect pane.frame(0).cursor == (0, 23)
      expect_fit_for_the_shell(pane)
    }

    process.signal(:kill)
  })
}

test "with --step too, a key or a signal leaves the shell its usual colors" with scenarios {
  with_tool(() => {
    process = start_command("--seed 7 --step --color full", has_terminal: true)
    _ = tasks.sleep(1s)
    output = process.terminal_output()
    last_words = interrupt(process, redraw: "\u{1b}[48;")

    // A still's last words leave the cursor wherever it was, so the shell starts a new line.
    for pane in cut_off_screens(output, last_words + "\r\n", cuts: 10) {
      expect_fit_for_the_shell(pane)
    }

    expect not last_words.contains("Top Hen:")
    process.signal(:kill)
  })
}

test "at a card too, a key or a signal leaves the terminal fit for the shell, with no scorecard"
    with scenarios {
  with_tool(() => {
    process = start_command("--seed 7 --coach 1 --color full", has_terminal: true)
    _ = tasks.sleep(1s)
    output = process.terminal_output()
    last_words = interrupt(process, redraw: "\u{1b}[?7l")
    for pane in cut_off_screens(output, last_words, cuts: 10) { expect_fit_for_the_shell(pane) }

    expect not last_words.contains("evening")
    process.signal(:kill)
  })
}

// The times are in the race, in nightfall, and in the pause before the results.
test "however and whenever it's stopped, fg brings back the picture and the prompt as they were"
    with scenarios {
  set_time_limit(120s)
  with_tool(() => {
    (options, time) = each(("", 2.3s), ("", 64.3s), ("", 68s), ("--step", 1s))
    process = start_command("--seed 7 --color off {options}", has_terminal: true)
    _ = tasks.sleep(time)
    before = screen(process)
    sent = process.terminal_output().size

    // Only :stop keeps a simulated program stopped. test/job_control.py has a real Ctrl-Z.
    if each(false, true) {
      process.signal(:tstp)
    } else {
      process.signal(:stop)
      expect process.wait_for_exit(5s) is none
      process.signal(:cont)
    }

    // The screen has been cleared.
    _ = tasks.sleep(200ms)
    var pane = tui.Pane.new(80, 24, 0)
    _ = pane.push(process.terminal_output().bytes[sent..])
    expect pane.frame(0).text().lines()[20..].map(line => "{line}") == before[20..]
    expect pane.frame(0).cursor == (before[23].trim_end().size + 1, 23)

    process.close_input()
    expect process.wait_for_exit(2m) == 0
    expect screen(process).any(line => line.starts_with("2. Hetty  80.5 cm"))
  })
}
