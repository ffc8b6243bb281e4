// The command line. A terminal gets the animation, and anything else gets stills.
import cli
import colors { ColorSupport }
import io
import tasks
import terminal
import ./frame
import ./job
import ./listener { Listener }
import ./live
import ./show { Show }

// Six watercolor hens race to be highest on a hanging roost when the sun goes down.
data Options {
  seed: u64?,            // replay the evening that has this number
  step: Bool,            // print stills, and wait after each for Enter or a shout such as "Mabel 3"
  color: Color = :auto,  // off and basic draw in ASCII; indexed (256 colors) and full paint
}

Options is cli.Cli { seed as "-s --seed", color as "--color" }

type Color = auto | off | basic | indexed | full

fn color_support(color: Color) -> ColorSupport {
  match color {
    :auto => terminal.palette(:output)
    :off => :plain
    :basic => :ansi16
    :indexed => :ansi256
    :full => :true_color
  }
}

fn print_lines(lines: [Text]) { io.write_stdout(lines.join("\n") + "\n") }

// Prints one frame for each line of commentary, like the pages of a flip book.
fn print_stills(
  edit show: Show,
  edit listener: Listener,
  support: ColorSupport,
  is_stepping: Bool,
) {
  loop {
    print_lines(frame.lines(show, support))
    if is_stepping { wait_for_viewer(edit show, edit listener) }
    print_lines([""])
    if show.is_finished() or tasks.is_canceled() { return }
    show.step_to_next_remark()
  }
}

fn wait_for_viewer(edit show: Show, edit listener: Listener) {
  can_shout = not show.race().is_over
  prompt = if can_shout {
    " Press Enter to go on, or first shout {show.example_shouts()}."
  } else {
    " Press Enter to go on."
  }

  // A still and its prompt fill 24 rows, so in a window the viewer's Enter has to end the line.
  is_in_window = Terminal.is_terminal(:input) and Terminal.is_terminal(:output)
  io.write_stdout(prompt + if is_in_window { " " } else { "\n" })
  line = listener.next_line() else return
  if line.is_blank() or not can_shout { return }
  show.shout(line)

  // If the viewer typed ahead, the prompt's line hasn't been ended.
  print_lines(["", " {show.commentary()}"])

  // The next still will scroll the answer away.
  if is_in_window { _ = tasks.sleep(2s) }
}

fn can_animate() -> Bool { Terminal.is_terminal(:output) and Env.get("TERM") != "dumb" }

fn run(options: Options) {
  // A short seed is easy to type again.
  var show = Show.new(options.seed else u64(Random.below(1_000_000)))
  support = color_support(options.color)
  var listener = Listener.new()
  was_seen_through = if not can_animate() {
    print_stills(edit show, edit listener, support, options.step)
    true
  } else if options.step {
    // A still that's cut short would leave its colors on.
    job.run(() => "\u{1b}[0m", () => print_stills(edit show, edit listener, support, true))
  } else {
    live.play(edit show, edit listener, support)
  }

  // A show that's interrupted has no winner, even after last light.
  if was_seen_through { print_lines(show.results()) }
}

fn main() -> u8 {
  options = cli.read<Options>("top-hen") catch e { return cli.report(e) }
  run(options) catch e {
    // A reader that has seen enough, such as `head`, isn't worth a message.
    return if e.reason is :closed { 141 } else { io.report(1, "top-hen: {e}") }
  }

  0
}
