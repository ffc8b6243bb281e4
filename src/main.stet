// The command line. A terminal gets the animation, and anything else gets stills.
import cli
import colors { ColorSupport }
import io
import terminal
import ./frame
import ./live
import ./show { Show }

// Six watercolor hens race to be highest on a hanging roost when the sun goes down.
data Options {
  seed: u64?,            // replay the evening that has this number
  color: Color = :auto,  // off and basic draw in ASCII; indexed (256 colors) and full paint
}

Options is cli.Cli { seed as "-s --seed", color as "--color" }

type Color = auto | off | basic | indexed | full

fn color_support(color: Color) -> ColorSupport {
  match color {
    :auto => terminal.palette(:output)
    :off => :plain
    :basic => :ansi16
    :indexed => :ansi256
    :full => :true_color
  }
}

fn print_lines(lines: [Text]) { io.write_stdout(lines.join("\n") + "\n") }

// Prints one frame for each line of commentary, like the pages of a flip book.
fn print_stills(edit show: Show, support: ColorSupport) {
  print_lines(frame.lines(show, support) + [""])
  while not show.is_finished() {
    show.step_to_next_remark()
    print_lines(frame.lines(show, support) + [""])
  }
}

fn can_animate() -> Bool { Terminal.is_terminal(:output) and Env.get("TERM") != "dumb" }

fn run(options: Options) {
  // A short seed is easy to type again.
  var show = Show.new(options.seed else u64(Random.below(1_000_000)))
  support = color_support(options.color)
  if can_animate() { live.play(edit show, support) } else { print_stills(edit show, support) }

  // A show that's interrupted has no winner.
  if show.race().is_over { print_lines(show.results()) }
}

fn main() -> u8 {
  options = cli.read<Options>("top-hen") catch e { return cli.report(e) }
  run(options) catch e {
    // A reader that has seen enough, such as `head`, isn't worth a message.
    return if e.reason is :closed { 141 } else { io.report(1, "top-hen: {e}") }
  }

  0
}
