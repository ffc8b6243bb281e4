// The command line.
import cli
import colors { ColorSupport }
import io
import terminal
import ./game { Evenings }
import ./listener { Listener }
import ./playback
import ./results
import ./screen { Screen, print_lines }
import ./show { Show }

// Six watercolor hens race to be highest on a hanging roost when the sun goes down.
//
// To call a hen, type "Una 9" or "Una down" and press Enter. A line can hold up to
// three shouts, with semicolons between them: "Una 9; Hetty 1".
//
// With --coach, you pick a hen before each evening, and she wears an @. Shout "9"
// or "down" at her, or call any hen by name. Once you're heard, you need three
// seconds to get your breath back. She earns a point at each tick of the clock
// while she has the star, and 15 for being Top Hen. Your score is her points less
// her par, which is what she'd have earned with no shouts at all. You have breath
// for only one shout on a line: the first that a hen listens to.
//
data Options {
  seed: u64?,            // replay the evening that has this number
  coach: Evenings?,      // coach a hen for N evenings
  step: Bool,            // print stills, and wait after each for Enter or a shout such as "Mabel 3"
  color: Color = :auto,  // off and basic draw in ASCII; indexed (256 colors) and full paint
}

Options is cli.Cli { seed as "-s --seed", color as "--color" }

type Color = auto | off | basic | indexed | full

fn color_support(color: Color) -> ColorSupport {
  match color {
    :auto => terminal.palette(:output)
    :off => :plain
    :basic => :ansi16
    :indexed => :ansi256
    :full => :true_color
  }
}

fn run(options: Options) {
  // A short seed is easy to type again.
  seed = options.seed else u64(Random.below(1_000_000))
  screen = Screen.detect(color_support(options.color))
  if options.coach is some(count) { return game.play(seed, count, screen, options.step) }
  var show = Show.new(seed), listener = Listener.new()

  // A show that's interrupted has no winner, even after last light.
  if playback.play(edit show, edit listener, screen, options.step) {
    print_lines(results.lines(show))
  }
}

fn main() -> u8 {
  options = cli.read<Options>("top-hen") catch e { return cli.report(e) }
  run(options) catch e {
    // A reader that has seen enough, such as `head`, isn't worth a message.
    return if e.reason is :closed { 141 } else { io.report(1, "top-hen: {e}") }
  }

  0
}
