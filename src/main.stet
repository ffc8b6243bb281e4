// The command line.
import cli
import colors { ColorSupport }
import io
import terminal
import ./advice
import ./card
import ./coach { Outcome }
import ./escapes
import ./flock { Flock, HenId }
import ./job
import ./listener { Listener }
import ./playback
import ./results
import ./scorecard
import ./screen { Screen, print_lines }
import ./show { Show }

// Six watercolor hens race to be highest on a hanging roost when the sun goes down.
//
// To call a hen, type "Una 9" or "Una down" and press Enter. A line can hold up to
// three shouts, with semicolons between them: "Una 9; Hetty 1".
//
// With --coach, you pick a hen before each evening, and she wears an @. Shout "9"
// or "down" at her, or call any hen by name. Once you're heard, you need three
// seconds to get your breath back. She earns a point at each tick of the clock
// while she has the star, and 15 for being Top Hen. Your score is her points less
// her par, which is what she'd have earned with no shouts at all. You have breath
// for only one shout on a line: the first that a hen listens to.
//
data Options {
  seed: u64?,            // replay the evening that has this number
  coach: Evenings?,      // coach a hen for N evenings
  step: Bool,            // print stills, and wait after each for Enter or a shout such as "Mabel 3"
  color: Color = :auto,  // off and basic draw in ASCII; indexed (256 colors) and full paint
}

Options is cli.Cli { seed as "-s --seed", color as "--color" }

type Evenings = Int where 1 <= it <= 9

type Color = auto | off | basic | indexed | full

fn color_support(color: Color) -> ColorSupport {
  match color {
    :auto => terminal.palette(:output)
    :off => :plain
    :basic => :ansi16
    :indexed => :ansi256
    :full => :true_color
  }
}

// Asks until a line names a hen, or there are no more lines. Each try scrolls a terminal, so that
// gets the `whole_screen` again.
fn ask_for_hen(
  edit listener: Listener,
  screen: Screen,
  hens: Flock,
  whole_screen: [Text],
) -> HenId? {
  question = "Which hen will you coach? Type her name:"
  screen.print_prompt(question)
  loop {
    line = try listener.next_line()
    if advice.hen_called(line, hens) is some(hen) { return hen }
    if screen.scrolls() { screen.print_cropped(whole_screen) }
    screen.print_prompt("That's not one of them. {question}")
  }
}

type Pick = hen(HenId) | input_ended | interrupted

// Shows a card under the last evening's `results`, which have just been printed, and waits for a
// pick.
fn pick_hen(
  edit listener: Listener,
  screen: Screen,
  hens: Flock,
  results: [Text],
  card_lines: [Text],
) -> Pick {
  var whole_screen: List<Text> = [""]
  whole_screen.extend(results)
  whole_screen.extend(card_lines)
  var picked: HenId? = none
  if not screen.takes_escapes() {
    screen.print_cropped(card_lines)
    picked = ask_for_hen(edit listener, screen, hens, whole_screen)
  } else {
    var is_resumed = false
    was_seen_through = job.run(
      () => "{escapes.reset_colors}{escapes.wrapping_on}{escapes.clear_line}",
      () => {
        if picked is not none { return }
        screen.print_cropped(
          if replace(edit is_resumed, true) { whole_screen[..] } else { card_lines }
        )
        picked = ask_for_hen(edit listener, screen, hens, whole_screen)
      },
    )

    if not was_seen_through { return :interrupted }
  }

  if picked is some(hen) { :hen(hen) } else { :input_ended }
}

fn coach_evenings(first_seed: u64, count: Evenings, screen: Screen, is_stepping: Bool) {
  var listener = Listener.new(), outcomes = List<Outcome>(), last_results = List<Text>()
  while outcomes.size < count and not listener.is_spent() {
    seed = first_seed +% u64(outcomes.size)
    opening = Show.new(seed)
    card_lines = card.lines(opening, screen.colors, outcomes.size + 1, count)
    hen = match pick_hen(edit listener, screen, opening.race().flock, last_results, card_lines) {
      :hen(id) => id
      :input_ended => {
        print_lines([""])
        break
      }
      :interrupted => return
    }

    print_lines([""])
    var show = Show.new(seed, hen)
    if not playback.play(edit show, edit listener, screen, is_stepping) { return }
    outcome = show.outcome() else panic("a hen was coached")
    last_results = results.lines(show) + scorecard.report(outcome) + [""]
    outcomes.push(outcome)
    print_lines(last_results)
  }

  print_lines(scorecard.lines(outcomes))
}

fn run(options: Options) {
  // A short seed is easy to type again.
  seed = options.seed else u64(Random.below(1_000_000))
  screen = Screen.detect(color_support(options.color))
  if options.coach is some(count) { return coach_evenings(seed, count, screen, options.step) }
  var show = Show.new(seed), listener = Listener.new()

  // A show that's interrupted has no winner, even after last light.
  if playback.play(edit show, edit listener, screen, options.step) {
    print_lines(results.lines(show))
  }
}

fn main() -> u8 {
  options = cli.read<Options>("top-hen") catch e { return cli.report(e) }
  run(options) catch e {
    // A reader that has seen enough, such as `head`, isn't worth a message.
    return if e.reason is :closed { 141 } else { io.report(1, "top-hen: {e}") }
  }

  0
}
