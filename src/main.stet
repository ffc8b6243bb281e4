// The command line. A terminal gets the animation, and anything else gets stills.
import cli
import colors { ColorSupport }
import io
import tasks
import terminal
import ./advice
import ./card
import ./coach { Outcome }
import ./escapes
import ./flock { Flock, HenId }
import ./frame
import ./job
import ./listener { Listener }
import ./live
import ./prompt
import ./results
import ./scorecard
import ./show { Show }

// Six watercolor hens race to be highest on a hanging roost when the sun goes down.
//
// To call a hen, type "Una 9" or "Una down" and press Enter. A line can hold up to
// three shouts, with semicolons between them: "Una 9; Hetty 1".
//
// With --coach, you pick a hen before each evening, and she wears an @. Shout "9"
// or "down" at her, or call any hen by name. Once you're heard, you need three
// seconds to get your breath back. She earns a point at each tick of the clock
// while she has the star, and 15 for being Top Hen. Your score is her points less
// her par, which is what she'd have earned with no shouts at all. You have breath
// for only one shout on a line: the first that a hen listens to.
//
data Options {
  seed: u64?,            // replay the evening that has this number
  coach: Evenings?,      // coach a hen for N evenings
  step: Bool,            // print stills, and wait after each for Enter or a shout such as "Mabel 3"
  color: Color = :auto,  // off and basic draw in ASCII; indexed (256 colors) and full paint
}

Options is cli.Cli { seed as "-s --seed", color as "--color" }

type Evenings = Int where 1 <= it <= 9

type Color = auto | off | basic | indexed | full

fn color_support(color: Color) -> ColorSupport {
  match color {
    :auto => terminal.palette(:output)
    :off => :plain
    :basic => :ansi16
    :indexed => :ansi256
    :full => :true_color
  }
}

fn print_lines(lines: [Text]) { io.write_stdout(lines.join("\n") + "\n") }

fn is_in_window() -> Bool {
  Terminal.is_terminal(:input) and Terminal.is_terminal(:output)
}

// A still and its prompt fill 24 rows, so in a window the viewer's Enter has to end the line.
fn print_prompt(words: Str) {
  io.write_stdout(words + if is_in_window() { " " } else { "\n" })
}

// Prints one frame for each line of commentary, like the pages of a flip book.
fn print_stills(
  edit show: Show,
  edit listener: Listener,
  support: ColorSupport,
  is_stepping: Bool,
) {
  loop {
    print_lines(frame.lines(show, support))
    if is_stepping { wait_for_viewer(edit show, edit listener) }
    print_lines([""])
    if show.is_finished() or tasks.is_canceled() { return }
    show.step_to_next_remark()
  }
}

fn wait_for_viewer(edit show: Show, edit listener: Listener) {
  print_prompt(" {prompt.under_still(show)}")
  line = listener.next_line() else return
  if advice.is_blank(line) or show.race().is_over { return }
  show.shout(line, :stills)

  // If the viewer typed ahead, the prompt's line hasn't been ended.
  print_lines(["", " {show.commentary()}"])

  // The next still will scroll the answer away.
  if is_in_window() { _ = tasks.sleep(2s) }
}

fn can_animate() -> Bool { Terminal.is_terminal(:output) and Env.get("TERM") != "dumb" }

// Plays one evening, and returns false if a signal interrupted it.
fn play(
  edit show: Show,
  edit listener: Listener,
  support: ColorSupport,
  is_stepping: Bool,
) -> Bool {
  if not can_animate() {
    print_stills(edit show, edit listener, support, is_stepping)
    true
  } else if is_stepping {
    // A still that's cut short would leave its colors on.
    job.run(() => escapes.reset_colors, () => print_stills(edit show, edit listener, support, true))
  } else {
    live.play(edit show, edit listener, support)
  }
}

// A narrow window crops the card, as it does the race.
fn print_card(lines: [Text]) {
  if can_animate() { io.write_stdout(escapes.wrapping_off) }
  print_lines(lines)
  if can_animate() { io.write_stdout(escapes.wrapping_on) }
}

// Asks until a line names a hen, or there are no more lines. Each try scrolls a terminal, so that
// gets the `whole_screen` again.
fn ask_for_hen(edit listener: Listener, hens: Flock, whole_screen: [Text]) -> HenId? {
  question = "Which hen will you coach? Type her name:"
  print_prompt(" {question}")
  loop {
    line = try listener.next_line()
    if advice.hen_called(line, hens) is some(hen) { return hen }
    if Terminal.is_terminal(:output) { print_card(whole_screen) }
    print_prompt(" That's not one of them. {question}")
  }
}

type Pick = hen(HenId) | input_ended | interrupted

// Shows a card under the last evening's `results`, which have just been printed, and waits for a
// pick.
fn pick_hen(edit listener: Listener, hens: Flock, results: [Text], card_lines: [Text]) -> Pick {
  var whole_screen: List<Text> = [""]
  whole_screen.extend(results)
  whole_screen.extend(card_lines)
  var picked: HenId? = none
  if not can_animate() {
    print_card(card_lines)
    picked = ask_for_hen(edit listener, hens, whole_screen)
  } else {
    var is_resumed = false
    was_seen_through = job.run(
      () => "{escapes.reset_colors}{escapes.wrapping_on}{escapes.clear_line}",
      () => {
        if picked is not none { return }
        print_card(if replace(edit is_resumed, true) { whole_screen[..] } else { card_lines })
        picked = ask_for_hen(edit listener, hens, whole_screen)
      },
    )

    if not was_seen_through { return :interrupted }
  }

  if picked is some(hen) { :hen(hen) } else { :input_ended }
}

fn coach_evenings(first_seed: u64, count: Evenings, support: ColorSupport, is_stepping: Bool) {
  var listener = Listener.new(), outcomes = List<Outcome>(), last_results = List<Text>()
  while outcomes.size < count and not listener.is_spent() {
    seed = first_seed +% u64(outcomes.size)
    opening = Show.new(seed)
    card_lines = card.lines(opening, support, outcomes.size + 1, count)
    hen = match pick_hen(edit listener, opening.race().flock, last_results, card_lines) {
      :hen(id) => id
      :input_ended => {
        print_lines([""])
        break
      }
      :interrupted => return
    }

    print_lines([""])
    var show = Show.new(seed, hen)
    if not play(edit show, edit listener, support, is_stepping) { return }
    outcome = show.outcome() else panic("a hen was coached")
    last_results = results.lines(show) + scorecard.report(outcome) + [""]
    outcomes.push(outcome)
    print_lines(last_results)
  }

  print_lines(scorecard.lines(outcomes))
}

fn run(options: Options) {
  // A short seed is easy to type again.
  seed = options.seed else u64(Random.below(1_000_000))
  support = color_support(options.color)
  if options.coach is some(count) { return coach_evenings(seed, count, support, options.step) }
  var show = Show.new(seed), listener = Listener.new()

  // A show that's interrupted has no winner, even after last light.
  if play(edit show, edit listener, support, options.step) { print_lines(results.lines(show)) }
}

fn main() -> u8 {
  options = cli.read<Options>("top-hen") catch e { return cli.report(e) }
  run(options) catch e {
    // A reader that has seen enough, such as `head`, isn't worth a message.
    return if e.reason is :closed { 141 } else { io.report(1, "top-hen: {e}") }
  }

  0
}
