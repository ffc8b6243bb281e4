// Shows a coach the card, and waits for her to pick a hen.
import ./advice
import ./escapes
import ./flock { Flock, HenId }
import ./listener { Listener }
import ./screen { Screen }

const question = "Which hen will you coach? Type her name:"

// Undoes a card that's cut short, and clears the question from the shell's line.
const tidy = "{escapes.reset_colors}{escapes.wrapping_on}{escapes.clear_line}"

pub type Pick = hen(HenId) | input_ended | interrupted

// How far the asking had got, for `fg` to carry on from.
type Progress = not_asked | asked | picked(HenId)

// The card goes under the last evening's `results`, which have just been printed.
pub fn ask(
  edit listener: Listener,
  screen: Screen,
  hens: Flock,
  results: [Text],
  card: [Text],
) -> Pick {
  var whole_screen: List<Text> = [""], progress: Progress = :not_asked
  whole_screen.extend(results)
  whole_screen.extend(card)
  was_seen_through = screen.run_as_job(tidy, () => {
    lines = match progress {
      :not_asked => card
      :asked => whole_screen[..]  // The shell has had the screen since.
      :picked(_) => return        // Ctrl-Z came just after her Enter.
    }

    progress = :asked
    screen.print_cropped(lines)
    if read_name(edit listener, screen, hens, whole_screen) is some(hen) { progress = :picked(hen) }
  })

  if not was_seen_through { return :interrupted }
  if progress is :picked(hen) { :hen(hen) } else { :input_ended }
}

// Asks until a line names a hen, or there are no more lines. Each try scrolls a terminal, so that
// gets the `whole_screen` again.
fn read_name(edit listener: Listener, screen: Screen, hens: Flock, whole_screen: [Text]) -> HenId? {
  screen.print_prompt(question)
  loop {
    line = try listener.next_line()
    if advice.hen_called(line, hens) is some(hen) { return hen }
    if screen.scrolls() { screen.print_cropped(whole_screen) }
    screen.print_prompt("That's not one of them. {question}")
  }
}
