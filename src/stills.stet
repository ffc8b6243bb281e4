// Prints the show as one frame for each line of commentary, like the pages of a flip book.
import tasks
import ./advice
import ./escapes
import ./frame
import ./listener { Listener }
import ./prompt
import ./screen { Screen, print_lines }
import ./show { Show }

// Returns false if a signal interrupted the show.
pub fn play(edit show: Show, edit listener: Listener, screen: Screen, is_stepping: Bool) -> Bool {
  // A still that's cut short would leave its colors on.
  screen.run_as_job(escapes.reset_colors, () => {
    loop {
      print_lines(frame.lines(show, screen.colors))
      if is_stepping { wait_for_viewer(edit show, edit listener, screen) }
      print_lines([""])
      if show.is_finished() or tasks.is_canceled() { return }
      show.step_to_next_remark()
    }
  })
}

fn wait_for_viewer(edit show: Show, edit listener: Listener, screen: Screen) {
  screen.print_prompt(prompt.under_still(show))
  line = listener.next_line() else return
  if advice.is_blank(line) or show.race().is_over { return }
  show.shout(line, :stills)

  // If the viewer typed ahead, the prompt's line hasn't been ended.
  print_lines(["", " {show.commentary()}"])

  // The next still will scroll the answer away.
  if screen.echoes() { _ = tasks.sleep(2s) }
}
