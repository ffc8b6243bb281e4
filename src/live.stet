// Plays the show on a terminal, by printing each frame's lines over the last. While it plays, the
// terminal is in its usual line mode, and the cursor waits below the frame for the viewer's advice.
import io
import tasks
import ./escapes
import ./frame
import ./job
import ./layout
import ./listener { Listener }
import ./pieces
import ./prompt
import ./race { frames_per_second }
import ./screen { Screen }
import ./show { Show }

const frame_time = 1s / frames_per_second

const begin_frame = "{escapes.hide_cursor}{escapes.wrapping_off}{escapes.begin_update}"

const restore_modes =
  "{escapes.reset_colors}{escapes.end_update}{escapes.wrapping_on}{escapes.show_cursor}"

type Window { columns: Int, rows: Int }

fn window() -> Window {
  :ok(width, height) = Terminal.size(:output) else return Window { columns: 80, rows: 24 }
  Window { columns: width, rows: height }
}

// A short window loses the top of the picture, so that the screen never scrolls.
fn Window.frame_rows(self) -> Size { (@rows - 1).clamp(0, frame.line_count) }

// Goes to the row below the frame, and clears the screen from there down.
fn Window.clear_prompt(self) -> Text { escapes.go_to(@frame_rows(), 0) + escapes.clear_below }

fn Window.prompt(self, shown: Show) -> Text {
  fits = @columns >= layout.columns and @rows > frame.line_count
  words = if fits { prompt.under_live_frame(shown) } else { "Needs 80x24:" }
  "{@clear_prompt()} {words} "
}

// Returns false if a signal interrupted the show.
pub fn play(edit show: Show, edit listener: Listener, screen: Screen) -> Bool {
  // A frame that's cut short would leave the cursor hidden and the colors on.
  job.run(
    () => "{restore_modes}{window().clear_prompt()}",
    () => animate(edit show, edit listener, screen),
  )
}

fn animate(edit show: Show, edit listener: Listener, screen: Screen) {
  var last_window: Window? = none, due = Clock.monotonic()
  loop {
    current = window()
    if current != last_window {
      io.write_stdout("{escapes.clear_screen}{current.prompt(show)}")
    }

    last_window = current
    lines = frame.lines(show, screen.colors)
    io.write_stdout(begin_frame)
    for piece in pieces.cut(lines.last_items(current.frame_rows())) { io.write_stdout(piece) }
    io.write_stdout(restore_modes)
    if show.is_finished() { break }

    // After a stall the show carries on from where it was, and doesn't rush to catch up.
    due = max(due + frame_time, Clock.monotonic())
    if listener.poll(max(due - Clock.monotonic(), 1ms)) is some(line) {
      show.shout(line)
      io.write_stdout(current.prompt(show))
    }

    if tasks.sleep(max(due - Clock.monotonic(), 0s)) is not :woke { return }
    show.step()
  }

  // This leaves time to see the sleepers before the results scroll the picture up.
  if tasks.sleep(2s) is not :woke { return }

  // What was typed too late for the hens mustn't reach the shell or the next card.
  if screen.is_input_typed { listener.clear() }
  job.drop_unread_keys(screen.is_input_typed)
}
