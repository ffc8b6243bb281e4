// Where the output goes, and how to print there.
import colors { ColorSupport }
import io
import ./escapes
import ./job

// A file counts as a pipe. A dumb terminal scrolls as any other does, but takes no escapes.
type Output = pipe | dumb_terminal | terminal

pub type Screen {
  pub readonly colors: ColorSupport,
  pub readonly is_input_typed: Bool,
  output: Output,
}

pub fn Screen.detect(colors: ColorSupport) -> Screen {
  output: Output = if not Terminal.is_terminal(:output) {
    :pipe
  } else if Env.get("TERM") == "dumb" {
    :dumb_terminal
  } else {
    :terminal
  }

  Screen { colors, is_input_typed: Terminal.is_terminal(:input), output }
}

pub fn Screen.takes_escapes(self) -> Bool { @output is :terminal }

// Whether what's printed pushes earlier lines out of sight.
pub fn Screen.scrolls(self) -> Bool { @output is not :pipe }

// Whether the viewer's typing shows up among what's printed.
pub fn Screen.echoes(self) -> Bool { @is_input_typed and @scrolls() }

pub fn print_lines(lines: [Text]) { io.write_stdout(lines.join("\n") + "\n") }

pub fn Screen.print_cropped(self, lines: [Text]) {
  if @takes_escapes() { io.write_stdout(escapes.wrapping_off) }
  print_lines(lines)
  if @takes_escapes() { io.write_stdout(escapes.wrapping_on) }
}

// A still and its prompt fill 24 rows, so where the viewer's Enter shows, it has to end the line.
pub fn Screen.print_prompt(self, words: Str) {
  io.write_stdout(" {words}{if @echoes() { " " } else { "\n" }}")
}

// Runs `work` as `job.run` does, with `tidy` to undo the escapes of a picture that's cut short. A
// screen that takes none is left to the signals' usual effects.
pub fn Screen.run_as_job(self, tidy: Str, work: fn() fails io.Error) -> Bool {
  if @takes_escapes() { return job.run(() => tidy, work) }
  work()
  true
}
