// Runs the program's commands on a simulated machine, and reads what they print.
import extra/tui
import server/scenarios { HostProcess, run_command }

// What a terminal of this size shows by now.
pub fn screen(process: HostProcess, columns: Int = 80, rows: Int = 24) -> List<Text> {
  var pane = tui.Pane.new(columns, rows, 0)
  _ = pane.push(process.terminal_output().bytes)
  pane.frame(0).text().lines().map(line => "{line}")
}

// Steps through seed 7, with this line typed after so many blank ones.
pub fn stepped_with(line: Str, blank_lines: Size = 0) -> Text {
  run_command("--seed 7 --step", input: "\n".repeat(blank_lines) + "{line}\n").stdout
}

// What's printed between a prompt and the next still. An answer has an empty line on each side.
pub fn answers_in(output: Str) -> List<Text> {
  output.split_text("\n\n").filter(block => not block.has('\n')).map(block => "{block.trim()}")
}

// The table that a plain evening ends with.
pub fn results_in(output: Str) -> Text { output.lines().last_items(7).join("\n") }

// The lines from the scorecard's first row on, with single spaces.
pub fn scorecard_of(output: Str) -> List<Text> {
  (_, some(rest)) = output.cut_text("Scorecard\n") else panic("no scorecard was printed")
  rest.lines()[1..].map(line => line.words().list().join(" "))
}
