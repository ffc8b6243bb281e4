import extra/tui
import ./advice
import ./flock { HenId }

test "with any flock, the prompt has a shout that's understood, and room for 50 characters" (
  seed: u64,
  coached: HenId?,
) {
  shown = Show.new(seed, coached)
  line = "x".repeat(50)
  var pane = tui.Pane.new(80, 24, 0)
  _ = pane.push(Window { columns: 80, rows: 24 }.prompt(shown) + line)
  row = "{pane.frame(0).text().lines()[23].trim_end()}"
  expect row.starts_with(" Shout ") and row.ends_with(": {line}")

  // In the last column the cursor would stay on the last character, and Backspace would miss it.
  expect pane.frame(0).cursor == (row.size, 23)

  quoted = row.split('"').list()
  expect quoted.size >= 3
  for at in 1..quoted.size by 2 {
    expect advice.parse_shout(quoted[at], shown.race().flock, coached) is not none
  }
}
