import colors { ColorSupport }
import extra/tui
import ./frame
import ./show { Show }

test "the pieces draw the same frame, and what's typed between them stays at the prompt" {
  support: ColorSupport = each(:plain, :ansi16, :ansi256, :true_color)
  var shown = Show.new(7)
  for _ in 0..each(0, 200) { shown.step() }
  lines = frame.lines(shown, support)

  var whole = tui.Pane.new(80, 30, 0), pieced = tui.Pane.new(80, 30, 0)
  _ = whole.push(lines.join("\r\n") + "\r\n")
  _ = pieced.push("\u{1b}[24;1H")
  for piece in cut(lines) {
    expect piece.size <= 256
    _ = pieced.push(piece + "x")
    _ = whole.push("x")
  }

  expect pieced.frame(0).runs() == whole.frame(0).runs()
  expect pieced.frame(0).cursor == whole.frame(0).cursor
}
