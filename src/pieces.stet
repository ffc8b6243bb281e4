// Cuts a frame into short writes, each of which puts the cursor back where it found it. A terminal
// echoes a key wherever the cursor is, and one that lags is nearly always partway through a frame.
import ./escapes { go_to, reset_colors }

// Linux makes room for a terminal's output in blocks of this size. So it takes a write that's no
// longer either whole or not at all, and an echo can only come between two of them.
const max_size = 256

const start = escapes.save_cursor
const end = "{reset_colors}{escapes.restore_cursor}"

// The lines go at the top of the screen. Their only escapes are colors, and they leave none set.
pub fn cut(lines: [Text]) -> List<Text> {
  var pieces = List<Text>(), piece: Text = start
  var unsent = ""  // The escapes that go before the next glyph.
  for row, line in lines {
    var column = 0, ink = "", paper = ""
    unsent.add(go_to(row, 0))
    for at, part in line.split('\u{1b}').list() {
      // Each part but the first starts with the rest of an escape.
      text_start = if at == 0 { 0 } else { 1 + (part.find('m') else panic("a color ends in m")) }
      escape = if at == 0 { "" } else { "\u{1b}{part[..text_start]}" }
      unsent.add(escape)
      if escape == reset_colors {
        (ink, paper) = ("", "")
      } else if escape.starts_with("\u{1b}[48;") {
        paper = escape
      } else {
        ink = escape
      }

      for glyph in part[text_start..].chars {
        if piece.size + unsent.size + glyph.utf8_size() + end.size > max_size {
          pieces.push(piece + end)
          piece = start
          unsent = go_to(row, column) + paper + ink
        }

        piece.add(unsent)
        piece.push_char(glyph)
        unsent.clear()
        column += 1
      }
    }
  }

  pieces.push(piece + end)
  pieces
}
