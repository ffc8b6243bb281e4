// Puts a whole frame together as lines of text: the picture, the flock and the commentary.
import colors { ColorSupport }
import ./flock { HenId }
import ./layout { coach_mark, columns }
import ./paint { Cell, Depth, Rgb, rgb }
import ./painting
import ./show { Show }
import ./sketch

pub const line_count = layout.rows + 2

// Every line is full width, so it covers whatever was there before.
pub fn lines(show: Show, support: ColorSupport) -> List<Text> uses nothing {
  match support {
    :plain | :no_color => sketched(show, has_color: false)
    :ansi16 => sketched(show, has_color: true)
    :ansi256 => painted(show, :indexed)
    :true_color => painted(show, :full)
  }
}

fn sketched(show: Show, has_color: Bool) -> List<Text> {
  legend = flock.ids.map(id => {
    entry = legend_entry(show, id, "*")
    if has_color { sketch.tinted(entry, show.race().flock[id].pigment) } else { entry }
  })

  padding = if show.coach is none { "  " } else { " " }
  sketch.draw(show, has_color) + [legend.join("") + padding, commentary(show)]
}

const slate = rgb(0x201820)
const chalk = rgb(0xfff4e0)

fn painted(show: Show, depth: Depth) -> List<Text> {
  var cells = painting.draw(show)
  for id, hen in show.race().flock {
    cells.append(caption(legend_entry(show, id, "★"), paint.hue(hen.pigment).mix(chalk, 0.35)))
  }

  cells.append(caption(" ".repeat(columns - cells.size % columns), chalk))
  cells.append(caption(commentary(show), chalk))
  cells.chunks(columns).map(row => paint.encode(row, depth))
}

fn commentary(show: Show) -> Text { " {show.commentary()}".pad_end(columns) }

fn caption(text: Str, ink: Rgb) -> List<Cell> {
  text.char_list().map(glyph => Cell { glyph, ink, paper: slate })
}

// A hen's name and weight, with a star if she's leading. Six of these fill a line, with room for
// the coach's mark.
fn legend_entry(show: Show, id: HenId, star: Str) -> Text {
  hen = show.race().flock[id]
  mark = if show.is_coached(id) { "{coach_mark}" } else { "" }
  (if show.is_starred(id) { "{star}" } else { " " })
    + mark
    + "{hen.name} {hen.weight_text()}".pad_end(12)
}
