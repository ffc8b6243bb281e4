// Puts a whole frame together as lines of text: the picture, the flock and the commentary.
import colors { ColorSupport }
import ./flock
import ./layout { coach_mark, columns }
import ./paint { Cell, Depth, Rgb, rgb }
import ./painting
import ./show { Show }
import ./sketch

// Every line is full width, so it covers whatever was there before.
pub data Frame {
  air: List<Text>,  // The picture from the rafters down to the feet of a hen in the straw.
  floor: Text,      // Its last row, which has the banner.
  legend: Text,
  commentary: Text,
}

pub const line_count = layout.rows + 2

pub fn draw(show: Show, support: ColorSupport) -> Frame uses nothing {
  match support {
    :plain | :no_color => sketched(show, has_color: false)
    :ansi16 => sketched(show, has_color: true)
    :ansi256 => painted(show, :indexed)
    :true_color => painted(show, :full)
  }
}

pub fn lines(show: Show, support: ColorSupport) -> List<Text> uses nothing {
  Frame { air, floor, legend, commentary } = draw(show, support)
  air + [floor, legend, commentary]
}

fn Frame.new(take picture: List<Text>, take legend: Text, take commentary: Text) -> Frame {
  floor = picture.pop() else panic("a picture has rows")
  Frame { air: picture, floor, legend, commentary }
}

fn sketched(show: Show, has_color: Bool) -> Frame {
  entries = legend_entries(show, "*")
  legend = flock.ids.map(id => {
    if has_color { sketch.tinted(entries[id], show.race().flock[id].pigment) } else { entries[id] }
  })

  Frame.new(
    sketch.draw(show, has_color),
    legend.join("") + padding_after(entries),
    commentary_row(show),
  )
}

const slate = rgb(0x201820)
const chalk = rgb(0xfff4e0)

fn painted(show: Show, depth: Depth) -> Frame {
  entries = legend_entries(show, "★")
  var legend = List<Cell>()
  for id, hen in show.race().flock {
    legend.append(caption(entries[id], paint.hue(hen.pigment).mix(chalk, 0.35)))
  }

  legend.append(caption(padding_after(entries), chalk))
  Frame.new(
    painting.draw(show).chunks(columns).map(row => paint.encode(row, depth)),
    paint.encode(legend, depth),
    paint.encode(caption(commentary_row(show), chalk), depth),
  )
}

fn commentary_row(show: Show) -> Text { " {show.commentary()}".pad_end(columns) }

fn caption(text: Str, ink: Rgb) -> List<Cell> {
  text.char_list().map(glyph => Cell { glyph, ink, paper: slate })
}

// Each hen's name and weight, with a star if she's leading. They fit on a line, with room for the
// coach's mark.
fn legend_entries(show: Show, star: Str) -> List<Text> {
  flock.ids.map(id => {
    hen = show.race().flock[id]
    mark = if show.is_coached(id) { "{coach_mark}" } else { "" }
    (if show.is_starred(id) { "{star}" } else { " " })
      + mark
      + "{hen.name} {hen.weight_text()}".pad_end(12)
  })
}

// The spaces that bring a line of these entries up to full width.
fn padding_after(entries: [Text]) -> Text {
  " ".repeat(columns - entries.sum(entry => entry.char_count()))
}
