// Puts a whole frame together as lines of text: the picture, the flock and the commentary.
import colors { ColorSupport }
import ./flock
import ./show { Show }
import ./sketch

pub const line_count = show.rows + 2

pub fn lines(show: Show, support: ColorSupport) -> List<Text> {
  has_color = support is not :plain | :no_color
  sketch.draw(show, has_color) + [legend(show, has_color), " {show.commentary()}"]
}

// Each hen's name and weight, in her own color, with a star for the leader.
fn legend(show: Show, has_color: Bool) -> Text {
  flock.ids
    .map(id => {
      hen = show.race().flock[id]
      star = if show.is_starred(id) { "*" } else { " " }
      entry = "{star}{hen.name} {hen.weight_text()}".pad_end(13)
      if has_color { sketch.tinted(entry, hen.pigment) } else { entry }
    })
    .join("")
}
