// The card that introduces an evening's hens, so that a coach can pick one.
import colors { ColorSupport }
import ./frame
import ./show { Show }

// The height of the big one, in rows of text.
const hen_rows = 4

// `opening` is the evening's first frame, in which the hens stand in a row on the straw. The card
// has that strip of the picture, with the legend under it in place of the banner.
pub fn lines(opening: Show, support: ColorSupport, number: Int, count: Int) -> List<Text> {
  drawn = frame.draw(opening, support)
  var card: List<Text> = [" Evening {number} of {count}, seed {opening.evening.seed}"]
  card.extend(drawn.air.last_items(hen_rows))
  card.push(drawn.legend)
  for hen in opening.race().flock {
    card.push(" {hen.name.pad_end(5)}  {hen.weight_text()}  {hen.temperament.description}")
  }

  card
}
