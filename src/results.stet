// The table that's printed once an evening is over.
import ./commentary
import ./flock
import ./mobile { per_pixel }
import ./show { Show }

// The final order, highest first.
pub fn lines(show: Show) -> List<Text> {
  require show.race().is_over

  final = show.race()
  winners = final.leaders()
  centimeters = in_centimeters(flock.ids.map(id => final.position(id).height))
  var order: List<Text> = ["Top Hen: {commentary.names(final, winners)} (seed {show.evening.seed})"]
  for id in flock.ids.sorted_by(id => -final.position(id).height) {
    hen = final.flock[id]
    rank = final.rank(id)
    place = match final.stances[id].place() {
      :straw(_) => "straw"
      :perch(perch) => "perch {perch + 1}"
      :rafters(_) => "rafters"
    }

    order.push(
      "{rank}. {hen.name.pad_end(5)} {centimeters[id]} cm  {place.pad_end(7)}  "
        + "{hen.weight_text()}  {hen.temperament.description}"
    )
  }

  order
}

// These heights as a column of centimeters, with the fewest decimals that tell them apart. A pixel
// is 5 cm, so nine decimals are exact.
fn in_centimeters(heights: [Int]) -> List<Text> {
  for decimals in 1..=9 {
    column = heights.map(height => {
      (F64(height) * 5.0 / F64(per_pixel)).to_fixed(decimals).pad_start(4 + decimals)
    })

    if Set.of(column).size == Set.of(heights).size { return column }
  }

  panic("nine decimals tell any two heights apart")
}
