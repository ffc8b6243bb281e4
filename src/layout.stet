// Where things go in the picture, for both the painting and the sketch.
import ./flock { HenId }
import ./mobile { per_pixel }
import ./race { Race }
import ./roost { Roost }
import ./wash

// The size of the picture in text. Each row is two pixels high.
pub const columns = wash.width
pub const rows = wash.height / 2

// The row of pixels where the floor starts.
pub const floor_y = wash.height - 2

// What the coached hen wears, in every palette.
pub const coach_mark = '@'

// The row of pixels that's nearest to a height.
pub fn pixel_row(height: Int) -> Int { floor_y - (height + per_pixel / 2).floor_div(per_pixel) }

// How far down the picture the middle of a rod is at `x`, in pixels.
pub fn rod_y(roost: Roost, rod_index: Size, x: Int) -> F64 {
  F64(floor_y) + 0.5 - F64(roost.rod_height(rod_index, x)) / F64(per_pixel)
}

// Who is standing in the straw within a column of `x`. Only she can be in the way of a perch's
// number: other standing hens, and all stars, are above it or a hen's width to the side.
pub fn hen_in_straw_at(race: Race, x: Int) -> HenId? {
  flock.ids.first_where(id => race.stances[id] is :standing(:straw(at)) and (at - x).abs() <= 1)
}

// The column and row for the coach's mark, which belongs just before the initial at (x, row). If
// that's taken, or she has flown out of the picture, it's the nearest free cell above the banner.
pub fn mark_cell(x: Int, row: Int, is_free: fn(Int, Int) -> Bool) -> (Int, Int) {
  cells = List.filled_by(columns * (rows - 1), at => (at % columns, at / columns))
  nearest = cells
    .filter(cell => is_free(cell.0, cell.1))
    .min_by(cell => (cell.0 - x).pow(2) + (2 * (cell.1 - row)).pow(2))

  nearest else panic("most of the picture is air")
}
