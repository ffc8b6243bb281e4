// Draws the show in ASCII, for a pipe or a terminal that's too plain for watercolors.
import ./banner
import ./escapes
import ./flock { Build, Pigment }
import ./layout { coach_mark, columns, pixel_row, rows }
import ./mobile { Perch, perch_count }
import ./show { Figure, Show }
import ./wash

type Mark { glyph: Char = ' ', pigment: Pigment? = none }
type Sheet { marks: List<Mark> = List.filled(columns * rows, Mark {}) }

table ansi_color(pigment: Pigment) -> Int {
  :madder      => 31
  :viridian    => 32
  :ochre       => 33
  :ultramarine => 34
  :violet      => 35
  :cerulean    => 36
}

// Colors the text with the nearest of a terminal's basic colors.
pub fn tinted(text: Str, pigment: Pigment) -> Text {
  "\u{1b}[{ansi_color(pigment)}m{text}{escapes.reset_colors}"
}

pub fn draw(show: Show, has_color: Bool) -> List<Text> {
  var sheet = Sheet {}
  sheet.draw_washes(show)
  sheet.write(0, 0, "#".repeat(columns))
  sheet.write(0, rows - 1, "\"".repeat(columns))
  sheet.write(2, rows - 1, banner.text(show))
  sheet.draw_roost(show)
  for id in flock.ids { sheet.draw_hen(show, id) }
  for perch in 0..perch_count { sheet.draw_perch(show, perch) }
  for id in flock.ids.filter(id => show.is_starred(id)) { sheet.draw_star(show, id) }
  if show.coach is some(coach) { sheet.draw_mark(show, coach.hen) }

  sheet.marks.chunks(columns).map(row => row.map(mark => mark.text(has_color)).join(""))
}

fn Mark.text(self, has_color: Bool) -> Text {
  if has_color and @pigment is some(pigment) { tinted("{@glyph}", pigment) } else { "{@glyph}" }
}

// Whatever falls off the edge is left out.
fn Sheet.write(edit self, column: Int, row: Int, text: Str, pigment: Pigment? = none) {
  for at, glyph in text.char_list() {
    if 0 <= column + at < columns and 0 <= row < rows {
      @marks[row * columns + column + at] = Mark { glyph, pigment }
    }
  }
}

// Every other cell is left blank, so that a wash looks lighter than a pole.
fn Sheet.draw_washes(edit self, show: Show) {
  for row in 0..rows {
    for column in row % 2..columns by 2 {
      stain = show.wash.at(column, 2 * row)
      pigment = Pigment.all.max_by(each => stain[Int(each)]) else continue
      if stain[Int(pigment)] > wash.saturated / 2 { @write(column, row, ".", pigment) }
    }
  }
}

fn Sheet.draw_roost(edit self, show: Show) {
  roost = show.race().roost
  for at, rod in roost.rods {
    pivot_y = pixel_row(roost.rod_height(at, rod.pivot_x))
    for row in (pivot_y - rod.cord) / 2 + 1..pivot_y / 2 { @write(rod.pivot_x, row, "|") }
    for x in rod.pivot_x - rod.left..=rod.pivot_x + rod.right {
      third =
        (layout.rod_y(roost, at, x) * 1.5).floor().to_int() else panic("a rod is in the henhouse")
      @write(x, third.floor_div(3), ["~", "-", "_"][third.floor_mod(3)])
    }
  }
}

fn Sheet.draw_perch(edit self, show: Show, perch: Perch) {
  var x = show.race().roost.perch_xs[perch]
  row = pixel_row(show.race().roost.mobile.height(perch)) / 2

  // It moves aside for a hen's initial.
  if layout.hen_in_straw_at(show.race(), x) is some(id) and body_row(show.figure(id)) == row {
    hers = show.figure(id).x
    x = hers + if x < hers { -2 } else { 2 }
  }

  @write(x - 1, row, "[{perch + 1}]")
}

fn body_row(figure: Figure) -> Int { figure.y.floor_div(2) - 1 }

fn Sheet.draw_hen(edit self, show: Show, id: flock.HenId) {
  hen = show.race().flock[id]
  figure = show.figure(id)
  row = body_row(figure)
  body = body_of(hen.build, hen.initial(), figure, show.is_coached(id))
  above = match figure.pose {
    :wings_up => "\\ /"
    :wings_down => "/ \\"
    :upside_down => "Y Y"
    :sulking => "hmf"
    :asleep => "z Z"
    :upright => if figure.faces_left { ",  " } else { "  ," }
  }

  @write(figure.x - 1, row - 1, above, hen.pigment)
  @write(figure.x - body.size / 2, row, body, hen.pigment)
}

fn Sheet.draw_star(edit self, show: Show, id: flock.HenId) {
  figure = show.figure(id)
  @write(figure.x, body_row(figure) - 1, "*", show.race().flock[id].pigment)
}

// It covers no letter or star, and no part of a perch.
fn Sheet.draw_mark(edit self, show: Show, id: flock.HenId) {
  figure = show.figure(id)
  (column, row) = layout.mark_cell(figure.x, body_row(figure), (x, y) => {
    @marks[y * columns + x].glyph is not 'A'..='Z' | 'a'..='z' | '*' | '[' | '1'..='9' | ']'
  })

  @write(column, row, "{coach_mark}")
}

// A coached hen has a gap for her mark.
fn body_of(build: Build, initial: Char, figure: Figure, is_coached: Bool) -> Text {
  middle = if is_coached { " {initial}" } else { "{initial}" }
  plump = match build {
    :bantam => middle
    :middling => "({middle})"
    :big => "(({middle}))"
  }

  if figure.faces_left { "<{plump}/" } else { "\\{plump}>" }
}
