// Paints the show in watercolor, at two pixels to a character. The washes go down first and are
// kept pale, and then the roost and the hens cover them.
import math { pi }
import ./banner
import ./flock { HenId, Pigment }
import ./layout { coach_mark, columns, floor_y, pixel_row, rows }
import ./mobile { Perch, perch_count }
import ./paint { Cell, Rgb, hue, rgb }
import ./race { sundown }
import ./show { Show, nightfall }
import ./sprites { Dot }
import ./wash { Stain }

const white = rgb(0xfffcf4)
const sepia = rgb(0x3c2418)
const timber = rgb(0x7c5434)
const silver = rgb(0xb0b8e4)
const moonlight = rgb(0xe4e8fc)
const straw = rgb(0xe0b860)

// However many hens pass through a pixel, its wash has no more than this share of a hen's strength.
const strongest_wash = 0.3

// How dark it is when the moon comes out.
const moonrise = 0.6

type Lettering { glyph: Char, ink: Rgb }

type Canvas { pixels: List<Rgb>, letters: List<Lettering?> = List.filled(columns * rows, none) }

pub fn draw(show: Show) -> List<Cell> {
  var canvas = Canvas.backdrop(show)
  canvas.dim(light(show))
  canvas.draw_roost(show)

  // The heavy hens go first, so that they never hide a small one.
  for id in flock.ids.sorted_by(id => -show.race().flock[id].weight) { canvas.draw_hen(show, id) }
  for perch in 0..perch_count { canvas.draw_number(show, perch) }
  for id in flock.ids.filter(id => show.is_starred(id)) { canvas.draw_star(show, id) }
  if show.coach is some(coach) { canvas.draw_mark(show, coach.hen) }
  canvas.write(2, rows - 1, banner.text(show), sepia.mix(white, darkness(show).round() * 0.7))
  canvas.cells()
}

// How much of the sun's minute has gone, from 0 to 1.
fn lateness(show: Show) -> F64 { F64(min(show.race().frame, sundown)) / F64(sundown) }

// How far night has fallen since last light, from 0 to 1.
fn darkness(show: Show) -> F64 { F64(show.night) / F64(nightfall) }

fn light(show: Show) -> Rgb {
  rgb(0xffffff).mix(rgb(0xf4e8f0), lateness(show).powi(4)).mix(rgb(0x2c309c), darkness(show))
}

// The paper's tooth, from 0 to 1. It stays put, so pigment always settles in the same hollows.
fn grain(x: Int, y: Int) -> F64 {
  mixed = (u64.wrap(x) *% 0x9e3779b97f4a7c15) ^ (u64.wrap(y) *% 0xc2b2ae3d27d4eb4f)
  F64(((mixed ^ (mixed >> 29)) *% 0xbf58476d1ce4e5b9) >> 56) / 255.0
}

fn Canvas.backdrop(show: Show) -> Canvas {
  late = lateness(show)
  Canvas {
    pixels: List.filled_by(columns * wash.height, at => {
      (x, y) = (at % columns, at / columns)
      stained(bare_paper(x, y, late), show.wash.at(x, y), grain(x, y))
    }),
  }
}

// The rafters, the straw, and the sky with the sun going down it.
fn bare_paper(x: Int, y: Int, late: F64) -> Rgb {
  if y >= floor_y { return straw.mix(white, 0.3 * grain(x, 0)) }
  if y < 2 or y < 4 and (x + 4) % 11 < 2 { return timber.mix(straw, 0.1 + 0.2 * grain(x / 5, y)) }

  zenith = rgb(0xf4f6f0).mix(rgb(0xe4dcf0), late)
  horizon = rgb(0xfcf2d8).mix(rgb(0xffd0ac), late)
  sky = zenith.mix(horizon, F64(y) / F64(floor_y))

  // The sun's top edge meets the straw at sundown.
  radius = 5.0
  sun_y = 12.0 + late * (F64(floor_y) + radius - 12.0)
  distance = (F64(x) - 66.0 - 6.0 * late).hypot(F64(y) - sun_y)
  disc = (radius + 0.5 - distance).clamp(0.0, 1.0)
  sky.mix(rgb(0xffe490).mix(rgb(0xff9c60), late), 0.6 * disc + 0.3 * (-distance / 9.0).exp())
}

fn stained(paper: Rgb, stain: Stain, tooth: F64) -> Rgb {
  wetness = F64(stain.sum()) / F64(wash.saturated) * (0.85 + 0.3 * tooth)
  if wetness < 0.02 { return paper }

  // Pigment gathers in a darker rim at the edge of a wet patch.
  rim = if 0.08 < wetness < 0.24 { 0.1 * ((wetness - 0.08) / 0.16 * pi).sin() } else { 0.0 }
  strength = strongest_wash * (1.0 - (-1.7 * wetness - rim).exp())

  // Squaring favors the strongest pigment, or six of them together would always make mud.
  squares = F64(stain.sum(density => density * density))
  var color = paper
  for pigment in Pigment.all {
    share = F64(stain[Int(pigment)]).powi(2) / squares
    if share > 0.0 { color = color.glazed(hue(pigment), strength * share) }
  }

  color
}

// Whatever falls off the edge is left out.
fn Canvas.blend(edit self, x: Int, y: Int, color: Rgb, opacity: F64 = 1.0) {
  if 0 <= x < columns and 0 <= y < wash.height {
    @pixels[y * columns + x] = @pixels[y * columns + x].mix(color, opacity)
  }
}

fn Canvas.letter(edit self, column: Int, row: Int, lettering: Lettering?) {
  if 0 <= column < columns and 0 <= row < rows { @letters[row * columns + column] = lettering }
}

fn Canvas.write(edit self, column: Int, row: Int, text: Str, ink: Rgb) {
  for at, glyph in text.char_list() { @letter(column + at, row, Lettering { glyph, ink }) }
}

fn Canvas.dim(edit self, light: Rgb) {
  for edit pixel in @pixels { pixel = pixel.glazed(light, 1.0) }
}

fn Canvas.draw_roost(edit self, show: Show) {
  // The wood darkens faster than the sky, and then the moon comes out all at once. If it faded to
  // silver, it would match the sky on the way.
  (wood, perch_color) = if darkness(show) < moonrise {
    (
      timber.mix(rgb(0), darkness(show) / moonrise).glazed(light(show), 1.0),
      sepia.glazed(light(show), 1.0),
    )
  } else {
    (silver, moonlight)
  }

  // In 256 colors, a faint cord would be lost in the dusk.
  cord_opacity = if show.race().is_over { 0.65 } else { 0.4 }
  roost = show.race().roost
  for at, rod in roost.rods {
    pivot_y = pixel_row(roost.rod_height(at, rod.pivot_x))
    for y in pivot_y - rod.cord..pivot_y { @blend(rod.pivot_x, y, wood, cord_opacity) }
  }

  for at, rod in roost.rods {
    for x in rod.pivot_x - rod.left..=rod.pivot_x + rod.right {
      // A rod is a pixel thick, and is shared between the two pixels that it straddles.
      top = layout.rod_y(roost, at, x) - 0.5
      y = top.floor().to_int() else panic("a rod is in the henhouse")
      lower_share = top - top.floor()
      @blend(x, y, wood, min(1.4 * (1.0 - lower_share), 1.0))
      @blend(x, y + 1, wood, min(1.4 * lower_share, 1.0))
    }
  }

  for perch, x in roost.perch_xs {
    y = pixel_row(roost.mobile.height(perch))
    for dx in -1..=1 { @blend(x + dx, y, perch_color) }
  }
}

// A number hangs under its perch, on a pale tag that keeps it legible over a hen or the night.
fn Canvas.draw_number(edit self, show: Show, perch: Perch) {
  x = show.race().roost.perch_xs[perch]

  // The last row is the banner's.
  var row = min((pixel_row(show.race().roost.mobile.height(perch)) + 3) / 2, rows - 2)

  // It moves up out of the way of a hen's initial, and so doesn't seem to belong to her.
  if layout.hen_in_straw_at(show.race(), x) is some(id) and initial_row(show, id) == row {
    row -= 1
  }

  for y in 2 * row..2 * row + 2 { @blend(x, y, light(show).mix(white, 0.7)) }
  @write(x, row, "{perch + 1}", sepia)
}

fn Canvas.draw_hen(edit self, show: Show, id: HenId) {
  hen = show.race().flock[id]
  figure = show.figure(id)

  // The hens keep more of the light than the henhouse does, and the moon finds the winner.
  glow = light(show).mix(white, if show.is_starred(id) { 1.0 } else { 0.65 })
  dots = sprites.dots(hen.build, figure.pose, figure.faces_left)

  // She's still wet, so her edges bleed.
  for dot in dots.filter(dot => dot.part is :body | :wing) {
    for (dx, dy) in [(-1, 0), (1, 0), (0, -1), (0, 1)] {
      (x, y) = (figure.x + dot.dx + dx, figure.y + dot.dy + dy)
      @blend(x, y, hue(hen.pigment).glazed(glow, 1.0), 0.03 + 0.12 * grain(x, y))
    }
  }

  for dot in dots {
    (x, y) = (figure.x + dot.dx, figure.y + dot.dy)
    @blend(x, y, part_color(hen.pigment, dot, grain(x, y)).glazed(glow, 1.0))
    @letter(x, y.floor_div(2), none)
  }

  @write(figure.x, initial_row(show, id), "{hen.initial()}", white.glazed(glow, 1.0))

  overhead = row_above(top_of(show, id))
  ink = sepia.mix(white, darkness(show).round())
  if figure.pose is :sulking { @write(figure.x - 1, overhead, "hmf", ink) }
  if figure.pose is :asleep { @write(figure.x + 2, overhead, "z", ink) }
}

// Her body is at least three pixels deep here, so it fills this row of text.
fn initial_row(show: Show, id: HenId) -> Int {
  figure = show.figure(id)
  is_raised = figure.pose is :upside_down and show.race().flock[id].build is not :bantam
  (figure.y - if is_raised { 5 } else { 3 }).floor_div(2)
}

// The highest row of pixels that a hen reaches.
fn top_of(show: Show, id: HenId) -> Int {
  figure = show.figure(id)
  dots = sprites.dots(show.race().flock[id].build, figure.pose, figure.faces_left)
  figure.y + (dots.map(dot => dot.dy).min() else panic("a hen has pixels"))
}

// The row of text above this row of pixels, or the top one if there's none.
fn row_above(y: Int) -> Int { max(y.floor_div(2) - 1, 0) }

fn Canvas.draw_star(edit self, show: Show, id: HenId) {
  top = top_of(show, id)
  row = row_above(top)

  // In the rafters there's no room above her.
  column = show.figure(id).x + if top < 2 { 3 } else { 0 }

  // It's gold against a rafter, the night or a passing hen, and red against the sky.
  is_on_dark = @paper_at(column, row).lightness() < 0.6
  @write(column, row, "★", rgb(if is_on_dark { 0xffe060 } else { 0xc02010 }))
}

// It's white on a black tag, so it looks like neither a star nor a number.
fn Canvas.draw_mark(edit self, show: Show, id: HenId) {
  (column, row) = layout.mark_cell(show.figure(id).x, initial_row(show, id), (x, y) => {
    @letters[y * columns + x] is none
  })

  for y in 2 * row..2 * row + 2 { @blend(column, y, rgb(0)) }
  @write(column, row, "{coach_mark}", rgb(0xffffff))
}

fn part_color(pigment: Pigment, dot: Dot, tooth: F64) -> Rgb {
  match dot.part {
    // The pigment pools toward her feet.
    :body => white.glazed(hue(pigment), 1.05 + 0.06 * F64(dot.dy) + 0.3 * tooth)
    :wing => white.glazed(hue(pigment), 1.3 + 0.3 * tooth)
    :comb => rgb(0xf02818)
    :beak => rgb(0xf0a000)
    :eye => white.glazed(hue(pigment), 3.0).mix(sepia, 0.6)
    :leg => rgb(0xb86810)
  }
}

// The color behind a letter, which covers two pixels.
fn Canvas.paper_at(self, column: Int, row: Int) -> Rgb {
  @pixels[2 * row * columns + column].mix(@pixels[(2 * row + 1) * columns + column], 0.5)
}

fn Canvas.cells(self) -> List<Cell> {
  List.filled_by(columns * rows, at => {
    upper = @pixels[at / columns * 2 * columns + at % columns]
    lower = @pixels[(at / columns * 2 + 1) * columns + at % columns]
    match @letters[at] {
      some(letter) => Cell {
        glyph: letter.glyph,
        ink: letter.ink,
        paper: @paper_at(at % columns, at / columns),
      }
      none => Cell { glyph: '▀', ink: upper, paper: lower }
    }
  })
}
