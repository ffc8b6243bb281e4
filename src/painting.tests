import extra/tui
import ./paint { Depth }
import ./show { with_wash }
import ./testing/picture { channels_of, contrast, depth_of, hens_near, whole }
import ./testing/staging { at_last_light, play_to_the_end }
import ./wash { Wash, soaked }

fn distance(a: Rgb, b: Rgb) -> F64 {
  ((a.red - b.red).powi(2) + (a.green - b.green).powi(2) + (a.blue - b.blue).powi(2)).sqrt()
}

test "the wettest wash still can't be mistaken for a hen, a rod or a perch" (
  stain: Stain,
  pigment: Pigment,
) {
  paper = bare_paper(40, each(4, floor_y - 1), each(0.0, 1.0))
  washed = stained(paper, stain, 1.0)
  palest_body = part_color(pigment, Dot { dx: 0, dy: -7, part: :body }, 0.0)
  expect washed.lightness() > timber.lightness() + 0.2
  expect distance(washed, sepia) > 0.6
  expect distance(washed, palest_body) > 0.15
}

test "clean paper is left as it is" { expect stained(white, [0; 6], each(0.0, 1.0)) == white }

// The color of a pixel in the finished picture, unless there's a letter on it.
fn pixel(cells: [Cell], x: Int, y: Int) -> Rgb? {
  if not (0 <= x < columns and 0 <= y < 2 * rows) { return none }
  cell = cells[y / 2 * columns + x]
  if cell.glyph != '▀' { return none }
  if y % 2 == 0 { cell.ink } else { cell.paper }
}

test "a wash tints the air where it lies, with its own pigment" {
  pigment = each(Pigment.all)
  var paper = Wash.new()
  paper.dab(pigment, 3, 8, 2, wash.saturated)
  clean = draw(Show.new(1))
  wet = draw(with_wash(Show.new(1), paper))
  sky = pixel(clean, 3, 8) else panic("there's no letter here")
  tint = pixel(wet, 3, 8) else panic("there's no letter here")
  expect distance(tint, sky) > 0.15
  expect Pigment.all.min_by(other => distance(tint, sky.glazed(hue(other), 0.25))) == pigment
  for at, cell in clean {
    if at % columns > 5 or at / columns is not 3..=5 { expect wet[at] == cell }
  }
}

test "the wettest wash changes no pixel of a hen or a perch, and no letter" {
  var shown = Show.new(3)
  while not shown.is_finished() {
    shown.step_to_next_remark()
    clean = draw(with_wash(shown, Wash.new()))
    wet = draw(with_wash(shown, soaked(:ultramarine)))
    expect wet.map(cell => cell.glyph) == clean.map(cell => cell.glyph)
    for (x, y) in hen_pixels(shown) + perch_pixels(shown) {
      color = pixel(clean, x, y) else continue
      expect pixel(wet, x, y) is some(washed) and distance(washed, color) < 0.000001
    }
  }
}

fn hen_pixels(shown: Show) -> List<(Int, Int)> {
  flock.ids.flat_map(id => {
    figure = shown.figure(id)
    dots = sprites.dots(shown.race().flock[id].build, figure.pose, figure.faces_left)
    dots.map(dot => (figure.x + dot.dx, figure.y + dot.dy))
  })
}

fn perch_pixels(shown: Show) -> List<(Int, Int)> {
  var pixels = List<(Int, Int)>()
  for perch, x in shown.race().roost.perch_xs {
    for dx in -1..=1 {
      pixels.push((x + dx, pixel_row(shown.race().roost.mobile.height(perch))))
    }
  }

  pixels
}

test "through a whole race, a hen on a perch is drawn on it, and her initial shows" {
  var show = Show.new(u64(each(1, 2)))
  while not show.race().is_over {
    show.step_to_next_remark()
    cells = draw(show)
    for perch, x in show.race().roost.perch_xs {
      y = pixel_row(show.race().roost.mobile.height(perch))

      // Another hen may be in front.
      near = flock.ids.filter(id => (show.figure(id).x - x).abs() <= 6)
      if near.any(id => show.race().holder(perch) != id) { continue }
      cell = cells[y / 2 * columns + x]
      expect (if y % 2 == 0 { cell.ink } else { cell.paper }).lightness() < 0.3
      expect cells[(y + 3) / 2 * columns + x].glyph == Char(u8('1' + perch))
      if show.race().holder(perch) is some(id) {
        expect cells[(y - 3) / 2 * columns + x].glyph == show.race().flock[id].initial()
      }
    }
  }
}

test "through a whole race, the rods are painted where the physics has them" {
  var shown = Show.new(u64(each(1, 2))), seen = 0
  while not shown.race().is_over {
    shown.step_to_next_remark()
    cells = draw(shown)
    roost = shown.race().roost
    for at, rod in roost.rods {
      for x in rod.pivot_x - rod.left..=rod.pivot_x + rod.right {
        y = whole(depth_of(roost.rod_height(at, x)))
        if not hens_near(shown, x, y).is_empty() { continue }

        // No wash is as dark as this.
        color = pixel(cells, x, y) else continue
        expect color.lightness() < timber.lightness() + 0.2
        seen += 1
      }
    }
  }

  expect seen > 1000
}

test "through a whole race, each hen's feet are painted at her true height" {
  var shown = Show.new(1)
  while not shown.is_finished() {
    shown.step_to_next_remark()
    for id in flock.ids {
      at = shown.race().position(id)
      expect shown.figure(id).x == at.x
      expect (F64(shown.figure(id).y) + 0.5 - depth_of(at.height)).abs() <= 0.5
    }
  }
}

fn brightness(shown: Show) -> F64 {
  cells = draw(with_wash(shown, Wash.new()))
  cells.sum(cell => cell.paper.lightness()) / F64(cells.size)
}

// Most of the picture is air, so this leaves out the moonlight on the poles.
fn median_brightness(shown: Show) -> F64 {
  cells = draw(with_wash(shown, Wash.new())).sorted_by(cell => cell.paper.lightness())
  cells[cells.size / 2].paper.lightness()
}

test "it's light until last light, and then gets darker every second until it's night" {
  seed = u64(each(1, 7))
  var shown = at_last_light(seed)
  expect brightness(Show.new(seed)) > brightness(shown) > 0.6
  while not shown.is_finished() {
    (before, air_before) = (brightness(shown), median_brightness(shown))
    for _ in 0..race.frames_per_second { shown.step() }
    expect brightness(shown) < before and median_brightness(shown) < air_before - 0.05
  }

  expect brightness(shown) < 0.25
}

test "the sun starts high, and has set by last light" {
  is_sun = [Show.new(7), at_last_light(7)].map(shown => {
    canvas = Canvas.backdrop(shown)
    (sun, sky) = (canvas.pixels[12 * columns + 66], canvas.pixels[12 * columns + 6])
    distance(sun, sky) > 0.1
  })

  expect is_sun == [true, false]
  for y in 0..floor_y {
    expect distance(bare_paper(72, y, 1.0), bare_paper(6, y, 1.0)) < 0.15 or y < 4
  }
}

test "in the dark, every hen is painted asleep" {
  var shown = at_last_light(7)
  expect draw(shown).count(cell => cell.glyph == 'z') == 0
  play_to_the_end(edit shown)
  expect draw(shown).count(cell => cell.glyph == 'z') == flock.hen_count
}

// The color that a terminal shows when it's asked for this one.
fn as_shown(color: Rgb, depth: Depth) -> tui.Color {
  tui.Style {}.after_codes("38;{color.code(depth)}").color
}

fn in_256_colors(color: Rgb) -> Rgb {
  channels = channels_of(as_shown(color, :indexed))
  rgb(channels[0] * 0x10000 + channels[1] * 0x100 + channels[2])
}

test "in 256 colors too, no wash can be mistaken for a hen" (stain: Stain, pigment: Pigment) {
  (late, dusk) = each((0.0, rgb(0xffffff)), (0.8, rgb(0xfaf6f9)), (1.0, rgb(0xf4e8f0)))
  washed = stained(bare_paper(40, each(4, 20, floor_y - 1), late), stain, 1.0).glazed(dusk, 1.0)
  palest_body = part_color(pigment, Dot { dx: 0, dy: -7, part: :body }, 0.0)
  expect distance(in_256_colors(washed), in_256_colors(palest_body)) > 0.15
}

// The least contrast between any of these pixels and the air that would otherwise be there.
fn least_contrast(shown: Show, pixels: [(Int, Int)], depth: Depth) -> F64 {
  cells = draw(shown)
  var air = Canvas.backdrop(shown)
  air.dim(light(shown))
  ratios = pixels.filter_map(((x, y)) => {
    if y < 4 or not hens_near(shown, x, y).is_empty() { return none }
    contrast(as_shown(try pixel(cells, x, y), depth), as_shown(air.pixels[y * columns + x], depth))
  })

  ratios.min_by(ratio => ratio) else panic("the hens can't cover them all")
}

fn rod_pixels(shown: Show) -> List<(Int, Int)> {
  var pixels = List<(Int, Int)>()
  roost = shown.race().roost
  for at, rod in roost.rods {
    for x in rod.pivot_x - rod.left..=rod.pivot_x + rod.right {
      pixels.push((x, whole(depth_of(roost.rod_height(at, x)))))
    }
  }

  pixels
}

test "in 256 colors, seed 26's poles stand out from the night" {
  var shown = at_last_light(26)
  play_to_the_end(edit shown)
  expect least_contrast(shown, rod_pixels(shown), :indexed) >= 3.0
}

fn cord_pixels(shown: Show) -> List<(Int, Int)> {
  var pixels = List<(Int, Int)>()
  roost = shown.race().roost
  for at, rod in roost.rods {
    pivot_y = whole(depth_of(roost.rod_height(at, rod.pivot_x)))
    for y in pivot_y - rod.cord..pivot_y { pixels.push((rod.pivot_x, y)) }
  }

  pixels
}

// Poles that fade from dark to pale would match the sky on the way, so this tries every frame.
test "all through nightfall, in both palettes, the poles, perches and cords can be seen" {
  set_time_limit(120s)
  var shown = Show.new(u64(each(7, 26)))
  depth = each(Depth.all)
  while not shown.is_finished() {
    shown.step()
    if not shown.race().is_over { continue }
    expect least_contrast(shown, rod_pixels(shown) + perch_pixels(shown), depth) >= 1.5
    expect least_contrast(shown, cord_pixels(shown), depth) > 1.0
  }

  expect least_contrast(shown, rod_pixels(shown) + perch_pixels(shown), depth) >= 3.0
  expect least_contrast(shown, cord_pixels(shown), depth) >= 2.0
}
