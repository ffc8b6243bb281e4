import extra/tui
import ./coach { Coach, with_points }
import ./flock { HenId }
import ./mobile { Loads, perch_count }
import ./race { Stances }
import ./show { with_coach, with_wash }
import ./testing/picture { channels_of, contrast, depth_of, hens_near, whole }
import ./testing/staging { arranged, at_last_light, hen_named, play_to_last_light, play_to_the_end }
import ./wash { soaked }

test "in every palette, a frame exactly fills its 80 columns and 23 rows" {
  support: ColorSupport = each(:plain, :ansi16, :ansi256, :true_color)
  var shown = Show.new(12)
  while not shown.is_finished() {
    shown.step_to_next_remark()
    printed = lines(shown, support)
    expect printed.size == 23
    for line in printed { expect visible_width(line) == 80 }
  }
}

fn visible_width(line: Str) -> Int {
  var width = 0, is_in_escape = false
  for glyph in line.chars {
    if glyph == '\u{1b}' { is_in_escape = true }
    if not is_in_escape { width += 1 }
    if glyph == 'm' { is_in_escape = false }
  }

  width
}

type Glyph { character: Char, style: tui.Style }

// What a terminal shows for this frame, by row and column.
fn screen(shown: Show, support: ColorSupport) -> List<List<Glyph>> {
  var pane = tui.Pane.new(80, 24, 0)
  _ = pane.push(lines(shown, support).join("\r\n").bytes)
  pane.frame(0).runs().map(row => row.flat_map(run => {
    run.text.char_list().map(character => Glyph { character, style: run.style })
  }))
}

fn text_of(row: [Glyph]) -> Text { row.map(glyph => "{glyph.character}").join("") }

fn true_color(color: Rgb) -> tui.Color {
  [red, green, blue] = [color.red, color.green, color.blue].map(channel => {
    u8((channel * 255.0).round().to_int_clamped(0, 255))
  }) else panic("there are three channels")

  :rgb(red, green, blue)
}

test "a terminal shows the painting cell for cell" {
  var shown = Show.new(5)
  for _ in 0..300 { shown.step() }
  glyphs = screen(shown, :true_color)
  for at, cell in painting.draw(shown) {
    glyph = glyphs[at / columns][at % columns]
    expect glyph.style.background == true_color(cell.paper)
    if true_color(cell.ink) == true_color(cell.paper) { continue }
    expect glyph.character == cell.glyph
    expect cell.glyph == ' ' or glyph.style.color == true_color(cell.ink)
  }
}

test "in every palette, the legend gives each hen's name and weight" {
  legend = text_of(screen(Show.new(7), each(:plain, :ansi16, :ansi256, :true_color))[21])
  expect Show.new(7).race().flock.map(hen => hen.weight) == [20, 25, 41, 17, 9, 7]
  expect legend.trim_end()
    == " Quill 2.0kg  Hetty 2.5kg  Una 4.1kg    Zelda 1.7kg  Dot 0.9kg    Vera 0.7kg"
}

test "the legend has each hen's name in a tint of her own pigment" {
  shown = Show.new(7)
  legend = screen(shown, :true_color)[21]
  for id, hen in shown.race().flock {
    expect legend[13 * id + 1].style.color == true_color(paint.hue(hen.pigment).mix(chalk, 0.35))
  }
}

test "in the legend and the picture, the star is on the leader and nobody else" {
  support: ColorSupport = each(:plain, :ansi16, :ansi256, :true_color)
  star = if support is :plain | :ansi16 { '*' } else { '★' }
  var shown = Show.new(u64(each(7, 8, 11, 14)))
  while not shown.is_finished() {
    shown.step_to_next_remark()
    glyphs = screen(shown, support)
    for id in flock.ids {
      expect (glyphs[21][13 * id].character == star) == shown.is_starred(id)
    }

    var stars = List<(Int, Int)>()
    for row in 0..layout.rows {
      for column, glyph in glyphs[row] {
        if glyph.character == star { stars.push((column, 2 * row)) }
      }
    }

    leaders = flock.ids.filter(id => shown.is_starred(id))
    expect stars.all(((x, y)) => leaders.any(id => is_just_above(shown, id, x, y)))
    expect leaders.all(id => stars.any(((x, y)) => is_just_above(shown, id, x, y)))
    expect stars.size == leaders.size
  }
}

test "the leader keeps her star when a hen flies past it" {
  (support, star, seed, frame) = each(
    (ColorSupport.plain, "*", u64(7), 197),
    (ColorSupport.true_color, "★", u64(11), 312),
    (ColorSupport.ansi256, "★", u64(14), 591),
  )

  var shown = Show.new(seed)
  for _ in 0..frame { shown.step() }
  expect lines(shown, support)[..layout.rows].join("").count(star) == 1
}

fn is_just_above(shown: Show, id: HenId, x: Int, y: Int) -> Bool {
  x - shown.figure(id).x is 0 | 3 and 0 < shown.figure(id).y - y <= 12
}

// The column and row of each place where the picture has this character, above the banner.
fn places_of(glyphs: [List<Glyph>], character: Char) -> List<(Int, Int)> {
  var places = List<(Int, Int)>()
  for row in 0..layout.rows - 1 {
    for column, glyph in glyphs[row] {
      if glyph.character == character { places.push((column, row)) }
    }
  }

  places
}

test "seed 26's last painting has every number in good contrast, every initial, and Quill's star" {
  var shown = Show.new(26)
  play_to_the_end(edit shown)
  glyphs = screen(shown, each(:true_color, :ansi256))
  for digit in "123456789".chars {
    [(column, row)] = places_of(glyphs, digit) else panic("{digit} should show once")
    expect contrast(glyphs[row][column].style.color, glyphs[row][column].style.background) >= 3.0
  }

  for initial in "FMHGEQ".chars { expect places_of(glyphs, initial).size == 1 }
  quill = hen_named(26, "Quill")
  expect places_of(glyphs, '★') is [(column, row)] and is_just_above(shown, quill, column, 2 * row)
}

test "every ASCII still of seed 26 has all nine numbers" {
  var shown = Show.new(26)
  while not shown.is_finished() {
    shown.step_to_next_remark()
    glyphs = screen(shown, :plain)
    for digit in "123456789".chars { expect places_of(glyphs, digit).size == 1 }
  }
}

// Each number shows once, at its perch or just under it. Every star shows too, and so does the
// initial of each standing hen, unless another hen may be in front of her.
fn expect_plain_numbers(shown: Show, support: ColorSupport) {
  glyphs = screen(shown, support)
  is_painted = support is :ansi256 | :true_color
  now = shown.race()
  for perch, x in now.roost.perch_xs {
    places = places_of(glyphs, Char(u8('1' + perch)))
    expect places.size == 1
    (column, row) = places[0]
    expect (column - x).abs() <= 2
    expect 0 <= row - whole(depth_of(now.roost.mobile.height(perch)) / 2.0) <= 2
    style = glyphs[row][column].style
    if is_painted { expect contrast(style.color, style.background) >= 3.0 }
  }

  stars = places_of(glyphs, if is_painted { '★' } else { '*' })
  expect stars.size == flock.ids.count(id => shown.is_starred(id))
  for id, hen in now.flock {
    figure = shown.figure(id)
    if now.stances[id] is :flying(_) or hens_near(shown, figure.x, figure.y - 3) != [id] {
      continue
    }

    expect places_of(glyphs, hen.initial()).any(((column, _)) => column == figure.x)
  }
}

test "all evening, in every palette, the nine numbers can be read" {
  set_time_limit(120s)
  support: ColorSupport = each(:plain, :ansi16, :ansi256, :true_color)
  var shown = Show.new(u64(each(7, 11, 26)))
  while not shown.is_finished() {
    for _ in 0..7 { shown.step() }
    expect_plain_numbers(shown, support)
  }
}

test "the numbers can be read through the wettest wash, at every stage of nightfall" {
  set_time_limit(120s)
  (support, paper) = (each(ColorSupport.ansi256, :true_color), soaked(each(:ochre, :ultramarine)))
  var shown = at_last_light(26)
  while not shown.is_finished() {
    shown.step()
    expect_plain_numbers(with_wash(shown, paper), support)
  }
}

// Of the first 3,000 seeds, 2797 and 841 have the perches that five hens can sink the lowest.
test "a perch that's sunk to the straw shows its number, and the initial of a hen beneath it" {
  (seed, low) = each((u64(2797), 8), (u64(841), 6), (u64(26), 5), (u64(7), 0), (u64(11), 3))
  start = Show.new(seed)
  roost = start.race().roost
  by_weight = flock.ids.sorted_by(id => -start.race().flock[id].weight)

  // The heaviest hens go wherever they sink it the most, and the rest wait by the far wall.
  var stances: Stances = [:standing(:straw(if low < 4 { 74 } else { 5 })); flock.hen_count]
  var loads: Loads = [0; perch_count]
  for id in by_weight[..each(1..=5)] {
    weight = start.race().flock[id].weight
    free = List.filled_by(perch_count, perch => perch).filter(perch => loads[perch] == 0)
    best = free.min_by(perch => {
      roost.mobile.resting_height(mobile.with_load(loads, perch, weight), low)
    })

    perch = best else panic("there are more perches than hens")
    loads[perch] = weight
    stances[id] = :standing(:perch(perch))
  }

  x = roost.perch_xs[low] + each(-1, 0, 1)
  stances[by_weight[5]] = :standing(:straw(x))
  shown = arranged(start, stances)
  support: ColorSupport = each(:plain, :ansi256, :true_color)
  expect_plain_numbers(shown, support)
  initial = shown.race().flock[by_weight[5]].initial()
  expect places_of(screen(shown, support), initial).any(((column, _)) => column == x)
}

// White counts as a gray here.
test "in 256 colors, no more than a twentieth of a still is gray" {
  var shown = Show.new(u64(each(7, 11)))
  while not shown.is_finished() {
    pixels = screen(shown, :ansi256)[..layout.rows - 1].flat_map(row => row).flat_map(glyph => {
      paper = glyph.style.background
      [if glyph.character == '▀' { glyph.style.color } else { paper }, paper]
    })

    expect pixels.count(color => Set.of(channels_of(color)).size == 1) <= pixels.size / 20
    shown.step_to_next_remark()
  }
}

test "the legend marks the coached hen, beside any star" {
  (support, star) =
    each((ColorSupport.plain, "*"), (:ansi16, "*"), (:ansi256, "★"), (:true_color, "★"))
  var shown = Show.new(7, hen_named(7, "Vera"))
  play_to_last_light(edit shown)
  expect text_of(screen(shown, support)[21]).trim_end()
    == " Quill 2.0kg  Hetty 2.5kg  Una 4.1kg    Zelda 1.7kg  Dot 0.9kg   {star}@Vera 0.7kg"
}

// She has the only mark, by her initial or as near as the picture goes, and it hides nothing that
// the same moment shows without a coach.
fn expect_marked(shown: Show, plain: Show, id: HenId, support: ColorSupport) {
  for line in lines(shown, support) { expect visible_width(line) == 80 }
  (glyphs, plain_glyphs) = (screen(shown, support), screen(plain, support))
  [(column, row)] = places_of(glyphs, '@') else panic("the mark should show once")
  figure = shown.figure(id)
  expect (column - figure.x).abs() <= 3 and (row - max((figure.y - 3) / 2, 0)).abs() <= 1
  for character in "123456789*★".chars {
    expect places_of(glyphs, character) == places_of(plain_glyphs, character)
  }

  expect plain_glyphs[row][column].character is not 'A'..='Z'
  style = glyphs[row][column].style
  if support is :ansi256 | :true_color { expect contrast(style.color, style.background) >= 7.0 }
}

// Dot leads and sulks, Una is the big one, and Vera is flung.
test "all evening, in every palette, the coached hen is marked" {
  set_time_limit(120s)
  (name, support, frames_apart) = each(
    ("Dot", ColorSupport.true_color, 3),
    ("Vera", :ansi256, 7),
    ("Una", :ansi16, 3),
    ("Dot", :plain, 1),
    ("Vera", :plain, 1),
  )

  id = hen_named(7, name)
  var shown = Show.new(7, id), plain = Show.new(7)
  while not shown.is_finished() {
    expect_marked(shown, plain, id, support)
    for _ in 0..frames_apart {
      shown.step()
      plain.step()
    }
  }
}

test "in every palette, the banner has the longest seed, the clock, her points and my breath" {
  support: ColorSupport = each(:plain, :ansi16, :ansi256, :true_color)
  (seed, start) = each(
    (u64.max_value(), " TOP HEN   seed 18446744073709551615"),
    (999_999_999, " TOP HEN AT SUNDOWN   seed 999999999"),
  )

  var shown = Show.new(seed)
  id = flock.ids.max_by(each => shown.race().flock[each].name.size) else panic("there are six hens")
  name = "{shown.race().flock[id].name}"
  shown = with_coach(shown, with_points(Coach.new(id), 59))
  expect name.size == 5
  expect text_of(screen(shown, support)[20])
    .contains("{start}   1:00   {name} 59 points   can shout")
  shown.shout("3")
  expect text_of(screen(shown, support)[20]).contains("1:00   {name} 59 points   out of breath")
}
