fn distance(a: Rgb, b: Rgb) -> F64 {
  ((a.red - b.red).powi(2) + (a.green - b.green).powi(2) + (a.blue - b.blue).powi(2)).sqrt()
}

test "the wettest wash still can't be mistaken for a hen, a rod or a perch" (
  stain: Stain,
  pigment: Pigment,
) {
  paper = bare_paper(40, each(4, floor_y - 1), each(0.0, 1.0))
  washed = stained(paper, stain, 1.0)
  palest_body = part_color(pigment, Dot { dx: 0, dy: -7, part: :body }, 0.0)
  expect washed.lightness() > timber.lightness() + 0.2
  expect distance(washed, sepia) > 0.6
  expect distance(washed, palest_body) > 0.15
}

test "clean paper is left as it is" { expect stained(white, [0; 6], each(0.0, 1.0)) == white }

test "through a whole race, a hen on a perch is drawn on it, and her initial shows" {
  var show = Show.new(u64(each(1, 2)))
  while not show.race().is_over {
    show.step_to_next_remark()
    cells = draw(show)
    for perch, x in show.race().roost.perch_xs {
      y = pixel_row(show.race().roost.mobile.height(perch))

      // Another hen may be in front.
      near = flock.ids.filter(id => (show.figure(id).x - x).abs() <= 6)
      if near.any(id => show.race().holder(perch) != id) { continue }
      cell = cells[y / 2 * columns + x]
      expect (if y % 2 == 0 { cell.ink } else { cell.paper }).lightness() < 0.3
      expect cells[(y + 3) / 2 * columns + x].glyph == Char(u8('1' + perch))
      if show.race().holder(perch) is some(id) {
        expect cells[(y - 3) / 2 * columns + x].glyph == show.race().flock[id].initial()
      }
    }
  }
}
