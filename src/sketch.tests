import ./show { with_wash }
import ./testing/picture { depth_of, hens_near, whole }
import ./testing/staging { at_last_light, play_to_the_end }
import ./wash { Wash, soaked }

test "the wettest wash dots the air, and covers nothing that's drawn" {
  var shown = Show.new(u64(each(1, 2)))
  while not shown.is_finished() {
    shown.step_to_next_remark()
    clean = draw(with_wash(shown, Wash.new()), has_color: false).join("")
    wet = draw(with_wash(shown, soaked(:violet)), has_color: false).join("")
    for at, glyph in clean.bytes { expect wet[at] == glyph or glyph == ' ' and wet[at] == '.' }
    expect not clean.contains(".") and wet.count(".") > columns * rows / 4
  }
}

test "a wash is dotted where it lies, in its own color" {
  var paper = Wash.new()
  paper.dab(:viridian, 3, 6, 1, wash.saturated)
  lines = draw(with_wash(Show.new(1), paper), has_color: true)
  expect lines[3].starts_with("   \u{1b}[32m.\u{1b}[0m ")
  expect lines.join("").count(".") == 1
}

test "in every still, the rods are drawn where the physics has them" {
  var shown = Show.new(u64(each(0..4))), seen = 0
  while not shown.is_finished() {
    shown.step_to_next_remark()
    lines = draw(shown, has_color: false)
    roost = shown.race().roost
    for at, rod in roost.rods {
      for x in rod.pivot_x - rod.left..=rod.pivot_x + rod.right {
        y = depth_of(roost.rod_height(at, x))
        is_under_label = roost.perch_xs.any(middle => (x - middle).abs() <= 1)
        if is_under_label or not hens_near(shown, x, whole(y)).is_empty() { continue }

        // A row of text is two pixels high, and a rod is drawn at its top, middle or bottom.
        row = whole(y / 2.0)
        expect lines[row][x] == "~-_"[whole(y * 1.5) - 3 * row]
        seen += 1
      }
    }
  }

  expect seen > 1000
}

test "in every still, each perch is labeled at its height, with its hen just above" {
  var shown = Show.new(u64(each(0..4))), hens_seen = 0
  while not shown.is_finished() {
    shown.step_to_next_remark()
    lines = draw(shown, has_color: false)
    for perch, x in shown.race().roost.perch_xs {
      y = whole(depth_of(shown.race().roost.mobile.height(perch)))
      holder = shown.race().holder(perch)
      if hens_near(shown, x, y).any(id => holder != id) { continue }
      expect lines[y / 2][x - 1..x + 2] == "[{perch + 1}]"
      id = holder else continue
      if hens_near(shown, x, y - 2) != [id] { continue }
      expect lines[y / 2 - 1][x] == shown.race().flock[id].name[0]
      hens_seen += 1
    }
  }

  expect hens_seen > 30
}

// This looks at nothing but the picture.
test "call the big one to either end, and the top pole is drawn tipping down toward her" {
  var shown = Show.new(u64(each(0..10)))
  big = shown.race().flock.max_by(hen => hen.weight) else panic("there are six hens")
  cord = draw(shown, has_color: false)[1].find('|') else panic("the roost hangs by a cord")
  expect top_rod_depth(shown, cord - 9) == top_rod_depth(shown, cord + 9)

  (perch, toward_her) = each((1, -9), (9, 9))
  shown.shout("{big.name} {perch}")
  for _ in 0..70 { shown.step() }
  expect top_rod_depth(shown, cord + toward_her) > top_rod_depth(shown, cord - toward_her)
}

// How far down a column the first rod is, in thirds of a row.
fn top_rod_depth(shown: Show, column: Int) -> Int {
  for row, line in draw(shown, has_color: false) {
    if "~-_".find(line[column]) is some(third) { return 3 * row + third }
  }

  panic("no rod crosses this column")
}

test "in the last still, every hen is drawn asleep" {
  var shown = at_last_light(7)
  expect draw(shown, has_color: false).join("").count("z") == 0
  play_to_the_end(edit shown)
  last = draw(shown, has_color: false).join("")
  expect last.count("z Z") == flock.hen_count - 1 and last.count("z*Z") == 1
}

// With seed 651 both winners are flung from one perch, and with 2372 two hens make for one patch of
// straw.
test "no hen falls asleep behind another" {
  var shown = at_last_light(u64(each(651, 2372)))
  play_to_the_end(edit shown)
  last = draw(shown, has_color: false).join("")
  for id, hen in shown.race().flock {
    expect last.contains(body_of(hen.build, hen.initial(), shown.figure(id), is_coached: false))
  }
}
