// The same moment of the show, on other paper.
pub fn with_wash(show: Show, take paper: Wash) -> Show { Show { ..copy show, wash: paper } }

// How far down the picture something at this height belongs, in pixels. The tests of the pictures
// work this out for themselves, so that a slip in `rod_y` or `pixel_row` can't move both.
pub fn depth_of(height: Int) -> F64 { 40.5 - F64(height) / 1e9 }

pub fn whole(number: F64) -> Int { number.floor().to_int() else panic("it's in the picture") }

// The hens who may be in front of this pixel.
pub fn hens_near(show: Show, x: Int, y: Int) -> List<HenId> {
  flock.ids.filter(id => {
    at = show.race().position(id)
    (x - at.x).abs() <= 5 and -10 <= y - whole(depth_of(at.height)) <= 3
  })
}

test "night finds every hen asleep where she stood at last light" {
  var show = Show.new(u64(each(0..4)))
  while not show.race().is_over { show.step() }
  at_last_light = flock.ids.map(id => show.race().position(id))
  expect flock.ids.all(id => show.figure(id).pose is not :asleep)

  while not show.is_finished() { show.step() }
  expect flock.ids.map(id => show.race().position(id)) == at_last_light
  expect flock.ids.all(id => show.figure(id).pose is :asleep)
  expect show.commentary().starts_with("Darkness.")

  winners = commentary.names(show.race(), show.race().leaders())
  expect show.results()[0].starts_with("Top Hen: {winners} (")
  expect show.results()[1].starts_with("1. {show.race().flock[show.race().leaders()[0]].name} ")
}

test "a hen stains the air that she flaps through" {
  var show = Show.new(1)
  while show.race().stances[0] is :standing(_) { show.step() }
  for _ in 0..5 { show.step() }
  passed = show.figure(0)
  for _ in 0..10 { show.step() }
  expect show.figure(0).x != passed.x
  expect show.wash.at(passed.x, passed.y - 3)[Int(show.race().flock[0].pigment)] > 20_000
}

test "the washes never fill the air, and by nightfall the trails have faded" {
  var show = Show.new(u64(each(1, 2)))
  while not show.is_finished() {
    show.step_to_next_remark()
    wet = all_pixels().count(((x, y)) => show.wash.at(x, y).sum() > wash.saturated / 2)
    expect wet < wash.width * wash.height / 3
  }

  // A sleeping hen still seeps, so only the paper around her stays wet.
  for id, hen in show.race().flock {
    figure = show.figure(id)
    for (x, y) in all_pixels() {
      if (x - figure.x).abs() <= 10 and (y - figure.y).abs() <= 13 { continue }
      expect show.wash.at(x, y)[Int(hen.pigment)] < wash.saturated / 6
    }
  }
}

fn all_pixels() -> List<(Int, Int)> {
  List.filled_by(wash.width * wash.height, at => (at % wash.width, at / wash.width))
}

test "the clock counts down to sundown and stops" {
  var show = Show.new(1)
  expect show.clock() == "1:00"
  for _ in 0..frames_per_second { show.step() }
  expect show.clock() == "0:59"
  while not show.is_finished() { show.step() }
  expect show.clock() == "0:00"
}

test "the commentary answers each shout, until last light" {
  var show = Show.new(7)
  show.shout("  ")
  expect show.commentary().starts_with("Good evening!")
  show.shout("fly, my pretties")
  expect show.commentary() == `The hens look blank. Try "Quill 3" or "Hetty down".`
  show.shout("u9")
  expect show.commentary() == `"Una! Perch 9!" yells the crowd, and Una cocks her head.`

  while show.race().frame < race.sundown - 1 { show.step() }
  var late = copy show
  late.step()
  late.shout("u9")
  expect late.commentary().starts_with(if late.race().is_over { "Last light" } else { "Too late" })

  while not show.race().is_over { show.step() }
  show.shout("u9")
  expect show.commentary().starts_with("Last light")
}

test "if the crowd keeps every hen in the straw, all six tie, and the lines still fit" {
  var show = Show.new(longest_names_seed())
  while not show.is_finished() {
    for hen in copy show.race().flock { show.shout("{hen.name} down") }
    show.step()
    expect show.commentary().size < columns
  }

  expect show.race().leaders().size == hen_count
}

fn longest_names_seed() -> u64 {
  var seed: u64 = 0
  while Evening.new(seed).race.flock.any(hen => hen.name.size < 5) { seed += 1 }
  seed
}
