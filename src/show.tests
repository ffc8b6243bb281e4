import ./results
import ./testing/staging { play_to_last_light, play_to_the_end }

// The same moment of the show, with one thing changed.
pub fn with_wash(show: Show, take paper: Wash) -> Show { Show { ..copy show, wash: paper } }
pub fn with_coach(show: Show, take coach: Coach) -> Show { Show { ..copy show, coach } }
pub fn with_evening(show: Show, take evening: Evening) -> Show { Show { ..copy show, evening } }

test "night finds every hen asleep where she stood at last light" {
  var show = Show.new(u64(each(0..4)))
  play_to_last_light(edit show)
  at_last_light = flock.ids.map(id => show.race().position(id))
  expect flock.ids.all(id => show.figure(id).pose is not :asleep)

  play_to_the_end(edit show)
  expect flock.ids.map(id => show.race().position(id)) == at_last_light
  expect flock.ids.all(id => show.figure(id).pose is :asleep)
  expect show.commentary().starts_with("Darkness.")

  winners = commentary.names(show.race(), show.race().leaders())
  expect results.lines(show)[0].starts_with("Top Hen: {winners} (")
  expect results.lines(show)[1]
    .starts_with("1. {show.race().flock[show.race().leaders()[0]].name} ")
}

test "a hen stains the air that she flaps through" {
  var show = Show.new(1)
  hen = flock.ids[0]
  while show.race().stances[hen] is :standing(_) { show.step() }
  for _ in 0..5 { show.step() }
  passed = show.figure(hen)
  for _ in 0..10 { show.step() }
  expect show.figure(hen).x != passed.x
  expect show.wash.at(passed.x, passed.y - 3)[Int(show.race().flock[hen].pigment)] > 20_000
}

test "the washes never fill the air, and by nightfall the trails have faded" {
  var show = Show.new(u64(each(1, 2)))
  while not show.is_finished() {
    show.step_to_next_remark()
    wet = all_pixels().count(((x, y)) => show.wash.at(x, y).sum() > wash.saturated / 2)
    expect wet < wash.width * wash.height / 3
  }

  // A sleeping hen still seeps, so only the paper around her stays wet.
  for id, hen in show.race().flock {
    figure = show.figure(id)
    for (x, y) in all_pixels() {
      if (x - figure.x).abs() <= 10 and (y - figure.y).abs() <= 13 { continue }
      expect show.wash.at(x, y)[Int(hen.pigment)] < wash.saturated / 6
    }
  }
}

fn all_pixels() -> List<(Int, Int)> {
  List.filled_by(wash.width * wash.height, at => (at % wash.width, at / wash.width))
}

test "the stills have every line of commentary, in order" {
  set_time_limit(120s)
  var show = Show.new(u64(each(0..30))), stills = copy show
  while not show.is_finished() {
    said = "{show.commentary()}"
    show.step()
    if show.commentary() == said { continue }
    stills.step_to_next_remark()
    expect stills.commentary() == show.commentary()
  }

  expect stills.is_finished()
}

test "a star marks just the standing hens whom nobody stands above, unless they're in the straw" {
  var show = Show.new(u64(each(0..3))), stars = 0
  while not show.is_finished() {
    show.step()
    standing = flock.ids.filter(id => show.race().stances[id] is :standing(_))
    top = standing.map(id => show.race().position(id).height).max()
    for id in flock.ids {
      is_aloft = show.race().stances[id] is :standing(:perch(_) | :rafters(_))
      expect show.is_starred(id) == (is_aloft and show.race().position(id).height == top)
      if show.is_starred(id) { stars += 1 }
    }
  }

  expect stars > 700
}
