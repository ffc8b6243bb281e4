import random
import ./results
import ./testing/staging { hen_named, play_to_frame, play_to_last_light, play_to_the_end }

// The same moment of the show, with one thing changed.
pub fn with_wash(show: Show, take paper: Wash) -> Show { Show { ..copy show, wash: paper } }
pub fn with_coach(show: Show, take coach: Coach) -> Show { Show { ..copy show, coach } }
pub fn with_evening(show: Show, take evening: Evening) -> Show { Show { ..copy show, evening } }

test "night finds every hen asleep where she stood at last light" {
  var show = Show.new(u64(each(0..4)))
  play_to_last_light(edit show)
  at_last_light = flock.ids.map(id => show.race().position(id))
  expect flock.ids.all(id => show.figure(id).pose is not :asleep)

  play_to_the_end(edit show)
  expect flock.ids.map(id => show.race().position(id)) == at_last_light
  expect flock.ids.all(id => show.figure(id).pose is :asleep)
  expect show.commentary().starts_with("Darkness.")

  winners = commentary.names(show.race(), show.race().leaders())
  expect results.lines(show)[0].starts_with("Top Hen: {winners} (")
  expect results.lines(show)[1]
    .starts_with("1. {show.race().flock[show.race().leaders()[0]].name} ")
}

test "a hen stains the air that she flaps through" {
  var show = Show.new(1)
  hen = flock.ids[0]
  while show.race().stances[hen] is :standing(_) { show.step() }
  for _ in 0..5 { show.step() }
  passed = show.figure(hen)
  for _ in 0..10 { show.step() }
  expect show.figure(hen).x != passed.x
  expect show.wash.at(passed.x, passed.y - 3)[Int(show.race().flock[hen].pigment)] > 20_000
}

test "the washes never fill the air, and by nightfall the trails have faded" {
  var show = Show.new(u64(each(1, 2)))
  while not show.is_finished() {
    show.step_to_next_remark()
    wet = all_pixels().count(((x, y)) => show.wash.at(x, y).sum() > wash.saturated / 2)
    expect wet < wash.width * wash.height / 3
  }

  // A sleeping hen still seeps, so only the paper around her stays wet.
  for id, hen in show.race().flock {
    figure = show.figure(id)
    for (x, y) in all_pixels() {
      if (x - figure.x).abs() <= 10 and (y - figure.y).abs() <= 13 { continue }
      expect show.wash.at(x, y)[Int(hen.pigment)] < wash.saturated / 6
    }
  }
}

fn all_pixels() -> List<(Int, Int)> {
  List.filled_by(wash.width * wash.height, at => (at % wash.width, at / wash.width))
}

test "the stills have every line of commentary, in order" {
  set_time_limit(120s)
  var show = Show.new(u64(each(0..30))), stills = copy show
  while not show.is_finished() {
    said = "{show.commentary()}"
    show.step()
    if show.commentary() == said { continue }
    stills.step_to_next_remark()
    expect stills.commentary() == show.commentary()
  }

  expect stills.is_finished()
}

// This counts the frames that are drawn, as `live` does: a shout comes between a frame and a step.
test "only a fling, an answer or the verdict replaces a line that's been up for under a second" {
  set_time_limit(120s)
  (seed, shouts_per_frame) = (u64(each(0..4)), each(0.0, 0.05))
  var show = Show.new(seed), crowd = random.new(seed), frames_up = 1
  while not show.is_finished() {
    said = "{show.commentary()}"
    was_over = show.race().is_over
    is_shouting = not was_over and crowd.chance(shouts_per_frame)
    if is_shouting {
      show.shout("{show.race().flock[crowd.below(hen_count)].name} 3")
    }

    answer = "{show.commentary()}"
    show.step()
    is_fling = show.race().stances.any(stance => {
      stance is :flying(flight) and flight.motion is :flung and flight.elapsed == 0
    })

    if show.race().is_over != was_over {
      frames_up = 1
    } else if is_shouting {
      expect show.commentary() == answer
      frames_up = 1
    } else if is_fling and show.commentary() != said {
      frames_up = 1
    } else if show.commentary() != said {
      expect frames_up >= 15
      frames_up = 1
    } else {
      frames_up += 1
    }
  }
}

fn Show.is_telling_a_fling(self, id: HenId) -> Bool {
  line = @commentary().lower_ascii()
  name = @race().flock[id].name.lower_ascii()
  line.contains("{name} is flung") or line.contains("{name} is in the rafters")
}

// The crowd is heard, ignored and not understood, in bursts, so that some flings wait too long.
test "an answer stays up for a second, and then a fling is told if she's still up there" {
  set_time_limit(120s)
  var told_late = 0, never_told = 0
  for seed in u64(0)..12 {
    var show = Show.new(seed), crowd = random.new(seed), untold = List<HenId>()
    var answer = "", answer_frames = 15, frames_up = 1
    while not show.race().is_over {
      if crowd.chance(if show.race().frame / 150 % 2 == 0 { 0.02 } else { 0.15 }) {
        show.shout("{show.race().flock[crowd.below(hen_count)].name} {crowd.between(1, 30)}")
        (answer, answer_frames, frames_up) = ("{show.commentary()}", 0, 0)
      }

      said = "{show.commentary()}"
      show.step()
      if show.race().is_over { break }
      flier = flock.ids.first_where(id => {
        show.race().stances[id] is :flying(flight)
          and flight.motion is :flung
          and flight.elapsed == 0
      })

      never_told += untold.count(id => show.race().stances[id].place() is not :rafters(_))
      untold.retain(id => show.race().stances[id].place() is :rafters(_))
      told = flock.ids.first_where(id => show.is_telling_a_fling(id))
      if answer_frames < 15 {
        expect show.commentary() == answer
        if flier is some(id) { untold.push(id) }
      } else if flier is not none {
        expect told == flier
      } else if frames_up >= 15 and not untold.is_empty() {
        expect told is some(id) and untold.has(id)
        untold.retain(id => told != id)
        told_late += 1
      } else {
        expect told is none or show.commentary() == said
      }

      is_new = show.commentary() != said or answer_frames >= 15 and flier is not none
      frames_up = if is_new { 1 } else { frames_up + 1 }
      answer_frames += 1
    }

    expect show.commentary().starts_with("Last light!")
  }

  expect told_late >= 10 and never_told >= 3
}

test "in stills, where the answer has been read already, a fling doesn't wait for it" {
  var show = Show.new(7)
  vera = hen_named(7, "Vera")
  for _ in 0..11 { show.step_to_next_remark() }
  show.shout("Hetty 10", :stills)
  show.step_to_next_remark()
  expect show.is_telling_a_fling(vera) and show.race().frame == 404
}

test "a time check waits while the crowd shouts, and is still true when it's said" {
  (first_shout, last_shout, expected) = each(
    (44, 44, "The big one tonight is Una"),
    (449, 449, "Half a minute left"),
    (449, 600, "Under half a minute left"),
    (449, 749, "Ten seconds of sun!"),
    (749, 780, "Under ten seconds of sun!"),
  )

  var show = Show.new(7)
  play_to_frame(edit show, first_shout)
  while show.race().frame <= last_shout {
    show.shout("cluck")
    show.step()
  }

  for _ in 0..15 {
    expect show.commentary().starts_with("The hens look blank.")
    show.step()
  }

  // Vera was flung during those shouts, and is still in the rafters.
  if last_shout == 600 {
    for _ in 0..15 {
      expect show.is_telling_a_fling(hen_named(7, "Vera"))
      show.step()
    }
  }

  expect show.commentary().starts_with(expected)
}

test "a star marks just the standing hens whom nobody stands above, unless they're in the straw" {
  var show = Show.new(u64(each(0..3))), stars = 0
  while not show.is_finished() {
    show.step()
    standing = flock.ids.filter(id => show.race().stances[id] is :standing(_))
    top = standing.map(id => show.race().position(id).height).max()
    for id in flock.ids {
      is_aloft = show.race().stances[id] is :standing(:perch(_) | :rafters(_))
      expect show.is_starred(id) == (is_aloft and show.race().position(id).height == top)
      if show.is_starred(id) { stars += 1 }
    }
  }

  expect stars > 700
}
