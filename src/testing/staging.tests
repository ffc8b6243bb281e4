// Sets up shows for the tests. The `with_` helpers that these use are in each type's own tests,
// since no other file may set its fields.
import /src/evening { Evening, with_race }
import /src/flock { HenId }
import /src/race { Stances, with_stances }
import /src/show { Show, with_evening }

pub fn hen_named(seed: u64, name: Str) -> HenId {
  hens = Evening.new(seed).race.flock
  flock.ids.first_where(id => hens[id].name == name) else panic("she isn't in this flock")
}

pub fn play_to_frame(edit show: Show, frame: Int) {
  while show.race().frame < frame { show.step() }
}

pub fn play_to_last_light(edit show: Show) {
  while not show.race().is_over { show.step() }
}

pub fn play_to_the_end(edit show: Show) {
  while not show.is_finished() { show.step() }
}

// Plays an evening in which each line is shouted at its frame.
pub fn played(seed: u64, hen: HenId?, shouts: [(Int, Str)] = []) -> Show {
  var shown = Show.new(seed, hen)
  while not shown.is_finished() {
    for (frame, line) in shouts {
      if frame == shown.race().frame { shown.shout(line) }
    }

    shown.step()
  }

  shown
}

// An evening with no shouts, run to last light.
pub fn quiet_evening(seed: u64) -> Evening {
  var evening = Evening.new(seed)
  while not evening.race.is_over { _ = evening.step() }
  evening
}

// This leaves out the washes, which take most of the time and have no bearing on the results.
pub fn at_last_light(seed: u64) -> Show { with_evening(Show.new(seed), quiet_evening(seed)) }

// The same show, with the hens put in these places.
pub fn arranged(show: Show, stances: Stances) -> Show {
  with_evening(show, with_race(show.evening, with_stances(show.race(), stances)))
}
