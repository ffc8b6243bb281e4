import ./flock { hen_count }
import ./show { Show }
import ./advice

pub fn hen_named(seed: u64, name: Str) -> HenId {
  hens = Evening.new(seed).race.flock
  flock.ids.first_where(id => hens[id].name == name) else panic("she isn't in this flock")
}

// Plays an evening in which each line is shouted at its frame.
pub fn played(seed: u64, hen: HenId?, shouts: [(Int, Str)] = []) -> Show {
  var shown = Show.new(seed, hen)
  while not shown.is_finished() {
    for (frame, line) in shouts {
      if frame == shown.race().frame { shown.shout(line) }
    }

    shown.step()
  }

  shown
}

fn outcome_of(shown: Show) -> Outcome { shown.outcome() else panic("a hen was coached") }

test "a hen earns a point for each tick with a star, and 15 for a win, even if it's shared" {
  (seed, name, rank, points) = each(
    (u64(7), "Dot", 5, 26),
    (u64(8), "Olive", 1, 26),
    (u64(9), "Edna", 3, 0),
    (u64(86), "Kitty", 1, 32),
    (u64.max_value(), "Beryl", 1, 39),
    (u64(0), "Beryl", 1, 28),
  )

  expect outcome_of(played(seed, hen_named(seed, name)))
    == Outcome { seed, name, rank, points, par: points, rank_alone: rank }
}

test "the score is her points less her par, whoever was shouted at" {
  zelda = outcome_of(played(7, hen_named(7, "Zelda"), [(0, "Zelda 5")]))
  expect (zelda.rank, zelda.points, zelda.par, zelda.score(), zelda.rank_alone) == (1, 32, 6, 26, 3)
  dot = outcome_of(played(7, hen_named(7, "Dot"), [(0, "Zelda 5")]))
  expect (dot.points, dot.par, dot.score()) == (17, 26, -9)
}

// This goes by what a viewer of a plain evening sees: the clock, the stars and the results.
fn points_seen(seed: u64) -> [Int; hen_count] {
  var shown = Show.new(seed), points = [0; hen_count]
  while not shown.is_finished() {
    clock = shown.clock()
    shown.step()
    for id in flock.ids {
      if shown.clock() != clock and shown.is_starred(id) { points[id] += 1 }
    }
  }

  for id, hen in shown.race().flock {
    if shown.results()[0].contains(" {hen.name} ") { points[id] += 15 }
  }

  points
}

test "with any hen, par is what a viewer would count, and a silent coach scores 0" {
  set_time_limit(120s)
  seed = u64(each(0..8))
  for id, points in points_seen(seed) {
    outcome = outcome_of(played(seed, id))
    expect outcome.par == points and outcome.score() == 0 and outcome.rank_alone == outcome.rank
  }
}

test "six hens who tie in the straw each get the win, though they have no star" {
  var evening = Evening.new(7)
  while not evening.race.is_over {
    for hen in flock.ids { _ = evening.advise(advice.Advice { hen, target: :down }) }
    _ = evening.step()
  }

  var coach = Coach.new(each(flock.ids))
  coach.watch(evening.race)
  expect coach.points == 15
}
