import random
import ./banner
import ./flock { hen_count }
import ./results
import ./show { Show }
import ./testing/staging { hen_named, play_to_frame, play_to_the_end, played }

pub fn with_points(coach: Coach, points: Int) -> Coach { Coach { ..copy coach, points } }

fn outcome_of(shown: Show) -> Outcome { shown.outcome() else panic("a hen was coached") }

test "a hen earns a point for each tick with a star, and 15 for a win, even if it's shared" {
  (seed, name, rank, points) = each(
    (u64(7), "Dot", 5, 26),
    (u64(8), "Olive", 1, 26),
    (u64(9), "Edna", 3, 0),
    (u64(86), "Kitty", 1, 32),
    (u64.max_value(), "Beryl", 1, 39),
    (u64(0), "Beryl", 1, 28),
  )

  expect outcome_of(played(seed, hen_named(seed, name)))
    == Outcome { seed, name, rank, shouts: 0, points, par: points, rank_alone: rank }
}

test "the score is her points less her par, whoever was shouted at" {
  zelda = outcome_of(played(7, hen_named(7, "Zelda"), [(0, "Zelda 5")]))
  expect (zelda.rank, zelda.points, zelda.par, zelda.score(), zelda.rank_alone) == (1, 32, 6, 26, 3)
  dot = outcome_of(played(7, hen_named(7, "Dot"), [(0, "Zelda 5")]))
  expect (dot.points, dot.par, dot.score()) == (17, 26, -9)
}

// This goes by what a viewer of a plain evening sees: the clock, the stars and the results.
fn points_seen(seed: u64) -> [Int; hen_count] {
  var shown = Show.new(seed), points = [0; hen_count]
  while not shown.is_finished() {
    clock = banner.clock(shown)
    shown.step()
    for id in flock.ids {
      if banner.clock(shown) != clock and shown.is_starred(id) { points[id] += 1 }
    }
  }

  for id, hen in shown.race().flock {
    if results.lines(shown)[0].contains(" {hen.name} ") { points[id] += 15 }
  }

  points
}

test "with any hen, par is what a viewer would count, and a silent coach scores 0" {
  set_time_limit(120s)
  seed = u64(each(0..8))
  for id, points in points_seen(seed) {
    outcome = outcome_of(played(seed, id))
    expect outcome.par == points and outcome.score() == 0 and outcome.rank_alone == outcome.rank
  }
}

test "six hens who tie in the straw each get the win, though they have no star" {
  var evening = Evening.new(7)
  while not evening.race.is_over {
    for hen in flock.ids { _ = evening.advise(Advice { hen, target: :down }) }
    _ = evening.step()
  }

  var coach = Coach.new(each(flock.ids))
  coach.watch(evening.race)
  expect coach.points == 15
}

// Runs on to this frame, shouts, and returns the answer.
fn shout_at(edit shown: Show, frame: Int, line: Str) -> Text {
  play_to_frame(edit shown, frame)
  shown.shout(line)
  "{shown.commentary()}"
}

test "after a shout at frame 100, the next is heard at 145, however many were refused" {
  var shown = Show.new(7, hen_named(7, "Una"))
  expect shout_at(edit shown, 100, "9").starts_with(`"Una! Perch 9!"`)
  for frame in 100..145 {
    expect shout_at(edit shown, frame, "Hetty 1").contains("out of breath")
  }

  expect shout_at(edit shown, 145, "down").starts_with(`"Una! Get down!"`)
  expect shown.coach?.heard_at == [100, 145]
}

test "a shout that's too late or isn't understood gets its usual answer, and costs no breath" {
  var shown = Show.new(7, hen_named(7, "Una"))
  blank = `The hens look blank. Try "Quill 3" or "Hetty down".`
  expect shout_at(edit shown, 0, "cluck") == blank
  expect shout_at(edit shown, 0, "9").contains("yells the crowd")
  expect shout_at(edit shown, 1, "cluck") == blank
  expect shout_at(edit shown, 899, "9").contains("yells the crowd")
  expect shout_at(edit shown, 900, "9").starts_with("Too late")
  expect shown.coach?.heard_at == [0, 899]
}

test "a shout that a sulking hen ignores costs no breath" {
  dot = hen_named(7, "Dot")
  var shown = Show.new(7, dot)
  while not shown.evening.minds.of[dot].is_sulking { shown.step() }
  frame = shown.race().frame
  expect shout_at(edit shown, frame, "3") == "Dot is sulking, and pretends not to hear."
  expect shout_at(edit shown, frame, "Una 3").contains("yells the crowd")
  expect shout_at(edit shown, frame, "3").contains("out of breath")
  expect shown.coach?.heard_at == [frame]
}

test "a coach has breath for only the first shout on a line" {
  una = hen_named(7, "Una")
  var shown = Show.new(7, una), single = Show.new(7, una)
  line = each("Una 9; Hetty 1", "9; down; z5", "; 9;")
  expect shout_at(edit shown, 0, line) == shout_at(edit single, 0, "9")
  expect shout_at(edit shown, 44, "Hetty 1; Zelda 5").contains("out of breath")
  play_to_the_end(edit shown)
  expect shown.coach?.heard_at == [0]
    and results.lines(shown) == results.lines(played(7, none, [(0, "u9")]))
}

test "a typo spoils a coach's whole line, and a sulking hen leaves the breath for the next shout" {
  dot = hen_named(7, "Dot")
  var shown = Show.new(7, dot)
  while not shown.evening.minds.of[dot].is_sulking { shown.step() }
  frame = shown.race().frame
  expect shout_at(edit shown, frame, "Una 9; cluck").starts_with("The hens look blank.")
  expect shout_at(edit shown, frame, "3; down").starts_with("Dot is sulking")
  expect shout_at(edit shown, frame, "3; Una 9; Hetty 1").starts_with(`"Una! Perch 9!"`)
  expect shown.coach?.heard_at == [frame]
}

test "a refusal holds the commentary for just as long as any other answer" {
  var refused = Show.new(7, hen_named(7, "Quill")), puzzled = Show.new(7)
  expect shout_at(edit refused, 20, "Una 9") == shout_at(edit puzzled, 20, "Una 9")
  refusal = shout_at(edit refused, 40, "Dot 1")
  blank = shout_at(edit puzzled, 40, "cluck")
  while not refused.is_finished() {
    refused.step()
    puzzled.step()
    expect refused.commentary() == puzzled.commentary().replace(blank, refusal)
  }
}

// This tells which shouts were heard from the commentary alone.
test "however the coach shouts, the evening is the plain one that gets the shouts that were heard" {
  set_time_limit(120s)
  seed = u64(each(0..12))
  var crowd = random.new(seed)
  hen = crowd.below(hen_count)
  var coached = Show.new(seed, hen), plain = Show.new(seed), heard_at = List<Int>()
  hens = copy plain.race().flock
  while not coached.race().is_over {
    while crowd.chance(0.1) {
      (id, perch) = (crowd.below(hen_count), crowd.below(11))
      target = if perch == 10 { "down" } else { "{perch}" }
      coached.shout(if id == hen { target } else { "{hens[id].name} {target}" })
      if not coached.commentary().contains("yells the crowd") { continue }
      plain.shout("{hens[id].name} {target}")
      heard_at.push(plain.race().frame)
    }

    coached.step()
    plain.step()
    expect coached.race().stances == plain.race().stances
  }

  expect results.lines(coached) == results.lines(plain)
  expect outcome_of(coached).shouts == heard_at.size and heard_at.size > 10
  for at in 1..heard_at.size { expect heard_at[at] - heard_at[at - 1] >= 45 }
  expect outcome_of(coached).par == points_seen(seed)[hen]
}
