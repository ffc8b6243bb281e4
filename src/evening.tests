import ./flock { Build, HenId, Temperament, hen_count }
import ./mobile { Perch, perch_count }
import ./race { frames_per_second, sundown }
import ./testing/model { model_height }
import ./testing/staging { hen_named }

pub fn with_race(evening: Evening, take race: Race) -> Evening { Evening { ..copy evening, race } }

// Runs to last light, and returns all that happened.
fn Evening.finish(edit self) -> List<Event> {
  var events = List<Event>()
  while not @race.is_over {
    expect @race.frame < sundown + 8 * frames_per_second
    event = @step() else continue
    expect event is not :took_off(_, _, _) or @race.frame < sundown
    events.push(event)
  }

  expect @race.roost.mobile.is_at_rest(@race.loads())
  events
}

test "a seed repeats its evening" (seed: u64) {
  var first = Evening.new(seed), second = Evening.new(seed)
  expect first.finish() == second.finish()
}

fn Evening.heckle(edit self, edit crowd: Rng, shouts_per_frame: F64) {
  if not crowd.chance(shouts_per_frame) { return }
  _ = @advise(Advice {
    hen: crowd.below(hen_count),
    target: if crowd.chance(0.5) { :down } else { :perch(crowd.below(perch_count)) },
  })
}

// Viewers keep their seeds. The digest covers every hen's height, and the frame of last light.
test "a seed, with the same advice at the same moments, ends as it always has" {
  (shouts_per_frame, expected) = each((0.0, 494_354_984), (0.05, 551_031_629))
  var digest = 0
  for seed in u64(0)..100 {
    var evening = Evening.new(seed), crowd = random.stream(seed, 2)
    while not evening.race.is_over {
      evening.heckle(edit crowd, shouts_per_frame)
      _ = evening.step()
    }

    for id in flock.ids {
      digest = (digest * 31 + evening.race.position(id).height + evening.race.frame) % 1_000_000_007
    }
  }

  expect digest == expected
}

// The claims on the race can't see the hens' ideas, or how long a hen hovers.
test "a hen's name and pigment have no bearing on the race" {
  var names = Set<Text>()
  for seed in u64(0)..100 {
    var named = Evening.new(seed), hens = copy named.race.flock
    for edit hen in hens {
      names.add(hen.name)
      hen = flock.Hen { ..hen, name: "Hen", pigment: :ochre }
    }

    var nameless = with_race(named, Race.new(hens, named.race.roost))
    while not named.race.is_over {
      expect nameless.step() == named.step() and nameless.race.stances == named.race.stances
    }
  }

  expect names.size == 24
}

test "every bit and every digit of a seed matters, to the flock and to the roost" {
  seeds = List.filled_by(64, bit => u64(1) << bit) + List.filled_by(19, digit => u64(10.pow(digit)))
  races = seeds.map(seed => Evening.new(seed).race)
  unseeded = Evening.new(0).race
  for race in races {
    expect race.flock != unseeded.flock and race.roost != unseeded.roost
  }
}

// This works the result out again from the hens' weights, in floats, without the mobile's code.
test "the winners are the hens whom the laws of levers leave highest" (seed: u64) {
  var evening = Evening.new(seed)
  _ = evening.finish()
  heights = flock.ids.map(id => model_height(evening.race, id))
  top = heights.max_by(height => height) else panic("there are six hens")
  expect evening.race.leaders() == flock.ids.filter(id => heights[id] > top - 0.000001)
}

test "any hen can win, whatever her build, her temperament or her place in the row" {
  var builds = Set<Build>(), temperaments = Set<Temperament>(), wins = [0; hen_count]
  for seed in u64(0)..300 {
    var evening = Evening.new(seed)
    _ = evening.finish()
    for id in evening.race.leaders() {
      builds.add(evening.race.flock[id].build)
      temperaments.add(evening.race.flock[id].temperament)
      wins[id] += 1
    }
  }

  expect builds.size == Build.all.size and temperaments.size == Temperament.all.size
  expect wins.all(count => 30 <= count <= 75)
}

test "on most evenings the big one hops off and flings a bantam" {
  var evenings_with_a_fling = 0
  for seed in u64(0)..100 {
    var evening = Evening.new(seed)
    events = evening.finish()
    hens = evening.race.flock
    for at in 1..events.size {
      if events[at - 1] is :took_off(jumper, _, _)
          and events[at] is :flung(flier)
          and hens[jumper].build is :big
          and hens[flier].build is :bantam {
        evenings_with_a_fling += 1
        break
      }
    }
  }

  expect evenings_with_a_fling >= 65
}

test "chasers go for the highest perch, and schemers go opposite a heavy rival" {
  var chases = 0, schemes = 0
  for seed in u64(0)..20 {
    var evening = Evening.new(seed)
    while not evening.race.is_over {
      before = evening
      _ = evening.step()
      for id in flock.ids {
        plan = evening.minds.of[id].plan else continue
        :perch(goal) = plan.goal else continue
        if before.minds.of[id].plan == plan { continue }
        if plan.reason is :scheme(rival) {
          :standing(:perch(theirs)) = evening.race.stances[rival] else panic("she hasn't landed")
          levers = evening.race.roost.mobile.poles[0].levers
          expect evening.race.flock[rival].weight >= 20 and levers[theirs] * levers[goal] < 0
          schemes += 1
        } else if evening.race.flock[id].temperament is :chaser {
          mobile = before.race.roost.mobile
          for perch in 0..perch_count { expect mobile.height(perch) <= mobile.height(goal) }
          chases += 1
        }
      }
    }
  }

  expect chases > 100 and schemes > 100
}

fn Evening.wait(edit self, seconds: Int) {
  for _ in 0..seconds * frames_per_second { _ = @step() }
}

test "a hen goes where she's told, and stays a while" (seed: u64, hen: HenId, perch: Perch) {
  var evening = Evening.new(seed)
  expect evening.advise(Advice { hen, target: :perch(perch) })
  evening.wait(3)
  expect evening.race.holder(perch) == hen
  evening.wait(2)
  expect evening.race.holder(perch) == hen
  expect evening.advise(Advice { hen, target: :down })
  evening.wait(2)
  expect evening.race.stances[hen] is :standing(:straw(_))
}

// The frames of the race that leave time to get anywhere, and to stay there, before sundown.
type EarlyFrame = Int where 0 <= it < sundown - 20 * frames_per_second

test "in mid-race, a hen who takes advice stays six seconds, unless she's knocked off" (
  seed: u64,
  frame: EarlyFrame,
  advice: Advice,
) {
  var evening = Evening.new(seed)
  while evening.race.frame < frame { _ = evening.step() }
  expect_a_true_answer(evening, advice)
}

test "whatever a hen is doing when she's called, she does as she answers" {
  var evening = Evening.new(u64(each(0..4)))
  while evening.race.frame < sundown - 20 * frames_per_second {
    for hen in flock.ids {
      expect_a_true_answer(evening, Advice {
        hen,
        target: :perch(evening.race.frame % perch_count),
      })
    }

    for _ in 0..7 { _ = evening.step() }
  }
}

test "a hen who's called just before, during or after a fling does as she answers" {
  set_time_limit(120s)
  var flings = 0
  for seed in u64(0)..15 {
    var evening = Evening.new(seed), moments = List<Evening>(), fliers = List<(Int, HenId)>()
    while evening.race.frame < sundown - 20 * frames_per_second {
      moments.push(evening)
      if evening.step() is some(:flung(hen)) { fliers.push((moments.size, hen)) }
    }

    for (frame, hen) in fliers {
      for moment in moments[frame - 4..].first_items(12) {
        for target in [advice.Target.down, :perch(moment.race.frame % perch_count)] {
          expect_a_true_answer(moment, Advice { hen, target })
        }
      }
    }

    flings += fliers.size
  }

  expect flings >= 15
}

fn Evening.has_arrived(self, advice: Advice) -> Bool {
  stance = @race.stances[advice.hen]
  match advice.target {
    :perch(perch) => stance == :standing(:perch(perch))
    :down => stance is :standing(:straw(_))
  }
}

// She refuses only if she's sulking by the time that she's on her feet. Otherwise she goes, and
// stays for six seconds, unless she loses a scuffle or is flung from where she was called.
fn expect_a_true_answer(start: Evening, advice: Advice) {
  var evening = copy start
  if not evening.advise(advice) {
    while evening.race.stances[advice.hen] is :flying(_) { _ = evening.step() }
    expect evening.minds.of[advice.hen].is_sulking
    return
  }

  var frames_there = 0, takeoffs = 0
  while frames_there < 6 * frames_per_second {
    was_there = evening.has_arrived(advice)
    match evening.step() {
      some(:took_off(id, _, _)) if id == advice.hen => takeoffs += 1
      some(:shoved(_, id) | :bounced(id, _)) if id == advice.hen => return
      some(:flung(id)) if id == advice.hen and was_there => return
      else => {}
    }

    expect not evening.minds.of[advice.hen].is_sulking
    frames_there = if evening.has_arrived(advice) { frames_there + 1 } else { 0 }
    expect takeoffs <= 1 and evening.race.frame < start.race.frame + 12 * frames_per_second
  }
}

test "a hen who's flung clings to the rafters for two or three seconds" {
  var clings = 0
  for seed in u64(0)..30 {
    var evening = Evening.new(seed), landed_at = [0; hen_count]
    while not evening.race.is_over {
      event = evening.step()
      if event is some(:landed(id, _, _)) { landed_at[id] = evening.race.frame }
      some(:took_off(flier, :rafters(_), _)) = event else continue

      // She may have to wait for the others, since only one thing happens in a frame.
      stay = evening.race.frame - landed_at[flier]
      expect 2 * frames_per_second <= stay <= 3 * frames_per_second + hen_count
      clings += 1
    }
  }

  expect clings > 30
}

test "a diva who's flung just as she takes offense doesn't sulk in the rafters" {
  var evening = Evening.new(104)
  while evening.race.frame < 841 { _ = evening.step() }
  fern = hen_named(104, "Fern")
  expect evening.race.flock[fern].temperament is :diva
  expect evening.race.stances[fern] is :standing(:rafters(_))
  evening.wait(3)
  expect evening.race.stances[fern] is :flying(_)
}

test "a sulking hen won't listen" {
  var evening = Evening.new(7)
  dot = hen_named(7, "Dot")
  while not evening.minds.of[dot].is_sulking and not evening.race.is_over { _ = evening.step() }
  expect not evening.advise(Advice { hen: dot, target: :perch(0) })
}

test "nothing is arranged: one late shout often changes the winner" {
  var upsets = 0
  for seed in u64(0)..40 {
    var quiet = Evening.new(seed)
    quiet.wait(55)
    var heckled = copy quiet
    _ = quiet.finish()
    _ = heckled.advise(Advice { hen: quiet.race.leaders()[0], target: :down })
    _ = heckled.finish()
    if heckled.race.leaders() != quiet.race.leaders() { upsets += 1 }
  }

  expect upsets >= 30
}

test "hens stand a hen's width apart, in the straw, on the perches and in the rafters" {
  shouts_per_frame = each(0.0, 0.2)
  for seed in u64(0)..100 {
    var evening = Evening.new(seed), crowd = random.stream(seed, 2)
    while not evening.race.is_over {
      evening.heckle(edit crowd, shouts_per_frame)
      some(:landed(id, place, _)) = evening.step() else continue
      for other, stance in evening.race.stances {
        :standing(hers) = stance else continue
        if other != id
            and (place, hers) is (:straw(_), :straw(_))
              | (:perch(_), :perch(_))
              | (:rafters(_), :rafters(_)) {
          expect (evening.race.position(id).x - evening.race.position(other).x).abs() >= 7
        }
      }
    }
  }
}

// The claims let a hen be flung or knocked off at any time, which would be a way to fix the race.
test "a hen loses her perch only to a lurch that's big enough, or to a hen who flew at it" (
  seed: u64,
) {
  var evening = Evening.new(seed)
  while not evening.race.is_over {
    before = copy evening.race
    event = evening.step()
    for id in flock.ids {
      :standing(:perch(perch)) = before.stances[id] else continue

      // It takes 0.28 pixels for each 100 g. Floats can't judge a very close call.
      lurch = model_height(before, id) - F64(before.position(id).height) / 1e9
      excess = lurch - 0.28 * F64(before.flock[id].weight)
      if excess > 0.000001 { expect event is some(:flung(_)) }
      :flying(flight) = evening.race.stances[id] else continue
      match flight.motion {
        :flapping => expect event == :took_off(id, :perch(perch), flight.to)
        :flung => expect event == :flung(id) and excess > -0.000001
        :tumbling => expect event is some(:shoved(rival, loser))
          and loser == id
          and before.stances[rival] is :flying(attack)
          and attack.to == :perch(perch)
          and attack.elapsed + 1 >= attack.frames
      }
    }
  }
}

test "the race ends however the crowd heckles" (seed: u64, shouts: List<(u8, Advice)>) {
  var evening = Evening.new(seed)
  for (delay, shout) in shouts {
    for _ in 0..delay { _ = evening.step() }
    _ = evening.advise(shout)
  }

  _ = evening.finish()
}
