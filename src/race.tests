import ./flock { Hen, Temperament }
import ./mobile { Weight }

const big = 0
const middling = 1
const rival = 2
const bantam = 4
const other_bantam = 5

const weights: [Weight; hen_count] = [45, 22, 20, 18, 8, 9]
const no_wishes: Wishes = [none; hen_count]

// Starts a race with known hens, on this seed's roost.
fn race_on(seed: Int) -> Race {
  var rng = random.new(seed)
  var hens = flock.hatch(edit rng)
  for id in 0..hen_count {
    hens[id] = Hen { ..hens[id], weight: weights[id], temperament: :chaser }
  }

  Race.new(hens, Roost.new(edit rng))
}

// The same race with the hens put in these places, once the poles have settled.
pub fn with_stances(start: Race, stances: Stances) -> Race {
  var race = Race { ..copy start, stances }
  for _ in 0..60 { race.roost.mobile = race.roost.mobile.swung(race.loads()) }
  race
}

// Sends a hen off, and returns what happens in the next few seconds.
fn Race.send(edit self, id: HenId, to: Place, seed: Int = 0) -> List<Event> {
  var luck = random.new(seed), wishes = no_wishes, events = List<Event>()
  wishes[id] = to
  for _ in 0..70 {
    if @step(wishes, edit luck) is some(event) { events.push(event) }
    wishes = no_wishes
  }

  events
}

// Two perches on one arm of a seesaw. Every roost has such a pair.
fn Race.neighbors(self) -> (Perch, Perch) {
  for pole in @roost.mobile.poles {
    outer = pole.levers.find_where(lever => lever.abs() == 11) else continue
    inner = pole.levers.find(4 * pole.levers[outer].sign()) else continue
    if pole.levers.count(lever => lever != 0) <= 4 { return (inner, outer) }
  }

  panic("no arm has two perches")
}

test "a hen flies to a perch, and weighs on it only once she has landed" {
  var race = race_on(1), luck = random.new(0), wishes = no_wishes
  wishes[middling] = :perch(2)
  level = race.roost.mobile.height(2)
  expect race.step(wishes, edit luck) == :took_off(middling, :straw(22), :perch(2))
  while race.step(no_wishes, edit luck) is none { expect race.roost.mobile.height(2) == level }
  expect race.loads() == [0, 0, 22, 0, 0, 0, 0, 0, 0]
  expect race.position(middling).height < level
}

test "a heavy hen who lands opposite lifts a light one" {
  var race = race_on(each(0..10))
  _ = race.send(middling, :perch(0))
  before = race.position(middling).height
  _ = race.send(big, :perch(8))
  expect race.position(middling).height > before
}

test "when the big one hops off, the bantam beside her is flung into the rafters" {
  var race = race_on(each(0..30))
  (inner, outer) = race.neighbors()
  _ = race.send(big, :perch(inner))
  _ = race.send(bantam, :perch(outer))
  expect race.send(big, :straw(40)).has(:flung(bantam))
  expect race.stances[bantam] is :standing(:rafters(_))
}

test "a hen who's flung toward another takes the nearest free spot in the rafters" {
  var race = race_on(each(0..10))
  (inner, outer) = race.neighbors()
  taken = race.roost.perch_xs[outer] + each(-6, 0, 6)
  race.stances[middling] = :standing(:rafters(taken))
  _ = race.send(big, :perch(inner))
  _ = race.send(bantam, :perch(outer))
  expect race.send(big, :straw(40)).has(:flung(bantam))
  expect (race.position(bantam).x - taken).abs() == 7
}

test "a bantam who hops off flings nobody" {
  var race = race_on(each(0..10))
  (inner, outer) = race.neighbors()
  _ = race.send(bantam, :perch(inner))
  _ = race.send(middling, :perch(outer))
  expect not race.send(bantam, :straw(40)).any(event => event is :flung(_))
}

test "a scuffle leaves one hen on the perch and one in the straw, and weight usually wins" {
  var big_wins = 0
  for seed in 0..100 {
    var race = race_on(1)
    _ = race.send(bantam, :perch(4))
    events = race.send(big, :perch(4), seed)
    has_won = events.has(:shoved(big, bantam))
    expect has_won != events.has(:bounced(big, bantam))
    expect race.holder(4) == if has_won { big } else { bantam }
    expect race.stances[if has_won { bantam } else { big }] is :standing(:straw(_))
    if has_won { big_wins += 1 }
  }

  expect 75 <= big_wins < 100
}

test "a bully's weight counts double in a scuffle" {
  (temperament, least, most) = each((Temperament.chaser, 170, 230), (Temperament.bully, 237, 297))
  var wins = 0
  for seed in 0..400 {
    var race = race_on(1)
    race.flock[middling] = Hen { ..race.flock[middling], weight: 20, temperament }
    _ = race.send(rival, :perch(4))
    if race.send(middling, :perch(4), seed).has(:shoved(middling, rival)) { wins += 1 }
  }

  // They weigh the same, so she should win half of the 400, or two thirds as a bully.
  expect least <= wins <= most
}

fn random_wishes(edit luck: Rng) -> Wishes {
  var wishes = no_wishes
  for edit wish in wishes {
    if luck.chance(0.1) { wish = :perch(luck.below(perch_count)) }
  }

  wishes
}

test "with every hen scrambling at once, each landing sinks its perch" (seed: u16) {
  var race = race_on(seed), luck = random.new(seed)
  for _ in 0..300 {
    before = race.roost.mobile
    if race.step(random_wishes(edit luck), edit luck) is some(:landed(_, :perch(perch), _)) {
      expect race.roost.mobile.height(perch) < before.height(perch)
    }
  }
}

test "however hard they scramble, it's over soon after sundown" (seed: u16) {
  var race = Race { ..race_on(seed), frame: sundown - 100 }, luck = random.new(seed)
  for _ in 0..100 + 8 * frames_per_second { _ = race.step(random_wishes(edit luck), edit luck) }
  expect race.is_over
  expect race.roost.mobile.is_at_rest(race.loads())
  expect not race.leaders().is_empty()
}

test "a hen in the rafters beats one on a perch, and equal heights share the lead" {
  var race = race_on(1)
  expect race.leaders().size == hen_count
  _ = race.send(middling, :perch(3))
  expect race.leaders() == [middling]
  race.stances[rival] = :standing(:rafters(20))
  expect race.leaders() == [rival]
  race.stances[other_bantam] = :standing(:rafters(60))
  expect race.leaders() == [rival, other_bantam]
}

test "nobody can just fly to the rafters" {
  var race = race_on(1)
  expect race.send(bantam, :rafters(40)).is_empty()
}
