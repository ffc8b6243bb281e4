// What each hen wants to do next. She knows only what a viewer can see.
import random { Rng }
import ./advice { Advice, Target }
import ./flock { HenId, hen_count }
import ./mobile { Perch, perch_count }
import ./race { Event, Motion, Place, Race, Wishes, frames_per_second }

// The hens wait while they're introduced.
pub const starting_frame = 5 * frames_per_second

// A schemer counts a hen of this weight as a heavy rival.
const heavy = 20

// How long a hen stays where a viewer has sent her.
const obedience = 6 * frames_per_second

pub type Reason = ambition | scheme(rival: HenId) | huff

// An idea of her own. It names no patch of straw, since another hen could take that before she sets
// off.
pub data Plan { goal: Target, reason: Reason }

// How far a hen has got with a shout. `hear` calls her, and `notice` moves her on as she takes off
// and lands. If she's there already, `wishes` has her stay at once. A new shout starts her over,
// and a sulk ends the errand. So does a fling, but only once she's staying.
pub type Errand =
  | called(Target)  // She has heard it, and sets out as soon as she's on her feet and has her turn.
  | on_her_way
  | staying  // She's there, and has no ideas of her own until she's restless.

pub type Mind {
  pub readonly plan: Plan? = none,  // It's kept until she next lands, to say why she's flying.
  pub readonly is_sulking: Bool = false,
  pub readonly errand: Errand? = none,
  restless_at: Int,  // The frame at which she'll look for a better place.
}

// The shout that she has heard, and not yet set out on.
pub spec fn Mind.called_to(self) -> Target? {
  if @errand is some(:called(goal)) { goal } else { none }
}

// Where she wants to go, if anywhere.
fn Mind.goal(self) -> Target? {
  if @errand is some(:called(goal)) { goal } else { @plan?.goal }
}

// Whether she'll sulk on landing. A hen who meant to flounce off may have been flung first.
fn Mind.will_sulk(self, place: Place, motion: Motion) -> Bool {
  place is :straw(_) and (motion is :tumbling or @plan?.reason == :huff)
}

// She has got to where she was called.
fn Mind.stay(edit self, frame: Int) {
  @errand = :staying
  @restless_at = frame + obedience
}

pub type Minds { pub readonly of: [Mind; hen_count] }

pub fn Minds.new(edit rng: Rng) -> Minds {
  var minds = Minds { of: [Mind { restless_at: starting_frame }; hen_count] }
  for edit mind in minds.of { mind.restless_at += frames(edit rng, 0s, 3s) }
  minds
}

fn frames(edit rng: Rng, least: Duration, most: Duration) -> Int {
  rng.between(least.ms(), most.ms()) * frames_per_second / 1000
}

pub fn Minds.wishes(edit self, race: Race, edit rng: Rng) -> Wishes {
  // A hen who's on her feet wants to go where she was called, even from the rafters.
  claim every hen in 0..hen_count {
    if race.stances[hen] is :standing(place) and (old @of)[hen].called_to() is some(goal) {
      is_at(goal, place) or result[hen] is some(wish) and is_at(goal, wish)
    }
  }

  // Wanting to go doesn't use the shout up, since she may be flung before her turn comes.
  claim every hen in 0..hen_count {
    if (old @of)[hen].called_to() is some(goal) {
      @of[hen].called_to() == goal or race.stances[hen] is :standing(place) and is_at(goal, place)
    }
  }

  for id in 0..hen_count {
    edit mind = @of[id]
    :standing(place) = race.stances[id] else continue
    if mind.errand is some(:called(goal)) {
      mind.plan = none
      if place_for(race, id, goal) == place { mind.stay(race.frame) }
    } else if mind.plan is none and race.frame >= mind.restless_at {
      mind = Mind {
        plan: choose(race, id, place, edit rng),
        restless_at: race.frame + frames(edit rng, 500ms, 2s),
      }
    }
  }

  var wishes: Wishes = [none; hen_count]
  for id, mind in @of {
    wishes[id] = mind.goal().map(goal => place_for(race, id, goal))
  }

  wishes
}

// Where she'd go if she set off in this frame.
fn place_for(race: Race, id: HenId, goal: Target) -> Place {
  claim is_at(goal, result)

  match goal {
    :perch(perch) => :perch(perch)
    :down => race.straw_near(id, race.position(id).x)
  }
}

// Whether a hen in this place is where she was called.
pub spec fn is_at(goal: Target, place: Place) -> Bool {
  match goal {
    :perch(perch) => place == :perch(perch)
    :down => place is :straw(_)
  }
}

// A hen listens unless she's sulking, or on her way to sulk.
pub spec fn Minds.listens(self, race: Race, hen: HenId) -> Bool {
  not @of[hen].is_sulking
    and not (race.stances[hen] is :flying(flight) and @of[hen].will_sulk(flight.to, flight.motion))
}

// Returns false if she won't listen.
pub fn Minds.hear(edit self, race: Race, advice: Advice) -> Bool {
  claim result == (old self).listens(race, advice.hen)
  claim if result { @of[advice.hen].called_to() == advice.target }

  edit mind = @of[advice.hen]
  if mind.is_sulking { return false }
  if race.stances[advice.hen] is :flying(flight) and mind.will_sulk(flight.to, flight.motion) {
    return false
  }

  mind.errand = :called(advice.target)
  true
}

// Lets the hens react to what has just happened.
pub fn Minds.notice(edit self, race: Race, event: Event, edit rng: Rng) {
  // A sulk starts only in the straw, so it never keeps a hen aloft.
  claim every hen in 0..hen_count {
    if @of[hen].is_sulking and not (old @of)[hen].is_sulking {
      event is :landed(lander, :straw(_), _) and lander == hen
    }
  }

  // A shout is over once she sets out, or lands in a sulk.
  claim every hen in 0..hen_count {
    @of[hen].called_to() == (old @of)[hen].called_to()
      or (event is :took_off(flier, _, _) and flier == hen)
      or (event is :landed(lander, :straw(_), _) and lander == hen and @of[hen].is_sulking)
  }

  if event is :took_off(flier, _, _) and @of[flier].errand is some(:called(_)) {
    @of[flier].errand = :on_her_way
  }

  :landed(id, place, motion) = event else return
  is_sulking = @of[id].will_sulk(place, motion)
  temperament = race.flock[id].temperament
  pause = if is_sulking {
    frames(edit rng, 2s, 4s) * if temperament is :diva { 2 } else { 1 }
  } else if place is :perch(_) {
    frames(edit rng, temperament.patience, temperament.patience * 2)
  } else {
    frames(edit rng, 2s, 3s)
  }

  errand = if is_sulking { none } else { @of[id].errand }
  @of[id] = Mind { is_sulking, restless_at: race.frame + pause }
  match errand {
    some(:called(_)) => @of[id].errand = errand
    some(:on_her_way) => @of[id].stay(race.frame)
    some(:staying) | none => {}
  }

  if place is :perch(perch) and race.flock[id].weight >= heavy { @cue_schemers(race, id, perch) }
}

// A heavy rival has landed. Each schemer works out where the perches opposite would come to rest
// with her own weight on them, and goes if the best of them beats where she is.
fn Minds.cue_schemers(edit self, race: Race, rival: HenId, rival_perch: Perch) {
  claim every id in 0..hen_count { @of[id].is_sulking == (old @of)[id].is_sulking }
  claim every id in 0..hen_count { @of[id].called_to() == (old @of)[id].called_to() }

  for id in flock.ids {
    if id == rival or race.flock[id].temperament is not :schemer or @of[id].is_sulking { continue }
    :standing(place) = race.stances[id] else continue
    if place is :rafters(_) or @of[id].errand is not none { continue }
    top_pole = race.roost.mobile.poles[0]
    opposite = free_perches(race)
      .filter(perch => { top_pole.levers[perch] * top_pole.levers[rival_perch] < 0 })
    if best_move(race, id, place, opposite) is some(perch) {
      @of[id].plan = Plan { goal: :perch(perch), reason: :scheme(rival) }
    }
  }
}

fn choose(race: Race, id: HenId, place: Place, edit rng: Rng) -> Plan? {
  free = free_perches(race)
  favorite = match race.flock[id].temperament {
    :chaser => highest(race, all_perches())
    :schemer => best_move(race, id, place, free)
    :bully => highest(race, all_perches().filter(perch => race.holder(perch) is not none))
    :diva => {
      if is_lowest(race, id, place) { return Plan { goal: :down, reason: :huff } }
      if race.leaders() == [id] and place is :perch(_) { return none }
      highest(race, free)
    }
    :fidget => rng.choice(all_perches())
    :tagalong => beside_the_big_one(race)
  }

  // With no better idea, any perch beats the straw.
  fallback = if place is :perch(_) { none } else { highest(race, free) }
  perch = try (favorite else fallback)
  if place == :perch(perch) { none } else { Plan { goal: :perch(perch), reason: :ambition } }
}

fn all_perches() -> List<Perch> { List.filled_by(perch_count, perch => perch) }

// The perches that nobody is on or flying to.
fn free_perches(race: Race) -> List<Perch> {
  all_perches().filter(perch => not race.stances.any(stance => stance.place() == :perch(perch)))
}

fn highest(race: Race, perches: [Perch]) -> Perch? {
  perches.max_by(perch => race.roost.mobile.height(perch))
}

// Which of these perches would leave her highest, if it's well above where she is.
fn best_move(race: Race, id: HenId, place: Place, perches: [Perch]) -> Perch? {
  best = try perches.max_by(perch => height_after_move(race, id, place, perch))
  :perch(own) = place else return best
  gain = height_after_move(race, id, place, best) - height_after_move(race, id, place, own)
  if gain > mobile.per_pixel / 2 { best } else { none }
}

fn height_after_move(race: Race, id: HenId, from: Place, to: Perch) -> Int {
  var loads = race.loads()
  if from is :perch(own) { loads[own] = 0 }
  loads[to] = race.flock[id].weight
  race.roost.mobile.resting_height(loads, to)
}

// Whether she's on a perch, with at least two others on perches, and all of them above her.
fn is_lowest(race: Race, id: HenId, place: Place) -> Bool {
  others = flock.ids.filter(other => other != id and race.stances[other] is :standing(:perch(_)))
  place is :perch(_)
    and others.size >= 2
    and others.all(other => race.position(other).height > race.position(id).height)
}

// The perch next to the big one's, on the same arm of her seesaw if that has two.
fn beside_the_big_one(race: Race) -> Perch? {
  big = try flock.ids.first_where(id => race.flock[id].build is :big)
  :perch(hers) = race.stances[big].place() else return none
  xs = race.roost.perch_xs
  all_perches().filter(perch => perch != hers).min_by(perch => (xs[perch] - xs[hers]).abs())
}
