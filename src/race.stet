// The rules of the race: how hens fly, land, shove and get flung. What a hen wants is decided
// elsewhere, and comes in as a wish.
import random { Rng }
import ./ending
import ./flock { Flock, HenId, hen_count }
import ./levers
import ./mobile { Loads, Perch, Pole, Weight, per_pixel, perch_count }
import ./roost { Roost }

part proofs/race

pub const frames_per_second = 15
pub const sundown = 60 * frames_per_second

// The straw and the rafters have room for everyone. They hold a distance from the left wall.
pub type Place = straw(Int) | perch(Perch) | rafters(Int)

// Where a hen's feet are, in the mobile's units.
pub data Point { x: Int, height: Int }

pub type Motion = flapping | tumbling | flung

// A hen whose time is up hovers over her goal until she can land.
pub data Flight { from: Point, to: Place, motion: Motion, frames: Int, elapsed: Int = 0 }

pub type Stance = standing(Place) | flying(Flight)
pub type Stances = [Stance; hen_count]

// Where each hen would like to go, if anywhere. No hen can fly as high as the rafters.
pub type Wishes = [Place?; hen_count]

pub type Event =
  | took_off(hen: HenId, from: Place, to: Place)
  | landed(hen: HenId, place: Place, motion: Motion)
  | shoved(hen: HenId, loser: HenId)    // She knocked the loser off the perch that she wants.
  | bounced(hen: HenId, holder: HenId)  // She tried to, and fell.
  | flung(hen: HenId)

pub type Race {
  pub readonly flock: Flock,
  pub readonly roost: Roost,
  pub readonly stances: Stances,
  pub readonly frame: Int = 0,
  pub readonly is_over: Bool = false,
}
  // No two hens have the same perch.
  claim every a in 0..hen_count {
    every b in 0..a {
      not (@stances[a] is :standing(:perch(_)) and @stances[a] == @stances[b])
    }
  }

  // No perch hangs right under the top pivot, where a hen might not sink it.
  claim @roost.mobile.is_all_off_center()

  // Last light catches nobody in the air.
  claim if @is_over {
    @frame >= sundown and @stances.all(stance => stance is :standing(_))
  }

  // At last light every pole is at the balance of the hens' weights and places.
  claim if @is_over { levers.is_balanced(@roost.mobile, @flock, @stances) }

  // Nothing is arranged: no hen's weight and no part of the roost ever changes, except the tilts.
  claim every method { @flock == old @flock and @roost.is_built_like(old @roost) }

// Whether two moments can belong to one race: they have the same hens and the same roost, and if
// the first is after last light, nothing has moved since.
pub spec fn Race.continues(self, earlier: Race) -> Bool {
  @flock == earlier.flock
    and @roost.is_built_like(earlier.roost)
    and if earlier.is_over { identical(self, earlier) }
}

// Whether an event can take a hen from one stance to the other. She gets nowhere without flying
// there for the whole of her flight, and only a perch can throw her into the rafters.
pub spec fn may_become(before: Stance, after: Stance, wish: Place?, is_daylight: Bool) -> Bool {
  match (before, after) {
    (:standing(_), :standing(_)) => false
    (:standing(place), :flying(flight)) => match flight.motion {
      :flapping => is_daylight and wish == flight.to and flight.to is not :rafters(_)
      :tumbling => place is :perch(_) and flight.to is :straw(_)
      :flung => place is :perch(_) and flight.to is :rafters(_)
    }
    (:flying(flight), :standing(place)) => place == flight.to and flight.elapsed >= flight.frames
    (:flying(flight), :flying(fall)) =>
      flight.to is :perch(_) and fall.motion is :tumbling and fall.to is :straw(_)
  }
}

// A hen's stance one frame later, if nothing happens to her.
pub spec fn carried_on(stance: Stance) -> Stance {
  :flying(flight) = stance else return stance
  if flight.elapsed >= flight.frames { return stance }
  :flying(Flight { ..flight, elapsed: flight.elapsed + 1 })
}

// Whether a hen who goes from one stance to a new flight has all of it ahead of her, and needs just
// as long for it as anyone of her weight.
spec fn Race.is_timed_fairly(self, id: HenId, before: Stance, after: Stance) -> Bool {
  :flying(flight) = after else return true
  distance = flight.from.distance_to(@point_of(flight.to))
  flight.elapsed == 0
    and flight.frames == flight_frames(flight.motion, distance, @flock[id].weight)
    and if before is :standing(place) { flight.from == @point_of(place) }
}

// Whether she's standing, and wants to fly somewhere that she may go.
spec fn is_eager(stance: Stance, wish: Place?, is_daylight: Bool) -> Bool {
  is_daylight
    and stance is :standing(place)
    and wish is some(goal)
    and goal != place
    and goal is not :rafters(_)
}

// How many hens have their turn before her in this frame. Each goes first once in six frames.
spec fn place_in_line(id: HenId, frame: Int) -> Int { (id - frame).floor_mod(hen_count) }

// Whether she has taken off as she wished, or else the frame's one event came before her turn.
spec fn Race.has_respected_turn(self, id: HenId, wish: Place?, event: Event?) -> Bool {
  if @stances[id] is :flying(flight) and flight.motion is :flapping and wish == flight.to {
    return true
  }

  match event {
    some(:flung(_)) => true
    some(:took_off(other, _, _) | :landed(other, _, _) | :shoved(other, _) | :bounced(other, _)) =>
      place_in_line(other, @frame) < place_in_line(id, @frame)
    none => false
  }
}

// The hens start in a row on the straw.
pub fn Race.new(take flock: Flock, take roost: Roost) -> Race {
  require roost.mobile.is_all_off_center()

  var stances: Stances = [:standing(:straw(0)); hen_count]
  for id in 0..hen_count { stances[id] = :standing(:straw(10 + 12 * id)) }
  Race { flock, roost, stances }
}

// Who is standing on this perch.
pub fn Race.holder(self, perch: Perch) -> HenId? {
  for id in 0..hen_count {
    if @stances[id] == :standing(:perch(perch)) { return id }
  }

  none
}

pub fn Race.loads(self) -> Loads {
  // A perch bears the weight of the hen who stands on it, and nothing else.
  claim every perch in 0..perch_count {
    (result[perch] == 0 and not @stances.has(:standing(:perch(perch)))) or any id in 0..hen_count {
      @stances[id] == :standing(:perch(perch)) and result[perch] == @flock[id].weight
    }
  }

  // So the mobile, given these loads, follows the law of levers.
  claim every pole: Pole {
    pole.balance(result) == levers.balance(pole, @flock, @stances)
  }

  var loads: Loads = [0; perch_count]
  for id in 0..hen_count {
    invariant every perch in 0..perch_count {
      (loads[perch] == 0 and not @stances[..id].has(:standing(:perch(perch))))
        or any other in 0..id {
          @stances[other] == :standing(:perch(perch)) and loads[perch] == @flock[other].weight
        }
    }

    invariant every pole: Pole {
      pole.torque(loads)
        == range_list(0, id).sum(hen => @flock[hen].weight * levers.leverage(pole, @stances[hen]))
    }

    if @stances[id] is :standing(:perch(perch)) {
      prove every pole: Pole {
        pole.torque(mobile.with_load(loads, perch, @flock[id].weight))
          == pole.torque(loads) + @flock[id].weight * pole.levers[perch]
      } by {
        mobile.weight_turns_a_pole(pole, loads, perch, @flock[id].weight)
      }

      loads = mobile.with_load(loads, perch, @flock[id].weight)
    }
  }

  loads
}

pub fn Race.point_of(self, place: Place) -> Point {
  match place {
    :straw(x) => Point { x, height: 0 }
    :perch(perch) => Point { x: @roost.perch_xs[perch], height: @roost.mobile.height(perch) }
    :rafters(x) => Point { x, height: roost.rafter_pixels * per_pixel }
  }
}

pub spec fn Race.true_height(self, id: HenId) -> Int {
  levers.true_height(@roost.mobile, @flock, @stances, id)
}

pub fn Race.position(self, id: HenId) -> Point {
  claim if @is_over { result.height == @true_height(id) }

  match @stances[id] {
    :standing(place) => @point_of(place)
    :flying(flight) => flight.position(@point_of(flight.to))
  }
}

// The goal is passed in, since a perch may move while she's on her way to it.
fn Flight.position(self, goal: Point) -> Point {
  done = @elapsed
  left = @frames - done
  climb = goal.height - @from.height

  // A flap arcs over the straight line, a tumble speeds up, and a fling slows down.
  risen = match @motion {
    :flapping => climb * done * @frames + 16 * per_pixel * done * left
    :tumbling => climb * done * done + 8 * per_pixel * done * left
    :flung => climb * (@frames * @frames - left * left)
  }

  Point {
    x: @from.x + (goal.x - @from.x) * done / @frames,
    height: @from.height + risen / (@frames * @frames),
  }
}

// Moves the race on by one frame. Only one thing happens in a frame, so that a viewer can see
// what tipped the poles.
pub fn Race.step(edit self, wishes: Wishes, edit luck: Rng) -> Event? {
  // Whatever happens in a frame, each pole then moves toward the balance of the hens who are on it.
  claim if not old @is_over {
    every at, pole in @roost.mobile.poles {
      mobile.moves_toward(
        (old @roost.mobile.tilts)[at],
        @roost.mobile.tilts[at],
        levers.balance(pole, @flock, @stances),
      )
    }
  }

  // A perch sinks in the very frame that a hen lands on it.
  claim if result is some(:landed(_, :perch(perch), _)) {
    @roost.mobile.height(perch) < (old @roost.mobile).height(perch)
  }

  // The same goes for any hen who has come to be on a perch, whatever event is reported.
  claim every id in 0..hen_count {
    if @stances[id] is :standing(:perch(perch)) and (old @stances)[id] != @stances[id] {
      @roost.mobile.height(perch) < (old @roost.mobile).height(perch)
    }
  }

  // No hen is put anywhere, and nobody takes off after sundown.
  claim every id in 0..hen_count {
    @stances[id] == carried_on((old @stances)[id])
      or may_become(carried_on((old @stances)[id]), @stances[id], wishes[id], @frame < sundown)
  }

  // A flight's time depends only on its kind, its distance and the hen's weight.
  claim every id in 0..hen_count {
    @stances[id] == carried_on((old @stances)[id])
      or (old self).is_timed_fairly(id, (old @stances)[id], @stances[id])
  }

  // A hen who wants to fly somewhere that she may go takes off at her next turn, until sundown.
  claim every id in 0..hen_count {
    if is_eager((old @stances)[id], wishes[id], @frame < sundown) {
      @has_respected_turn(id, wishes[id], result)
    }
  }

  // A hen who's said to take off was on her feet, and is going where she wished.
  claim if result is some(:took_off(id, from, to)) {
    (old @stances)[id] == :standing(from) and wishes[id] == to
  }

  // Every race ends, whatever the hens wish for and however their luck runs.
  claim @is_over or ending.is_nearer_the_end(self, old self)

  // After last light nobody moves, so the result can't change.
  claim if old @is_over { identical(self, old self) }

  if @is_over { return none }
  @frame += 1
  @fly_on()
  event = @fling_somebody() else @take_turns(wishes, edit luck)
  prove if @stances == old @stances and levers.is_balanced(@roost.mobile, @flock, @stances) {
    every id in 0..hen_count { @stances[id] is :standing(_) }
  }

  @roost.mobile = @roost.mobile.swung(@loads())
  @is_over = @frame >= sundown and @is_still()
  proof ending.a_frame_nears_the_end(old self, self, wishes)
  event
}

fn Race.fly_on(edit self) {
  proved require not @is_over
  claim identical(self, Race { ..old self, stances: @stances })
  claim every id in 0..hen_count { @stances[id] == carried_on((old @stances)[id]) }

  for edit stance in @stances {
    if edit stance is :flying(flight) and flight.elapsed < flight.frames { flight.elapsed += 1 }
  }
}

// Nobody takes off after sundown, and the light lasts until the hens and the poles have settled.
fn Race.is_still(self) -> Bool {
  claim result
    == (levers.is_balanced(@roost.mobile, @flock, @stances)
      and every id in 0..hen_count { @stances[id] is :standing(_) })

  @stances.all(stance => stance is :standing(_)) and @roost.mobile.is_at_rest(@loads())
}

// The highest of the hens who are standing. At last light these are the winners.
pub fn Race.leaders(self) -> List<HenId> {
  claim every id in 0..hen_count {
    result.has(id)
      == (@stances[id] is :standing(_) and every other in 0..hen_count {
        @stances[other] is :flying(_) or @position(other).height <= @position(id).height
      })
  }

  // Somebody wins, and the winners are the hens whom the law of levers leaves highest.
  claim if @is_over { not result.is_empty() }
  claim if @is_over {
    every id in 0..hen_count {
      result.has(id) == every other in 0..hen_count { @true_height(other) <= @true_height(id) }
    }
  }

  flock.ids.filter(
    id => @stances[id] is :standing(_) and not flock.ids.any(other => {
      @stances[other] is :standing(_) and @position(other).height > @position(id).height
    })
  )
}

pub fn Race.sole_leader(self) -> HenId? {
  if @leaders() is [id] { id } else { none }
}

// Nobody leads from the straw.
pub fn Race.is_starred(self, id: HenId) -> Bool { @leaders().has(id) and @position(id).height > 0 }

// Hens who are level share a rank.
pub fn Race.rank(self, id: HenId) -> Int {
  1 + flock.ids.count(other => @position(other).height > @position(id).height)
}

// All that an event, or the lack of one, may do to the race, before the poles swing.
spec fn Race.follows_by(self, event: Event?, before: Race, wishes: Wishes) -> Bool {
  identical(self, Race { ..before, stances: @stances })
    and (event is none) == (@stances == before.stances)
    and (if event is some(:landed(_, :perch(perch), _)) { @is_sinking(perch) })
    and (if event is some(:took_off(hen, from, to)) {
      before.stances[hen] == :standing(from) and wishes[hen] == to
    })
    and every id in 0..hen_count {
      @stances[id] == before.stances[id]
        or (may_become(before.stances[id], @stances[id], wishes[id], @frame < sundown)
          and before.is_timed_fairly(id, before.stances[id], @stances[id])
          and if @stances[id] is :standing(:perch(perch)) { @is_sinking(perch) })
    }
}

// Whether she's hovering over a roost that has stopped swinging, where waiting would do no good.
spec fn Race.is_stuck(self, id: HenId) -> Bool {
  @stances[id] is :flying(flight)
    and flight.elapsed >= flight.frames
    and levers.is_balanced(@roost.mobile, @flock, @stances)
}

// Lets one hen act. They take turns to have the first chance.
fn Race.take_turns(edit self, wishes: Wishes, edit luck: Rng) -> Event? {
  proved require not @is_over
  claim @follows_by(result, old self, wishes)
  claim if result is none {
    every id in 0..hen_count { not @is_stuck(id) }
  }

  claim every id in 0..hen_count {
    if is_eager((old @stances)[id], wishes[id], @frame < sundown) {
      @has_respected_turn(id, wishes[id], result)
    }
  }

  for turn in 0..hen_count {
    id = (@frame + turn) % hen_count
    if @act(id, wishes, edit luck) is some(event) { return event }
  }

  none
}

fn Race.act(edit self, id: HenId, wishes: Wishes, edit luck: Rng) -> Event? {
  proved require not @is_over
  claim @follows_by(result, old self, wishes)
  claim if result is none { not @is_stuck(id) }
  claim result is none
    or result
        is some(:took_off(hen, _, _) | :landed(hen, _, _) | :shoved(hen, _) | :bounced(hen, _))
      and hen == id
  claim if is_eager((old @stances)[id], wishes[id], @frame < sundown) {
    @has_respected_turn(id, wishes[id], result)
  }

  match copy @stances[id] {
    :standing(place) => {
      goal = try wishes[id]
      if goal == place or goal is :rafters(_) or @frame >= sundown { return none }
      @launch(id, goal, :flapping)
      :took_off(id, place, goal)
    }
    :flying(flight) => if flight.elapsed < flight.frames {
      none
    } else {
      @arrive(id, flight, edit luck)
    }
  }
}

fn Race.arrive(edit self, id: HenId, flight: Flight, edit luck: Rng) -> Event? {
  proved require not @is_over and @stances[id] == :flying(flight)

  if flight.to is :perch(perch) and @holder(perch) is some(holder) {
    return @scuffle(id, holder, edit luck)
  }

  spec before = self
  @stances[id] = :standing(flight.to)

  // She won't settle on a perch that's swinging up too fast for her weight to turn it. She hovers
  // for a few frames, until it has slowed.
  if flight.to is :perch(perch) and not @is_sinking(perch) {
    proof a_still_roost_gives_way(before, self, id, perch)
    @stances[id] = :flying(flight)
    return none
  }

  :landed(id, flight.to, flight.motion)
}

fn Race.is_sinking(self, perch: Perch) -> Bool {
  @roost.mobile.swung(@loads()).height(perch) < @roost.mobile.height(perch)
}

// The odds go by weight, and the loser falls to the straw.
fn Race.scuffle(edit self, id: HenId, holder: HenId, edit luck: Rng) -> Event {
  proved require not @is_over

  has_won = luck.below(@clout(id) + @clout(holder)) < @clout(id)
  loser = if has_won { holder } else { id }
  @launch(loser, @straw_near(loser, @position(loser).x + luck.between(-8, 8)), :tumbling)
  if has_won { :shoved(id, holder) } else { :bounced(id, holder) }
}

fn Race.clout(self, id: HenId) -> Int {
  @flock[id].weight * if @flock[id].temperament is :bully { 2 } else { 1 }
}

// How far a perch has to be about to rise to throw a hen, for each 100 g of her weight.
const fling_lurch = per_pixel * 28 / 100

fn Race.fling_somebody(edit self) -> Event? {
  proved require not @is_over
  claim @follows_by(result, old self, [none; hen_count])
  claim result is none | some(:flung(_))

  for id in 0..hen_count {
    :standing(:perch(perch)) = @stances[id] else continue
    lurch = @roost.mobile.resting_height(@loads(), perch) - @roost.mobile.height(perch)
    if lurch >= fling_lurch * @flock[id].weight {
      @launch(id, @rafters_near(id, @roost.perch_xs[perch]), :flung)
      return :flung(id)
    }
  }

  none
}

fn Race.launch(edit self, id: HenId, to: Place, motion: Motion) {
  proved require not @is_over
  claim @roost == old @roost and @frame == old @frame and not @is_over
  claim @stances[id] is :flying(flight) and flight.to == to and flight.motion == motion
  claim every other in 0..hen_count { other == id or @stances[other] == (old @stances)[other] }
  claim (old self).is_timed_fairly(id, (old @stances)[id], @stances[id])

  from = @position(id)
  frames = flight_frames(motion, from.distance_to(@point_of(to)), @flock[id].weight)
  @stances[id] = :flying(Flight { from, to, motion, frames })
}

// How long a flight takes. This isn't told whose it is, so it can't favor anybody.
fn flight_frames(motion: Motion, distance: Int, weight: Weight) -> Int {
  match motion {
    :flapping => 6 + distance / 4 + weight / 12
    :tumbling => 6 + distance / 4
    :flung => 6
  }
}

// In pixels, across and then up or down.
fn Point.distance_to(self, goal: Point) -> Int {
  (goal.x - @x).abs() + (goal.height - @height).abs() / per_pixel
}

// The patch of straw that's nearest to `x`, and that no other hen is on or bound for.
pub fn Race.straw_near(self, id: HenId, x: Int) -> Place {
  claim result is :straw(_)

  :straw(@room_near(id, x, place => if place is :straw(at) { at } else { none }))
}

// The same for the rafters.
fn Race.rafters_near(self, id: HenId, x: Int) -> Place {
  claim result is :rafters(_)

  :rafters(@room_near(id, x, place => if place is :rafters(at) { at } else { none }))
}

// `across` says how far across a place is, if it's at the height where she needs room.
fn Race.room_near(self, id: HenId, x: Int, across: fn(Place) -> Int?) -> Int {
  var taken = List<Int>()
  for other, stance in @stances {
    if other != id and across(stance.place()) is some(at) { taken.push(at) }
  }

  patches = List.filled_by(roost.width - 10, at => at + 5)
  free = patches.filter(patch => taken.all(at => (at - patch).abs() >= 7))
  free.min_by(patch => (patch - x).abs()) else panic("five hens cover 65 of 70 patches")
}

// Where she is, or where she's going.
pub fn Stance.place(self) -> Place {
  match self {
    :standing(place) => place
    :flying(flight) => flight.to
  }
}
