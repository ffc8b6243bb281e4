// Everything that a viewer sees: the evening, its washes, its commentary and the fall of night.
import ./advice { Advice }
import ./answer { Answer }
import ./coach { Coach, Outcome }
import ./commentary { Commentator, Viewing }
import ./ending
import ./evening { Evening }
import ./flock { HenId, hen_count }
import ./layout { pixel_row }
import ./race { Race, frames_per_second }
import ./roost
import ./wash { Wash }

part shouting

// How long darkness takes to fall after last light.
pub const nightfall = 6 * frames_per_second

pub type Pose = upright | wings_up | wings_down | upside_down | sulking | asleep

// How to draw a hen. Her feet are on top of the pixel at (x, y), and y runs down the picture.
pub data Figure { x: Int, y: Int, pose: Pose, faces_left: Bool }

pub type Show {
  pub readonly evening: Evening,
  pub readonly wash: Wash,
  pub readonly night: Int = 0,  // Frames since last light.
  pub readonly coach: Coach?,
  commentator: Commentator,
  faces_left: [Bool; hen_count] = [false; hen_count],
}
  // Staging the race never changes its hens, its roost or, after last light, its result.
  claim every method { @evening.race.continues(old @evening.race) }

  // Until a coach is heard, the evening and her points are just as they'd be with no shouts.
  claim if @coach is some(own) and own.heard_at.is_empty() {
    coach.is_unheard(@evening.seed, @evening, own)
  }

pub fn Show.new(seed: u64, coached: HenId? = none) -> Show uses nothing {
  Show {
    evening: Evening.new(seed),
    wash: Wash.new(),
    coach: coached.map(hen => Coach.new(hen)),
    commentator: Commentator.new(seed),
  }
}

pub fn Show.race(self) -> read Race { @evening.race }

pub fn Show.commentary(self) -> Str { @commentator.line() }

pub fn Show.is_finished(self) -> Bool { @night >= nightfall }

pub fn Show.step(edit self) uses nothing {
  // Each frame brings last light nearer, and after that, the end of the show.
  claim @evening.race.is_over or ending.is_nearer_the_end(@evening.race, old @evening.race)
  claim @night == old @night + if old @evening.race.is_over { 1 } else { 0 }

  // Picking a hen does her no favor: the evening moves on as if there were no coach.
  claim old @evening.race.is_over or identical(@evening, evening.after_step(old @evening))

  // Each frame of the race is scored once, and no shout is forgotten.
  claim if old @coach is some(before) {
    @coach is some(after)
      and after.hen == before.hen
      and after.heard_at == before.heard_at
      and after.points - before.points
        == if old @evening.race.is_over { 0 } else { coach.earned(@evening.race, after.hen) }
  }

  // The washes dry in every frame, by day and by night.
  claim Wash.dry.calls.size == 1

  if @race().is_over {
    @night += 1
    if @night == nightfall { @commentator.say_good_night(@evening.race) }
  } else {
    event = @evening.step()
    @commentator.watch(@evening, event)
    if edit @coach is some(coach) { coach.watch(@evening.race) }
  }

  @wash.dry()
  for id in flock.ids {
    @turn(id)
    @stain(id)
  }
}

// Runs on until there's a new line of commentary, or the show ends. A fling is seen through,
// unless there's more to say first.
pub fn Show.step_to_next_remark(edit self) {
  before = copy @commentary()
  while @commentary() == before and not @is_finished() { @step() }
  while @race().stances.any(stance => stance is :flying(flight) and flight.motion is :flung) {
    var next = copy self
    next.step()
    if next.commentary() != @commentary() { return }
    self = next
  }
}

// A hen faces the way that she's flying. On landing she turns to the room, or sulks at the wall.
fn Show.turn(edit self, id: HenId) {
  x = @race().position(id).x
  match copy @race().stances[id] {
    :flying(flight) => {
      goal_x = @race().point_of(flight.to).x
      if goal_x != x { @faces_left[id] = goal_x < x }
    }
    :standing(_) => @faces_left[id] = (x > roost.width / 2) != @evening.minds.of[id].is_sulking
  }
}

// A flapping hen splashes pigment about, and one who's standing only seeps.
fn Show.stain(edit self, id: HenId) {
  figure = @figure(id)
  hen = @evening.race.flock[id]
  (radius, amount) = match figure.pose {
    :wings_down | :upside_down => (3 + hen.weight / 16, 50_000)
    :wings_up => (2 + hen.weight / 16, 40_000)
    :upright | :sulking | :asleep => (3 + hen.weight / 16, 1_500)
  }

  @wash.dab(hen.pigment, figure.x, figure.y - 3, radius, amount)
}

pub fn Show.figure(self, id: HenId) -> Figure {
  at = @race().position(id)
  Figure { x: at.x, y: pixel_row(at.height), pose: @pose(id), faces_left: @faces_left[id] }
}

fn Show.pose(self, id: HenId) -> Pose {
  // They drop off one after another.
  if @night > nightfall / 4 + 5 * id { return :asleep }
  is_upstroke = (@race().frame + @night + id) % 4 < 2
  flapping: Pose = if is_upstroke { :wings_up } else { :wings_down }
  match @race().stances[id] {
    :flying(flight) => if flight.motion is :flapping or is_upstroke {
      flapping
    } else {
      :upside_down
    }
    :standing(:rafters(_)) => :upside_down
    :standing(_) if @race().is_over and @race().leaders().has(id) => flapping
    :standing(_) => if @evening.minds.of[id].is_sulking { :sulking } else { :upright }
  }
}

// Whether to mark her as a leader.
pub fn Show.is_starred(self, id: HenId) -> Bool {
  // At last light the star is on the true winners.
  claim if @race().is_over {
    result
      == (@race().true_height(id) > 0
        and every other in 0..hen_count { @race().true_height(other) <= @race().true_height(id) })
  }

  @race().is_starred(id)
}

pub fn Show.is_coached(self, id: HenId) -> Bool { @coach?.hen == id }

// How the coach did, if there was one.
pub fn Show.outcome(self) -> Outcome? {
  require @race().is_over

  // A coach who is never heard scores 0, with any hen and any seed.
  claim (result is none) == (@coach is none)
  claim if result is some(outcome) and outcome.shouts == 0 { outcome.points == outcome.par }

  @coach.map(coach => coach.outcome(@evening))
}
