// The game that a viewer can play on top of the race: the coach's breath, one hen's points, and how
// they compare with what she'd have earned alone.
import ./advice { Advice }
import ./evening { Evening }
import ./flock { HenId }
import ./race { Race, frames_per_second, sundown }

part proofs/coach

const points_for_winning = 15
const breathing_time = 3 * frames_per_second

pub type Coach {
  pub readonly hen: HenId,
  pub readonly points: Int = 0,
  pub readonly heard_at: List<Int> = [],  // The frame of each shout that was heard.
}
  // No two shouts are heard less than three seconds apart.
  claim every later in 0..@heard_at.size {
    every earlier in 0..later { @heard_at[later] - @heard_at[earlier] >= 45 }
  }

pub fn Coach.new(hen: HenId) -> Coach { Coach { hen } }

pub fn Coach.has_breath(self, frame: Int) -> Bool {
  claim result == every heard in @heard_at { frame - heard >= 45 }

  last = @heard_at.last() else return true
  frame >= last + breathing_time
}

// Returns the shouts that were heard. That's one at most, since it takes all the coach's breath.
// One that a hen won't listen to costs none.
pub fn Coach.advise(edit self, edit evening: Evening, shouts: [Advice]) -> List<Advice> {
  proved require @has_breath(evening.race.frame)
  claim result == (old evening).listened_to(shouts).first_items(1)

  for at, shout in shouts {
    invariant identical(evening, old evening) and evening.listened_to(shouts[..at]).is_empty()

    if evening.advise(shout) {
      @heard_at.push(evening.race.frame)
      return [shout]
    }
  }

  []
}

// What a hen earns in one frame.
pub spec fn earned(race: Race, hen: HenId) -> Int {
  is_tick = any second in 1..=60 { race.frame == 15 * second }
  (if is_tick and race.is_starred(hen) { 1 } else { 0 })
    + if race.is_over and race.leaders().has(hen) { 15 } else { 0 }
}

// Call this once after each frame of the race, up to and including last light.
pub fn Coach.watch(edit self, race: Race) {
  claim @hen == old @hen and @heard_at == old @heard_at
  claim @points == old @points + earned(race, @hen)

  is_tick = 0 < race.frame <= sundown and race.frame % frames_per_second == 0
  if is_tick and race.is_starred(@hen) { @points += 1 }
  if race.is_over and race.leaders().has(@hen) { @points += points_for_winning }
}

// How a coached evening went.
pub data Outcome {
  seed: u64,
  name: Text,
  rank: Int,
  shouts: Int,
  points: Int,
  par: Int,
  rank_alone: Int,
}

// Par is worked out here and nowhere else, so nothing can give it away before last light.
pub fn Coach.outcome(self, evening: Evening) -> Outcome uses nothing {
  require evening.race.is_over

  // Par is her points at the last light of this evening with no shouts.
  claim every frames: Int {
    if unheard(evening.seed, @hen, frames) is some(end) and end.evening.race.is_over {
      result.par == end.coach.points and result.rank_alone == end.evening.race.rank(@hen)
    }
  }

  claim result.points == @points and result.shouts == @heard_at.size

  var alone = Evening.new(evening.seed), onlooker = Coach.new(@hen)
  while not alone.race.is_over {
    invariant onlooker.hen == @hen and is_unheard(evening.seed, alone, onlooker)

    _ = alone.step()
    onlooker.watch(alone.race)
  }

  prove every frames: Int {
    if unheard(evening.seed, @hen, frames) is some(end) and end.evening.race.is_over {
      frames == alone.race.frame
    }
  } by {
    last_light_is_last(evening.seed, @hen, frames, alone.race.frame)
    last_light_is_last(evening.seed, @hen, alone.race.frame, frames)
  }

  Outcome {
    seed: evening.seed,
    name: evening.race.flock[@hen].name,
    rank: evening.race.rank(@hen),
    shouts: @heard_at.size,
    points: @points,
    par: onlooker.points,
    rank_alone: alone.race.rank(@hen),
  }
}

pub fn Outcome.score(self) -> Int { @points - @par }
