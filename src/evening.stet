// One evening in the henhouse, a frame at a time. It depends only on its seed and on advice.
import random { Rng }
import ./advice { Advice }
import ./ending
import ./flock
import ./race { Event, Race }
import ./roost { Roost }
import ./tactics { Minds }

pub type Evening {
  pub readonly seed: u64,
  pub readonly race: Race,
  pub readonly minds: Minds,
  rng: Rng,
}
  claim every method { @race.continues(old @race) }

pub fn Evening.new(seed: u64) -> Evening uses nothing {
  var rng = random.new(seed)
  race = Race.new(flock.hatch(edit rng), Roost.new(edit rng))
  minds = Minds.new(edit rng)
  Evening { seed, race, minds, rng }
}

// Returns false if she won't listen.
pub fn Evening.advise(edit self, advice: Advice) -> Bool uses nothing {
  // Advice only gives a hen an idea.
  claim identical(@race, old @race) and @seed == old @seed

  // Advice that she ignores leaves no trace.
  claim result or identical(self, old self)

  @minds.hear(@race, advice)
}

// Moves on by one frame, and returns what happened in it.
pub fn Evening.step(edit self) -> Event? uses nothing {
  claim @seed == old @seed and if not old @race.is_over { @race.frame == old @race.frame + 1 }
  claim @race.is_over or ending.is_nearer_the_end(@race, old @race)

  wishes = @minds.wishes(@race, edit @rng)
  event = @race.step(wishes, edit @rng)
  if event is some(happened) { @minds.notice(@race, happened, edit @rng) }
  event
}

// The same two moves as values, for claims to compare with.
pub fn advised(take evening: Evening, advice: Advice) -> Evening {
  _ = evening.advise(advice)
  evening
}

pub fn stepped(take evening: Evening) -> Evening {
  _ = evening.step()
  evening
}
