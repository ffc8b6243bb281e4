// One evening in the henhouse, a frame at a time. It depends only on its seed and on advice.
import random { Rng }
import ./advice { Advice }
import ./ending
import ./flock { HenId, hen_count }
import ./race { Event, Race }
import ./roost { Roost }
import ./tactics { Minds }

pub type Evening {
  pub readonly seed: u64,
  pub readonly race: Race,
  pub readonly minds: Minds,
  rng: Rng,
}
  claim every method { @race.continues(old @race) }

pub fn Evening.new(seed: u64) -> Evening uses nothing {
  var rng = random.new(seed)
  race = Race.new(flock.hatch(edit rng), Roost.new(edit rng))
  minds = Minds.new(edit rng)
  Evening { seed, race, minds, rng }
}

// Returns false if she won't listen.
pub fn Evening.advise(edit self, advice: Advice) -> Bool uses nothing {
  // Advice only gives a hen an idea.
  claim identical(@race, old @race) and @seed == old @seed

  // Advice that she ignores leaves no trace.
  claim result or identical(self, old self)

  // She now has this shout to follow, and every other hen still has her own.
  claim every hen in 0..hen_count {
    if result and hen == advice.hen {
      @minds.of[hen].called_to() == advice.target
    } else {
      @minds.of[hen].called_to() == (old @minds).of[hen].called_to()
    }
  }

  @minds.hear(@race, advice)
}

// Which of these shouts their hens would listen to. A sulking hen ignores just her own.
pub spec fn Evening.listened_to(self, shouts: [Advice]) -> [Advice] {
  shouts.filter(shout => @minds.listens(@race, shout.hen))
}

// Passes on each shout in turn, and returns those that were heard.
pub fn Evening.advise_all(edit self, shouts: [Advice]) -> List<Advice> uses nothing {
  claim identical(@race, old @race) and @seed == old @seed
  claim result == (old self).listened_to(shouts)
  claim identical(self, after_shouts(old self, result))

  var heard = List<Advice>()
  for at, shout in shouts {
    invariant every hen: HenId {
      @minds.listens(@race, hen) == (old @minds).listens(@race, hen)
    }

    invariant heard == (old self).listened_to(shouts[..at])

    // Only the shouts that were heard have left a trace.
    invariant identical(self, after_shouts(old self, heard))

    if @advise(shout) { heard.push(shout) }
  }

  heard
}

// Moves on by one frame, and returns what happened in it.
pub fn Evening.step(edit self) -> Event? uses nothing {
  claim @seed == old @seed and if not old @race.is_over { @race.frame == old @race.frame + 1 }
  claim @race.is_over or ending.is_nearer_the_end(@race, old @race)

  // A hen keeps a shout until she sets out on it, unless she's there already or lands in a sulk.
  // So a fling never costs her one.
  claim every hen in 0..hen_count {
    if (old @minds).of[hen].called_to() is some(goal) {
      @minds.of[hen].called_to() == goal
        or (result is some(:took_off(id, _, to)) and id == hen and tactics.is_at(goal, to))
        or ((old @race).stances[hen] is :standing(place) and tactics.is_at(goal, place))
        or (result is some(:landed(lander, :straw(_), _))
          and lander == hen
          and @minds.of[hen].is_sulking)
    }
  }

  wishes = @minds.wishes(@race, edit @rng)
  event = @race.step(wishes, edit @rng)
  if event is some(happened) { @minds.notice(@race, happened, edit @rng) }
  event
}

// The same two moves as values, for claims to compare with.
pub fn after_shout(take evening: Evening, advice: Advice) -> Evening {
  _ = evening.advise(advice)
  evening
}

pub fn after_step(take evening: Evening) -> Evening {
  _ = evening.step()
  evening
}

// The evening after each of these shouts, from left to right.
pub spec fn after_shouts(evening: Evening, shouts: [Advice]) -> Evening {
  last = shouts.last() else return evening
  after_shout(after_shouts(evening, shouts[..shouts.size - 1]), last)
}
