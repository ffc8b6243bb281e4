// An evening in which no shout is ever heard, for the claims about par. None of this runs.
part of coach

pub data Scene { evening: Evening, coach: Coach }

// These two are optional, so that a proof needn't show that the race can't crash.
fn first_scene(seed: u64, hen: HenId) -> Scene? {
  Scene { evening: Evening.new(seed), coach: Coach.new(hen) }
}

fn next_scene(scene: Scene) -> Scene? {
  if scene.evening.race.is_over { return none }
  var next = copy scene
  _ = next.evening.step()
  next.coach.watch(next.evening.race)
  next
}

// How things stand after this many frames, or none if that's past last light.
pub spec fn unheard(seed: u64, hen: HenId, frames: Int) -> Scene? {
  if frames < 0 { return none }
  if frames == 0 { return first_scene(seed, hen) }
  next_scene(try unheard(seed, hen, frames - 1))
}

// Whether the evening and her points are just as they'd be with no shouts.
pub spec fn is_unheard(seed: u64, evening: Evening, coach: Coach) -> Bool {
  unheard(seed, coach.hen, evening.race.frame) is some(scene)
    and identical(scene.evening, evening)
    and identical(scene.coach, coach)
}

proof fn last_light_is_last(seed: u64, hen: HenId, last: Int, later: Int) {
  decreases max(later - last, 0)
  claim if unheard(seed, hen, last) is some(end) and end.evening.race.is_over and later > last {
    unheard(seed, hen, later) is none
  }

  if later > last + 1 { last_light_is_last(seed, hen, last, later - 1) }
}
