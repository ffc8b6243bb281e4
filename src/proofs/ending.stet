// The steps that show why each frame brings the end nearer.
part of ending

pub proof fn a_frame_nears_the_end(earlier: Race, later: Race, wishes: Wishes) {
  require later.frame == earlier.frame + 1 and later.flock == earlier.flock
  require later.roost.mobile.poles == earlier.roost.mobile.poles
  require every id in 0..hen_count {
    later.stances[id] == carried_on(earlier.stances[id])
      or may_become(
        carried_on(earlier.stances[id]),
        later.stances[id],
        wishes[id],
        later.frame < sundown,
      )
  }

  require every at, pole in later.roost.mobile.poles {
    mobile.moves_toward(
      earlier.roost.mobile.tilts[at],
      later.roost.mobile.tilts[at],
      levers.balance(pole, later.flock, later.stances),
    )
  }

  claim is_nearer_the_end(later, earlier)
    or (later.frame >= sundown
      and later.stances == earlier.stances
      and levers.is_balanced(earlier.roost.mobile, earlier.flock, earlier.stances))

  if earlier.frame < sundown { return }

  // Any event uses up one of a hen's moves.
  sum_falls(later.stances.map(moves), earlier.stances.map(moves))
  if any id in 0..hen_count { later.stances[id] != carried_on(earlier.stances[id]) } { return }

  // Without one, the hens in the air fly on.
  sum_falls(later.stances.map(frames_to_fly), earlier.stances.map(frames_to_fly))
  if any id in 0..hen_count { later.stances[id] != earlier.stances[id] } { return }

  // If no hen has moved, the poles swing on toward the same balance.
  prove later.stances == earlier.stances
  sum_falls(swings(later), swings(earlier))
}

proof fn sum_falls(after: [Int], before: [Int]) {
  require after.size == before.size
  require every at in 0..after.size { after[at] <= before[at] }
  claim after.sum() <= before.sum()
  claim if any at in 0..after.size { after[at] < before[at] } { after.sum() < before.sum() }

  if after.size > 0 {
    sum_falls(after[..after.size - 1], before[..before.size - 1])
  }
}
