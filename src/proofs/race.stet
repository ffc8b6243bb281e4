// The steps that show why no hen hovers forever.
part of race

proof fn a_still_roost_gives_way(before: Race, after: Race, id: HenId, perch: Perch) {
  require after.flock == before.flock and after.roost == before.roost
  require before.stances[id] is :flying(_) and after.stances[id] == :standing(:perch(perch))
  require every other in 0..hen_count {
    other == id or after.stances[other] == before.stances[other]
  }

  claim if before.is_stuck(id) { after.is_sinking(perch) }

  if not before.is_stuck(id) { return }
  weight = before.flock[id].weight
  prove every other in 0..perch_count {
    after.loads()[other] == mobile.with_load(before.loads(), perch, weight)[other]
  }

  mobile.sinks_at_once(before.roost.mobile, before.loads(), perch, weight)
}
