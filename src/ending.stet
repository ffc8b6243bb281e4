// Why every race ends. Four numbers say how much of a race is left, and none is ever negative. Each
// frame makes one of them smaller, and leaves those before it alone, which can't go on forever.
import ./flock { hen_count }
import ./levers
import ./mobile
import ./race { Race, Stance, Wishes, carried_on, may_become, sundown }

part proofs/ending

pub spec fn is_nearer_the_end(later: Race, earlier: Race) -> Bool {
  (daylight(later), moves_left(later), flying_left(later), swing_left(later))
    < (daylight(earlier), moves_left(earlier), flying_left(earlier), swing_left(earlier))
}

spec fn daylight(now: Race) -> Int {
  claim result >= 0

  max(sundown - now.frame, 0)
}

// How much more can happen to the hens once nobody can take off.
spec fn moves_left(now: Race) -> Int {
  claim result >= 0

  now.stances.map(moves).sum()
}

// At the most, a hen lands on a perch, is knocked or flung off it, and lands somewhere else.
spec fn moves(stance: Stance) -> Int {
  match stance {
    :flying(flight) => if flight.to is :perch(_) { 3 } else { 1 }
    :standing(place) => if place is :perch(_) { 2 } else { 0 }
  }
}

spec fn flying_left(now: Race) -> Int {
  claim result >= 0

  now.stances.map(frames_to_fly).sum()
}

spec fn frames_to_fly(stance: Stance) -> Int {
  if stance is :flying(flight) { max(flight.frames - flight.elapsed, 0) } else { 0 }
}

// How far the poles are from their balance, all told.
spec fn swing_left(now: Race) -> Int {
  claim result >= 0

  swings(now).sum()
}

spec fn swings(now: Race) -> [Int] {
  range_list(0, now.roost.mobile.poles.size).map(at => {
    balance = levers.balance(now.roost.mobile.poles[at], now.flock, now.stances)
    (now.roost.mobile.tilts[at] - balance).abs()
  })
}
