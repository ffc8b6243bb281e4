// The law of levers, as the claims about the race state it. It starts from the hens' weights and
// places, and shares no code with the mobile, so that one slip can't change both.
import ./flock { Flock, HenId, hen_count }
import ./mobile { Mobile, Pole, per_pixel }
import ./race { Stance, Stances }
import ./roost

// Only a hen who is standing on a perch turns a pole.
pub spec fn leverage(pole: Pole, stance: Stance) -> Int {
  if stance is :standing(:perch(perch)) { pole.levers[perch] } else { 0 }
}

// Weight times distance, for all the hens together.
pub spec fn turning(pole: Pole, hens: Flock, stances: Stances) -> Int {
  range_list(0, hen_count).sum(id => hens[id].weight * leverage(pole, stances[id]))
}

// The slope at which the hens leave a pole.
pub spec fn balance(pole: Pole, hens: Flock, stances: Stances) -> Int {
  torque = turning(pole, hens, stances)
  pole.steepest * torque / (torque.abs() + pole.stiffness)
}

pub spec fn is_balanced(hanging: Mobile, hens: Flock, stances: Stances) -> Bool {
  every at, pole in hanging.poles { hanging.tilts[at] == balance(pole, hens, stances) }
}

// How high a hen is left, once every pole is at its balance. The poles' present tilts play no part.
pub spec fn true_height(hanging: Mobile, hens: Flock, stances: Stances, id: HenId) -> Int {
  match stances[id].place() {
    :straw(_) => 0
    :perch(perch) => hanging.levels[perch]
      - hanging.poles.sum(pole => pole.levers[perch] * balance(pole, hens, stances))
    :rafters(_) => roost.rafter_pixels * per_pixel
  }
}
