// The law of levers again, in floats. It shares no code with the mobile, so that one slip can't
// change both.
import /src/race { Race }

// The height in pixels at which a hen comes to rest.
pub fn model_height(race: Race, id: Int) -> F64 {
  place = race.stances[id].place()
  :perch(perch) = place else return if place is :rafters(_) { 35.0 } else { 0.0 }
  var height = F64(race.roost.mobile.levels[perch])
  for pole in race.roost.mobile.poles {
    var torque = 0.0
    for other, stance in race.stances {
      if stance is :standing(:perch(at)) {
        torque += F64(race.flock[other].weight * pole.levers[at])
      }
    }

    slope = F64(pole.steepest) * torque / (torque.abs() + F64(pole.stiffness))
    height -= F64(pole.levers[perch]) * slope
  }

  height / 1e9
}
