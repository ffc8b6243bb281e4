// The physics of a hanging mobile: how its poles tip under a load, and how high that leaves each
// perch. It's all in whole numbers, so that it can be proved, and a seed repeats on any machine.
//
// Distances across are in pixels. Heights are above the floor, in billionths of a pixel, and a
// slope is in billionths too, so a distance times a slope is a height.

part proofs/mobile

pub const perch_count = 9
pub const per_pixel = 1_000_000_000

pub type Perch = Int where 0 <= it < perch_count

// A weight, in hundreds of grams.
pub type Weight = Int where 0 <= it <= 50

// The weight on each perch.
pub type Loads = [Weight; perch_count]

// A distance from a pole's pivot, which is positive to the right.
pub type Lever = Int where -40 <= it <= 40

// Weight times distance, for a load of 50 at a distance of 40 on every perch at most.
pub type Torque = Int where -18_000 <= it <= 18_000

// A slope, which is positive when the right end is down.
pub type Tilt = Int where -per_pixel <= it <= per_pixel
pub type Steepest = Int where per_pixel / 10 <= it <= per_pixel
pub type Stiffness = Int where 50 <= it <= 1000

// A pole hangs level when the mobile is empty.
pub data Pole {
  // Where each perch's load bears on this pole, directly or through the poles that hang from it.
  // It's 0 for a perch that this pole doesn't carry.
  levers: [Lever; perch_count],
  steepest: Steepest,    // No load tips the pole as far as this.
  stiffness: Stiffness,  // This much torque tips it half as far.
}

// Each pole divides its perches between two arms, so there are fewer poles than perches.
pub type Poles = List<Pole> where it.size < perch_count

// A height at which something hangs when the mobile is empty.
pub type Level = Int where 0 <= it <= 100 * per_pixel

pub type Mobile {
  pub readonly poles: Poles,
  pub readonly tilts: List<Tilt>,
  pub readonly levels: [Level; perch_count],
}
  claim @tilts.size == @poles.size

pub fn Mobile.new(take poles: Poles, levels: [Level; perch_count]) -> Mobile {
  claim result.is_at_rest([0; perch_count]) and result.tilts.all(tilt => tilt == 0)

  Mobile { tilts: List.filled(poles.size, 0), poles, levels }
}

pub fn Pole.torque(self, loads: Loads) -> Torque {
  claim result == range_list(0, perch_count).sum(perch => loads[perch] * @levers[perch])

  var torque = 0
  for perch in 0..perch_count { torque += loads[perch] * @levers[perch] }
  torque
}

// The tilt at which this torque leaves the pole. The pivot is above the pole's middle, so each
// extra degree takes more torque than the last.
fn Pole.tilt_under(self, torque: Torque) -> Tilt {
  @steepest * torque / (torque.abs() + @stiffness)
}

// The tilt at which the pole comes to rest.
pub fn Pole.balance(self, loads: Loads) -> Tilt {
  // The side with more weight times distance goes down, and equal sides hang level.
  claim result.sign() == @torque(loads).sign()

  @tilt_under(@torque(loads))
}

// How far this pole lowers a perch once it's at rest.
fn Pole.resting_drop(self, loads: Loads, perch: Perch) -> Int { @levers[perch] * @balance(loads) }

// Covers a third of the way, or all of it once that's too little to see.
fn ease(from: Tilt, to: Tilt) -> Tilt {
  if (to - from).abs() < per_pixel / 200 { to } else { from + (to - from) / 3 }
}

pub spec fn moves_toward(before: Int, after: Int, goal: Int) -> Bool {
  if before == goal { after == goal } else { before < after <= goal or goal <= after < before }
}

// The mobile one frame later.
pub fn Mobile.swung(self, loads: Loads) -> Mobile {
  claim result.poles == @poles and result.levels == @levels
  claim every at, pole in @poles {
    moves_toward(@tilts[at], result.tilts[at], pole.balance(loads))
  }

  tilts = List.filled_by(@poles.size, at => ease(@tilts[at], @poles[at].balance(loads)))
  Mobile { ..copy self, tilts }
}

// Whether every perch hangs off center from the top pole.
pub fn Mobile.is_all_off_center(self) -> Bool {
  @poles.first() is some(top) and top.levers.all(lever => lever != 0)
}

pub fn Mobile.is_at_rest(self, loads: Loads) -> Bool {
  claim result == every at, pole in @poles { @tilts[at] == pole.balance(loads) }

  @tilts == @poles.map(pole => pole.balance(loads))
}

// How far the first `pole_count` poles have lowered whatever hangs on the way to this perch.
pub fn Mobile.drop(self, perch: Perch, pole_count: Size) -> Int {
  require pole_count <= @poles.size
  claim result == range_list(0, pole_count).sum(at => @poles[at].levers[perch] * @tilts[at])

  var drop = 0
  for at in 0..pole_count { drop += @poles[at].levers[perch] * @tilts[at] }
  drop
}

pub fn Mobile.height(self, perch: Perch) -> Int { @levels[perch] - @drop(perch, @poles.size) }

// The height at which a perch comes to rest.
pub fn Mobile.resting_height(self, loads: Loads, perch: Perch) -> Int {
  @levels[perch] - @poles.sum(pole => pole.resting_drop(loads, perch))
}

// A perch on a mobile that has stopped swinging is at its resting height.
pub proof fn rests_at_resting_height(mobile: Mobile, loads: Loads, perch: Perch) {
  require mobile.is_at_rest(loads)
  claim mobile.height(perch) == mobile.resting_height(loads, perch)
}

pub fn with_load(loads: Loads, perch: Perch, weight: Weight) -> Loads {
  var changed = loads
  changed[perch] = weight
  changed
}

// More weight on a perch always brings it to rest lower, whatever is on the other perches.
pub proof fn weight_sinks_a_perch(mobile: Mobile, loads: Loads, perch: Perch, weight: Weight) {
  require weight > loads[perch]
  require any pole in mobile.poles { pole.levers[perch] != 0 }
  claim mobile.resting_height(with_load(loads, perch, weight), perch)
    < mobile.resting_height(loads, perch)

  poles_give_way(mobile.poles, loads, perch, weight)
}

// On a mobile that's at rest, the perch starts to sink in the very next frame.
pub proof fn sinks_at_once(mobile: Mobile, loads: Loads, perch: Perch, weight: Weight) {
  require weight > loads[perch]
  require mobile.is_all_off_center() and mobile.is_at_rest(loads)
  claim mobile.swung(with_load(loads, perch, weight)).height(perch) < mobile.height(perch)

  later = mobile.swung(with_load(loads, perch, weight))
  prove every at in 0..mobile.poles.size {
    mobile.poles[at].levers[perch] * later.tilts[at]
      >= mobile.poles[at].levers[perch] * mobile.tilts[at]
        + if mobile.poles[at].levers[perch] == 0 { 0 } else { 1 }
  } by {
    pole_gives_way(mobile.poles[at], loads, perch, weight)
  }
}
