// The steps that show why more weight always sinks a perch.
part of mobile

// Rounding never hides a change of torque, because a tilt has such fine steps.
proof fn more_torque_tips_further(pole: Pole, less: Torque, more: Torque) {
  require less < more
  claim pole.tilt_under(less) < pole.tilt_under(more)

  if less >= 0 {
    curve_rises(pole.steepest, pole.stiffness, less, more)
  } else if more <= 0 {
    curve_rises(pole.steepest, pole.stiffness, -more, -less)
  }
}

proof fn curve_rises(steepest: Steepest, stiffness: Stiffness, less: Torque, more: Torque) {
  require 0 <= less < more
  claim steepest * less / (less + stiffness) < steepest * more / (more + stiffness)

  a = less + stiffness
  b = more + stiffness
  low = steepest * less / a

  // Before rounding, the two tilts differ by this over a * b, which is at least one whole step.
  prove steepest * stiffness * (more - less) >= a * b
  prove (low + 1) * b <= steepest * more
}

// Extra weight turns a pole toward its own side.
pub proof fn weight_turns_a_pole(pole: Pole, loads: Loads, perch: Perch, weight: Weight) {
  claim pole.torque(with_load(loads, perch, weight))
    == pole.torque(loads) + (weight - loads[perch]) * pole.levers[perch]

  changed = with_load(loads, perch, weight)
  sum_differs_at(
    range_list(0, perch_count),
    perch,
    at => changed[at] * pole.levers[at],
    at => loads[at] * pole.levers[at],
  )
}

proof fn pole_gives_way(pole: Pole, loads: Loads, perch: Perch, weight: Weight) {
  require weight > loads[perch]
  claim pole.resting_drop(with_load(loads, perch, weight), perch)
    >= pole.resting_drop(loads, perch) + if pole.levers[perch] == 0 { 0 } else { 1 }

  heavier = with_load(loads, perch, weight)
  lever = pole.levers[perch]
  weight_turns_a_pole(pole, loads, perch, weight)
  if lever > 0 {
    more_torque_tips_further(pole, pole.torque(loads), pole.torque(heavier))
  }

  if lever < 0 {
    more_torque_tips_further(pole, pole.torque(heavier), pole.torque(loads))
  }
}

proof fn poles_give_way(poles: [Pole], loads: Loads, perch: Perch, weight: Weight) {
  require weight > loads[perch]
  claim poles.sum(pole => pole.resting_drop(with_load(loads, perch, weight), perch))
    >= poles.sum(pole => pole.resting_drop(loads, perch))
      + if poles.any(pole => pole.levers[perch] != 0) { 1 } else { 0 }

  if poles.last() is some(last) {
    pole_gives_way(last, loads, perch, weight)
    poles_give_way(poles[..poles.size - 1], loads, perch, weight)
  }
}
