import ./mobile { Loads }

fn roost_for(seed: u32) -> Roost {
  var rng = random.new(seed)
  Roost.new(edit rng)
}

fn settled(seed: u32, loads: Loads) -> Roost {
  var roost = roost_for(seed)
  for _ in 0..60 { roost.mobile = roost.mobile.swung(loads) }
  roost
}

test "the perches are inside the walls, a hen's width apart" (seed: u32) {
  xs = roost_for(seed).perch_xs
  expect xs[0] >= 4 and xs[perch_count - 1] < width - 4
  for perch in 1..perch_count { expect xs[perch] - xs[perch - 1] >= 7 }
}

test "every perch hangs off center from the top pole, so a load must sink it" (seed: u32) {
  expect roost_for(seed).mobile.poles[0].levers.all(lever => lever != 0)
}

test "no load takes a perch to the floor or the rafters" (seed: u32, loads: Loads, perch: Perch) {
  expect 0 < settled(seed, loads).mobile.height(perch) < rafter_pixels * per_pixel
}

test "each perch is on a rod, and each rod's cord reaches another" (seed: u32, loads: Loads) {
  roost = settled(seed, loads)
  for perch in 0..perch_count {
    expect roost.has_rod_at(roost.perch_xs[perch], roost.mobile.height(perch))
  }

  for at in 1..roost.rods.size {
    rod = roost.rods[at]
    expect roost.has_rod_at(rod.pivot_x, roost.rod_height(at, rod.pivot_x) + rod.cord * per_pixel)
  }
}

fn Roost.has_rod_at(self, x: Int, height: Int) -> Bool {
  for at, rod in @rods {
    if -rod.left <= x - rod.pivot_x <= rod.right and @rod_height(at, x) == height { return true }
  }

  false
}

test "seeds give different roosts" {
  var seen = Set<List<Int>>()
  for seed in 0..100 {
    roost = roost_for(u32(seed))
    seen.add(roost.rods.flat_map(rod => [rod.pivot_x, rod.level]))
  }

  expect seen.size >= 95
}
