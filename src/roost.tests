import ./flock { Build }
import ./mobile { Loads }

fn roost_for(seed: u32) -> Roost {
  var rng = random.new(seed)
  Roost.new(edit rng)
}

fn settled(seed: u32, loads: Loads) -> Roost {
  var roost = roost_for(seed)
  for _ in 0..60 { roost.mobile = roost.mobile.swung(loads) }
  roost
}

test "the perches are inside the walls, a hen's width apart" (seed: u32) {
  xs = roost_for(seed).perch_xs
  expect xs[0] >= 4 and xs[perch_count - 1] < width - 4
  for perch in 1..perch_count { expect xs[perch] - xs[perch - 1] >= 7 }
}

test "every perch hangs off center from the top pole, so a load must sink it" (seed: u32) {
  expect roost_for(seed).mobile.poles[0].levers.all(lever => lever != 0)
}

test "no load takes a perch to the floor or the rafters" (seed: u32, loads: Loads, perch: Perch) {
  expect 0 < settled(seed, loads).mobile.height(perch) < rafter_pixels * per_pixel
}

// A pole only ever swings toward a balance, so it never tips further than this lets it. That covers
// a roost in mid-swing, and the few worst loads, which generated ones would miss.
test "a perch clears the floor and the rafters even with every pole tipped as far as hens can" {
  for seed in u32(0)..2000 {
    mobile = roost_for(seed).mobile
    for perch in 0..perch_count {
      for direction in [-1, 1] {
        drop = mobile.poles.sum(pole => {
          pole.levers[perch] * furthest_tilt(pole, direction * pole.levers[perch].sign())
        })

        expect 0 < mobile.levels[perch] - drop < rafter_pixels * per_pixel
      }
    }
  }
}

// The tilt with the heaviest flock all on one side of the pole, and the heaviest furthest out.
fn furthest_tilt(pole: Pole, side: Int) -> Int {
  builds: List<Build> = [:big, :middling, :middling, :middling, :bantam, :bantam]
  perches = List.filled_by(perch_count, perch => perch).sorted_by(at => -side * pole.levers[at])
  var loads: Loads = [0; perch_count]
  for at, build in builds {
    if side * pole.levers[perches[at]] > 0 { loads[perches[at]] = build.heaviest }
  }

  pole.balance(loads)
}

test "each perch is on a rod, and each rod's cord reaches another" (seed: u32, loads: Loads) {
  roost = settled(seed, loads)
  for perch in 0..perch_count {
    expect roost.has_rod_at(roost.perch_xs[perch], roost.mobile.height(perch))
  }

  for at in 1..roost.rods.size {
    rod = roost.rods[at]
    expect roost.has_rod_at(rod.pivot_x, roost.rod_height(at, rod.pivot_x) + rod.cord * per_pixel)
  }
}

fn Roost.has_rod_at(self, x: Int, height: Int) -> Bool {
  for at, rod in @rods {
    if -rod.left <= x - rod.pivot_x <= rod.right and @rod_height(at, x) == height { return true }
  }

  false
}

test "seeds give different roosts" {
  var seen = Set<List<Int>>()
  for seed in 0..100 {
    roost = roost_for(u32(seed))
    seen.add(roost.rods.flat_map(rod => [rod.pivot_x, rod.level]))
  }

  expect seen.size >= 95
}
