// Builds a roost from a seed. The hens stand on three or four seesaws, which hang in pairs from
// longer poles, and the whole thing hangs from the rafters by one cord.
import random { Rng }
import ./mobile { Level, Lever, Mobile, Perch, Pole, Stiffness, per_pixel, perch_count }

// The size of the henhouse, in pixels. A pixel is a column wide and half a row high.
pub const width = 80
pub const rafter_pixels = 35  // How high the feet of a hen in the rafters are.

// The outermost perches leave room for half a hen beside each wall.
const first_x = 5
const last_x = 74

// The shape of one of the mobile's poles, in pixels.
pub data Rod {
  pivot_x: Int,
  left: Int,  // Each arm's length.
  right: Int,
  level: Int,          // The pivot's height when the roost is empty.
  cord: Int,           // The length of the cord that it hangs by.
  first_perch: Perch,  // The leftmost perch that it carries.
}

// The rods match the mobile's poles, and each comes after those that it hangs from.
pub data Roost { mobile: Mobile, rods: List<Rod>, perch_xs: [Int; perch_count] }

// A pole that hens stand on. `offsets` has each perch's distance from the pivot, from left to
// right.
type Seesaw { offsets: List<Int>, pivot_x: Int = 0, first_perch: Int = 0 }

// Each plan shares the perches among the seesaws.
const plans: List<List<Int>> = [[3, 3, 3], [4, 3, 2], [3, 2, 2, 2]]

// `dip` is the limit, in pixels, of how far a pole's longer arm can sink. The top pole carries the
// most, so it's the stiffest.
table Tier | dip: Int | stiffness: Stiffness {
  top      | 5        | 500
  middle   | 4        | 300
  seesaw   | 7        | 160
}

pub fn Roost.new(edit rng: Rng) -> Roost {
  seesaws = lay_out_seesaws(edit rng)
  var builder = Builder {}
  builder.hang(edit rng, seesaws, :top, rafter_pixels + 4)
  Roost {
    mobile: Mobile.new(builder.poles, builder.levels),
    rods: builder.rods,
    perch_xs: builder.perch_xs,
  }
}

// Whether two roosts differ in nothing but how their poles are tipped.
pub spec fn Roost.is_built_like(self, other: Roost) -> Bool {
  @mobile.poles == other.mobile.poles
    and @mobile.levels == other.mobile.levels
    and @rods == other.rods
    and @perch_xs == other.perch_xs
}

// The height of a rod at `x`.
pub fn Roost.rod_height(self, rod_index: Size, x: Int) -> Int {
  rod = @rods[rod_index]

  // Of the earlier poles, only those that this one hangs from carry its first perch.
  pivot = rod.level * per_pixel - @mobile.drop(rod.first_perch, rod_index)
  pivot - (x - rod.pivot_x) * @mobile.tilts[rod_index]
}

fn lay_out_seesaws(edit rng: Rng) -> List<Seesaw> {
  var sizes = copy plans[rng.below(plans.size)]
  rng.shuffle(edit sizes)
  longest_arm = if sizes.size == 4 { 5 } else { 7 }
  var seesaws = List<Seesaw>()
  for size in sizes {
    seesaws.push(Seesaw { offsets: perch_offsets(edit rng, size, longest_arm) })
  }

  gap = (last_x - first_x - seesaws.sum(seesaw => seesaw.span())) / (seesaws.size - 1)
  var x = first_x, first_perch = 0
  for edit seesaw in seesaws {
    seesaw.pivot_x = x - seesaw.offsets[0]
    seesaw.first_perch = first_perch
    x += seesaw.span() + gap
    first_perch += seesaw.offsets.size
  }

  seesaws
}

// An arm has either two perches, a hen's width apart, or one at up to `longest_arm`.
fn perch_offsets(edit rng: Rng, size: Int, longest_arm: Int) -> List<Int> {
  left = -rng.between(longest_arm - 1, longest_arm)
  right = rng.between(longest_arm - 1, longest_arm)
  match size {
    2 => [left, right]
    3 => if rng.chance(0.5) { [-11, -4, right] } else { [left, 4, 11] }
    else => [-11, -4, 4, 11]
  }
}

fn Seesaw.span(self) -> Int { @offsets[@offsets.size - 1] - @offsets[0] }

fn count_perches(seesaws: [Seesaw]) -> Int { seesaws.sum(seesaw => seesaw.offsets.size) }

// How many of these seesaws hang from the left end of the pole that carries them all.
fn split_point(seesaws: [Seesaw]) -> Int {
  if seesaws.size == 3 and seesaws[2].offsets.size > seesaws[0].offsets.size { return 2 }
  seesaws.size / 2
}

// Where to hang these seesaws from: nearer the end that has more perches, as a real mobile would.
fn pivot_of(seesaws: [Seesaw]) -> Int {
  if seesaws is [only] { return only.pivot_x }
  split = split_point(seesaws)
  left = count_perches(seesaws[..split]) + 2
  right = count_perches(seesaws[split..]) + 2
  (pivot_of(seesaws[..split]) * left + pivot_of(seesaws[split..]) * right) / (left + right)
}

type Builder {
  poles: List<Pole> = [],
  rods: List<Rod> = [],
  levels: [Level; perch_count] = [0; perch_count],
  perch_xs: [Int; perch_count] = [0; perch_count],
}

// Hangs these seesaws, and the poles that carry them, from a hook at `hook_level`.
fn Builder.hang(edit self, edit rng: Rng, seesaws: [Seesaw], tier: Tier, hook_level: Int) {
  pivot_x = pivot_of(seesaws)
  first_perch = seesaws[0].first_perch
  if seesaws is [seesaw] {
    level = rng.between(14, 17)
    for at, offset in seesaw.offsets {
      @levels[first_perch + at] = level * per_pixel
      @perch_xs[first_perch + at] = pivot_x + offset
    }

    @add_pole(:seesaw, seesaw.offsets, pivot_x, first_perch, level, hook_level)
    return
  }

  left = seesaws[..split_point(seesaws)]
  right = seesaws[left.size..]
  offsets = List.filled(count_perches(left), pivot_of(left) - pivot_x)
    + List.filled(count_perches(right), pivot_of(right) - pivot_x)
  level = hook_level - 6
  @add_pole(tier, offsets, pivot_x, first_perch, level, hook_level)
  @hang(edit rng, left, :middle, level)
  @hang(edit rng, right, :middle, level)
}

// `offsets` says where each perch bears on the new pole, starting with `first_perch`.
fn Builder.add_pole(
  edit self,
  tier: Tier,
  offsets: [Int],
  pivot_x: Int,
  first_perch: Perch,
  level: Int,
  hook_level: Int,
) {
  var levers: [Lever; perch_count] = [0; perch_count]
  for at, offset in offsets { levers[first_perch + at] = offset }
  left = -offsets[0]
  right = offsets[offsets.size - 1]

  // A short pole would stand almost on end to dip that far.
  steepest = min(tier.dip * per_pixel / max(left, right), per_pixel * 2 / 3)
  @poles.push(Pole { levers, steepest, stiffness: tier.stiffness })
  @rods.push(Rod { pivot_x, left, right, level, cord: hook_level - level, first_perch })
}
