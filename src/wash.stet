// The pigment that hens leave in the air. It bleeds outward, runs down a little, and dries away.
import ./flock { Pigment }
import ./roost

pub const width = roost.width
pub const height = 42

pub const saturated = 100_000

pub type Density = Int where 0 <= it <= saturated

// How much of each pigment is on one pixel, in the order of `Pigment.all`.
pub type Stain = [Density; 6]

pub type Wash { pixels: List<Stain> = List.filled(width * height, [0; 6]) }
  claim @pixels.size == width * height

pub fn Wash.new() -> Wash { Wash {} }

pub fn Wash.at(self, x: Int, y: Int) -> Stain { @pixels[y * width + x] }

// Touches a wet brush to the paper. Whatever falls off the edge is lost.
pub fn Wash.dab(edit self, pigment: Pigment, x: Int, y: Int, radius: Int, amount: Density) {
  for row in max(y - radius, 0)..min(y + radius + 1, height) {
    for column in max(x - radius, 0)..min(x + radius + 1, width) {
      softness = radius * radius + 1 - (column - x).pow(2) - (row - y).pow(2)
      if softness <= 0 { continue }
      edit density = @pixels[row * width + column][Int(pigment)]
      density = min(density + amount * softness / (radius * radius + 1), saturated)
    }
  }
}

pub spec fn Wash.is_within(self, pigment: Int, limit: Int) -> Bool {
  every stain in @pixels { (stain.get(pigment) else 0) <= limit }
}

// Moves on by one frame.
pub fn Wash.dry(edit self) {
  // Each pigment loses at least 2% of its strength, measured where it's darkest.
  claim every pigment in 0..6 {
    every darkest: Density {
      if (old self).is_within(pigment, darkest) { @is_within(pigment, darkest * 98 / 100) }
    }
  }

  @pixels = List.filled_by(width * height, at => {
    (x, y) = (at % width, at / width)
    own = @at(x, y)
    above = @at(x, max(y - 1, 0))
    below = @at(x, min(y + 1, height - 1))
    left = @at(max(x - 1, 0), y)
    right = @at(min(x + 1, width - 1), y)
    var stain: Stain = [0; 6]
    for p in 0..stain.size {
      stain[p] = bleed(own[p], above[p], below[p], left[p], right[p])
    }

    stain
  })
}

// The shares add up to 980 in 1,000, so a wash loses half its strength in a little over 2 seconds.
fn bleed(own: Density, above: Density, below: Density, left: Density, right: Density) -> Density {
  // A pixel ends up paler than the darkest that it draws from, so every wash fades to nothing.
  claim result == 0 or [own, above, below, left, right].any(source => result < source)

  (850 * own + 50 * above + 20 * below + 30 * (left + right)) / 1000
}
