const red = Int(Pigment.madder)
const blue = Int(Pigment.cerulean)

fn Wash.darkest(self) -> Int {
  @pixels.flat_map(stain => stain).max() else panic("it has pixels")
}

// Paper that can't take any more of this pigment.
pub fn soaked(pigment: Pigment) -> Wash {
  var stain: Stain = [0; 6]
  stain[Int(pigment)] = saturated
  Wash { pixels: List.filled(width * height, stain) }
}

test "neighboring stains bleed into each other" {
  var wash = Wash.new()
  wash.dab(:madder, 20, 20, 2, saturated)
  wash.dab(:cerulean, 28, 20, 2, saturated)
  expect wash.at(24, 20) == [0; 6]
  for _ in 0..30 { wash.dry() }
  expect wash.at(24, 20)[red] > 0 and wash.at(24, 20)[blue] > 0
}

test "even soaked paper is nearly clean in ten seconds" {
  var wash = Wash { pixels: List.filled(width * height, [saturated; 6]) }
  for _ in 0..150 { wash.dry() }
  expect 0 < wash.darkest() < saturated / 20
}

test "a dab may fall partly or wholly off the paper" {
  var wash = Wash.new()
  wash.dab(:violet, each(-9, 0, width - 1, width + 9), each(-9, 0, height - 1, height + 9), 3, 500)
  expect wash.darkest() is 0 | 500
}
