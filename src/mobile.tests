// A seesaw with perch 0 far to the left, perch 1 near the middle and perch 2 far to the right.
fn seesaw() -> Mobile {
  pole = Pole { levers: [-10, -5, 10, 0, 0, 0, 0, 0, 0], steepest: per_pixel / 2, stiffness: 100 }
  Mobile.new([pole], [20 * per_pixel; perch_count])
}

fn loads_of(far_left: Weight, near_left: Weight, far_right: Weight) -> Loads {
  [far_left, near_left, far_right, 0, 0, 0, 0, 0, 0]
}

test "a hen twice as heavy balances at half the distance" {
  expect seesaw().poles[0].balance(loads_of(0, 20, 10)) == 0
}

test "the same hen has more leverage further out" {
  pole = seesaw().poles[0]
  expect pole.balance(loads_of(10, 0, 0)) < pole.balance(loads_of(0, 10, 0)) < 0
}

test "one end rises as far as the other sinks" {
  expect seesaw().resting_height(loads_of(0, 0, 10), 2) == 17_500_000_000
  expect seesaw().resting_height(loads_of(0, 0, 10), 0) == 22_500_000_000
}

test "the poles swing all the way to their balance" (loads: Loads, perch: Perch) {
  var mobile = seesaw()
  for _ in 0..60 { mobile = mobile.swung(loads) }
  expect mobile.height(perch) == mobile.resting_height(loads, perch)
}
