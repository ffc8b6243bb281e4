fn flock_for(seed: u32) -> Flock {
  var rng = random.new(seed)
  hatch(edit rng)
}

test "each hen has her own initial and her own pigment" (seed: u32) {
  flock = flock_for(seed)
  expect Set.of(flock.map(hen => hen.initial())).size == hen_count
  expect Set.of(flock.map(hen => hen.pigment)).size == hen_count
}

test "every flock has a big one, bantams, a chaser and a schemer" (seed: u32) {
  flock = flock_for(seed)
  expect flock.count(hen => hen.weight >= 40) == 1
  expect flock.count(hen => hen.weight <= 10) == 2
  expect flock.any(hen => hen.temperament is :chaser)
  expect flock.any(hen => hen.temperament is :schemer)
}

test "every flock has a bully, and one bantam who tags along" (seed: u32) {
  flock = flock_for(seed)
  expect flock.any(hen => hen.temperament is :bully)
  expect flock.filter(hen => hen.temperament is :tagalong).map(hen => hen.build) == [:bantam]
}

test "a seed repeats its flock, and the next seed brings another" {
  for seed in u32(0)..100 {
    expect flock_for(seed) == flock_for(seed)
    expect flock_for(seed) != flock_for(seed + 1)
  }
}

test "a weight is shown in kilograms" {
  weight = each(1..=50)
  text = Hen { ..flock_for(1)[0], weight }.weight_text()
  expect text.strip_suffix("kg")?.to_float() == F64(weight) / 10.0
}
