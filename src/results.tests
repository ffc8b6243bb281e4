import ./flock { hen_count }
import ./roost
import ./testing/model { model_height }
import ./testing/staging { at_last_light, play_to_last_light }

test "the results of seed 7 are laid out in full" {
  var show = Show.new(7)
  play_to_last_light(edit show)
  expect lines(show) == [
    "Top Hen: Vera (seed 7)",
    "1. Vera  175.0 cm  rafters  0.7kg  likes to sit by somebody large",
    "2. Hetty  80.5 cm  perch 2  2.5kg  can't sit still",
    "3. Zelda  76.8 cm  perch 1  1.7kg  chases whatever is highest",
    "4. Una    59.2 cm  perch 8  4.1kg  waits for a heavy rival to land opposite",
    "5. Quill   0.0 cm  straw    2.0kg  chases whatever is highest",
    "5. Dot     0.0 cm  straw    0.9kg  goes straight for the leader",
  ]
}

test "with seed 11, Mabel wins from the rafters" {
  expect lines(at_last_light(11))[1..4].map(line => "{line[..26]}")
    == ["1. Mabel 175.0 cm  rafters", "2. Fern   78.8 cm  perch 6", "3. Kitty  58.2 cm  perch 3"]
}

test "the results of seed 2824 show why Olive won" {
  expect lines(at_last_light(2824))[1..].map(line => "{line[..18]}") == [
    "1. Olive  81.81 cm",
    "2. Hetty  81.79 cm",
    "3. Pearl  81.39 cm",
    "4. Ida    57.90 cm",
    "5. Sybil  42.68 cm",
    "6. Quill   0.00 cm",
  ]
}

test "heights line up, and have the fewest decimals that tell the ranks apart" {
  set_time_limit(120s)
  var close_calls = 0
  for seed in u64(0)..500 {
    show = at_last_light(seed)
    rows = lines(show)[1..].map(line => "{line}")
    ranks = Set.of(rows.map(line => "{line[..1]}")).size
    printed = rows.map(line => "{line.words().list()[2]}")
    expect Set.of(printed).size == ranks
    expect Set.of(rows.map(line => line.find_bytes(" cm"))).size == 1

    decimals = printed.map(height => height.cut('.').1?.size else 0)
    expect decimals[0] >= 1 and decimals.all(count => count == decimals[0])
    for fewer in 1..decimals[0] {
      rounded = flock.ids.map(id => (5.0 * model_height(show.race(), id)).to_fixed(fewer))
      expect Set.of(rounded).size < ranks
      close_calls += 1
    }
  }

  expect close_calls >= 3
}

// The first two differ at one decimal, but not at the two that the others need.
expect in_centimeters([16_369_800_000, 16_370_200_000, 2_000_000_000, 2_002_000_000])
  == [" 81.849", " 81.851", " 10.000", " 10.010"]

type Height = Int where 0 <= it < roost.rafter_pixels * per_pixel

test "the least margin shows in the results" (height: Height) {
  expect in_centimeters([height, height + 1, height]) is [low, high, same]
    and low != high
    and low == same
}

test "the results give each hen's true rank, height, place and weight" (seed: u64) {
  show = at_last_light(seed)
  hens = show.race().flock
  heights = flock.ids.map(id => model_height(show.race(), id))
  ranks = heights.map(own => 1 + heights.count(other => other > own + 0.000001))
  winners = flock.ids.filter(id => ranks[id] == 1).map(id => hens[id].name)
  printed = lines(show)
  expect printed.size == 1 + hen_count
  expect printed[0] == "Top Hen: {winners.join(" & ")} (seed {seed})"

  for at, id in flock.ids.sorted_by(id => ranks[id]) {
    words = printed[1 + at].words().list()
    expect words[0] == "{ranks[id]}." and words[1] == hens[id].name and words[3] == "cm"
    expect words[2].to_float() is some(shown) and (shown - 5.0 * heights[id]).abs() < 0.0501
    place = match show.race().stances[id].place() {
      :straw(_) => "straw"
      :perch(perch) => "perch {perch + 1}"
      :rafters(_) => "rafters"
    }

    weight = (F64(hens[id].weight) / 10.0).to_fixed(1)
    expect words[4..].join(" ") == "{place} {weight}kg {hens[id].temperament.description}"
  }
}
