fn outcomes() -> List<Outcome> {
  [
    Outcome {
      seed: u64.max_value(),
      name: "Zelda",
      rank: 1,
      shouts: 12,
      points: 32,
      par: 6,
      rank_alone: 3,
    },
    Outcome { seed: 0, name: "Dot", rank: 5, shouts: 1, points: 1, par: 30, rank_alone: 1 },
    Outcome { seed: 1, name: "Edna", rank: 6, shouts: 0, points: 0, par: 0, rank_alone: 6 },
  ]
}

test "a report has her points, her par, the score and her rank if left alone" {
  expect outcomes().flat_map(outcome => report(outcome)) == [
    "Zelda earned 32 points against a par of 6, so your score is +26.",
    "Left alone, she'd have been third.",
    "Dot earned 1 point against a par of 30, so your score is -29.",
    "Left alone, she'd have been first.",
    "Edna earned 0 points against a par of 0, so your score is 0.",
    "Left alone, she'd have been sixth.",
  ]
}

test "the scorecard has a row for each evening, and then the total" {
  expect lines(outcomes()) == [
    "Scorecard",
    "                Seed  Hen    Rank  Shouts  Points  Par  Score",
    "18446744073709551615  Zelda     1      12      32    6    +26",
    "                   0  Dot       5       1       1   30    -29",
    "                   1  Edna      6       0       0    0      0",
    "Total score: -3",
  ]
}

expect lines([]) == ["No evening was played."]
