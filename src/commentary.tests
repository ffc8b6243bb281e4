test "the commentary fits its line, reports each fling, and ends by naming the winners" (
  seed: u64,
) {
  var evening = Evening.new(seed), commentator = Commentator.new(seed)
  while not evening.race.is_over {
    event = evening.step()
    commentator.watch(evening, event)
    expect 0 < commentator.line.size <= 78
    if event is some(:flung(id)) {
      expect commentator.line.contains(evening.race.flock[id].name)
      expect commentator.line.lower_ascii().contains("rafters")
    }
  }

  for id, hen in evening.race.flock {
    expect commentator.line.contains(hen.name) == evening.race.leaders().has(id)
  }
}

test "there's plenty to say, and time to read it" {
  seed = u64(each(0..10))
  var evening = Evening.new(seed), commentator = Commentator.new(seed), lines = List<Text>()
  while not evening.race.is_over {
    event = evening.step()
    commentator.watch(evening, event)
    lines.push(commentator.line)
  }

  lines.dedup()
  expect 20 <= lines.size <= 45
}
