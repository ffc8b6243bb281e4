import ./mobile { Perch }

test "the commentary fits its line, reports each fling, and ends by naming the winners" (
  seed: u64,
) {
  var evening = Evening.new(seed), commentator = Commentator.new(seed)
  while not evening.race.is_over {
    event = evening.step()
    commentator.watch(evening, event)
    expect 0 < commentator.line.size <= 78
    if event is some(:flung(id)) {
      expect commentator.line.contains(evening.race.flock[id].name)
      expect commentator.line.lower_ascii().contains("rafters")
    }
  }

  for id, hen in evening.race.flock {
    expect commentator.line.contains(hen.name) == evening.race.leaders().has(id)
  }
}

test "there's plenty to say, and time to read it" {
  seed = u64(each(0..10))
  var evening = Evening.new(seed), commentator = Commentator.new(seed), lines = List<Text>()
  while not evening.race.is_over {
    event = evening.step()
    commentator.watch(evening, event)
    lines.push(commentator.line)
  }

  lines.dedup()
  expect 20 <= lines.size <= 45
}

test "a perch that the commentary names is the one that its hen is on or bound for" (seed: u64) {
  var evening = Evening.new(seed), commentator = Commentator.new(seed), named = 0
  while not evening.race.is_over {
    event = evening.step()
    commentator.watch(evening, event)
    if commentator.age > 0 { continue }
    for word in commentator.line.words() {
      number = word.trim_chars(punctuation).to_int() else continue
      expect flock.ids.any(id => {
        commentator.line.contains(evening.race.flock[id].name)
          and Perch.of(number - 1) is some(perch)
          and evening.race.stances[id].place() == :perch(perch)
      })

      named += 1
    }
  }

  expect named > 0
}

const punctuation = ascii_set(".,!")

test "the verdict says where the winner is, and she's the one who is wished good night" {
  var verdicts = Set<Text>()
  for seed in u64(0)..30 {
    var evening = Evening.new(seed), commentator = Commentator.new(seed)
    while not evening.race.is_over { _ = evening.step() }
    [winner] = evening.race.leaders() else continue
    name = evening.race.flock[winner].name
    (kind, ending) = match evening.race.stances[winner].place() {
      :perch(perch) => ("perch", ", on perch {perch + 1}!")
      :rafters(_) => ("rafters", ", from the rafters, entirely by accident!")
      :straw(_) => panic("she can't be alone in the lead there")
    }

    commentator.watch(evening, none)
    expect commentator.line == "Last light! {name} is Top Hen{ending}"
    commentator.say_good_night(evening.race)
    expect commentator.line.ends_with("Good night, {name}.")
    verdicts.add(kind)
  }

  expect verdicts.size == 2
}

test "the commentary doesn't mix up who won a scuffle" {
  evening = Evening.new(7)
  (event, first_wording) = each(
    (Event.shoved(2, 4), "Una shoves Dot clean off!"),
    (Event.bounced(4, 2), "Dot bounces off Una"),
  )

  described = Commentator.new(7).describe(evening, event) else panic("a scuffle is news")
  expect described.wordings[0].starts_with(first_wording)
}
