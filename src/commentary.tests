import ./mobile { Perch }
import ./race { sundown }
import ./testing/staging { hen_named, quiet_evening }

test "the commentary fits its line, reports each fling, and ends by naming the winners" (
  seed: u64,
) {
  var evening = Evening.new(seed), commentator = Commentator.new(seed)
  while not evening.race.is_over {
    event = evening.step()
    commentator.watch(evening, event)
    expect 0 < commentator.line().size <= 78
    if event is some(:flung(id)) {
      expect commentator.line().contains(evening.race.flock[id].name)
      expect commentator.line().lower_ascii().contains("rafters")
    }
  }

  for id, hen in evening.race.flock {
    expect commentator.line().contains(hen.name) == evening.race.leaders().has(id)
  }
}

test "there's plenty to say, and time to read it" {
  seed = u64(each(0..10))
  var evening = Evening.new(seed), commentator = Commentator.new(seed), lines = List<Text>()
  while not evening.race.is_over {
    event = evening.step()
    commentator.watch(evening, event)
    lines.push(commentator.line())
  }

  lines.dedup()
  expect 20 <= lines.size <= 45
}

test "a perch that the commentary names is the one that its hen is on or bound for" (seed: u64) {
  var evening = Evening.new(seed), commentator = Commentator.new(seed), named = 0
  while not evening.race.is_over {
    event = evening.step()
    commentator.watch(evening, event)
    if commentator.ticker.frames_shown > 1 { continue }
    for word in commentator.line().words() {
      number = word.trim_chars(punctuation).to_int() else continue
      expect flock.ids.any(id => {
        commentator.line().contains(evening.race.flock[id].name)
          and Perch.of(number - 1) is some(perch)
          and evening.race.stances[id].place() == :perch(perch)
      })

      named += 1
    }
  }

  expect named > 0
}

const punctuation = ascii_set(".,!")

test "the verdict says where the winner is, and she's the one who is wished good night" {
  var verdicts = Set<Text>()
  for seed in u64(0)..30 {
    evening = quiet_evening(seed)
    var commentator = Commentator.new(seed)
    [winner] = evening.race.leaders() else continue
    name = evening.race.flock[winner].name
    (kind, ending) = match evening.race.stances[winner].place() {
      :perch(perch) => ("perch", ", on perch {perch + 1}!")
      :rafters(_) => ("rafters", ", from the rafters, entirely by accident!")
      :straw(_) => panic("she can't be alone in the lead there")
    }

    commentator.watch(evening, none)
    expect commentator.line() == "Last light! {name} is Top Hen{ending}"
    commentator.say_good_night(evening.race)
    expect commentator.line().ends_with("Good night, {name}.")
    verdicts.add(kind)
  }

  expect verdicts.size == 2
}

test "the commentary doesn't mix up who won a scuffle" {
  evening = Evening.new(7)
  (una, dot) = (hen_named(7, "Una"), hen_named(7, "Dot"))
  (event, first_wording) = each(
    (Event.shoved(una, dot), "Una shoves Dot clean off!"),
    (Event.bounced(dot, una), "Dot bounces off Una"),
  )

  described = Commentator.new(7).describe(evening, event) else panic("a scuffle is news")
  expect described.wordings[0].starts_with(first_wording)
}

// One frame of an evening that nobody interrupts.
type Beat { frame: Int, line: Text, event: Event?, flock: flock.Flock, starred: List<HenId> }

// Every frame from the start until last light, at the index of its number.
fn broadcast(seed: u64) -> List<Beat> {
  var evening = Evening.new(seed), commentator = Commentator.new(seed), beats = List<Beat>()
  var event: Event? = none
  loop {
    race = evening.race
    starred = race.leaders().filter(id => race.position(id).height > 0)
    beats.push(Beat {
      frame: race.frame,
      line: commentator.line(),
      event,
      flock: race.flock,
      starred,
    })

    if race.is_over { return beats }
    event = evening.step()
    commentator.watch(evening, event)
  }
}

fn Beat.has_word(self, words: [Str]) -> Bool {
  @line.lower_ascii().words().any(word => words.has(word.trim_chars(punctuation)))
}

// The hens whom the line names, if it's about the lead.
fn Beat.announced_leaders(self) -> List<HenId> {
  if not @has_word(["lead", "leads", "leading", "leader", "top", "highest", "ahead", "front"]) {
    return []
  }

  flock.ids.filter(id => @line.contains(@flock[id].name))
}

fn Beat.is_in_the_past_tense(self) -> Bool {
  @has_word(["took", "got", "rose", "came"])
    and not @has_word(["is", "it's", "she's", "has", "now", "still", "comes", "leads", "leading"])
}

test "with seed 7, Hetty isn't said to be leading while Una has the star" {
  (hetty, una) = (hen_named(7, "Hetty"), hen_named(7, "Una"))
  for beat in broadcast(7) {
    if beat.starred == [una] and beat.announced_leaders() == [hetty] {
      expect beat.is_in_the_past_tense()
    }
  }
}

test "with seed 7, Dot's lead is announced once from 0:41 to 0:37" {
  dot = hen_named(7, "Dot")
  beats = broadcast(7)[19 * frames_per_second..24 * frames_per_second]
    .filter(beat => beat.announced_leaders() == [dot])

  expect Set.of(beats.map(beat => beat.line)).size == 1
}

test "a hen is announced while she has the star, and the line stays true if she loses it" (
  seed: u64,
) {
  beats = broadcast(seed)

  // The last is the verdict.
  for at in 1..beats.size - 1 {
    beat = beats[at]
    if beat.announced_leaders().all(id => beat.starred.has(id)) { continue }
    expect beat.line == beats[at - 1].line and beat.is_in_the_past_tense()
  }
}

test "no two lines running announce the same leader" {
  var announcements = 0
  for seed in u64(0)..50 {
    var lines = broadcast(seed)
    _ = lines.pop()  // The verdict names the winner, whatever was said before.
    lines.dedup_by(beat => beat.line)
    for at in 1..lines.size {
      for id in lines[at].announced_leaders() {
        expect not lines[at - 1].announced_leaders().has(id)
        announcements += 1
      }
    }
  }

  expect announcements > 300
}

test "a fling stays up for a second, and the time check that it held up follows" {
  (seed, frame, flier, next) =
    each((u64(11), 749, "Hetty", "Ten seconds of sun!"), (u64(7), sundown - 4, "Vera", "Sundown!"))

  beats = broadcast(seed)
  fling = beats[frame]
  expect fling.event is some(:flung(id)) and fling.flock[id].name == flier
  expect fling.line.contains(flier) and fling.has_word(["rafters"])
  expect beats[frame..frame + 15].all(beat => beat.line == fling.line)
  expect beats[frame + 15].line.starts_with(next)
}

test "with seed 7, neither the hens nor the verdict wait for the word that it's sundown" {
  beats = broadcast(7)
  expect not beats[sundown - 4..].any(beat => beat.event is some(:took_off(_, _, _)))
  expect beats.find_where(beat => beat.line.starts_with("Last light!")) == 917
}

test "each time check is said once, in the first frame that's free after it's due" (seed: u64) {
  (due, words) = each(
    (3 * frames_per_second, "the big one tonight"),
    (30 * frames_per_second, "half a minute"),
    (50 * frames_per_second, "ten seconds"),
    (60 * frames_per_second, "sundown!"),
  )

  beats = broadcast(seed)
  var starts = List<Int>(), turn: Int? = none
  for at in 15..beats.size - 1 {
    is_new = beats[at].line != beats[at - 1].line
    if is_new and beats[at].line.lower_ascii().contains(words) { starts.push(at) }
    is_free = beats[at - 15..at].all(beat => beat.line == beats[at - 1].line)
      and not beats[at - 14..=at].any(beat => beat.event is some(:flung(_)))

    if turn is none and at >= due and is_free { turn = at }
  }

  // The verdict may come before "Sundown!" gets its turn.
  expect starts == if turn is some(at) { [at] } else { [] }
}
