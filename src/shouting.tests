import random
import ./banner
import ./layout { columns }
import ./results
import ./testing/staging { hen_named, play_to_frame, play_to_last_light }

test "the commentary answers each shout, until last light" {
  var show = Show.new(7)
  show.shout("  ")
  expect show.commentary().starts_with("Good evening!")
  show.shout("fly, my pretties")
  expect show.commentary() == `The hens look blank. Try "Quill 3" or "Hetty down".`
  show.shout("u9")
  expect show.commentary() == `"Una! Perch 9!" yells the crowd, and Una cocks her head.`

  play_to_frame(edit show, race.sundown - 1)
  var late = copy show
  late.step()
  late.shout("u9")
  expect late.commentary().starts_with(if late.race().is_over { "Last light" } else { "Too late" })

  play_to_last_light(edit show)
  show.shout("u9")
  expect show.commentary().starts_with("Last light")
}

test "a hen who's falling to the straw doesn't seem to take advice that she'll ignore" {
  var show = Show.new(7)
  dot = hen_named(7, "Dot")
  while not (show.race().stances[dot] is :flying(flight) and flight.motion is :tumbling) {
    show.step()
  }

  show.shout("Dot 3")
  expect show.commentary() == "Dot is sulking, and pretends not to hear."
}

test "a hen who's called and then flung doesn't cling to the rafters" {
  var show = Show.new(7)
  vera = hen_named(7, "Vera")
  for _ in 0..11 { show.step_to_next_remark() }
  show.shout("Vera 5")
  while show.race().stances[vera] is :standing(_) { show.step() }
  expect show.race().stances[vera].place() is :rafters(_) and banner.clock(show) == "0:34"
  while show.race().stances[vera] is :flying(_) { show.step() }
  show.step()
  expect show.race().stances[vera].place() == :perch(4)
}

test "a line does what its shouts would do one by one, and its answer has just those that are heard" {
  set_time_limit(120s)
  seed = u64(each(0..4))
  coached: HenId? = each(none, 0)
  var together = Show.new(seed, coached), apart = copy together, crowd = random.new(seed)
  while not together.race().is_over {
    if crowd.chance(0.1) {
      shouts = List.filled_by(crowd.between(1, 3), _ => {
        target = if crowd.chance(0.2) { "down" } else { "{crowd.between(1, 9)}" }
        "{apart.race().flock[crowd.below(hen_count)].name} {target}"
      })

      together.shout(shouts.join(";"))
      expect together.commentary() == shout_one_by_one(edit apart, shouts)
    }

    together.step()
    apart.step()
    expect together.race().stances == apart.race().stances
  }

  expect results.lines(together) == results.lines(apart) and together.outcome() == apart.outcome()
}

// Gives each shout a line of its own, and returns the answer that one line of them all should get.
fn shout_one_by_one(edit show: Show, shouts: [Text]) -> Text {
  var answers = List<Text>(), heard = List<Int>()
  for at, shout in shouts {
    show.shout(shout)
    answers.push(show.commentary())
    if show.commentary().contains("yells the crowd") { heard.push(at) }
  }

  match heard {
    [] => answers[0]
    [at] => answers[at]
    else => "\"{heard.map(at => shouts[at]).join("! ")}!\" yells the crowd, and heads turn."
  }
}

test "if the crowd keeps every hen in the straw, all six tie, and the lines still fit" {
  var show = Show.new(longest_names_seed())
  while not show.is_finished() {
    for hen in copy show.race().flock { show.shout("{hen.name} down") }
    show.step()
    expect show.commentary().size < columns
  }

  expect show.race().leaders().size == hen_count
  expect results.lines(show)[0].count(" & ") == hen_count - 1
  expect results.lines(show)[1..].all(line => line.starts_with("1. "))
  expect show.commentary().ends_with("Good night, all.")
}

test "the longest answer fits" {
  var show = Show.new(longest_names_seed())
  show.shout(show.race().flock[..3].map(hen => "{hen.name} down").join(";"))
  expect show.commentary().count(" down!") == 3 and show.commentary().size < columns
}

fn longest_names_seed() -> u64 {
  var seed: u64 = 0
  while Evening.new(seed).race.flock.any(hen => hen.name.size < 5) { seed += 1 }
  seed
}
