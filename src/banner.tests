import ./testing/staging { hen_named, play_to_the_end }

test "the clock counts down to sundown and stops" {
  var show = Show.new(1)
  expect clock(show) == "1:00"
  for _ in 0..frames_per_second { show.step() }
  expect clock(show) == "0:59"
  play_to_the_end(edit show)
  expect clock(show) == "0:00"
}

test "the banner keeps up with her points, and says whether a shout would be heard" {
  var shown = Show.new(7, hen_named(7, "Zelda"))
  expect text(shown) == " TOP HEN AT SUNDOWN   seed 7   1:00   Zelda 0 points   can shout "
  shown.shout("5")
  while not shown.race().is_over {
    frame = shown.race().frame
    breath = if frame < 45 {
      "out of breath"
    } else if frame < 900 {
      "can shout"
    } else {
      "too late"
    }

    expect text(shown).ends_with("   {breath} ")
    if frame == 900 { expect text(shown).contains("0:00   Zelda 17 points") }
    shown.step()
  }

  expect text(shown).ends_with("0:00   Zelda 32 points   too late ")
}
