// The lettering along the floor of the picture: the title, the seed, the clock and how a coach
// stands.
import ./coach { Coach }
import ./race { frames_per_second, sundown }
import ./show { Show }

pub fn text(show: Show) -> Text {
  timing = "seed {show.evening.seed}   {clock(show)}"
  coach = show.coach else return " TOP HEN AT SUNDOWN   {timing} "

  // There's room for the whole title beside a seed of up to nine digits.
  title = if show.evening.seed < 1_000_000_000 { "TOP HEN AT SUNDOWN" } else { "TOP HEN" }
  name = show.race().flock[coach.hen].name
  points = coach.points.with_noun("point", "points")
  " {title}   {timing}   {name} {points}   {breath(coach, show.race().frame)} "
}

// The seconds until sundown, as in "0:42".
pub fn clock(show: Show) -> Text {
  seconds = max(sundown - show.race().frame, 0).ceil_div(frames_per_second)
  "{seconds / 60}:{(seconds % 60).zero_pad(2)}"
}

fn breath(coach: Coach, frame: Int) -> Text {
  if frame >= sundown { return "too late" }
  if coach.has_breath(frame) { "can shout" } else { "out of breath" }
}
