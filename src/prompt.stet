// The words that invite a shout, under a still and under a live frame.
import ./advice
import ./flock { hen_count }
import ./show { Show }

pub fn under_still(show: Show) -> Text {
  if show.race().is_over { return "Press Enter to go on." }
  shouts = if show.coach is none {
    advice.examples(show.race().flock)
  } else {
    "\"3\", \"down\" or {shout_at_uncoached_hen(show)}"
  }

  "Press Enter to go on, or first shout {shouts}."
}

// This leaves room for a line of 50 characters. The terminal can't correct one that has wrapped.
pub fn under_live_frame(show: Show) -> Text {
  shout = shout_at_uncoached_hen(show)
  if show.coach is none { "Shout {shout} and Enter:" } else { "Shout \"3\" or {shout}:" }
}

fn shout_at_uncoached_hen(show: Show) -> Text {
  hen = if show.coach is some(coach) { (coach.hen + 1) % hen_count } else { 0 }
  "\"{show.race().flock[hen].name} 3\""
}
