// Plays one evening. A terminal gets the animation, and anything else gets stills.
import ./listener { Listener }
import ./live
import ./screen { Screen }
import ./show { Show }
import ./stills

// Returns false if a signal interrupted the show.
pub fn play(edit show: Show, edit listener: Listener, screen: Screen, is_stepping: Bool) -> Bool {
  if screen.takes_escapes() and not is_stepping {
    live.play(edit show, edit listener, screen)
  } else {
    stills.play(edit show, edit listener, screen, is_stepping)
  }
}
