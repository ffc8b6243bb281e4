// The coaching game: a card and a race for each evening, and then the scorecard.
import ./card
import ./coach { Outcome }
import ./listener { Listener }
import ./picking
import ./playback
import ./results
import ./scorecard
import ./screen { Screen, print_lines }
import ./show { Show }

pub type Evenings = Int where 1 <= it <= 9

pub fn play(first_seed: u64, count: Evenings, screen: Screen, is_stepping: Bool) {
  var listener = Listener.new(), outcomes = List<Outcome>(), last_results = List<Text>()
  while outcomes.size < count and not listener.is_spent() {
    seed = first_seed +% u64(outcomes.size)
    opening = Show.new(seed)
    card_lines = card.lines(opening, screen.colors, outcomes.size + 1, count)
    pick = picking.ask(edit listener, screen, opening.race().flock, last_results, card_lines)
    if pick is :interrupted { return }
    print_lines([""])
    :hen(hen) = pick else break

    var show = Show.new(seed, hen)
    if not playback.play(edit show, edit listener, screen, is_stepping) { return }
    outcome = show.outcome() else panic("a hen was coached")
    last_results = results.lines(show) + scorecard.report(outcome) + [""]
    outcomes.push(outcome)
    print_lines(last_results)
  }

  print_lines(scorecard.lines(outcomes))
}
