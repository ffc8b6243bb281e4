// When a line of commentary is replaced, as a viewer of the whole show sees it.
import random
import ./flock { HenId, hen_count }
import ./show { Show }
import ./testing/staging { hen_named, play_to_frame }

fn Show.just_flung(self) -> HenId? {
  flock.ids.first_where(id => {
    @race().stances[id] is :flying(flight) and flight.motion is :flung and flight.elapsed == 0
  })
}

fn Show.is_telling_a_fling(self, id: HenId) -> Bool {
  line = @commentary().lower_ascii()
  name = @race().flock[id].name.lower_ascii()
  line.contains("{name} is flung") or line.contains("{name} is in the rafters")
}

// This counts the frames that are drawn, as `live` does: a shout comes between a frame and a step.
test "only a fling, an answer or the verdict replaces a line that's been up for under a second" {
  set_time_limit(120s)
  (seed, shouts_per_frame) = (u64(each(0..4)), each(0.0, 0.05))
  var show = Show.new(seed), crowd = random.new(seed), frames_up = 1
  while not show.is_finished() {
    said = "{show.commentary()}"
    was_over = show.race().is_over
    is_shouting = not was_over and crowd.chance(shouts_per_frame)
    if is_shouting {
      show.shout("{show.race().flock[crowd.below(hen_count)].name} 3")
    }

    answer = "{show.commentary()}"
    show.step()
    if show.race().is_over != was_over {
      frames_up = 1
    } else if is_shouting {
      expect show.commentary() == answer
      frames_up = 1
    } else if show.just_flung() is not none and show.commentary() != said {
      frames_up = 1
    } else if show.commentary() != said {
      expect frames_up >= 15
      frames_up = 1
    } else {
      frames_up += 1
    }
  }
}

// One frame of a live evening.
type Beat {
  answer: Text?,  // To a line that was typed just before it.
  line: Text,
  flung: HenId?,       // Who is flung in this very frame.
  aloft: List<HenId>,  // Who is on her way up, or in the rafters.
  told: HenId?,        // Whose fling the line is about.
}

// Each frame before last light. The crowd is heard, ignored and not understood, in bursts, so that
// some flings wait too long.
fn heckled_evening(seed: u64) -> List<Beat> {
  var show = Show.new(seed), crowd = random.new(seed), beats = List<Beat>()
  loop {
    var answer: Text? = none
    if crowd.chance(if show.race().frame / 150 % 2 == 0 { 0.02 } else { 0.15 }) {
      show.shout("{show.race().flock[crowd.below(hen_count)].name} {crowd.between(1, 30)}")
      answer = "{show.commentary()}"
    }

    show.step()
    if show.race().is_over { break }
    beats.push(Beat {
      answer,
      line: show.commentary(),
      flung: show.just_flung(),
      aloft: flock.ids.filter(id => show.race().stances[id].place() is :rafters(_)),
      told: flock.ids.first_where(id => show.is_telling_a_fling(id)),
    })
  }

  expect show.commentary().starts_with("Last light!")
  beats
}

// The latest answer, if it's still in its first second at this frame.
fn fresh_answer(beats: [Beat], at: Int) -> Text? {
  beats[..=at].last_items(15).filter_map(beat => beat.answer).last()
}

fn is_new_line(beats: [Beat], at: Int) -> Bool {
  at == 0
    or beats[at].line != beats[at - 1].line
    or beats[at].flung is not none and fresh_answer(beats, at) is none
}

// Whether the line that's up before this frame has had its second.
fn is_line_free(beats: [Beat], at: Int) -> Bool {
  at >= 15 and not List.filled_by(14, back => at - 1 - back).any(each => is_new_line(beats, each))
}

type Fate = told_late | never_told

// Checks each frame, and returns what became of the flings that had to wait.
fn follow_the_flings(beats: [Beat]) -> List<Fate> {
  var waiting = List<HenId>(), fates = List<Fate>()
  for at, beat in beats {
    fates.append(List.filled(waiting.count(id => not beat.aloft.has(id)), Fate.never_told))
    waiting.retain(id => beat.aloft.has(id))
    if fresh_answer(beats, at) is some(answer) {
      expect beat.line == answer
      if beat.flung is some(id) { waiting.push(id) }
    } else if beat.flung is not none {
      expect beat.told == beat.flung
    } else if not waiting.is_empty() and is_line_free(beats, at) {
      expect beat.told is some(id) and waiting.has(id)
      waiting.retain(id => beat.told != id)
      fates.push(:told_late)
    } else {
      expect beat.told is none or not is_new_line(beats, at)
    }
  }

  fates
}

test "an answer stays up for a second, and then a fling is told if she's still up there" {
  set_time_limit(120s)
  var fates = List<Fate>()
  for seed in u64(0)..12 { fates.append(follow_the_flings(heckled_evening(seed))) }
  expect fates.count(fate => fate is :told_late) >= 10
  expect fates.count(fate => fate is :never_told) >= 3
}

test "in stills, where the answer has been read already, a fling doesn't wait for it" {
  var show = Show.new(7)
  vera = hen_named(7, "Vera")
  for _ in 0..11 { show.step_to_next_remark() }
  show.shout("Hetty 10", :stills)
  show.step_to_next_remark()
  expect show.is_telling_a_fling(vera) and show.race().frame == 404
}

test "a time check waits while the crowd shouts, and is still true when it's said" {
  (first_shout, last_shout, expected) = each(
    (44, 44, "The big one tonight is Una"),
    (449, 449, "Half a minute left"),
    (449, 600, "Under half a minute left"),
    (449, 749, "Ten seconds of sun!"),
    (749, 780, "Under ten seconds of sun!"),
  )

  var show = Show.new(7)
  play_to_frame(edit show, first_shout)
  while show.race().frame <= last_shout {
    show.shout("cluck")
    show.step()
  }

  for _ in 0..15 {
    expect show.commentary().starts_with("The hens look blank.")
    show.step()
  }

  // Vera was flung during those shouts, and is still in the rafters.
  if last_shout == 600 {
    for _ in 0..15 {
      expect show.is_telling_a_fling(hen_named(7, "Vera"))
      show.step()
    }
  }

  expect show.commentary().starts_with(expected)
}
