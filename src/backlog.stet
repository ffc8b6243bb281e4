// The commentary that's waiting its turn: flings that came during an answer, and the time checks.
import ./flock { HenId }
import ./race { Race, frames_per_second, sundown }

// A time check is worded as late once it has waited for more than this many frames.
const lateness_allowed = 2 * frames_per_second

// What's said by the clock, and the frame at which it's due.
table TimeCheck | due: Int {
  big_one       | 3 * frames_per_second
  half_minute   | sundown - 30 * frames_per_second
  ten_seconds   | sundown - 10 * frames_per_second
  sunset        | sundown
}

type UntoldFling { hen: HenId, wordings: List<Text> }

pub type Backlog { flings: List<UntoldFling> = [], time_check: TimeCheck? = none }

pub type Waiting = fling(wordings: List<Text>) | time_check(Text)

pub fn Backlog.new() -> Backlog { Backlog {} }

pub fn Backlog.add_fling(edit self, hen: HenId, take wordings: List<Text>) {
  @flings.push(UntoldFling { hen, wordings })
}

// Call this in each frame. A fling waits only while she's on her way up or in the rafters, and a
// time check only until the next one is due.
pub fn Backlog.update(edit self, race: Race) {
  @flings.retain(fling => race.stances[fling.hen].place() is :rafters(_))
  @time_check = TimeCheck.all.first_where(check => check.due == race.frame) else @time_check
}

// The latest fling goes first, and the time check last.
pub fn Backlog.pop(edit self, race: Race) -> Waiting? {
  if @flings.pop() is some(fling) { return :fling(fling.wordings) }
  @time_check.take().map(check => Waiting.time_check(check.wording(race)))
}

fn TimeCheck.wording(self, race: Race) -> Text {
  // A noisy crowd can hold it up for as long as they like.
  is_late = race.frame > @due + lateness_allowed
  match self {
    :big_one => {
      big = race.flock.max_by(hen => hen.weight) else panic("there are six hens")
      "The big one tonight is {big.name}, at {big.weight_text()}. Watch where she sits."
    }
    :half_minute => {
      left = if is_late { "Under half a minute" } else { "Half a minute" }
      "{left} left, and the shadows are lengthening."
    }
    :ten_seconds => {
      left = if is_late { "Under ten seconds" } else { "Ten seconds" }
      "{left} of sun! It's now or never, ladies."
    }
    :sunset => "Sundown! It's too dark to take off. Let the poles settle..."
  }
}
