// The line of commentary that's up, and when another may take its place.
import ./race { frames_per_second }

pub type Kind =
  | chatter
  | news
  | drama
  | bulletin        // The greeting, or something that has waited its turn.
  | fling           // One that's happening in this very frame.
  | live_answer     // It's read while the race goes on.
  | printed_answer  // Stills print an answer by itself, so it's been read before the next frame.
  | verdict         // Last light, or good night.

// The one-second rule: only a fling, an answer or the verdict replaces a line any sooner.
const shortest_showing = frames_per_second

// How long a line holds off other news of the same weight.
const reading_time = 2 * frames_per_second

// How many frames must have shown the line that's `up`, before the `next` may replace it.
table frames_to_wait(next: Kind, up: Kind) -> Int {
  :live_answer or :printed_answer or :verdict | _                 => 0
  :fling                                      | :live_answer      => shortest_showing
  :fling                                      | _                 => 0
  :bulletin                                   | _                 => shortest_showing
  :drama                                      | :chatter or :news => reading_time * 2 / 3
  :news                                       | :chatter          => reading_time * 2 / 3
  :drama or :news                             | _                 => reading_time
  :chatter                                    | _                 => reading_time * 3 / 2
}

pub data Ticker { line: Text, kind: Kind, frames_shown: Size = 0 }

pub fn Ticker.gives_way_to(self, next: Kind) -> Bool {
  @frames_shown >= frames_to_wait(next, @kind)
}
