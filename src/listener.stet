// Reads whole lines from standard input, without holding up the show for them.
import tasks

pub type Listener {
  lines: Deque<Text> = Deque(),
  partial: List<u8> = [],  // The start of the next line.
  has_ended: Bool = false,
}

pub fn Listener.new() -> Listener { Listener {} }

// Returns a line if there is one after at most one read, which may wait for `patience`. So a flood
// of input can't stall the caller, and a line that comes in parts is kept for a later call.
pub fn Listener.poll(edit self, patience: Duration) -> Text? {
  if @lines.is_empty() and not @has_ended {
    match tasks.limit_waits(patience, () => Stdin.read(4096)) {
      :ok(bytes) => for byte in bytes {
        if byte == '\n' { @end_line() } else { @partial.push(byte) }
      }
      :timed_out | :canceled => {}

      // Advice is optional, so the show goes on if there's no input that can be read.
      :closed | :failed(_) | :malformed => {
        @has_ended = true
        if not @partial.is_empty() { @end_line() }
      }
    }
  }

  @lines.pop_front()
}

// Whether it's already known that no line will come.
pub fn Listener.is_spent(self) -> Bool { @has_ended and @lines.is_empty() }

fn Listener.end_line(edit self) {
  @lines.push_back("{@partial.utf8_lossy().trim()}")
  @partial.clear()
}

// Waits for a line, and returns none if the input has ended or the wait is canceled.
pub fn Listener.next_line(edit self) -> Text? {
  loop {
    line = @poll(forever)
    if line is not none or @has_ended or tasks.is_canceled() { return line }
  }
}

// Forgets all that has been read and not yet returned.
pub fn Listener.clear(edit self) {
  @lines.clear()
  @partial.clear()
}
