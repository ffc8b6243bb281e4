// Reads whole lines from standard input, without holding up the show for them.
import tasks

pub type Listener { pending: List<u8> = [], has_ended: Bool = false }

pub fn Listener.new() -> Listener { Listener {} }

// Returns a line if there is one after at most one read, which may wait for `patience`. So a flood
// of input can't stall the caller, and a line that comes in parts is kept for a later call.
pub fn Listener.poll(edit self, patience: Duration) -> Text? {
  if not @pending.has('\n') and not @has_ended {
    match tasks.limit_waits(patience, () => Stdin.read(4096)) {
      :ok(bytes) => @pending.append(bytes)
      :timed_out | :canceled => {}

      // Advice is optional, so the show goes on if there's no input that can be read.
      :closed | :failed(_) | :malformed => {
        @has_ended = true
        if not @pending.is_empty() { @pending.push('\n') }
      }
    }
  }

  end = try @pending.find('\n')
  line = @pending[..end].utf8_lossy()
  @pending.remove_range(0, end + 1)
  "{line.trim()}"
}

// Waits for a line, and returns none if the input has ended.
pub fn Listener.next_line(edit self) -> Text? {
  loop {
    line = @poll(forever)
    if line is not none or @has_ended { return line }
  }
}
