// Reads whole lines from standard input, without holding up the show for them.
import io
import tasks
import ./job

pub type Listener {
  lines: Deque<Text> = Deque(),
  partial: List<u8> = [],  // The start of the next line.
  has_ended: Bool = false,
}

pub fn Listener.new() -> Listener { Listener {} }

// Returns a line if there is one after at most one read, which may wait for `patience`. So a flood
// of input can't stall the caller, and a line that comes in parts is kept for a later call.
pub fn Listener.poll(edit self, patience: Duration) -> Text? {
  if @lines.is_empty() and not @has_ended {
    match tasks.limit_waits(patience, () => Stdin.read(4096)) {
      :ok(bytes) => for byte in bytes {
        if byte == '\n' { @end_line() } else { @partial.push(byte) }
      }
      :timed_out | :canceled => {}

      // Advice is optional, so the show goes on if there's no input that can be read.
      :closed | :failed(_) | :malformed => {
        @has_ended = true
        if not @partial.is_empty() { @end_line() }
      }
    }
  }

  @lines.pop_front()
}

// Whether it's already known that no line will come.
pub fn Listener.is_spent(self) -> Bool { @has_ended and @lines.is_empty() }

fn Listener.end_line(edit self) {
  @lines.push_back("{@partial.utf8_lossy().trim()}")
  @partial.clear()
}

// Waits for a line, and returns none if the input has ended or the wait is canceled.
pub fn Listener.next_line(edit self) -> Text? {
  loop {
    line = @poll(forever)
    if line is not none or @has_ended or tasks.is_canceled() { return line }
  }
}

// Drops all that has been typed at the terminal, with or without Enter, so that whoever reads it
// next doesn't get it. Input from a pipe or a file is kept.
pub fn Listener.drop_typing(edit self) {
  is_input_typed = Terminal.is_terminal(:input)
  if is_input_typed {
    @lines.clear()
    @partial.clear()
  }

  if job.is_in_background() { return }

  // In its usual mode, a terminal holds back a line until Enter.
  :done(usual_mode) = Terminal.set_input_mode(:raw) else return

  // Ctrl-C is just another key in this mode, so keys that never stop mustn't keep it on.
  tasks.limit_waits(1s, () => read_until_quiet(if is_input_typed { none } else { "/dev/tty" }))
  _ = Terminal.set_input_mode(usual_mode)
}

// The last read fails, by timing out. Any other failure leaves nothing to be read either.
fn read_until_quiet(path: Path?) {
  var keys = io.reader_or_stdin(path) catch _ { return }
  while tasks.limit_waits(50ms, () => keys.next() catch _ { none }) is not none {}
}
