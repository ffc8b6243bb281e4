// Shares a terminal with the shell. Ctrl-C, Ctrl-\ and Ctrl-Z drop whatever the terminal hasn't
// taken yet, even in the middle of a picture. So they're caught, and the terminal is tidied before
// the shell gets it back. Only this module changes the terminal's input mode.
import exec
import io
import sockets
import tasks
import unix { SignalKind }

// Runs `work`, and then writes what `tidy` returns. Ctrl-Z cancels the work, and `fg` calls it
// again, so it has to begin by drawing the screen, and carry on from where it was.
//
// Returns false if a signal interrupted it for good. The program ends by that signal once main
// returns.
pub fn run(tidy: fn() -> Text, work: fn() fails io.Error) -> Bool {
  (_, received) = sockets.until_signal([:int, :quit, :term, :hup], 2s, () => {
    while not tasks.is_canceled() and until_paused(tidy, work) is some(signal) {
      if signal is :tstp { suspend() }
    }
  })

  io.write_stdout(tidy())
  if received is some(signal) { Signals.exit_with_signal(signal) }
  received is none
}

// Returns :tstp for Ctrl-Z, :cont after a stop that couldn't be caught, or none if the work is
// over.
fn until_paused(tidy: fn() -> Text, work: fn() fails io.Error) -> SignalKind? {
  sockets.receive_signals([:tstp, :cont], signals => {
    var received: SignalKind? = none
    tasks.cancel_when_with(edit received, work, signal => {
      signal = signals.next()
    }) catch io.Error { reason: :canceled, .. } {}

    if received is not none { as_cleanup(() => io.write_stdout(tidy())) }
    received
  })
}

// Stops the program until `fg`. It stops by sending :tstp, so that mustn't be caught here.
fn suspend() {
  sockets.receive_signals([:cont, :term, :hup], signals => {
    // This fails if a parent has stopped first, and the shell already has the terminal.
    is_waiting = Terminal.set_input_mode(:stopped) is :failed(_)
    var signal = signals.next(if is_waiting { forever } else { 0s })
    while signal is some(:cont) { signal = signals.next(0s) }

    // After `bg`, changing the mode stops the program again. That mustn't hold up a `kill`.
    if signal is none and not tasks.is_canceled() {
      _ = Terminal.set_input_mode(:no_echo)
      _ = Terminal.set_input_mode(:normal)
    }
  })
}

// Drops the keys that are waiting at the terminal, with or without Enter, so that whoever reads it
// next doesn't get them. Input from a pipe or a file is left alone.
pub fn drop_unread_keys(is_input_typed: Bool) {
  if is_in_background() { return }

  // In its usual mode, a terminal holds back a line until Enter.
  :done(usual_mode) = Terminal.set_input_mode(:raw) else return

  // Ctrl-C is just another key in this mode, so keys that never stop mustn't keep it on.
  tasks.limit_waits(1s, () => read_until_quiet(if is_input_typed { none } else { "/dev/tty" }))
  _ = Terminal.set_input_mode(usual_mode)
}

// The last read fails, by timing out. Any other failure leaves nothing to be read either.
fn read_until_quiet(path: Path?) {
  var keys = io.reader_or_stdin(path) catch _ { return }
  while tasks.limit_waits(50ms, () => keys.next() catch _ { none }) is not none {}
}

// Whether the terminal is somebody else's for now, so that changing its mode would stop the
// program.
fn is_in_background() -> Bool {
  Exec.open_stream("/dev/tty", :reads) is :ok(terminal)
    and Exec.foreground(terminal) is :ok(group)
    and group != Process.identity().process_group
}
