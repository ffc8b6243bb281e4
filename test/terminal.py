#!/usr/bin/env python3
"""Plays the start of a show on a real pseudo-terminal, shouts at a hen, and presses Ctrl-C."""
import os
import pty
import signal
import time

signal.alarm(50)
pid, terminal = pty.fork()
if pid == 0:
    signal.signal(signal.SIGINT, signal.SIG_DFL)
    os.environ.update(TERM="xterm-256color", COLORTERM="truecolor")
    os.environ.pop("NO_COLOR", None)
    os.environ.pop("TMUX", None)
    os.execv(os.environ["PROGRAM"], ["top-hen", "--seed", "7"])

output = b""


def read_more(size=1 << 16):
    """Returns False once the program has closed the terminal."""
    global output
    try:
        chunk = os.read(terminal, size)
    except OSError:
        return False
    output += chunk
    return bool(chunk)


def wait_for(text):
    while text not in output:
        assert read_more(), f"the program ended without printing {text}"


wait_for(b"Good evening!")
assert b"\x1b[48;2;" in output, "the picture should be in full color"
os.write(terminal, b"Una 9\n")
wait_for(b'"Una! Perch 9!"')

# Ctrl-C throws away what the terminal hasn't taken yet. So lag by the last 6 KB of a frame, as over
# a slow link.
BEGIN = b"\x1b[?25l"
frames = output.split(BEGIN)
wanted = len(frames[-2]) - 6000
while output.count(BEGIN) < len(frames) or len(output) - output.rfind(BEGIN) < wanted:
    assert read_more(256), "the program ended before Ctrl-C"
time.sleep(0.01)
os.write(terminal, b"\x03")
time.sleep(0.1)
while read_more():
    pass

_, status = os.waitpid(pid, 0)
assert os.WIFSIGNALED(status) and os.WTERMSIG(status) == signal.SIGINT, status
assert output.rfind(b"\x1b[?25h") > output.rfind(b"\x1b[?25l"), "the cursor was left hidden"
