#!/usr/bin/env python3
"""Plays the start of a show with no shell in between, shouts at a hen, and presses Ctrl-C."""
import os
import signal
import time

from shell import CTRL_C, Terminal

BEGIN_FRAME = b"\x1b[?25l"

signal.alarm(50)
command = [os.environ["PROGRAM"], "--seed", "7"]
terminal = Terminal(command, TERM="xterm-256color", COLORTERM="truecolor")
terminal.wait_for(lambda: "Good evening!" in terminal.line(22))
assert b"\x1b[48;2;" in terminal.output, "the picture should be in full color"
terminal.type("Una 9\n")
terminal.wait_for(lambda: '"Una! Perch 9!"' in terminal.line(22))

# Ctrl-C throws away what the terminal hasn't taken yet. So lag by the last 6 KB of a frame, as over
# a slow link.
frames = terminal.output.split(BEGIN_FRAME)
wanted = len(frames[-2]) - 6000
while terminal.output.count(BEGIN_FRAME) < len(frames):
    terminal.take(256)
while len(terminal.output) - terminal.output.rfind(BEGIN_FRAME) < wanted:
    terminal.take(256)
time.sleep(0.01)
terminal.type(CTRL_C)
time.sleep(0.1)
terminal.wait_for(lambda: terminal.has_ended)

status = terminal.close()
assert os.WIFSIGNALED(status) and os.WTERMSIG(status) == signal.SIGINT, status
assert terminal.is_fit(), (terminal.modes, terminal.has_color)
