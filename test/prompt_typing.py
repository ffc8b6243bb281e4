#!/usr/bin/env python3
"""Types at the live prompt, from a real shell on a terminal that lags."""
import signal

from shell import BACKSPACE, Shell


def type_slowly(color):
    """Each key comes at another point in a frame, and none may be echoed into the picture."""
    terminal = Shell()
    terminal.type(f'"$PROGRAM" --seed 7 --color {color}\n')
    terminal.wait_for(lambda: terminal.line(23).startswith(" Shout") and terminal.seconds_left())
    shout = "Una, please get on to 9"
    for key in shout:
        terminal.type(key)
        terminal.wait(0.05)
    terminal.wait_for(lambda: terminal.line(23).endswith(f"and Enter: {shout}"))
    terminal.close()


def type_in_view(terminal, keys):
    """After each key, the bottom row has the prompt and all of the line so far."""
    terminal.wait_for(lambda: terminal.line(23).startswith(" Shout") and terminal.seconds_left())
    terminal.wait(0.1)
    row = terminal.line(23) + " "
    for key in keys:
        terminal.type(key)
        row = row[:-1] if key == BACKSPACE else row + key
        terminal.wait_for(lambda: terminal.line(23) == row.rstrip())


def correct_three_shouts(is_coaching):
    terminal = Shell()
    terminal.type(f'"$PROGRAM" --seed 7 --color off {"--coach 1" if is_coaching else ""}\n')
    if is_coaching:
        terminal.wait_for(lambda: "Type her name:" in terminal.text())
        terminal.type("Una\n")
    type_in_view(terminal, "Hetty down; Zelda down; Qill down" + BACKSPACE * 8 + "uill down")
    terminal.type("\n")
    yell = '"Hetty! Get down!"' if is_coaching else '"Hetty down! Zelda down! Quill down!"'
    terminal.wait_for(lambda: terminal.line(22).startswith(f" {yell} yells the crowd"))
    type_in_view(terminal, "Hetty, get down!; Zelda, get down!; Una, get down!" + BACKSPACE * 50)
    terminal.close()


signal.alarm(100)
for color in ["full", "indexed", "basic", "off"]:
    type_slowly(color)
for is_coaching in [False, True]:
    correct_three_shouts(is_coaching)
