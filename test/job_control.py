#!/usr/bin/env python3
"""Runs the show from a real shell on a terminal that lags, to press Ctrl-Z and Ctrl-\\."""
import signal

from shell import CTRL_BACKSLASH, CTRL_C, CTRL_Z, Shell


def pause_and_quit():
    terminal = Shell()
    terminal.type('"$PROGRAM" --seed 7 --color full\n')
    terminal.wait_for(lambda: terminal.seconds_left() == 59)
    terminal.interrupt(CTRL_Z)
    terminal.wait(5)
    terminal.type("clear; fg\n")
    terminal.wait_for(lambda: terminal.line(23).startswith(" Shout") and terminal.seconds_left())
    assert terminal.seconds_left() in (59, 58), terminal.text()

    terminal.type("Una 9")
    terminal.wait_for(lambda: terminal.line(23).endswith("and Enter: Una 9"))
    terminal.type("\n")
    terminal.wait_for(lambda: '"Una! Perch 9!"' in terminal.text())
    terminal.interrupt(CTRL_BACKSLASH)
    terminal.close()


def pause_under_a_wrapper():
    """The wrapper stops at once, so the shell may have the terminal back before the show stops."""
    terminal = Shell()
    terminal.type("""sh -c '"$PROGRAM" --seed 7 --color full; true'\n""")
    terminal.wait_for(lambda: terminal.seconds_left() == 59)
    terminal.type(CTRL_Z)
    terminal.wait(2)
    terminal.type("clear\n")
    terminal.wait(2)
    assert terminal.is_fit() and terminal.text().strip() == "shell>", terminal.text()
    terminal.type("fg\n")
    terminal.wait_for(lambda: terminal.line(23).startswith(" Shout") and terminal.seconds_left())
    terminal.close()


def pause_and_kill():
    terminal = Shell()
    terminal.type('"$PROGRAM" --seed 7 --color full\n')
    terminal.interrupt(CTRL_Z)
    terminal.type("clear; kill %1; while kill -0 %1; do sleep 0.1; done; echo $((6 * 7))\n")
    terminal.wait_for(lambda: "\n42\n" in terminal.text())
    assert terminal.is_fit() and terminal.seconds_left() is None, terminal.text()
    terminal.close()


def pause_and_background():
    terminal = Shell()
    terminal.type('"$PROGRAM" --seed 7 --color full\n')
    terminal.interrupt(CTRL_Z)
    terminal.type("clear; bg\n")
    terminal.wait(1)
    assert terminal.is_fit() and terminal.seconds_left() is None, terminal.text()
    terminal.type("fg\n")
    terminal.wait_for(lambda: terminal.line(23).startswith(" Shout") and terminal.seconds_left())
    terminal.type("Una 9")
    terminal.wait_for(lambda: terminal.line(23).endswith("and Enter: Una 9"))
    terminal.close()


def pause_a_still():
    terminal = Shell()
    terminal.type('"$PROGRAM" --seed 7 --color full --step\n')
    terminal.interrupt(CTRL_Z)
    terminal.type("clear; fg\n")
    terminal.wait_for(lambda: terminal.line(23).startswith(" Press Enter"))
    assert terminal.seconds_left() == 60, terminal.text()
    terminal.type("\n")
    terminal.interrupt(CTRL_BACKSLASH)
    terminal.close()


def pause_a_card():
    """The second card comes back with the first evening's results. --step gets there quickly."""
    terminal = Shell()
    terminal.type('"$PROGRAM" --seed 7 --coach 2 --color indexed --step\n')
    terminal.wait_for(lambda: "Type her name:" in terminal.text())
    terminal.type("Dot\n" + "\n" * 35)
    wanted = ["Top Hen: Vera (seed 7)", "your score is 0.", "Evening 2 of 2, seed 8"]
    terminal.wait_for(lambda: "seed 8" in terminal.text())
    for key, then in [(CTRL_Z, "clear; fg\n"), (CTRL_C, "echo status $?\n")]:
        terminal.wait_for(lambda: terminal.line(23).endswith("Type her name:"))
        assert all(words in terminal.text() for words in wanted), terminal.text()
        terminal.type(key)
        terminal.wait_for(terminal.is_at_shell)
        assert terminal.is_fit(), (key, terminal.modes)
        terminal.type(then)
    terminal.wait_for(lambda: "status 130" in terminal.text())
    assert "Scorecard" not in terminal.text(), terminal.text()
    terminal.close()


def pause_after_a_card():
    terminal = Shell()
    terminal.type('"$PROGRAM" --seed 7 --coach 2 --color full\n')
    terminal.wait_for(lambda: "Type her name:" in terminal.text())
    terminal.type("Dot\n")
    terminal.wait_for(lambda: terminal.seconds_left() == 60)
    terminal.interrupt(CTRL_Z)
    terminal.type("clear; fg\n")
    terminal.wait_for(lambda: "Dot 0 points   can shout" in terminal.line(20))
    terminal.interrupt(CTRL_BACKSLASH)
    terminal.close()


signal.alarm(100)
pause_and_quit()
pause_under_a_wrapper()
pause_and_kill()
pause_and_background()
pause_a_still()
pause_a_card()
pause_after_a_card()
