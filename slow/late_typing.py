#!/usr/bin/env python3
"""Plays whole live evenings from a real shell, side by side, and types too late for the hens.

They take over a minute, so the gate leaves them out. To run them:

    stet build && PROGRAM=$PWD/tmp/main slow/late_typing.py
"""
import multiprocessing
import pathlib
import signal
import sys

sys.path.insert(0, str(pathlib.Path(__file__).resolve().parent.parent / "test"))
from shell import CTRL_D, Shell

SHOW = '"$PROGRAM" --seed 7 --color off'
GOOD_NIGHT = "Good night"


def type_at(terminal, moments):
    for words, keys in moments:
        terminal.wait_for(lambda: words in terminal.text(), seconds=80)
        terminal.type(keys)


def shell_gets_nothing(command, *moments):
    """A shell may put the modes right by itself, so they're compared before it gets the chance."""
    terminal = Shell()
    terminal.type(f'stty erase ^H; m=$(stty -g); {command}; [ $m = $(stty -g) ] && echo as "it was"\n')
    type_at(terminal, moments)
    terminal.wait_for(lambda: "as it was" in terminal.text() and "Top Hen: " in terminal.text(), 80)
    terminal.wait(1)
    assert terminal.text().endswith("as it was\nshell>"), (command, moments, terminal.text())
    assert terminal.is_fit(), terminal.modes
    terminal.close()


def card_gets_nothing(*moments):
    terminal = Shell()
    terminal.type(f"{SHOW} --coach 2\n")
    type_at(terminal, [("Type her name:", "Una\n"), *moments])
    terminal.wait_for(lambda: "Evening 2 of 2" in terminal.text())
    terminal.wait(1)
    assert terminal.line(23) == " Which hen will you coach? Type her name:", terminal.text()
    terminal.type("Olive\n")
    terminal.wait_for(lambda: "Olive 0 points" in terminal.line(20))
    terminal.close()


def background_job_finishes(command):
    """The terminal isn't its own, so it mustn't be stopped for touching it."""
    terminal = Shell()
    terminal.type(f'{command} & wait $!; echo status "is $?"\n')
    terminal.wait_for(lambda: "status is" in terminal.text(), seconds=80)
    assert "status is 0" in terminal.text(), terminal.text()
    terminal.close()


CASES = [
    (shell_gets_nothing, SHOW, (GOOD_NIGHT, "Una 9\nHet")),
    (shell_gets_nothing, SHOW, ("0:55", CTRL_D), ("0:54", "Una 9\n")),
    (shell_gets_nothing, SHOW, ("0:30", "Het")),
    (shell_gets_nothing, SHOW, (GOOD_NIGHT, f"Una{CTRL_D}{CTRL_D}9\n{CTRL_D}Het")),
    (shell_gets_nothing, SHOW, (GOOD_NIGHT, "Una 9\n" * 1000)),
    (shell_gets_nothing, f"{SHOW} < /dev/null", ("0:30", "Una 9\nHet")),
    (shell_gets_nothing, f"yes '' | {SHOW}", (GOOD_NIGHT, "Una 9\nHet")),
    (card_gets_nothing, ("0:01", "Hetty")),
    (card_gets_nothing, ("0:01", f"Hetty{CTRL_D}")),
    (card_gets_nothing, (GOOD_NIGHT, "Una 9\n")),
    (background_job_finishes, SHOW),
    (background_job_finishes, f"{SHOW} < /dev/null"),
]

if __name__ == "__main__":
    signal.alarm(150)
    runs = [multiprocessing.Process(target=case, args=rest) for case, *rest in CASES]
    for run in runs:
        run.start()
    for run in runs:
        run.join()
    failures = sum(run.exitcode != 0 for run in runs)
    sys.exit(f"{failures} of {len(runs)} cases failed" if failures else 0)
