"""A terminal that lags, and a real shell on one, for the scripts to drive."""
import codecs
import errno
import os
import pty
import re
import resource
import signal
import termios
import time

BYTES_PER_SECOND = 200_000
BACKSPACE = "\x7f"
CTRL_C, CTRL_D, CTRL_Z, CTRL_BACKSLASH = "\x03", "\x04", "\x1a", "\x1c"

# An escape that's cut short is abandoned at the next one, as on a real terminal.
TOKEN = re.compile(r"\x1b\[([?\d;]*)([@-~])|\x1b([78])|\x1b[\[?\d;]*(?=[^\[?\d;])|([^\x1b])", re.S)


class Terminal:
    """As much of an 80x24 terminal as the show and the shell use."""

    def __init__(self, command, **settings):
        self.pid, self.fd = pty.fork()
        if self.pid == 0:
            for name in ["SIGINT", "SIGQUIT", "SIGTSTP", "SIGTTIN", "SIGTTOU"]:
                signal.signal(getattr(signal, name), signal.SIG_DFL)
            resource.setrlimit(resource.RLIMIT_CORE, (0, 0))
            termios.tcsetwinsize(0, (24, 80))
            keep = {name: os.environ[name] for name in ["PATH", "PROGRAM"]}
            os.execvpe(command[0], command, dict(keep, **settings))

        os.set_blocking(self.fd, False)
        self.decoder, self.pending = codecs.getincrementaldecoder("utf-8")("replace"), ""
        self.cells = [[" "] * 80 for _ in range(24)]
        self.row = self.column = 0
        self.saved = (0, 0)
        self.modes = {"?25": True, "?7": True, "?2026": False}
        self.has_color = False
        self.output, self.has_ended = bytearray(), False

    def line(self, row):
        return "".join(self.cells[row]).rstrip()

    def text(self):
        return "\n".join(self.line(row) for row in range(24))

    def is_fit(self):
        return self.modes == {"?25": True, "?7": True, "?2026": False} and not self.has_color

    def seconds_left(self):
        found = re.search(r"seed 7   (\d):(\d\d)", self.line(20))
        return found and 60 * int(found[1]) + int(found[2])

    def type(self, keys):
        os.write(self.fd, keys.encode())

    def wait_for(self, condition, seconds=20):
        deadline = time.monotonic() + seconds
        while not condition():
            assert time.monotonic() < deadline, "gave up waiting, with\n" + self.text()
            self.take()

    def wait(self, seconds):
        end = time.monotonic() + seconds
        self.wait_for(lambda: time.monotonic() >= end)

    def take(self, size=1000):
        assert not self.has_ended, "the program has ended, with\n" + self.text()
        time.sleep(size / BYTES_PER_SECOND)
        try:
            chunk = os.read(self.fd, size)
        except BlockingIOError:
            return
        except OSError as error:
            if error.errno != errno.EIO:
                raise
            chunk = b""

        self.has_ended = not chunk
        self.output += chunk
        self.pending += self.decoder.decode(chunk)
        at = 0
        while token := TOKEN.match(self.pending, at):
            at = token.end()
            if token[2]:
                self.control(token[1], token[2])
            elif token[3] == "7":
                self.saved = (self.row, self.column)
            elif token[3] == "8":
                self.row, self.column = self.saved
            elif token[4]:
                self.put(token[4])
        self.pending = self.pending[at:]

    def control(self, numbers, command):
        if command in "hl" and numbers in self.modes:
            self.modes[numbers] = command == "h"
        elif command == "m":
            self.has_color = numbers not in ("", "0")
        elif command == "H":
            self.row, self.column = [int(n) - 1 for n in (numbers or "1;1").split(";")]
        elif command == "J" and numbers in ("", "2"):
            for row in range(0 if numbers else self.row, 24):
                self.cells[row] = [" "] * 80
        elif command == "K":
            self.cells[self.row][self.column :] = [" "] * (80 - self.column)

    def put(self, character):
        if character == "\n" or character >= " " and self.column == 80 and self.modes["?7"]:
            self.row, self.column = self.row + 1, 0
            if self.row == 24:
                self.row, self.cells = 23, self.cells[1:] + [[" "] * 80]
        if character == "\r":
            self.column = 0
        elif character == "\b":
            self.column = max(min(self.column, 79) - 1, 0)
        elif character >= " ":
            self.column = min(self.column, 79) + 1
            self.cells[self.row][self.column - 1] = character

    def close(self):
        """Hangs up, and returns the wait status."""
        os.close(self.fd)
        return os.waitpid(self.pid, 0)[1]


class Shell(Terminal):
    def __init__(self):
        super().__init__(["bash", "--norc", "-i"], TERM="xterm", PS1="shell> ")
        self.wait_for(self.is_at_shell)

    def is_at_shell(self):
        return "".join(self.cells[self.row][: self.column]).endswith("shell> ")

    def interrupt(self, key):
        """Presses a key while a picture is half drawn, and checks what the shell is left with."""
        self.wait_for(lambda: self.has_color and 5 <= self.row)
        self.type(key)
        self.wait_for(self.is_at_shell)
        self.wait(0.3)
        assert self.is_fit(), (key, self.modes, self.has_color)
