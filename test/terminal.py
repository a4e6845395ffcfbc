"""A terminal for the other scripts to run a program on. With no #! line, it isn't run itself."""
import fcntl
import os
import pty
import select
import struct
import subprocess
import termios

PIN, SAVE, LIST, QUIT, CTRL_C, CTRL_Z = "\x10", "\x13", "\x12", "\x11", "\x03", "\x1a"
PAGE_DOWN = "\x1b[6~"

# What a program sends to the terminal.
ENTERS_SCREEN, LEAVES_SCREEN, ENDS_PASTING = "\x1b[?1049h", "\x1b[?1049l", "\x1b[?2004l"


def paste(text):
    return f"\x1b[200~{text}\x1b[201~"


def take_control():
    fcntl.ioctl(0, termios.TIOCSCTTY, 0)


class Terminal:
    """Starts a command on a terminal of 80 by 24. Any other options go to subprocess.Popen."""

    def __init__(self, command, is_controlling=True, **options):
        self.fd, programs_end = pty.openpty()
        self.device = os.ttyname(programs_end)
        self.resize(80, 24)
        self.program = subprocess.Popen(
            command,
            **{"stdin": programs_end, "stdout": programs_end, "stderr": programs_end, **options},
            start_new_session=True,
            preexec_fn=take_control if is_controlling else None,
        )
        os.close(programs_end)

    def resize(self, columns, rows):
        fcntl.ioctl(self.fd, termios.TIOCSWINSZ, struct.pack("4H", rows, columns, 0, 0))

    def read(self):
        try:
            return os.read(self.fd, 1 << 16)
        except OSError:  # This is how Linux says that either end has been closed.
            return b""

    def type(self, keys, until="", timeout=None):
        """Returns what the program sent, once that has `until` in it."""
        os.write(self.fd, keys.encode())
        shown = b""
        while until.encode() not in shown:
            output = self.read() if select.select([self.fd], [], [], timeout)[0] else b""
            assert output, f"{keys!r} didn't show {until!r}: {shown}"
            shown += output
        return shown.decode(errors="replace")

    def wait(self):
        """Returns the exit code. A program can't end while the terminal's buffer is full."""
        while self.read():
            pass
        return self.program.wait()
