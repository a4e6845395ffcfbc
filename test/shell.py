#!/usr/bin/env python3
"""Starts the built program from a shell, stops it with Ctrl-Z, and brings it back with fg."""
import fcntl
import os
import pty
import select
import signal
import struct
import subprocess
import termios
from pathlib import Path

signal.alarm(240)  # This only ends a hang.

prompt, enters_screen, leaves_screen = "ready> ", "\x1b[?1049h", "\x1b[?1049l"
terminal, shells_end = pty.openpty()
fcntl.ioctl(terminal, termios.TIOCSWINSZ, struct.pack("4H", 24, 80, 0, 0))

# This shell has no line editor, which would set the terminal's modes itself.
shell = subprocess.Popen(
    ["sh", "-i"],
    stdin=shells_end,
    stdout=shells_end,
    stderr=shells_end,
    env={"PS1": prompt, "PROGRAM": os.environ["PROGRAM"], "TERM": "xterm", "PATH": os.defpath},
    start_new_session=True,
    preexec_fn=lambda: fcntl.ioctl(0, termios.TIOCSCTTY, 0),
)


def press(keys, until):
    os.write(terminal, keys.encode())
    shown = b""
    while until.encode() not in shown:
        assert select.select([terminal], [], [], 30)[0], f"{keys!r} didn't show {until!r}: {shown}"
        shown += os.read(terminal, 1 << 16)
    return shown.decode(errors="replace")


press("", until=prompt)
usual_modes = termios.tcgetattr(terminal)
press('"$PROGRAM"\n', until="Type a poem")

shown = press("never mind\x1a", until=prompt)
assert os.tcgetpgrp(terminal) == shell.pid and termios.tcgetattr(terminal) == usual_modes
assert leaves_screen in shown and "\x1b[?2004l" in shown  # The second ends bracketed pasting.

# The page has these words too, but not at the start of a pane.
assert enters_screen in press("fg\n", until="│ never mind ")
assert "Saved poems/poem-001.txt" in press(" the\x11", until=prompt)
assert Path("poems/poem-001.txt").read_text() == "never mind the\n"

os.write(terminal, b"exit\n")
assert shell.wait() == 0
