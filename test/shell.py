#!/usr/bin/env python3
"""Starts the built program from a shell, stops it with Ctrl-Z, and brings it back with fg."""
import os
import signal
import termios
from pathlib import Path

from terminal import CTRL_Z, ENDS_PASTING, ENTERS_SCREEN, LEAVES_SCREEN, QUIT, Terminal

signal.alarm(240)  # This only ends a hang.

prompt = "ready> "

# This shell has no line editor, which would set the terminal's modes itself.
shell = Terminal(
    ["sh", "-i"],
    env={"PS1": prompt, "PROGRAM": os.environ["PROGRAM"], "TERM": "xterm", "PATH": os.defpath},
)


def press(keys, until):
    return shell.type(keys, until, timeout=30)


press("", until=prompt)
usual_modes = termios.tcgetattr(shell.fd)
press('"$PROGRAM"\n', until="Type a poem")

shown = press("never mind" + CTRL_Z, until=prompt)
assert os.tcgetpgrp(shell.fd) == shell.program.pid and termios.tcgetattr(shell.fd) == usual_modes
assert LEAVES_SCREEN in shown and ENDS_PASTING in shown

# The page has these words too, but not at the start of a pane.
assert ENTERS_SCREEN in press("fg\n", until="│ never mind ")
assert "Saved poems/poem-001.txt" in press(" the" + QUIT, until=prompt)
assert Path("poems/poem-001.txt").read_text() == "never mind the\n"

shell.type("exit\n")
assert shell.wait() == 0
