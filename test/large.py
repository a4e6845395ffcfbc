#!/usr/bin/env python3
"""Gives the built program a whole book as its page, and checks the files that it saves."""
import fcntl
import os
import pty
import random
import signal
import struct
import subprocess
import termios
from pathlib import Path
from xml.etree import ElementTree

signal.alarm(240)  # This only ends a hang.
rng = random.Random(1)


def words(count):
    letters = "eeeeettttaaaooiinnsshhrrdlcumwfgypbvk"
    return " ".join("".join(rng.choices(letters, k=rng.randint(1, 8))) for _ in range(count))


def read(terminal):
    try:
        return os.read(terminal, 1 << 16)
    except OSError:  # This is how Linux says that the program has closed its end.
        return b""


page = "".join(words(12) + "\n" for _ in range(15_000))
pasted, typed = words(100), " the end"
Path("book.txt").write_text(page)

terminal, programs_end = pty.openpty()
fcntl.ioctl(terminal, termios.TIOCSWINSZ, struct.pack("4H", 24, 80, 0, 0))
command = [os.environ["PROGRAM"], "book.txt", "--out", "saved"]
program = subprocess.Popen(command, stdin=programs_end, stdout=programs_end, start_new_session=True)
os.close(programs_end)

shown = b""
while b"Poem" not in shown:
    output = read(terminal)
    assert output, shown
    shown += output

os.write(terminal, f"\x1b[200~{pasted}\x1b[201~{typed}\x11".encode())
while read(terminal):
    pass
assert program.wait() == 0

poem = pasted + typed
blacked_out = Path("saved/poem-001.page.txt").read_text(encoding="utf-8")
picture = ElementTree.parse("saved/poem-001.page.svg").getroot()
assert Path("saved/poem-001.txt").read_text() == poem + "\n"
assert len(blacked_out) == len(page)
assert all(kept in (source, "█") for kept, source in zip(blacked_out, page))
for text in blacked_out, "".join(picture.itertext()):
    assert "".join(filter(str.isalpha, text)) == poem.replace(" ", "")
