#!/usr/bin/env python3
"""Interrupts the built program at the worst moments, and checks that the poem is saved anyway."""
import os
import signal
import subprocess
import termios
import time
from pathlib import Path

from terminal import CTRL_C, LEAVES_SCREEN, QUIT, Terminal, paste

signal.alarm(240)  # This only ends a hang.

# On a page this long, a save or a key takes long enough to be interrupted.
page = "call me the sea at last and so on to the end\n" * 10_000
Path("book.txt").write_text(page)


class Writer(Terminal):
    def __init__(self, folder, *options):
        command = [os.environ["PROGRAM"], "book.txt", "--out", folder, *options]
        super().__init__(command, stderr=subprocess.DEVNULL)
        self.folder = Path(folder)
        self.type("", until="Words left")

    def set_output(self, action):
        programs_end = os.open(self.device, os.O_RDWR | os.O_NOCTTY)
        termios.tcflow(programs_end, action)
        os.close(programs_end)

    def stall_between_frames(self):
        self.set_output(termios.TCOOFF)

    def stall_in_a_frame(self):
        """At this size, a frame is more than the terminal holds unless somebody reads it."""
        self.resize(500, 500)
        self.type("", until="lines 1–496 ")

    def saved_while_stalled(self):
        deadline = time.monotonic() + 30
        while not (self.folder / "poem-001.page.svg").exists():
            assert time.monotonic() < deadline, f"{self.folder}: nothing was saved"
            time.sleep(0.05)
        self.set_output(termios.TCOON)
        return self.saved_poem()

    def saved_poem(self):
        self.wait()
        assert len((self.folder / "poem-001.page.txt").read_text(encoding="utf-8")) == len(page)
        assert (self.folder / "poem-001.page.svg").exists()
        return (self.folder / "poem-001.txt").read_text()


writer = Writer("terminated")
writer.type(paste("sea me"), until="sea me")
writer.program.terminate()
assert writer.saved_poem() == "sea me\n"
assert writer.program.returncode == -signal.SIGTERM

writer = Writer("ctrl-c-twice")
writer.type("sea me" + CTRL_C, until=LEAVES_SCREEN)
writer.program.send_signal(signal.SIGINT)
assert writer.saved_poem() == "sea me\n"

writer = Writer("quit-and-closed")
writer.type("sea me" + QUIT, until=LEAVES_SCREEN)
os.close(writer.fd)
assert writer.saved_poem() == "sea me\n"

# A poem that came through a named pipe isn't there any more, and nobody will write to it again.
os.mkfifo("pipe.txt")
subprocess.Popen("echo sea me > pipe.txt", shell=True)
writer = Writer("piped", "--open", "pipe.txt")
writer.type(QUIT)
assert writer.saved_poem() == "sea me\n"

# These keys take longer than the few seconds that a program usually gets after a signal.
poem, backlog = "sea me " * 40, "at last " * 3 + "end"
writer = Writer("backlog")
writer.type(paste(poem), until="sea me")
writer.type(backlog)
time.sleep(1)
writer.program.terminate()
saved = writer.saved_poem().strip()
assert saved.startswith(poem.strip()) and (poem + backlog).startswith(saved)

# A terminal can stop taking output for good, as when a connection to it hangs.
ways_to_leave = {
    "ctrl-q": lambda writer: writer.type(QUIT),
    "ctrl-c": lambda writer: writer.type(CTRL_C),
    "sigterm": lambda writer: writer.program.terminate(),
    "sighup": lambda writer: writer.program.send_signal(signal.SIGHUP),
}
for stall in Writer.stall_between_frames, Writer.stall_in_a_frame:
    for way, leave in ways_to_leave.items():
        writer = Writer(f"{stall.__name__}-{way}")
        writer.type(paste("sea me"), until="sea me")
        stall(writer)
        leave(writer)
        assert writer.saved_while_stalled() == "sea me\n"
