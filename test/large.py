#!/usr/bin/env python3
"""Gives the built program a whole book as its page, and checks what it saves and opens."""
import os
import random
import signal
from pathlib import Path
from xml.etree import ElementTree

from terminal import LIST, PAGE_DOWN, PIN, QUIT, SAVE, Terminal, paste

signal.alarm(240)  # This only ends a hang.
rng = random.Random(1)


def words(count):
    letters = "eeeeettttaaaooiinnsshhrrdlcumwfgypbvk"
    return " ".join("".join(rng.choices(letters, k=rng.randint(1, 8))) for _ in range(count))


# Every fifth line ends in a broken word, and so does the book.
page = "".join(words(12) + ("\n" if line % 5 else "-\n") for line in range(15_000))
page += "the end of circula-\ntion\n"
pasted, typed = words(100), " the end"
Path("book.txt").write_text(page)


def run(arguments, first_sight, keys):
    terminal = Terminal([os.environ["PROGRAM"], *arguments], is_controlling=False, stderr=None)
    terminal.type("", until=first_sight)
    terminal.type(keys + QUIT)
    assert terminal.wait() == 0


run(["book.txt", "--out", "saved"], "Poem", f"{paste(pasted)}{typed}{paste(' circ')}\t{PIN}")

poem = pasted + typed + " circulation"
blacked_out = Path("saved/poem-001.page.txt").read_text(encoding="utf-8")
picture = ElementTree.parse("saved/poem-001.page.svg").getroot()
assert Path("saved/poem-001.txt").read_text() == poem + "\n"
assert len(blacked_out) == len(page) and blacked_out.endswith("circula█\ntion\n")
assert all(kept in (source, "█") for kept, source in zip(blacked_out, page))
for text in blacked_out, "".join(picture.itertext()):
    assert "".join(filter(str.isalpha, text)) == poem.replace(" ", "")

# With the book gone and the folder moved, the poem opens and is saved again just as it was. That's
# first by --open, and then from the end of a long list.
Path("book.txt").unlink()
Path("saved").rename("moved")
run(["--open", "moved/poem-001.txt", "--out", "again"], "Opened", SAVE)

for number in range(2, 10_001):
    Path(f"again/poem-{number:03}.txt").write_text("sea\n")
run(["--out", "again"], "Poem", LIST + PAGE_DOWN * 500 + "\r!")

for ending in "txt", "draft", "page.txt", "page.svg":
    original = Path(f"moved/poem-001.{ending}").read_bytes()
    assert Path(f"again/poem-001.{ending}").read_bytes() == original
assert Path("again/poem-10001.txt").read_text() == poem + "!\n"
assert Path("again/poem-10001.page.txt").read_text(encoding="utf-8") == blacked_out
