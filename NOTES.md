# Notes

## Open questions about the spec
None.

## Rules that must always hold
1. Every letter that I see on the blacked-out page is the source's own, in its original position,
   and read in order they spell my poem. A draft that would show anything else is refused.
2. If my poem can be found around my pinned words, it's found.
3. If it can't, the mark is on the first letter that can't be placed.
4. A word that I've pinned stays where it is until I free it, move it or delete it.
5. As many of my words as possible are whole words of the page, and the rest are pieced together
   from nearby letters. For a poem that's just been opened, rule 11 comes first.
6. If I'm offered a word, broken or not, and type it at the caret, it's found.
7. My poem isn't lost when I leave, or when I open another.
8. If the toy lets me start writing, it could save in my folder when it started.
9. No file that I open, that was in the folder, or that another member saves there, is ever changed,
   replaced or removed.
10. The word and line that the status names are those of the marked letter.
11. A poem that nobody has edited agrees with its draft, whatever characters it has and whichever
    version of the toy saved it. A poem that agrees opens with the same words, the same pins and the
    same blacked-out page as when it was saved.
12. A word that I've pinned can be moved whenever it has room, and moving it costs my poem no
    letter.
13. PgDn and PgUp can bring every line of the page into sight, in any terminal that shows one.

## Other rules
### Reading the page and the poem
- Letters match whatever their case. Accents are ignored on a to z, ſ is an s and ı is an i. The
  page shows its own spelling, and the poem keeps mine.
- æ, œ and ß are a letter each, so "caesar" doesn't find "Cæsar" whole. So is each of the joined
  consonants in त्य.
- Only letters and digits have to be found, so a comma never stops a poem. My punctuation shows on
  the page only where the page has the same right after that letter.
- An apostrophe between letters is inside a word. So "we'll" isn't the whole word "well", though it
  can lend its letters. A hyphen ends a word, except in a broken word of the page.
- Tabs become spaces, ligatures such as ﬁ are spelled out, and invisible characters are dropped. One
  that's attached to a letter, such as a joiner, stays with it but doesn't affect what it matches. A
  page with no letters is refused.
- The page keeps its lines, and a narrow terminal scrolls it. But if any line is over 100 columns,
  the page is wrapped at 72, once, as it's loaded. That's on the screen and in the picture: the
  saved text keeps the source's own lines. A wrapped letter counts as in its original position.

### Broken words
- Only the page's own line ends break a word, and blanks around them don't matter. A form feed is a
  line end of its own. Nothing is broken after a digit, or by a soft hyphen or any dash but `-`, and
  a script with no capitals has no broken words.
- A broken word is as good as the same word unbroken, and only the joined word is offered. For a
  word that's pieced together, letters on the two sides of the break are still a row apart, but two
  of my words on either side of it don't count as running together.
- My hyphen makes a break a word's edge only if it's a `-` that touches my word, and only on that
  side. That's for moving the word as well as for finding it. Otherwise the parts only lend their
  letters.

### Finding, pinning and moving
- A whole word wins however far down the page it is. Otherwise closeness is weighed against using up
  the page, and two of my words are kept from running together if that costs little.
- If words don't fit before a pin, the mark goes on the first letter that has no room, and not on
  the pinned word. Past the mark, only pinned words show, and no words are offered.
- A pin holds letters. Ones that I add to a pinned word are free, and Ctrl-P frees the whole word.
  An accent that I add to a pinned letter keeps the pin, unless it makes a different letter.
- A word moves to the next whole word in that direction if there is one, and otherwise to close
  letters. It never moves so far that a letter that was placed no longer fits, and never crosses
  another word's pin. With nowhere to go, the status is `That word can go no further that way.`
- A word that isn't all placed moves only if it has a pin, and then it moves whole, from its pins.
  If its other letters don't fit around those, any spelling that takes a pinned letter that way
  counts.

### The screen
- After saying why a letter can't be placed, the status adds `It's in “WORD”, on line N.` Lines are
  counted from 1 as I typed them, blank ones included. It wraps, to at most a third of the screen.
- The page scrolls to the letter before the caret, or to a word that's just been pinned, freed or
  moved. By hand, it scrolls eight lines or columns, or as many as are in sight if that's fewer.
- The words that remain stop where the rest of the poem would have no room. Each is listed once,
  but the count includes repeats. Tab writes the rest of one in lowercase, and doesn't finish a
  pinned word.
- A key that runs into a bug is undone, and the poem stays as it was.

### Starting, saving and leaving
- A bad page is reported first, then a poem that can't be opened, then a bad folder, and then a
  missing terminal. The refusal of a folder is one line on standard error, with its name, the reason
  and `--out`. A folder that the toy has made stays, even if nothing is saved in it.
- A blank poem isn't saved, and nor is one that the last save's four files still hold, byte for
  byte. A change to the pins alone is a change.
- A poem that's only partly found is saved whole. Its page shows the part that was found, and I'm
  told so.
- The highest number in the folder may be on any of the four kinds of file, but not one of more than
  nine digits, apart from zeros at its start. A number isn't free if a file has that name with any
  ending.
- A save that fails partway leaves the files that it wrote, and the next one takes a new number.
- Ctrl-C, closing the terminal and SIGTERM save too. If saving on the way out fails, the page and
  then the poem are printed, and the exit code is 1 unless a signal ended the program. After a
  signal, the toy first catches up with the keys that it has read, for up to ten minutes.

### Opening
- The draft of `NAME.txt` is `NAME.draft`. A file with any other ending has no draft. A bad draft is
  refused even if the poem's file was edited.
- A poem's file is read as a paste is, without the blanks at its end. Other line endings aren't an
  edit, but another capital, comma or blank line is.
- A poem opens with the caret at its end, in the usual view, which is blacked out as far as that.
- Blanks at its end aren't a change to an opened poem. While it's unchanged, its file alone is
  enough to spare a save as I move on, even if its draft has gone, and quitting and Ctrl-N say so.
  Once a revision has been saved, it's a poem like any other.
- The list has each file in my folder that's named `poem-`, digits and `.txt`. One that can't be
  read, or is a link that leads out of the folder, is listed as unreadable. If the folder can't be
  listed, the status says why.
- In the list, Home and End move too, and Ctrl-Q, Ctrl-C and Ctrl-Z work as usual. The keys that
  write, pin or save do nothing.
- Enter in the list saves my poem even if the other one is then refused. Unless that save fails, the
  status is only about the other poem, even if mine was only partly found or was left in its file.
