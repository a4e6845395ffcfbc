# Reviews

## 2027-01-09, at 012edc6
Everything here was seen on the built program, in a real terminal. ` / ` stands for a line break,
and "the old build" is 320f2a1, from before broken words were joined.

### Bugs
1. **A word that's typed with its hyphen, just as the page breaks it, is often scattered over other
   words.** The right answer for each of these is the two parts and the hyphen, where they stand.
   README.md says that `well-known` "is pieced together from its letters", rule 5 asks for nearby
   letters, and the ticket shows the hyphen if I type it. The parts are on different lines, so they
   wouldn't run together. The old build gives the right answer for all four.

   | The page | Type | What's saved |
   |-|-|-|
   | `a well- / known man, who took no wine` | `well-known` | `█ well- / █████ ████ ███ ███k no w█n█` |
   | `we shall meet a well- / known man` | `well-known` | `we ███ll ████ █ █████ / known ███` |
   | `it was a sea- / side town, and he said so, indeed` | `sea-side` | `██ ███ █ sea- / ████ █████ ███ ██ ████ s██ i█de██` |
   | `I shall go to- / morrow or from sorrow die` | `to-morrow` | `█ █████ ██ to- / ██████ ██ ███m █orrow ███` |

   It's the usual result on a real page. I put ten such words, like `grey- / headed`, at three places
   in the sample and in 8 KB of other prose, wherever neither part was also a word of that page. Of
   51 tries, 32 took letters from elsewhere. The ticket's case 6 has no other letters to take.
2. **Very rare: a poem that nobody edited opens as edited, without its pins.** On `the sea and me`,
   type `sea`, Ctrl-P, and paste a space, the Arabic number sign U+0600 and a space. Quit, and run
   with `--open poems/poem-001.txt`. It should open with its pin, by rule 11. The status is
   `Opened poem-001.txt without pins: it was edited after it was saved.`

### For the owner to decide
These look deliberate, or are gaps that README.md or NOTES.md names, but they could hurt a user.
- **There's no autosave.** SIGKILL loses the poem. So does closing the terminal once the folder has
  stopped taking files.
- **Some scans' broken words aren't joined.** "circula" and "tion" are still offered if the line
  ends with a soft hyphen, `‐` or `¬`, or if a form feed follows the line break, as between pages.
- **Accents never decide.** On `schon schön`, the poem `schön` shows `schon`, which is another word,
  and Words left doesn't list `schön`. And `caesar` is scattered though the page has `Cæsar`.
- **Hebrew comes out backwards in the picture.**
- **A number can be used twice.** Save two poems, and take the first one's files away. The next save
  is `poem-001` again, so it comes last in the list, and would clash with a collected copy.
- **Enter in the list saves without saying so.** The status is just `Opened poem-001.txt.`, even if
  my poem was only partly found, or was left in its file. NOTES.md says that I'm told of both, but
  an earlier ticket gave that exact status.
- **A key that changes nothing can shift an older poem** (NOTES.md's open question). Save `be` on
  `be- / cause I will be` with the old build, open it, and press Delete at its end. The word moves to
  the last `be`. Ctrl-S then saves a copy, and the first files stay as they were.

### What else was tried, and held
- 15,000 random sessions with broken words, pins, moves and Tab, against a separate model of what
  shows, how far the poem is found, and how many words are whole. Each saved poem was reopened and
  saved again, and gave the same files.
- 15,000 more in many scripts, with lone signs, joiners and emoji, for panics, a well-formed picture
  and reopening. Three met bug 2. The only other difference was in the blanks that end a poem.
- 300 poems from the old build opened with the same page, and Ctrl-S made no copy.
- In bash and dash: closing the terminal, and Ctrl-Z followed by `bg`, `fg`, `kill`, `exit` or
  closing it. The poem was saved whenever the toy ended.
- The folder removed, renamed, linked or replaced by a file while in use, eight toys saving at once,
  pipes as the page and the poem, and terminals from 0x0 to 1000x1000.
- Pages of 1 MB: prose, one line, no spaces, Chinese, and one word broken 250,000 times. With a poem
  of 100 words, a key took 0.7 s at most. Memory peaked at 280 MB.

## 2027-01-09, a second review, at 69e362e
The code is the same as above, so those two bugs are still open. This review looked elsewhere, and
everything here was seen on the built program, in a terminal.

### Bugs
1. **A pinned word can't be moved when it's in the way, and the status gives a false reason.** On
   `was it calm? it was`, type `was`, Ctrl-P, Home, `calm` and a space. The `c` is marked, as it
   should be. Now press End and Ctrl-F.
   - The right answer is `███ ██ calm█ ██ was`, with `was` pinned. NOTES.md says that a word "moves
     to the next whole word in that direction if there is one", and that move finds the whole poem.
   - Nothing moves. The status is `That word has no place on the page yet.`, though the word shows
     on the page at its pin. Quitting saves `was ██ █████ ██ ███`.

   It's the same on the sample, with `me` pinned and `sea` put before it. Ctrl-P gets me out, by
   freeing the word.
2. **In a short terminal, PgDn and PgUp jump over lines of the page.** Start on the sample at 80x15,
   as in an editor's terminal pane. PgDn shows lines 1–4, 9–12, 17–20, 25–28 and 27–30. PgUp then
   shows 19–22, 11–14, 3–6 and 1–4. README.md says that these keys scroll the page, so each line
   should come into sight, but 7, 8, 15, 16, 23 and 24 never do. At 80x18 a line is skipped at each
   step, and at 80x19 none is.

### For the owner to decide
- **Tab drops the page's capitals.** `Mc` is offered `McDonald`, but Tab writes `Mcdonald`, and
  that's what's saved. It also writes `O'brien` and `Xiv`. Neither README.md nor NOTES.md says so.
- **Tab doesn't finish a pinned word.** On `by the seaside`, type `sea`, Ctrl-P and Tab. The status
  is `No word on the page finishes that.`, though the word is pinned on `seaside`.
- **Words left can't be scrolled.** On the sample at 80x24, it counts 315 and lists 31.
- **Pins can be lost on quitting.** Open a poem, have someone remove its draft, and quit. The status
  is `That poem is still in poems/poem-001.txt.`, but its pins and its page's text are in no file.
- **A save that fails partway leaves a poem with no draft.** With a limit on file size, Ctrl-S and
  then Ctrl-Q each failed and said so, and each left one more copy of the poem's file.
- **Some accents have to be typed.** `soren` isn't found on `Søren`, nor `οδος` on `οδός`, nor
  `замок` on `за́мок`.
- **The picture is one sheet, however long the page.** For a book of 1 MB, it's 936 by 412,704
  pixels, which is no use for printing.

### What else was tried, and held
- 36 random sessions with resizing and scrolling, on accented, Chinese, Thai, wide and wrapped
  pages. The screen matched a fresh redraw, and its blacked-out page matched the saved one.
- Tab through every Unicode letter that has a case. Each finished word was found whole.
- Pastes and characters that arrive in pieces, control keys and bad bytes in a paste, other
  terminals' Home and End, and keys typed ahead through the list. Nine terminal settings, including
  no color.
- Two dozen odd command lines, a file in the folder whose name isn't UTF-8, poems opened through
  links, SIGQUIT, and a list of 20,000 poems.
- Slips: a book, a draft or a picture given to `--open`, and a chapter pasted as its own poem. No
  key took over 5 s, and memory peaked at 840 MB. Pages of 5 and 18 MB were saved and reopened, at
  about 200 MB of memory for each MB.

The picture wasn't looked at, since there was nothing here to draw it with.
