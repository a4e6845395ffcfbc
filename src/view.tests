import system { FakeDisk }
import ./keyboard {
  back, backspace, ctrl_w, down, end, escape, forward, home, list, look, new_poem, page_down,
  page_up, paste, pin, right, save, shift_left, up, word_left,
}
import ./page { Page }
import ./sights { Screen }

with Fs, Disk, FileInfo, FileControl = FakeDisk.new()

const prose = "The season of light,\nand the sea at last."

fn frame_after(text: Str, typed: Str, size: (Int, Int) = (80, 24)) -> Frame {
  var screen = Screen.new(State { app: App.new(Page.new(text), "poems") }, size)
  screen.render(typed)
}

fn screen_after(typed: Str) -> Text { frame_after(prose, typed).text() }

fn text_in(frame: Frame, style: Style) -> Text {
  frame.runs().flat_map(row => row.filter(run => run.style == style)).map(run => run.text).join("")
}

test "the page is blacked out as far as the caret" {
  expect screen_after("").contains("The season of light,")
  expect screen_after("the light").contains("The ▇▇▇▇▇▇ ▇▇ light,")
  expect screen_after("the light").contains("and the sea at last.")
  expect screen_after("the light{home}").contains("The season of light,")
}

test "the page can be seen all blacked out, or uncovered" {
  expect screen_after("the light{look}").contains("▇▇▇ ▇▇▇ ▇▇▇ ▇▇ ▇▇▇▇▇")
  expect screen_after("the light{look}{look}").contains("The season of light,")
}

test "the first letter that can't be placed is marked, with the reason" {
  expect text_in(frame_after(prose, "the lazy sea"), marked_letter) == "z"
  expect screen_after("the lazy sea").contains("This page has no “z”.")
  expect screen_after("light of").contains("No “o” is left on the page.")
  expect screen_after("sea{pin} light").contains("No “i” is left around the pinned words.")
}

fn status_after(text: Str, typed: Str) -> Text {
  frame_after(text, typed).text().lines()[22].trim_end()
}

test "the status names the marked letter's word and line" {
  page = "the sea was calm"
  expect status_after(page, "the\r\rcalm lake")
    == "No “l” is left on the page. It's in “lake”, on line 3."
  expect status_after(page, paste("the Breeze's{"\ra".repeat(7)}"))
    == "This page has no “B”. It's in “Breeze's”, on line 1."
  expect status_after(page, "was{pin}{home}calm ")
    == "No “c” is left around the pinned words. It's in “calm”, on line 1."
}

test "the status wraps for a long word, but leaves room for the poem" {
  word = "z".repeat(200)
  expect screen_after(word).replace("\n", "").replace(" ", "").contains("“{word}”,online1.")
  expect screen_after(paste(word.repeat(15))).contains("││ zzz")
}

test "on a small screen, a status that wraps leaves a row each of the page and the poem" {
  screen = frame_after("the sea", "the {"z".repeat(each(1, 20, 200))}\rend", (30, 13)).text()
  expect screen.contains("│ the sea ") and screen.contains("│ end ")
}

test "a pinned word is highlighted on the page and in the poem" {
  expect text_in(frame_after(prose, "the sea{pin}"), page_view.pinned) == "seasea"
  expect screen_after(pin).contains("Put the caret on a word first.")
}

test "the poem is shown line by line, with the cursor at the caret" {
  frame = frame_after(prose, "light\rat last")
  expect frame.text().contains("││ light  ") and frame.text().contains("││ at last  ")
  expect frame.cursor == (39, 2)
}

test "the words that remain are listed, and Tab finishes the first that fits" {
  expect screen_after("light ").contains("Words left: 5")
  expect screen_after("light ").contains("││ and the sea at last ")
  expect screen_after("the s").contains("││ season sea ")
  expect screen_after("the s\t").contains("││ the season ")
  expect screen_after("last\t").contains("No word on the page finishes that.")
}

test "Tab finishes a word that's been typed as far as its apostrophe" {
  expect frame_after("people’s hats", "people'\t").text().contains("││ people's ")
}

test "a broken word is listed whole, and stays on its two lines with its hyphen blacked out" {
  scanned = "the circula-\ntion of the sea"
  fresh = frame_after(scanned, "").text()
  expect fresh.contains("Words left: 5") and fresh.contains("││ the circulation of sea ")

  finished = frame_after(scanned, "circ\t").text()
  expect finished.contains("│ ▇▇▇ circula▇ ") and finished.contains("│ tion of the sea ")
  expect finished.contains("││ circulation ")
}

test "a word can be moved along the page" {
  expect screen_after("the{forward}").contains("▇▇▇ the sea at last.")
  expect screen_after("the{forward}{back}").contains("The season of light,")
  expect screen_after("the{back}").contains("That word can go no further that way.")
}

fn page_after(text: Str, typed: Str) -> Text {
  frame_after(text, typed + look)
    .text()
    .lines()[1]
    .split_text("│")
    .list()[1]
    .trim()
    .replace("▇", "█")
}

const no_further = "That word can go no further that way."

test "a pinned word that's in the way can be moved out of it" {
  (page, typed) = ("was it calm? it was", "was{pin}{home}calm {end}")
  expect status_after(page, typed + back) == no_further
  expect page_after(page, typed + back) == "was ██ █████ ██ ███"

  moved = typed + back + forward
  expect page_after(page, moved) == "███ ██ calm█ ██ was"
  expect text_in(frame_after(page, moved), page_view.pinned) == "waswas"
  expect text_in(frame_after(page, moved), marked_letter) == ""
}

test "a pinned word moves even if the mark is still there afterwards" {
  (page, moved) = ("was it was calm? it was", "was{pin}{home}calm {end}{forward}")
  expect page_after(page, moved) == "███ ██ was █████ ██ ███"
  expect text_in(frame_after(page, moved), marked_letter) == "c"
  expect page_after(page, moved + forward) == "███ ██ ███ calm█ ██ was"
}

test "a word that moves crosses no other pin, and one with no place or pin doesn't move" {
  (page, typed) = ("was it calm? it was", "was{pin} it{pin}{home}calm {right}{forward}")
  expect page_after(page, typed) == "was it █████ ██ ███"
  expect status_after(page, typed) == no_further
  expect status_after(page, "calm zoo was{forward}") == "That word has no place on the page yet."
}

test "the page follows a word that's moved, though it's past the mark" {
  tall = "omega\n" + "x\n".repeat(60) + "omega"
  expect frame_after(tall, "omega{pin}{home}z {forward}").text().contains("lines 43–62 of 62")
}

test "words that shift are named and highlighted until the next key" {
  expect screen_after("sea o").contains("Shifted “sea” to make room.")
  expect screen_after("sea o{backspace}").contains("Shifted “sea” back.")
  expect text_in(frame_after(prose, "sea o"), page_view.just_shifted) == "sea"
  expect text_in(frame_after(prose, "sea of"), page_view.just_shifted) == ""
}

test "a save says where the poem went, and whether it was all found" {
  expect screen_after(save).contains("There's no poem to save yet.")
  expect screen_after("sea{save}").contains("Saved poems/poem-001.txt and its page.\n")
  expect screen_after("lazy{save}").contains("Only part of the poem was found.")
  expect Fs.files["poems/poem-002.txt"] == "lazy\n"
}

test "a new poem begins only once the last one is saved" {
  expect screen_after("sea{new_poem}").contains("Type a poem.")
  expect Fs.files["poems/poem-001.txt"] == "sea\n"

  Fs.free_bytes = 0
  screen = screen_after("light{new_poem}")
  expect screen.contains("Not saved") and screen.contains("││ light ")
}

test "the reminder of the keys fits in 80 columns" {
  expect screen_after("").contains(keys.reminder) and keys.reminder.contains("^R")
}

test "a pasted poem is found" {
  expect screen_after(paste("light\rat last")).contains("▇▇▇ ▇▇▇ ▇▇▇ at last.")
}

test "the page follows the poem, and can be scrolled by hand" {
  tall = "first\n" + "x\n".repeat(60) + "omega"
  expect frame_after(tall, "omega").text().contains("lines 43–62 of 62")
  expect frame_after(tall, page_down).text().contains("lines 9–28 of 62")
  expect frame_after(tall, "{page_down}f").text().contains("lines 1–20 of 62")
}

const sample: Str = embed "sample.txt"

test "PgDn and PgUp move eight lines, or as many as are in sight if that's fewer" {
  for presses, lines in ["1–4", "5–8", "9–12", "13–16", "17–20", "21–24", "25–28", "27–30"] {
    expect frame_after(sample, page_down.repeat(presses), (80, 15))
      .text()
      .contains(" {lines} of 30")
  }

  expect frame_after(sample, page_down.repeat(7) + page_up, (80, 15))
    .text()
    .contains(" 23–26 of 30")
  expect frame_after(sample, page_down).text().contains(" 9–21 of 30")
}

test "the page follows a word that's moved with the caret at its start" {
  tall = "first omega\n" + "x\n".repeat(60) + "omega"
  expect frame_after(tall, "first omega{word_left}{forward}").text().contains("lines 43–62 of 62")
}

test "a word that's just been pinned, freed or moved is in sight, wherever the caret is in it" {
  gap = "\n" + "x\n".repeat(40)
  page = "first{gap}omega{gap}{"x ".repeat(40)}omega{gap}omega{gap}last"
  caret = "{word_left}{word_left}" + right.repeat(each(0..=5))
  action = each(pin, pin + pin, forward, forward + forward, forward + back, forward + look)
  frame = frame_after(page, "first omega last{caret}{action}", each((80, 24), (40, 14)))

  // At these sizes, the page is above the poem.
  expect frame.text().cut_text("Poem").0.contains("omega")
}

test "a narrow terminal scrolls the page sideways, and doesn't wrap it" {
  wide = "first " + "x ".repeat(30) + "omega."
  expect frame_after(wide, "omega", (40, 14)).text().contains("▇ omega.")
  expect not frame_after(wide, "omega{shift_left}", (40, 14)).text().contains("omega.")
}

test "a screen of any size can be drawn" (columns: u8, rows: u8) {
  _ = frame_after(prose, "the sea{pin}\rlazy", (Int(columns), Int(rows % 50)))
}

fn fill_folder(count: Int) {
  for number in 1..=count { Fs.write_file("poems/poem-{number.zero_pad(3)}.txt", "sea") }
}

fn selected_after(typed: Str) -> Text {
  ui.highlighted_text(frame_after(prose, list + typed)).trim().cut(' ').0
}

test "the arrows and the page keys move through the list, which always starts at its top" {
  fill_folder(60)
  expect selected_after("") == "060" and selected_after(up) == "060"
  expect selected_after(down + down + up) == "059"
  expect selected_after(page_down) == "040" and selected_after(page_down + down + page_up) == "059"
  expect selected_after(down.repeat(70)) == "001"
  expect selected_after(page_down + escape + list) == "060"
  expect screen_after("{list}{down}{down}\r").contains("Opened poem-058.txt")
}

test "typing in the list does nothing, and Esc goes back to the screen as it was" {
  fill_folder(3)
  before = copy Fs.files
  var typing =
    "\t{backspace}{ctrl_w}{pin}{back}{forward}{look}{save}{new_poem}{list}" + paste("a\rb")
  for code in 32..127 { typing.push_char(Char(u8(code))) }
  expect selected_after(down + typing) == "002"

  tall = "first\n" + "x\n".repeat(60) + "omega"
  writing = "first{pin} omega{word_left}{look}{page_up}"
  (then, now) = (frame_after(tall, writing), frame_after(tall, writing + list + typing + escape))
  expect now.runs() == then.runs() and now.cursor == then.cursor and Fs.files == before
}

test "nothing opens if my poem can't be saved" {
  fill_folder(1)
  Fs.free_bytes = 0
  screen = screen_after("light{list}\r")
  expect screen.contains("Not saved") and screen.contains("││ light ")
}

test "I can open my own last save, and doing so makes no copy" {
  expect screen_after("sea{save}{list}\r{list}\r").contains("Opened poem-001.txt.")
  expect Fs.files.size == 4
}

test "a poem opens with its end in sight, wherever the page was scrolled to" {
  Fs.write_file("poems/poem-001.txt", "omega")
  tall = "first\n" + "x\n".repeat(60) + "omega"
  expect frame_after(tall, "{look}{page_down}{list}\r").text().contains("Page · lines 43–62 of 62")
}

test "the status of a poem that opens with a mark leaves room for the poem" {
  Fs.write_file("poems/poem-001.txt", "z".repeat(3000))
  screen = screen_after("{list}\r")
  expect screen.contains("it has no draft. This page has no “z”.") and screen.contains("││ zzz")
}

test "the status says why a folder can't be listed, and the list why a poem has no line" {
  Fs.write_file("poems/poem-001.txt", [0xff])
  expect screen_after(list).contains("001  (can't be read)")
  Fs.list.answer_next(:failed(:denied))
  expect screen_after(list).contains("Can't list the poems: \"poems\": access is denied")
}

test "the list can be drawn and used at any size" (columns: u8, rows: u8) {
  fill_folder(30)
  _ = frame_after(prose, "{list}{page_down}{up}", (Int(columns), Int(rows % 50)))
  _ = frame_after(prose, "{list}{page_down}\r", (Int(columns), Int(rows % 50)))
}
