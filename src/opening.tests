import file_details
import system { FakeDisk }
import unicode
import ./blackout
import ./examples { erasure_of, first_save, save_as_first }
import ./poem { Motion }
import ./shelf { Shelf }

with Fs, Disk, FileInfo, FileControl = FakeDisk.new()

fn open_on_calm() -> Opened {
  files = Files.in_folder("poems", "poem-001")
  open(files, Frozen.of(Page.new("the sea was calm")))
}

fn has_pins(work: Erasure) -> Bool { work.poem.typed.any(one => one.pin is not none) }

test "a file agrees with its draft if it reads the same, whatever its line endings" {
  var work = erasure_of("sea and sea", "sea\n\nand| \n")
  expect work.toggle_pin()
  save_as_first(work)
  Fs.write_file(
    "poems/poem-001.txt",
    each("sea\n\nand\n", "sea\n\nand", "\u{feff}sea\r\n\r\nand\r\n", "sea\n\nand\t\u{200b}\n\n"),
  )

  opened = open_on_calm()
  expect opened.agreement is :agrees and opened.work.poem == work.poem.trimmed()
}

// Saves the poem in an empty folder, and opens it. Reading it mustn't call for a copy, either.
fn check_opens_as_saved(work: Erasure, line_end: Str = "\n") {
  io.remove_tree("poems")
  save_as_first(work)
  io.save("poems/poem-001.txt", io.read_text("poems/poem-001.txt").replace("\n", line_end))
  opened = open_on_calm()
  expect opened.agreement is :agrees and opened.work.poem == work.poem.trimmed()
  expect blackout.text(opened.work) == blackout.text(work)

  var shelf = Shelf.new("poems")
  shelf.set_origin(opened.file, opened.work)
  expect shelf.still_in(opened.work) is not none and shelf.still_saved_as(opened.work) == "poem-001"
}

fn pinned_sea() -> Erasure {
  var work = erasure_of("the sea and me, 1 🇺🇸 한", "sea")
  expect work.toggle_pin()
  work
}

test "a poem that nobody edited opens as it was saved, whatever odd character it ends with" {
  // Each block gets a fresh disk, since one slows down over thousands of saves.
  block = each(0..0x200)
  for code in block * 0x100..(block + 1) * 0x100 {
    char = Char.of(u32(code)) else continue
    is_odd =
      char.is_space() or unicode.char_width(char) == 0 or unicode.grapheme_count("{char} ") == 1
    if not is_odd { continue }
    for ending in ["{char} ", " {char}", " {char} \u{a0}"] {
      var work = pinned_sea()
      work.apply(:insert(ending))
      check_opens_as_saved(work)
    }
  }
}

// Blanks, and pieces that Unicode joins to what's before or after them.
table Odd      | text: Str {
  space        | " "
  line         | "\n"
  tab          | "\t"
  no_break     | "\u{a0}"
  wide_space   | "\u{3000}"
  joiner       | "\u{200d}"
  selector     | "\u{fe0f}"
  accent       | "\u{301}"
  number_sign  | "\u{600}"
  signed_space | "\u{600} "
  signed_digit | "\u{600}1"
  reph         | "\u{d4e}"
  half_flag    | "🇺"
  emoji        | "👩"
  jamo         | "\u{1112}"
  jamo_vowel   | "\u{1161}"
  filler       | "\u{3164}"
  half_form    | "स्"
  letter       | "e"
}

test "a poem that nobody edited opens as it was saved, wherever odd characters were typed" (
  turns: [(Odd, Odd, Motion, Motion?); 6],
) {
  line_end = each("\n", "\r\n")
  var work = pinned_sea()
  for (first, second, motion, deletion) in turns {
    work.apply(:insert(first.text + second.text))
    work.move_caret(motion)
    if deletion is some(how_far) { work.apply(:delete(how_far)) }
    if not work.poem.text().is_blank() { check_opens_as_saved(work, line_end) }
  }
}

test "an edit to a poem's file costs the pins, but not the page" {
  save_as_first(first_save())
  edited = each("The sea", "the sea,", " the sea", "the\nsea", "the", "")
  Fs.write_file("poems/poem-001.txt", "{edited}\n")
  opened = open_on_calm()
  expect opened.agreement is :edited and not has_pins(opened.work)
  expect opened.work.poem.text() == edited and opened.work.poem.caret == edited.size
  expect opened.work.source.text == first_save().source.text
}

table Change | text: Str {
  space      | " "
  no_break   | "\u{a0}"
  line       | "\n"
  comma      | ","
  letter     | "e"
}

test "a character that's put into a poem or taken out of it is always an edit" (
  middle: [Change; 4],
) {
  text = "sea{middle.map(change => change.text).join("")}calm"
  work = erasure_of("the sea was calm", text)
  save_as_first(work)
  var shelf = Shelf.new("poems")
  shelf.set_origin("poems/poem-001.txt", work)

  for (at, char) in unicode.char_indices(text) {
    (before, after) = (text[..at], text[at..])
    for edited in [before + after[char.utf8_size()..]]
        + Change.all.map(change => before + change.text + after) {
      Fs.write_file("poems/poem-001.txt", "{edited}\n")
      expect open_on_calm().agreement is :edited
      expect shelf.still_in(work) is none and shelf.still_saved_as(work) is none
    }
  }
}

test "a text is read as a paste is" {
  Fs.write_file("poems/poem-001.txt", "\tthe\r\nि\x1bﬁ \r\n")
  opened = open_on_calm()
  expect opened.agreement is :missing and opened.work.poem.text() == "        the\nfi"
  expect opened.work.poem.caret == 14
}

test "a poem or a draft that can't be read is refused by name" {
  save_as_first(first_save())
  name = "poems/poem-001.{each("txt", "draft")}"
  file: Path = "poems/{name.trim_prefix("poems/")}"
  match each("not text", "locked", "folder") {
    "not text" => io.save(file, [0xff])
    "locked" => file_details.chmod(file, 0o200)
    else => {
      io.remove(file)
      io.make_folders(file)
    }
  }

  _ = open_on_calm() catch refusal {
    expect "{refusal}".starts_with("\"{name}\": ")
    return
  }

  panic("it opened")
}

test "a bad draft is refused even if the poem has been edited" {
  save_as_first(first_save())
  Fs.write_file("poems/poem-001.txt", "sea sky")
  Fs.write_file("poems/poem-001.draft", "")
  expect open_on_calm() fails :damaged_draft(_)
}
