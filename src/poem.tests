// In these tests, | is the caret.
fn poem_of(text: Str) -> Poem {
  (before, after) = text.cut('|')
  var poem = Poem.new()
  poem.apply(:insert(before + (after else "")))
  poem.caret = glyphs.split(before).size
  poem
}

fn Poem.with_caret(self) -> Text {
  glyphs.join(@glyphs()[..@caret]) + "|" + glyphs.join(@glyphs()[@caret..])
}

fn moved(text: Str, motion: Motion) -> Text {
  var poem = poem_of(text)
  poem.move_caret(motion)
  poem.with_caret()
}

fn edited(text: Str, change: Edit) -> Text {
  var poem = poem_of(text)
  poem.apply(change)
  poem.with_caret()
}

test "the caret moves by letters, words and lines" {
  expect moved("a|b", :left) == "|ab" and moved("a|b", :right) == "ab|"
  expect moved("the sea, |air", :word_left) == "the |sea, air"
  expect moved("the| sea, air", :word_right) == "the sea|, air"
  expect moved("a\nb|c\nd", :line_start) == "a\n|bc\nd"
  expect moved("a\nb|c\nd", :line_end) == "a\nbc|\nd"
  expect moved("abc\nd|e", :up) == "a|bc\nde"
  expect moved("abc|\nd\ne", :down) == "abc\nd|\ne"
  expect moved("|", each(Motion.all)) == "|"
}

test "text is inserted and deleted at the caret" {
  expect edited("a|d", :insert("b\r\nc")) == "ab\nc|d"
  expect edited("ab|c", :delete(:left)) == "a|c" and edited("a|bc", :delete(:right)) == "a|c"
  expect edited("the sea |air", :delete(:word_left)) == "the |air"
}

test "an accent that's typed by itself joins its letter" {
  var poem = poem_of("cafe")
  poem.apply(:insert("\u{301}"))
  expect poem.text() == "cafe\u{301}" and poem.typed.size == 4
}

test "a pin stays with its letters while a word is typed right in front of them" {
  var poem = poem_of("|o'er")
  poem.pin(poem.words()[0], [7, 8, 9])
  for key in ["a", " "] { poem.apply(:insert(key)) }
  poem.move_caret(:line_end)
  poem.apply(:insert(","))
  expect poem.text() == "a o'er,"
  expect poem.letters().map(typed => typed.pin) == [none, 7, 8, 9]
}

test "any edits leave the caret inside the poem" (steps: List<(Edit, Motion)>) {
  var poem = Poem.new()
  for (change, motion) in steps {
    poem.apply(change)
    poem.move_caret(motion)
    expect poem.caret <= poem.typed.size
  }
}

// Pieces that Unicode joins to what's beside them, and some that it doesn't.
table Joining | text: Str {
  consonant   | "त"
  syllable    | "कि"
  half_form   | "स्"
  virama      | "\u{94d}"
  bengali     | "ক্ষ"
  joiner      | "\u{200d}"
  non_joiner  | "\u{200c}"
  jamo        | "\u{1112}"
  jamo_vowel  | "\u{1161}"
  hangul      | "한"
  thai        | "น้ำ"
  accent      | "\u{301}"
  vowel_sign  | "ि"
  thai_vowel  | "ำ"
  tab         | "\t"
  latin       | "e"
  space       | " "
  line        | "\n"
}

test "a poem's characters depend on its text, and not on how it was typed" (
  turns: [(Joining, Motion, Motion?); 12],
) {
  var poem = Poem.new()
  for (piece, motion, deletion) in turns {
    poem.apply(:insert(piece.text))
    poem.move_caret(motion)
    if deletion is some(how_far) { poem.apply(:delete(how_far)) }
    expect poem.glyphs() == glyphs.split(poem.text())
  }
}

// Every character of the first two planes, which have all of the signs and accents.
fn characters() -> List<Char> {
  List.filled_by(0x20000, code => Char.of(u32(code))).filter_map(c => c)
}

test "any character is read the same way if what's beside it is typed afterwards" {
  var misread = List<Text>()
  for char in characters() {
    for (first, then) in [("{char}", "क"), ("1", "{char}")] {
      var poem = poem_of("|{first}")
      poem.apply(:insert(then))
      if poem.glyphs() != glyphs.split(poem.text()) { misread.push(poem.text()) }
    }
  }

  expect misread == []
}

test "a pasted sign is kept, and joined to what's before it, except after a tab or a line's end" {
  unjoined = characters().filter(char => {
    var poem = Poem.new()
    poem.apply(:insert("क{char}ि"))
    not poem.text().ends_with("ि") or poem.glyphs().any(glyph => glyph.text == "ि")
  })

  expect unjoined == "\t\n\u{b}\u{c}\r\u{85}\u{2028}\u{2029}".char_list()
}
