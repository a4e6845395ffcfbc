import ./examples { erasure_of }

const prose = "The sea, the SEASON; a sailor's sea at dusk."

fn left_after(poem: Str) -> Text { remaining(erasure_of(prose, poem), 99).join(" ") }

test "the words after the caret are listed once each, in reading order" {
  expect left_after("") == "The sea SEASON a sailor's at dusk"
  expect left_after("season ") == "a sailor's sea at dusk"
  expect left_after("dusk") == ""
  expect remaining(erasure_of(prose, ""), 2) == ["The", "sea"]
  expect remaining_count(erasure_of(prose, "")) == 9
}

test "in the middle of a poem, the words that remain go as far as the rest of it can shift" {
  expect left_after("the | sea") == "sea the SEASON a sailor's"
}

test "the words that remain stop at a pin" {
  var work = erasure_of(prose, "|sea")
  _ = work.toggle_pin()
  expect remaining(work, 99) == ["The"]

  work.apply(:insert("z "))
  work.move_caret(:line_start)
  expect remaining(work, 99) == ["The"]
}

test "nothing is offered past a letter that can't be placed" { expect left_after("the z ") == "" }

test "a half-typed word is completed from what remains" {
  expect completions(erasure_of(prose, "the se"), 99)
    == [Completion { word: "sea", rest: "a" }, Completion { word: "SEASON", rest: "ason" }]
  expect completions(erasure_of(prose, "a s"), 99).map(one => one.rest) == ["ailor's", "ea"]
  expect completions(erasure_of(prose, each("se ", "s|e", "dusk", "")), 99).is_empty()
}

test "words are told apart letter by letter" {
  expect remaining(erasure_of("ᾳ αι", ""), 99) == ["ᾳ", "αι"]
}

test "however much of a word has been typed, it's offered, and its rest finishes it" {
  spelling = glyphs.split(each("season", "o’er", "fo'c'sle", "Café", "ﬁn’d", "海の"))
  word = glyphs.join(spelling)
  for typed in 1..spelling.size {
    var work = erasure_of("x {word} x", "x {glyphs.join(spelling[..typed])}| x")
    offered = completions(work, 99)
    expect offered.map(one => one.word) == [word]

    work.apply(:insert(offered[0].rest))
    expect work.poem.text()
      == "x {glyphs.join(spelling[..typed])}{glyphs.join(spelling[typed..])} x"
  }
}
