test "each letter knows its word, row and column" {
  page = Page.new("  A b,\n\n海 cA\n")
  expect page.spots.map(spot => (spot.word, spot.row, spot.column))
    == [(0, 0, 2), (1, 0, 4), (2, 2, 0), (3, 2, 3), (3, 2, 4)]
  expect page.letters == [0, 1, 2, 3, 0]
  expect page.rows.size == 3 and page.width == 6
}

test "a letter that the page lacks matches nothing" {
  page = Page.new("abc")
  expect page.code(glyphs.split("B")[0]) == page.letters[1]
  expect not page.letters.has(page.code(glyphs.split("z")[0]))
}

test "lines of up to 100 columns are kept, and paragraphs are wrapped" {
  expect Page.new("word ".repeat(19) + "words").rows.size == 1
  wrapped = Page.new("word ".repeat(19) + "worded")
  expect wrapped.rows.size == 2 and wrapped.width == 69
}

test "any text makes a page whose letters are all in its words" (text: Text) {
  page = Page.new(text)
  expect page.letters.size == page.glyphs.count(glyph => glyph.kind is :letter)
  for place in 0..page.letters.size { expect page.word_at(place).letters.has(place) }
}

test "a page keeps where its breaks are, with their hyphens and blanks" {
  page = Page.new("o'er- \n ta'en x-\nY")
  expect page.in_break.map(is_in => if is_in { "^" } else { "." }).join("") == "....^^^^.........."
  expect List
      .filled_by(page.letters.size, place => place)
      .filter(place => page.follows_break(place))
    == [3]
  expect page.has_break_between(2, 3) and not page.has_break_between(3, 8)
  expect glyphs.join(page.spelling_of(page.words[0])) == "o'erta'en"
}
