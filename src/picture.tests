import ./examples { erasure_of }

fn shapes(page_text: Str, poem: Str) -> List<Text> {
  picture = svg(erasure_of(page_text, poem))
  lines = picture.lines()
  lines[3..lines.size - 2].map(line => "{line}")
}

test "kept letters are in their columns, and the covered ones aren't in the file" {
  expect shapes("so we go\n  an end", "go n") == [
    "<text x='120' y='65'>g</text>",
    "<text x='132' y='65'>o</text>",
    "<rect x='48' y='48' width='60' height='22' rx='3'/>",
    "<text x='84' y='93'>n</text>",
    "<rect x='72' y='76' width='12' height='22' rx='3'/>",
    "<rect x='108' y='76' width='36' height='22' rx='3'/>",
  ]
}

test "joined consonants are drawn together, unless something comes between them" {
  expect shapes("सत्य", "सत्य") == ["<text x='48' y='65'>स</text>", "<text x='60' y='65'>त्य</text>"]
  expect shapes(each("त् य", "त्कय"), "त्य")[..2]
    == ["<text x='48' y='65'>त्</text>", "<text x='72' y='65'>य</text>"]
}

test "markup on the page is escaped" {
  expect shapes("a<&", "a<&")[1..]
    == ["<text x='60' y='65'>&lt;</text>", "<text x='72' y='65'>&amp;</text>"]
}

test "a character that XML forbids doesn't spoil the picture" {
  expect shapes("a\u{ffff}", "a\u{ffff}")[1..] == ["<text x='60' y='65'>\u{fffd}</text>"]
}
