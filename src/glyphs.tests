fn keys(text: Str) -> Text { split(text).map(glyph => glyph.key).join("") }

fn word_texts(text: Str) -> List<Text> {
  all = split(text)
  words(all).map(word => join(all[word.glyphs.start..word.glyphs.end]))
}

fn row_texts(text: Str, max_width: Int) -> List<Text> {
  all = split(text)
  rows(all, max_width).map(row => join(all[row.start..row.end]))
}

test "case, Latin accents and the long s don't matter" {
  expect keys("Café CAFE\u{301} Congreſs İ") == "cafe cafe congress i"
  expect keys("ΟΔΟΣ") == keys("οδος")
}

test "every letter matches its capital and its small form" {
  var apart = ""
  for code in 0..0x20000 {
    char = Char.of(u32(code)) else continue
    if not unicode.is_letter(char) { continue }
    for other in [unicode.upper_char(char), unicode.lower_char(char), unicode.title_char(char)] {
      if other != char and keys("{other}") != keys("{char}") { apart.add("{char}{other} ") }
    }
  }

  expect apart == ""
}

test "a sign in another script makes another letter" {
  expect keys("й") != keys("и")
  expect keys("कि") != keys("का")
}

test "a letter is the same whether its accents are typed with it or after it" {
  letter = each("é", "й", "ᾳ", "ᾯ", "ῷ", "한")
  expect keys(unicode.nfd(letter)) == keys(letter)
}

test "joined consonants are a letter each, but a syllable is one" {
  expect split("स्त्री").map(glyph => glyph.text) == ["स्", "त्", "री"]
  expect split(each("น้ำ", "ｶﾞ", unicode.nfd("한"))).size == 1
}

test "a page keeps a sign that has nothing to sit on, though a poem doesn't" {
  expect join(split("ि\nिकि")) == "ि\nिकि" and join(split_typed("ि\nिकि")) == "\nकि"
}

test "an invisible character doesn't make another letter" {
  expect keys("می\u{200c}خواهم") == keys("میخواهم")
  expect keys("葛\u{e0100}") == keys("葛")
  expect words(split("o'\u{200d}er")).size == 1 and keys("a\u{3164}b") == "ab"
}

test "tabs, ligatures and line ends are made plain" {
  expect join(split("a\tb\r\n\tﬁne\rend")) == "a       b\n        fine\nend"
}

test "what can't be seen is left out" {
  expect join(split("\u{feff}a\x1b[2Jb\u{202e}c\u{ad}d\x00")) == "a[2Jbcd"
}

test "an apostrophe joins a word, and a hyphen doesn't" {
  expect word_texts("'Tis o’er, sea-dogs' 1851") == ["Tis", "o’er", "sea", "dogs", "1851"]
  expect words(split("a, b'c"))[1].letters == Span { start: 1, end: 3 }
}

test "rows break after a space, or inside a word that's too long" {
  expect row_texts("one two three\n\nfour", 7) == ["one two ", "three\n", "\n", "four"]
  expect row_texts("a seashore", 4) == ["a ", "seas", "hore"]
  expect row_texts("海海海", 5) == ["海海", "海"]
  expect row_texts("", 5) == [""]
}

test "rows lose nothing, and their ink fits" (text: Text, extra_width: u8) {
  all = split(text)
  max_width = Int(extra_width % 12) + (all.map(glyph => glyph.width).max() else 0)
  expect row_texts(text, max_width).join("") == join(all)
  for row in rows(all, max_width) {
    line = all[row.start..row.end]
    last = line.find_last_where(glyph => glyph.has_ink()) else continue
    expect width(line[..last + 1]) <= max_width
  }
}
