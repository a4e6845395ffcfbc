// The page's words that remain after the caret, and still leave room for the rest of the poem.
import unicode
import ./erasure { Erasure }
import ./glyphs { Glyph, Span, Word }
import ./page { Page }

// `rest` is what has to be typed to finish `word`.
pub data Completion { word: Text, rest: Text }

pub fn remaining_count(work: Erasure) -> Size {
  words_in(work.source.value, room_at_caret(work) else return 0).size
}

// The first `max_count` different words that remain, in reading order.
pub fn remaining(work: Erasure, max_count: Size) -> List<Text> {
  room = room_at_caret(work) else return []
  words_starting(work.source.value, room, [], max_count).map(word => glyphs.join(word))
}

// The first `max_count` different words that the one being typed could become.
pub fn completions(work: Erasure, max_count: Size) -> List<Completion> {
  typing = work.poem.word_at_caret() else return []
  if typing.glyphs.end > work.poem.caret or work.poem.has_pin(typing) { return [] }

  room = work.room_if_later_shift(typing.letters) else return []

  // This runs on to the caret, since an apostrophe isn't part of a word until a letter follows it.
  stem = work.poem.typed[typing.glyphs.start..work.poem.caret].map(typed => typed.glyph)
  words_starting(work.source.value, room, stem, max_count).map(word => {
    Completion { word: glyphs.join(word), rest: unicode.lower(glyphs.join(word[stem.size..])) }
  })
}

fn room_at_caret(work: Erasure) -> Span? {
  letter = work.poem.letters_before_caret()
  work.room_if_later_shift(Span { start: letter, end: letter })
}

fn words_in(source: Page, room: Span) -> [Word] {
  rest = source.words[source.words.partition_point(word => word.letters.start < room.start)..]
  rest[..rest.partition_point(word => word.letters.end <= room.end)]
}

fn words_starting(source: Page, room: Span, stem: [Glyph], max_count: Size) -> List<List<Glyph>> {
  var found = List<List<Glyph>>(), seen = Set<List<Text>>()
  for word in words_in(source, room) {
    if found.size == max_count { break }
    if not extends(source, word, stem) { continue }

    spelling = source.spelling_of(word)
    key = spelling.map(glyph => glyph.key)
    if not seen.has(key) { found.push(spelling) }
    seen.add(key)
  }

  found
}

// This is asked of every word that remains, so it reads the page and copies no spelling.
fn extends(source: Page, word: Word, stem: [Glyph]) -> Bool {
  var matched = 0
  for index in word.glyphs.start..word.glyphs.end {
    if source.in_break[index] { continue }
    if matched == stem.size { return true }
    if source.glyphs[index].key != stem[matched].key { return false }
    matched += 1
  }

  false
}
