// Why pins stay in order, and on their own letters.
part of erasure

// It's as if every letter that has a place were pinned there.
pub proof fn places_fit(work: Erasure) {
  claim every index, one in work.poem.typed {
    (one.pin is none or work.place_of(index) == one.pin)
      and if work.place_of(index) is some(place) {
        work.source.value.has_at(place, one.glyph) and every earlier in 0..index {
          if work.place_of(earlier) is some(other) { other < place }
        }
      }
  }

  letters_line_up(work.poem.typed)
  rises_by_steps(work.places)
}

// The word could be pinned at `places`: its letters are there, and no other pin is in the way.
spec fn has_room(source: Page, typed: [Typed], word: Word, places: [Size]) -> Bool {
  places.size == word.letters.size() > 0 and placing.rises(places) and every index, one in typed {
    letter = letters_before(typed, index) - word.letters.start
    if word.glyphs.has(index) {
      if one.glyph.kind is :letter {
        0 <= letter < places.size and source.has_at(places[letter], one.glyph)
      }
    } else if one.pin is some(pin) {
      if index < word.glyphs.start { pin < places[0] } else { places[places.size - 1] < pin }
    } else {
      true
    }
  }
}

// What's true of the pins among the poem's letters is true of them among all of its glyphs.
proof fn fits_between_pins(
  source: Page,
  written: Poem,
  all: [Wanted],
  word: Word,
  room: Span,
  places: [Size],
) {
  require written.has_word(word) and asks_for(source, letters_in(written.typed), all)
  require word.letters.end <= all.size and placing.is_between_pins(all, word.letters, room)
  require choosing.is_within(
    source.letters,
    all[word.letters.start..word.letters.end],
    room,
    places,
  )

  claim has_room(source, written.typed, word, places)

  letters_line_up(written.typed)
}

proof fn pinning_fits(source: Page, before: [Typed], after: [Typed], word: Word, places: [Size]) {
  require every one in before { one.pin is none or one.glyph.kind is :letter }
  require pins_fit(source, before) and has_room(source, before, word, places)
  require is_pinning(before, after, word, places)

  claim pins_fit(source, after)
}
