// Why pins stay in order and on their own letters, and why moving a word costs no letter.
part of erasure

// It's as if every letter that has a place were pinned there.
pub proof fn places_fit(work: Erasure) {
  claim every index, one in work.poem.typed {
    (one.pin is none or work.place_of(index) == one.pin)
      and if work.place_of(index) is some(place) {
        work.source.value.has_at(place, one.glyph) and every earlier in 0..index {
          if work.place_of(earlier) is some(other) { other < place }
        }
      }
  }

  letters_line_up(work.poem.typed)
  rises_by_steps(work.places)
}

// If a word is pinned in its room, the pins still fit, and as many letters can be placed.
proof fn move_is_safe(
  before: Erasure,
  moved: Poem,
  all: [Wanted],
  word: Word,
  room: Span,
  places: [Size],
) {
  require before.poem.has_word(word) and is_pinning(before.poem.typed, moved.typed, word, places)
  require all == wanted(before.source.value, before.poem.typed) and word.letters.end <= all.size
  require room == placing.room_if_all_shift(before.source.letters, all, before.places, word.letters)
  require choosing.fits_room(
    before.source.letters,
    all[word.letters.start..word.letters.end],
    room,
    places,
  )

  claim pins_fit(before.source.value, moved.typed)
  claim can_place(before.source.value, moved.typed, before.places.size)

  fits_between_pins(before.source.value, before.poem, all, word, room, places)
  pinning_fits(before.source.value, before.poem.typed, moved.typed, word, places)
  early = placing.earliest(before.source.letters, all)
  late = placing.latest(before.source.letters, all, before.places)
  loses_no_letter(before, moved, all, early, late, word, room, places)
}

// The search would place at least `count` of these letters.
spec fn can_place(source: Page, typed: [Typed], count: Int) -> Bool {
  every found: List<Size> {
    if is_longest_placement(source.letters, wanted(source, typed), found) { found.size >= count }
  }
}

// The word could be pinned at `places`: its letters are there, and no other pin is in the way.
spec fn has_room(source: Page, typed: [Typed], word: Word, places: [Size]) -> Bool {
  places.size == word.letters.size() > 0 and placing.rises(places) and every index, one in typed {
    letter = letters_before(typed, index) - word.letters.start
    if word.glyphs.has(index) {
      if one.glyph.kind is :letter {
        0 <= letter < places.size and source.has_at(places[letter], one.glyph)
      }
    } else if one.pin is some(pin) {
      if index < word.glyphs.start { pin < places[0] } else { places[places.size - 1] < pin }
    } else {
      true
    }
  }
}

// What's true of the pins among the poem's letters is true of them among all of its glyphs.
proof fn fits_between_pins(
  source: Page,
  written: Poem,
  all: [Wanted],
  word: Word,
  room: Span,
  places: [Size],
) {
  require written.has_word(word) and asks_for(source, letters_in(written.typed), all)
  require word.letters.end <= all.size and placing.is_between_pins(all, word.letters, room)
  require choosing.fits_room(
    source.letters,
    all[word.letters.start..word.letters.end],
    room,
    places,
  )

  claim has_room(source, written.typed, word, places)

  letters_line_up(written.typed)
}

proof fn pinning_fits(source: Page, before: [Typed], after: [Typed], word: Word, places: [Size]) {
  require every one in before { one.pin is none or one.glyph.kind is :letter }
  require pins_fit(source, before) and has_room(source, before, word, places)
  require is_pinning(before, after, word, places)

  claim pins_fit(source, after)
}

// The earlier letters can take their earliest places, and the later ones their latest.
proof fn loses_no_letter(
  before: Erasure,
  moved: Poem,
  all: [Wanted],
  early: [Size],
  late: [Size],
  word: Word,
  room: Span,
  places: [Size],
) {
  require before.poem.has_word(word) and is_pinning(before.poem.typed, moved.typed, word, places)
  require asks_for(before.source.value, letters_in(before.poem.typed), all)
  require is_placement(before.source.letters, all, early)
    and is_placement(before.source.letters, all, late)
  require early.size == late.size == before.places.size and word.letters.end <= all.size
  require placing.is_between_pins(all, word.letters, room)
  require placing.is_between_placed(early, late, word.letters, room)
  require choosing.fits_room(
    before.source.letters,
    all[word.letters.start..word.letters.end],
    room,
    places,
  )

  claim can_place(before.source.value, moved.typed, before.places.size)

  letters_line_up(before.poem.typed)
  letters_are_pinned(before.poem.typed, moved.typed, word.letters, places)
  (page, asked) = (before.source.letters, wanted(before.source.value, moved.typed))
  (first, end) = (word.letters.start, word.letters.end)
  if early.size <= first {
    prove is_placement(page, asked, early)
  } else {
    prove is_placement(page, asked, early[..first] + places + late[min(end, late.size)..])
  }
}

spec fn is_repinned(
  before: Typed,
  after: Typed,
  letter: Int,
  letters: Span,
  places: [Size],
) -> Bool {
  after.glyph == before.glyph
    and if letters.start <= letter < letters.end {
      after.pin == places.get(letter - letters.start)
    } else {
      after.pin == before.pin
    }
}

proof fn letters_are_pinned(before: [Typed], after: [Typed], letters: Span, places: [Size]) {
  require after.size == before.size and every index, one in before {
    after[index].glyph == one.glyph
      and if one.glyph.kind is :letter {
        is_repinned(one, after[index], letters_before(before, index), letters, places)
      }
  }

  claim letters_in(after).size == letters_in(before).size
    and every letter, one in letters_in(before) {
      is_repinned(one, letters_in(after)[letter], letter, letters, places)
    }

  if before.size > 0 {
    letters_are_pinned(before[..before.size - 1], after[..after.size - 1], letters, places)
  }
}
