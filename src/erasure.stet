// A poem together with where it's found on its page.
part proofs/erasure

import ./choosing { Direction }
import ./glyphs { Span, Word }
import ./page { Page }
import ./placing { Wanted, is_longest_placement, is_placement, rises_by_steps }
import ./poem {
  Edit, Motion, Poem, Typed, is_deletion, is_insertion, is_pinning, letters_before, letters_in,
  letters_line_up,
}

// `places` has one for each of the poem's letters, up to the first that can't be placed.
pub type Erasure {
  pub readonly source: Frozen<Page>,
  pub readonly poem: Poem,
  pub readonly places: List<Size>,
}
  // After any edit, as much of the poem is found as can be, in order and around its pins.
  claim is_longest_placement(@source.letters, wanted(@source.value, @poem.typed), @places)
  claim pins_fit(@source.value, @poem.typed)
  claim every method { identical(@source, old @source) }

// Each pin is on its own letter of the page, and no two cross. That matters past a letter that
// can't be placed, where pinned letters still show.
pub spec fn pins_fit(source: Page, typed: [Typed]) -> Bool {
  every index, one in typed {
    if one.pin is some(pin) {
      source.has_at(pin, one.glyph) and every earlier in 0..index {
        if typed[earlier].pin is some(other) { other < pin }
      }
    }
  }
}

// Where the poem's glyph at `index` is on the page, if it's a letter that's placed or pinned.
pub spec fn Erasure.place_of(self, index: Int) -> Size? {
  one = try @poem.typed.get(index)
  if one.glyph.kind is not :letter { return none }
  @places.get(letters_before(@poem.typed, index)) else one.pin
}

// The search is asked for each letter, with its pin, wherever the page has that letter.
spec fn asks_for(source: Page, letters: [Typed], asked: [Wanted]) -> Bool {
  asked.size == letters.size and every index, letter in letters {
    asked[index].pin == letter.pin and every place, code in source.letters {
      (code == asked[index].letter) == source.has_at(place, letter.glyph)
    }
  }
}

fn wanted(source: Page, typed: [Typed]) -> List<Wanted> {
  claim asks_for(source, letters_in(typed), result)

  var asked = List<Wanted>()
  for index, one in typed {
    if one.glyph.kind is not :letter { continue }
    asked.push(Wanted {
      letter: source.code(one.glyph),
      pin: one.pin,
      follows_apostrophe: index > 0 and typed[index - 1].glyph.is_apostrophe(),
      follows_hyphen: index > 0 and typed[index - 1].glyph.is_hyphen(),
      precedes_hyphen: index + 1 < typed.size and typed[index + 1].glyph.is_hyphen(),
    })
  }

  asked
}

pub fn Erasure.new(take source: Frozen<Page>, take written: Poem = Poem.new()) -> Erasure {
  proved require pins_fit(source.value, written.typed)

  claim identical(result.source, old source) and result.poem == old written
  claim never panics

  words = written.words().map(word => word.letters)
  places = choosing.find(source.value, wanted(source.value, written.typed), words)
  Erasure { source, poem: written, places }
}

// For a poem whose pins come from outside the program. Returns none unless they fit the page.
pub fn Erasure.checked(take source: Frozen<Page>, take written: Poem) -> Erasure? {
  claim (result is not none) == pins_fit((old source).value, (old written).typed)
  claim if result is some(work) {
    identical(work.source, old source) and work.poem == old written
  }

  if not check_pins(source.value, written.typed) { return none }
  Erasure.new(source, written)
}

fn check_pins(source: Page, typed: [Typed]) -> Bool {
  claim result == pins_fit(source, typed)

  var previous = -1
  for one in typed {
    pin = one.pin else continue
    if pin <= previous or source.letters.get(pin) != source.code(one.glyph) { return false }
    previous = pin
  }

  true
}

// Takes `places` instead of the search's choice, until the poem or its pins next change. Returns
// none unless they find as much of the poem as can be found.
pub fn Erasure.placed_at(take self, places: [Size]) -> Erasure? {
  claim if result is some(work) {
    identical(work.source, old @source) and work.poem == old @poem and work.places == places
  }

  settled = placing.settle(@source.letters, wanted(@source.value, @poem.typed), places)
  if settled != places { return none }
  Erasure { ..self, places: settled }
}

pub fn Erasure.apply(edit self, change: Edit) {
  claim match change {
    :insert(_) => is_insertion(old @poem, @poem)
    :delete(_) => is_deletion(old @poem, @poem)
  }

  var revised = @poem
  revised.apply(change)
  self = Erasure.new(@source, revised)
}

pub fn Erasure.move_caret(edit self, motion: Motion) {
  claim @poem.typed == old @poem.typed and @places == old @places

  @poem.move_caret(motion)
}

// The *mark* is on the first letter that can't be placed. Returns its index in `poem.typed`.
pub fn Erasure.mark(self) -> Size? {
  // There's a mark unless every letter has a place, and it's on the first that hasn't.
  claim (result is none) == (@places.size == letters_in(@poem.typed).size)
  claim if result is some(index) {
    index < @poem.typed.size
      and @poem.typed[index].glyph.kind is :letter
      and letters_in(@poem.typed[..index]).size == @places.size
  }

  var letter = 0
  for index, typed in @poem.typed {
    invariant letter == letters_in(@poem.typed[..index]).size and letter <= @places.size

    if typed.glyph.kind is not :letter { continue }
    if letter == @places.size { return index }
    letter += 1
  }

  none
}

// The place of the last letter before the caret that has one.
pub fn Erasure.place_before_caret(self) -> Size? {
  @places.first_items(@poem.letters_before_caret()).last()
}

// None unless all of the word is placed.
pub fn Erasure.places_of(self, word: Word) -> List<Size>? {
  if word.letters.end > @places.size { return none }
  @places[word.letters.start..word.letters.end]
}

// The words before the one at the caret that were somewhere else in an earlier version.
pub fn Erasure.shifted_since(self, earlier: Erasure) -> List<Word> {
  unchanged = min(@poem.caret, earlier.poem.caret)
  @poem.words().filter(word => {
    word.glyphs.end < unchanged
      and earlier.places_of(word) is some(before)
      and @places_of(word) is some(now)
      and before != now
  })
}

// The room for offering words in place of these letters of the poem: the earlier ones stay where
// they are, and only the later ones shift. None if an earlier one can't be placed.
pub fn Erasure.room_if_later_shift(self, letters: Span) -> Span? {
  if letters.start > @places.size { return none }
  all = wanted(@source.value, @poem.typed)
  next_pin = all[letters.end..].filter_map(one => one.pin).min()
  next_letter = placing.latest(@source.letters, all, @places).get(letters.end)
  Span {
    start: place_after(@places[..letters.start]),
    end: next_letter else next_pin else @source.letters.size,
  }
}

fn place_after(places: [Size]) -> Size {
  if places.last() is some(last) { last + 1 } else { 0 }
}

// A letter comes from its place, and punctuation from its match straight after the glyph before.
pub spec fn Erasure.are_origins(self, origins: [Size?]) -> Bool {
  origins.size <= @poem.typed.size and every index, origin in origins {
    glyph = @poem.typed[index].glyph
    if @place_of(index) is some(place) {
      place < @source.spots.size and origin == @source.spots[place].glyph
    } else if origin is some(at) {
      glyph.kind is :punctuation
        and index > 0
        and origins[index - 1] is some(before)
        and at == before + 1
        and at < @source.glyphs.size
        and @source.glyphs[at].kind is :punctuation
        and @source.glyphs[at].key == glyph.key
    } else {
      true
    }
  }
}

// For each glyph of the poem, the index of the page's glyph that's left showing for it. Past a
// letter that can't be placed, only pinned letters show. Punctuation shows if the page happens to
// have the same straight after the same letter.
pub fn Erasure.origins(self) -> List<Size?> {
  claim result.size == @poem.typed.size and @are_origins(result)
  claim never panics

  var origins = List<Size?>(), letter = 0, previous: Size? = none
  for index, typed in @poem.typed {
    invariant origins.size == index and @are_origins(origins)
    invariant letter == letters_before(@poem.typed, index)
    invariant previous == if index == 0 { none } else { origins[index - 1] }

    if typed.glyph.kind is :letter {
      previous = (@places.get(letter) else typed.pin).map(place => @source.spots[place].glyph)
      letter += 1
    } else if typed.glyph.kind is :punctuation
        and previous is some(before)
        and @source.glyphs.get(before + 1) is some(next)
        and next.kind is :punctuation
        and next.key == typed.glyph.key {
      previous = before + 1
    } else {
      previous = none
    }

    origins.push(previous)
  }

  origins
}

pub table Refusal | message: Str {
  no_word         | "Put the caret on a word first."
  not_placed      | "That word has no place on the page yet."
  no_other_place  | "That word can go no further that way."
}

pub spec fn changes_only_pins_at_caret(before: Poem, after: Poem) -> Bool {
  after.typed.size == before.typed.size and every index, one in before.typed {
    after.typed[index].glyph == one.glyph
      and (after.typed[index].pin == one.pin
        or (before.word_at_caret() is some(word) and word.glyphs.has(index)))
  }
}

// Pins the word at the caret where it is, or frees it. Returns whether it's now pinned.
pub fn Erasure.toggle_pin(edit self) -> Bool {
  claim never panics
  claim changes_only_pins_at_caret(old @poem, @poem)
  claim if succeeds and (old @poem).word_at_caret() is some(word) {
    every index in word.glyphs.start..word.glyphs.end {
      @poem.typed[index].pin == if result { (old self).place_of(index) } else { none }
    }
  }

  word = @poem.word_at_caret() else fail Refusal.no_word
  if @poem.has_pin(word) {
    var freed = @poem
    freed.unpin(word)
    self = Erasure.new(@source, freed)
    return false
  }

  places = @places_of(word) else fail Refusal.not_placed
  proof places_fit(self)
  var pinned = @poem
  pinned.pin(word, places)
  self = Erasure.new(@source, pinned)
  true
}

// Pins all of the word at the caret somewhere else, but only where it crosses no other pin and
// every letter that's placed still fits.
pub fn Erasure.move_word(edit self, direction: Direction) {
  claim never panics
  claim changes_only_pins_at_caret(old @poem, @poem)

  // A move never costs the poem a letter.
  claim @places.size >= old @places.size

  // Wherever the mark is, a word with a pinned letter is never said to have no place.
  claim if (old @poem).word_at_caret() is some(word) and (old @poem).has_pin(word) {
    succeeds or fails Refusal.no_other_place
  }

  word = @poem.word_at_caret() else fail Refusal.no_word
  present = @places_of(word)
  if present is none and not @poem.has_pin(word) { fail Refusal.not_placed }

  all = wanted(@source.value, @poem.typed)
  letters = all[word.letters.start..word.letters.end]
  anchors = choosing.anchors_of(@source.value, letters, present, direction)
  room = placing.room_if_all_shift(@source.letters, all, @places, word.letters)
  places = choosing.alternative(@source.value, placing.unpinned(letters), room, anchors, direction)
    else fail Refusal.no_other_place

  var moved = copy @poem
  moved.pin(word, places)
  proof move_is_safe(self, moved, all, word, room, places)
  self = Erasure.new(@source, moved)
}
