// A poem together with where it's found on its page.
import ./choosing { Direction }
import ./glyphs { Span, Word }
import ./page { Page }
import ./placing { Wanted, is_longest_placement }
import ./poem { Edit, Motion, Poem, Typed, letters_in }

// `places` has one for each of the poem's letters, up to the first that can't be placed.
pub type Erasure {
  pub readonly source: Frozen<Page>,
  pub readonly poem: Poem,
  pub readonly places: List<Size>,
}
  // After any edit, as much of the poem is found as can be, in order and around its pins.
  claim is_longest_placement(@source.letters, wanted(@source.value, @poem.typed), @places)

fn wanted(source: Page, typed: [Typed]) -> List<Wanted> {
  // The search is asked for each letter of the poem, with its pin, wherever the page has that
  // letter.
  claim result.size == letters_in(typed).size
  claim every index, letter in letters_in(typed) {
    result[index].pin == letter.pin and every place, code in source.letters {
      (code == result[index].letter) == source.has_at(place, letter.glyph)
    }
  }

  typed
    .filter(one => one.glyph.kind is :letter)
    .map(one => Wanted { letter: source.code(one.glyph), pin: one.pin })
}

pub fn Erasure.new(take source: Frozen<Page>, take written: Poem = Poem.new()) -> Erasure {
  words = written.words().map(word => word.letters)
  places = choosing.find(source.value, wanted(source.value, written.typed), words)
  Erasure { source, poem: written, places }
}

fn Erasure.revise(edit self, change: fn(edit Poem)) {
  var revised = @poem
  change(edit revised)
  self = Erasure.new(@source, revised)
}

pub fn Erasure.apply(edit self, change: Edit) { @revise((edit written) => written.apply(change)) }

pub fn Erasure.move_caret(edit self, motion: Motion) { @poem.move_caret(motion) }

// The index in `poem.typed` of the first letter that can't be placed.
pub fn Erasure.stuck_at(self) -> Size? {
  // There's a mark unless every letter has a place, and it's on the first that hasn't.
  claim (result is none) == (@places.size == letters_in(@poem.typed).size)
  claim if result is some(index) {
    index < @poem.typed.size
      and @poem.typed[index].glyph.kind is :letter
      and letters_in(@poem.typed[..index]).size == @places.size
  }

  var letter = 0
  for index, typed in @poem.typed {
    invariant letter == letters_in(@poem.typed[..index]).size and letter <= @places.size

    if typed.glyph.kind is not :letter { continue }
    if letter == @places.size { return index }
    letter += 1
  }

  none
}

// The place of the last letter before the caret that has one.
pub fn Erasure.place_before_caret(self) -> Size? {
  @places.first_items(@poem.letters_before_caret()).last()
}

// None unless all of the word is placed.
pub fn Erasure.places_of(self, word: Word) -> List<Size>? {
  if word.letters.end > @places.size { return none }
  @places[word.letters.start..word.letters.end]
}

// The words before the one at the caret that were somewhere else in an earlier version.
pub fn Erasure.shifted_since(self, earlier: Erasure) -> List<Word> {
  unchanged = min(@poem.caret, earlier.poem.caret)
  @poem.words().filter(word => {
    word.glyphs.end < unchanged
      and earlier.places_of(word) is some(before)
      and @places_of(word) is some(now)
      and before != now
  })
}

// The places that could be used instead of these letters of the poem, if the earlier ones stay
// where they are and the later ones shift. None if an earlier one can't be placed.
pub fn Erasure.room_for(self, letters: Span) -> Span? {
  if letters.start > @places.size { return none }
  all = wanted(@source.value, @poem.typed)
  next_pin = all[letters.end..].filter_map(one => one.pin).min()
  next_letter = placing.latest(@source.letters, all, @places).get(letters.end)
  Span {
    start: place_after(@places[..letters.start]),
    end: next_letter else next_pin else @source.letters.size,
  }
}

fn place_after(places: [Size]) -> Size {
  if places.last() is some(last) { last + 1 } else { 0 }
}

// For each glyph of the poem, the index of the page's glyph that's left showing for it. Past a
// letter that can't be placed, only pinned letters show. A mark shows if the page happens to have
// the same one straight after the same letter.
pub fn Erasure.origins(self) -> List<Size?> {
  var origins = List<Size?>(), letter = 0, previous: Size? = none
  for typed in @poem.typed {
    if typed.glyph.kind is :letter {
      previous = (@places.get(letter) else typed.pin).map(place => @source.spots[place].glyph)
      letter += 1
    } else if typed.glyph.kind is :mark
        and previous is some(before)
        and @source.glyphs.get(before + 1)?.key == typed.glyph.key {
      previous = before + 1
    } else {
      previous = none
    }

    origins.push(previous)
  }

  origins
}

pub table Refusal | message: Str {
  no_word         | "Put the caret on a word first."
  not_placed      | "That word has no place on the page yet."
  no_other_place  | "That word can go no further that way."
}

// Pins the word at the caret where it is, or frees it. Returns whether it's now pinned.
pub fn Erasure.toggle_pin(edit self) -> Bool {
  word = @poem.word_at_caret() else fail Refusal.no_word
  if @poem.has_pin(word) {
    @revise((edit written) => written.unpin(word))
    return false
  }

  places = @places_of(word) else fail Refusal.not_placed
  @revise((edit written) => written.pin(word, places))
  true
}

// Pins the word at the caret somewhere else, but only where every letter that's placed still fits.
pub fn Erasure.move_word(edit self, direction: Direction) {
  word = @poem.word_at_caret() else fail Refusal.no_word
  current = @places_of(word) else fail Refusal.not_placed

  var freed = copy @poem
  freed.unpin(word)
  proof poem.letters_are_freer(freed.typed, @poem.typed)
  (all, first) = (wanted(@source.value, freed.typed), word.letters.start)
  from = placing.earliest(@source.letters, all)[first]
  latest = placing.latest(@source.letters, all, @places)
  proof placing.rises_by_steps(latest)
  places = choosing.alternative(
    @source.value,
    all[first..word.letters.end],
    from,
    latest[first..word.letters.end],
    current,
    direction,
  ) else fail Refusal.no_other_place
  @revise((edit written) => written.pin(word, places))
}
