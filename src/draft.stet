// A draft is the file that lets a poem be taken up again: it has the page, the poem and its pins.
// It's a checksum and then JSON, on one line, so that a move to another machine can't change it by
// converting its line endings.
import crc
import json { Json }
import ./erasure { Erasure }
import ./glyphs
import ./page { Page }
import ./poem { Poem, Typed }

// The poem is kept a character at a time, since two that were typed apart, such as the halves of a
// flag, might be read back as one. `places` is there only if the page has a broken word, and not in
// a draft from before those were joined.
data Draft { page: Text, poem: List<Character>, places: List<Size>? = none }
data Character { text: Text, pin: Size? = none }

Draft is Json { is_saved = true }

pub fn encode(work: Erasure) -> Text { with_checksum(json.encode(draft_of(work))) }

// Whether `text` is the draft that's written for `work`, or the one that was before broken words
// were joined, which had no places.
pub fn is_draft_of(text: Str, work: Erasure) -> Bool {
  text == encode(work)
    or text == with_checksum(json.encode(Draft { ..draft_of(work), places: none }))
}

// Returns none if the text has been cut short or altered. Anyone can work out a checksum, so
// nothing that's behind it is trusted either.
pub fn decode(text: Str) -> Erasure? {
  body = try text.cut(' ').1
  if text != with_checksum(body) { return none }
  restore(try json.try_decode<Draft>(body))
}

// A draft that opens has the page's text, the characters and the pins that it was saved with.
pub proof fn reads_back(work: Erasure) {
  claim if decode(encode(work)) is some(again) {
    again.source.text == work.source.text and are_alike(again.poem.typed, work.poem.trimmed().typed)
  }

  // On a page with a broken word, each letter is also where it was.
  claim if decode(encode(work)) is some(again) and work.source.has_broken_word {
    again.places == work.places
  }
}

spec fn are_alike(first: [Typed], second: [Typed]) -> Bool {
  first.size == second.size and every index, one in first {
    one.glyph.text == second[index].glyph.text and one.pin == second[index].pin
  }
}

spec fn are_recorded_as(typed: [Typed], characters: [Character]) -> Bool {
  characters.size == typed.size and every index, one in typed {
    one.glyph.text == characters[index].text and one.pin == characters[index].pin
  }
}

fn with_checksum(body: Str) -> Text { "{crc.crc32(0, body)} {body}" }

fn draft_of(work: Erasure) -> Draft {
  characters =
    work.poem.trimmed().typed.map(one => Character { text: one.glyph.text, pin: one.pin })
  places = if work.source.has_broken_word { some(work.places) } else { none }
  Draft { page: work.source.text, poem: characters, places }
}

fn restore(saved: Draft) -> Erasure? {
  claim if result is some(work) {
    work.source.text == saved.page and are_recorded_as(work.poem.typed, saved.poem)
  }

  claim if result is some(work) and saved.places is some(places) { work.places == places }

  var typed = List<Typed>()
  for character in saved.poem {
    [glyph] = glyphs.split_typed(character.text) else return none
    if glyph.text != character.text { return none }
    typed.push(Typed { glyph, pin: character.pin })
  }

  source = Page.new(saved.page)
  if source.letters.is_empty() { return none }
  work = try Erasure.checked(Frozen.of(source), try Poem.of(typed))
  if saved.places is some(places) { return work.placed_at(places) }
  if not work.source.has_broken_word { return work }
  work.placed_at(places_before_joining(work))
}

// Where the toy used to find this poem, and so where an older draft's saved page shows it.
fn places_before_joining(work: Erasure) -> List<Size> {
  unjoined = Frozen.of(Page.new(work.source.text, joins_words: false))
  earlier = Erasure.checked(unjoined, work.poem) else panic("joining words moves no letter")
  earlier.places
}
