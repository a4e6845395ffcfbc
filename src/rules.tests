// Plays at random, and checks the rules in NOTES.md after every step. The checks read only the
// texts and the pins, and share no code with the search.
import ./blackout
import ./choosing { Direction }
import ./erasure { Erasure }
import ./examples { erasure_of }
import ./poem { Motion }
import ./vocabulary

// Few letters, so that words repeat and compete for them.
table Piece  | text: Str {
  a          | "a"
  b          | "B"
  c          | "c"
  ab         | "ab "
  ca         | " ca"
  space      | " "
  line       | "\n"
  apostrophe | "'"
  comma      | ","
}

type Step = insert(Piece) | delete(Motion) | move_caret(Motion) | toggle_pin | move_word(Direction)

fn letters_in(text: Str) -> List<u8> { text.lower_ascii().bytes.filter(byte => byte.is_letter()) }

fn pins_of(work: Erasure) -> List<Size?> { work.poem.letters().map(typed => typed.pin) }

// Keeps every place that each letter could have, and counts the letters until there's none.
fn placeable_count(page: [u8], letters: [u8], pins: [Size?]) -> Size {
  var reachable: List<Int> = [-1]
  for index, letter in letters {
    reachable = List.filled_by(page.size, place => Int(place)).filter(place => {
      page[place] == letter
        and reachable.any(before => before < place)
        and (pins[index] else place) == place
        and pins[index + 1..].all(pin => place < (pin else page.size))
    })

    if reachable.is_empty() { return index }
  }

  letters.size
}

fn check_page(source: Str, work: Erasure) {
  shown = blackout.text(work)
  expect shown.char_count() == source.size
  for index, char in shown.char_list() { expect char == '█' or char == Char(source[index]) }

  (letters, pins) = (letters_in(work.poem.text()), pins_of(work))
  count = placeable_count(letters_in(source), letters, pins)
  marked = work.stuck_at().map(index => letters_in(work.poem.text()[..index + 1]).size - 1)
  expect marked == if count < letters.size { some(count) } else { none }

  var spelled = List<u8>()
  for index, letter in letters {
    if index < count or pins[index] is not none { spelled.push(letter) }
  }

  expect letters_in(shown) == spelled
}

fn check_offers(work: Erasure) {
  offers = vocabulary.remaining(work, 99).map(word => " {word} ")
    + vocabulary.completions(work, 99).map(completion => completion.rest)
  for offer in offers {
    var tried = copy work
    tried.apply(:insert(offer))
    expect tried.places.size == work.places.size + letters_in(offer).size
  }
}

fn take_step(edit work: Erasure, step: Step) {
  before = work
  var pins = work.poem.typed.map(typed => typed.pin)
  caret = work.poem.caret
  match step {
    :insert(piece) => {
      work.apply(:insert(piece.text))
      for _ in piece.text.bytes { pins.insert(caret, none) }
    }
    :delete(motion) => {
      work.apply(:delete(motion))
      pins.remove_range(work.poem.caret, work.poem.caret + pins.size - work.poem.typed.size)
    }
    :move_caret(motion) => work.move_caret(motion)
    :toggle_pin => _ = work.toggle_pin() catch erasure.Refusal(_) {}
    :move_word(direction) => work.move_word(direction) catch erasure.Refusal(_) {}
  }

  // Pinning and moving change only their own word's pins, and never cost the poem a letter.
  is_about_pins = step is :toggle_pin | :move_word(_)
  if is_about_pins { expect work.places.size >= before.places.size }
  for index, typed in work.poem.typed {
    is_own = before.poem.word_at_caret() is some(word) and word.glyphs.has(index)
    expect typed.pin == pins[index] or (is_about_pins and is_own)
  }
}

test "the rules hold whatever the writer does" (prose: [Piece; 40], turns: [(Piece, Step); 16]) {
  source = prose.map(piece => piece.text).join("") + "."
  var work = erasure_of(source, "")
  for (piece, other) in turns {
    for step in [Step.insert(piece), other] {
      take_step(edit work, step)
      check_page(source, work)
      check_offers(work)
    }
  }
}
