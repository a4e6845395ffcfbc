// Helpers that the other tests share.
import ./app { App }
import ./erasure { Erasure }
import ./glyphs
import ./page { Page }
import ./shelf { Shelf }

// A | in the poem is the caret, which is otherwise at the end.
pub fn erasure_of(page_text: Str, poem: Str) -> Erasure {
  (before, after) = poem.cut('|')
  var work = Erasure.new(Frozen.of(Page.new(page_text)))
  work.apply(:insert(before + (after else "")))
  for _ in glyphs.split(after else "") { work.move_caret(:left) }
  work
}

// "the sea", with "sea" moved to the end of its page and pinned there.
pub fn first_save() -> Erasure {
  var work = erasure_of("the sea and the sky and the sea", "the sea")
  work.move_word(:later)
  work
}

// The folder poems/ has to have no save yet.
pub fn save_as_first(work: Erasure) {
  var shelf = Shelf.new("poems")
  expect shelf.save(work) == "poem-001"
}

// A toy that saves in poems/, with the poem pasted into it.
pub fn writing(prose: Str, poem: Str = "") -> App {
  var toy = App.new(Page.new(prose), "poems")
  toy.act(:write(:insert(poem)))
  toy
}
