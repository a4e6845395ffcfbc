// Helpers that the other tests share.
import ./erasure { Erasure }
import ./glyphs
import ./page { Page }

// A | in the poem is the caret, which is otherwise at the end.
pub fn erasure_of(page_text: Str, poem: Str) -> Erasure {
  (before, after) = poem.cut('|')
  var work = Erasure.new(Frozen.of(Page.new(page_text)))
  work.apply(:insert(before + (after else "")))
  for _ in glyphs.split(after else "") { work.move_caret(:left) }
  work
}

// "the sea", with "sea" moved to the end of its page and pinned there.
pub fn first_save() -> Erasure {
  var work = erasure_of("the sea and the sky and the sea", "the sea")
  work.move_word(:later)
  work
}
