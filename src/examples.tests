// Helpers that the other tests share.
import ./erasure { Erasure }
import ./glyphs
import ./page { Page }

// A | in the poem is the caret, which is otherwise at the end.
pub fn erasure_of(page_text: Str, poem: Str) -> Erasure {
  (before, after) = poem.cut('|')
  var work = Erasure.new(Frozen.of(Page.new(page_text)))
  work.apply(:insert(before + (after else "")))
  for _ in glyphs.split(after else "") { work.move_caret(:left) }
  work
}
