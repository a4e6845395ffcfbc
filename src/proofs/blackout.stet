// Why the letters that show spell the poem.
part of blackout

spec fn shows_letter(page: [Cell], at: Int) -> Bool {
  0 <= at < page.size and page[at] is :kept(glyph) and glyph.kind is :letter
}

spec fn is_found(typed: [Typed], count: Int, index: Int) -> Bool {
  0 <= index < typed.size
    and typed[index].glyph.kind is :letter
    and (letters_before(typed, index) < count or typed[index].pin is not none)
}

// The letters that are found pair off, in order, with the letters that show.
spec fn pair_off(typed: [Typed], count: Int, origins: [Size?], page: [Cell]) -> Bool {
  typed.size <= origins.size
    and (every index in 0..typed.size {
      if is_found(typed, count, index) {
        origins[index] is some(at)
          and at < page.size
          and page[at] is :kept(glyph)
          and glyph.kind is :letter
          and glyph.key == typed[index].glyph.key
          and every earlier in 0..index {
            if is_found(typed, count, earlier) { origins[earlier] is some(other) and other < at }
          }
      }
    })
    and every at in 0..page.size {
      if shows_letter(page, at) {
        any index in 0..typed.size { is_found(typed, count, index) and origins[index] == at }
      }
    }
}

proof fn cells_spell(work: Erasure, origins: [Size?], page: [Cell]) {
  require origins.size == work.poem.typed.size and work.are_origins(origins)
  require stands_for(page, work.source.glyphs)
  require every at, glyph in work.source.glyphs {
    if glyph.kind is :letter {
      (page[at] is :kept(_)) == any origin in origins { origin == at }
    }
  }

  claim showing(page) == found(work.poem.typed, work.places.size)

  erasure.places_fit(work)
  pairs_spell(work.poem.typed, work.places.size, origins, page)
}

// Takes the last letter that's found off the poem, and cuts the page just before where it shows.
proof fn pairs_spell(typed: [Typed], count: Int, origins: [Size?], page: [Cell]) {
  require pair_off(typed, count, origins, page)
  decreases typed.size

  claim showing(page) == found(typed, count)

  last = typed.size - 1
  if is_found(typed, count, last) and origins[last] is some(at) {
    nothing_shows_after(page, at + 1)
    pairs_spell(typed[..last], count, origins, page[..at])
  } else if last >= 0 {
    pairs_spell(typed[..last], count, origins, page)
  }
}

proof fn nothing_shows_after(page: [Cell], end: Int) {
  require 0 <= end <= page.size and every at in end..page.size { not shows_letter(page, at) }

  claim showing(page) == showing(page[..end])

  if end < page.size { nothing_shows_after(page[..page.size - 1], end) }
}
