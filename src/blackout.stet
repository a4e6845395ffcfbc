// The page with everything but the poem blacked out.
part proofs/blackout

import ./erasure { Erasure }
import ./glyphs { Glyph }
import ./poem { Typed, letters_before, letters_in }

// What stands in a glyph's position. A bar holds only its width, so it can't leak what it covers.
pub type Cell = kept(Glyph) | bar(Size)

pub fn cells(work: Erasure) -> List<Cell> {
  // Each glyph is the page's own in its own position, or else a bar of its width.
  claim stands_for(result, work.source.glyphs)

  // Read in order, the letters that show are the poem's that have a place or a pin.
  claim showing(result) == found(work.poem.typed, work.places.size)

  // So they spell the whole poem unless a letter is marked.
  claim if work.mark() is none {
    showing(result) == letters_in(work.poem.typed).map(letter => letter.glyph.key)
  }

  // A pinned letter shows at its pin.
  claim every one in work.poem.typed {
    if one.pin is some(pin) { result[work.source.spots[pin].glyph] is :kept(_) }
  }

  claim never panics

  origins = work.origins()
  page = cover(work.source.glyphs, Set.of(origins.filter_map(origin => origin)))
  proof erasure.places_fit(work)
  proof cells_spell(work, origins, page)
  page
}

pub spec fn stands_for(page: [Cell], source: [Glyph]) -> Bool {
  page.size == source.size and every index, cell in page {
    match cell {
      :kept(glyph) => glyph == source[index]
      :bar(width) => width == source[index].width and source[index].kind is :letter | :punctuation
    }
  }
}

// The keys of the letters that aren't covered, in reading order.
pub spec fn showing(page: [Cell]) -> [Text] {
  last = page.last() else return []
  before = showing(page[..page.size - 1])
  if last is :kept(glyph) and glyph.kind is :letter { before + [glyph.key] } else { before }
}

// The keys of the poem's first `count` letters, and of the pinned ones after those.
pub spec fn found(typed: [Typed], count: Int) -> [Text] {
  claim if count >= letters_in(typed).size {
    result == letters_in(typed).map(letter => letter.glyph.key)
  }

  last = typed.last() else return []
  before = typed[..typed.size - 1]
  is_found =
    last.glyph.kind is :letter and (letters_in(before).size < count or last.pin is not none)
  if is_found { found(before, count) + [last.glyph.key] } else { found(before, count) }
}

fn cover(source: [Glyph], shown: Set<Size>) -> List<Cell> {
  // Nothing is added, changed or moved, and the ink that's left is just what was asked for.
  claim result.size == source.size
  claim every index in 0..source.size {
    match result[index] {
      :kept(glyph) =>
        glyph == source[index] and (shown.has(index) or glyph.kind is :space | :line_break)
      :bar(width) => width == source[index].width
        and not shown.has(index)
        and source[index].kind is :letter | :punctuation
    }
  }

  List.filled_by(source.size, index => {
    glyph = source[index]
    if glyph.has_ink() and not shown.has(index) { Cell.bar(glyph.width) } else { Cell.kept(glyph) }
  })
}

pub spec fn written(cell: Cell) -> [u8] {
  match cell {
    :kept(glyph) => glyph.text
    :bar(width) => "█".repeat(width)
  }
}

pub fn text(work: Erasure) -> Text {
  claim result == cells(work).flat_map(cell => written(cell))
  claim never panics

  all = cells(work)
  var page = ""
  for index, cell in all {
    invariant page == all[..index].flat_map(done => written(done))

    match cell {
      :kept(glyph) => page.add(glyph.text)
      :bar(width) => page.add("█".repeat(width))
    }
  }

  page
}
