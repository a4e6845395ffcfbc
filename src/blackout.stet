// The page with everything but the poem blacked out.
import ./erasure { Erasure }
import ./glyphs { Glyph }

// What stands in a glyph's position. A bar holds only its width, so it can't leak what it covers.
pub type Cell = kept(Glyph) | bar(Size)

pub fn cells(work: Erasure) -> List<Cell> {
  cover(work.source.glyphs, Set.of(work.origins().filter_map(origin => origin)))
}

fn cover(source: [Glyph], shown: Set<Size>) -> List<Cell> {
  // Nothing is added, changed or moved, and the ink that's left is just what was asked for.
  claim result.size == source.size
  claim every index in 0..source.size {
    match result[index] {
      :kept(glyph) =>
        glyph == source[index] and (shown.has(index) or glyph.kind is :space | :line_break)
      :bar(width) => width == source[index].width
        and not shown.has(index)
        and source[index].kind is :letter | :mark
    }
  }

  List.filled_by(source.size, index => {
    glyph = source[index]
    if glyph.has_ink() and not shown.has(index) { Cell.bar(glyph.width) } else { Cell.kept(glyph) }
  })
}

pub fn text(work: Erasure) -> Text {
  var page = ""
  for cell in cells(work) {
    match cell {
      :kept(glyph) => page.add(glyph.text)
      :bar(width) => page.add("█".repeat(width))
    }
  }

  page
}
