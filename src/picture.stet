// The blacked-out page as a picture, for printing.
import markup
import unicode
import ./blackout { Cell }
import ./erasure { Erasure }
import ./glyphs { Span }

// In pixels. A monospaced letter is about six tenths as wide as its font's size.
const font_size = 20
const column_width = 12
const row_height = 28
const bar_height = 22
const baseline = 17
const margin = 48

pub fn svg(work: Erasure) -> Text {
  cells = blackout.cells(work)
  var shapes = List<Html>()
  for row, span in work.source.rows {
    shapes.append(row_shapes(cells[span.start..span.end], margin + row * row_height))
  }

  width = work.source.width * column_width + 2 * margin
  height = work.source.rows.size * row_height + 2 * margin
  picture: Html = """
    <svg xmlns="http://www.w3.org/2000/svg" width="{width}" height="{height}" viewBox="0 0 {width} {height}">
    <rect width="{width}" height="{height}" fill="#f6efdc"/>
    <g fill="#1b1815" font-family="Courier New, monospace" font-size="{font_size}" font-weight="bold">
    {shapes}</g>
    </svg>
    """
  picture.xml()
}

// Text that's left showing, and the column that it starts at.
data Ink { column: Int, text: Text }

// Each glyph gets its own position, so that no font can move it. One stroke of the pen runs
// across the spaces between words, until it meets something that's kept.
fn row_shapes(cells: [Cell], top: Int) -> List<Html> {
  var inks = List<Ink>(), strokes = List<Span>(), column = 0, is_pen_down = false
  for cell in cells {
    match cell {
      :bar(width) => {
        if not is_pen_down { strokes.push(Span { start: column, end: column }) }
        is_pen_down = true
        column += width
        strokes[strokes.size - 1].end = column
      }
      :kept(glyph) => {
        if glyph.has_ink() {
          is_pen_down = false
          add_ink(edit inks, Ink { column, text: glyph.text })
        }

        column += glyph.width
      }
    }
  }

  inks.map(ink => lettering(ink, top)) + strokes.map(stroke => bar(stroke, top))
}

// Joined consonants such as त्य stay together, since a font draws them as one shape.
fn add_ink(edit inks: List<Ink>, take next: Ink) {
  if edit inks.last() is some(last)
      and last.column + unicode.display_width(last.text) == next.column
      and unicode.grapheme_count(last.text + next.text) == 1 {
    last.text.add(next.text)
  } else {
    inks.push(next)
  }
}

fn lettering(ink: Ink, top: Int) -> Html {
  "<text x='{left_of(ink.column)}' y='{top + baseline}'>{ink.text}</text>\n"
}

fn bar(columns: Span, top: Int) -> Html {
  width = columns.size() * column_width
  "<rect x='{left_of(columns.start)}' y='{top}' width='{width}' height='{bar_height}' rx='3'/>\n"
}

fn left_of(column: Int) -> Int { margin + column * column_width }
