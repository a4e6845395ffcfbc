// The blacked-out page as a picture, for printing.
import markup
import ./blackout { Cell }
import ./erasure { Erasure }
import ./glyphs { Span }

// In pixels. A monospaced letter is about six tenths as wide as its font's size.
const font_size = 20
const column_width = 12
const row_height = 28
const bar_height = 22
const baseline = 17
const margin = 48

pub fn svg(work: Erasure) -> Text {
  cells = blackout.cells(work)
  var shapes = List<Html>()
  for row, span in work.source.rows {
    shapes.append(row_shapes(cells[span.start..span.end], margin + row * row_height))
  }

  width = work.source.width * column_width + 2 * margin
  height = work.source.rows.size * row_height + 2 * margin
  picture: Html = """
    <svg xmlns="http://www.w3.org/2000/svg" width="{width}" height="{height}" viewBox="0 0 {width} {height}">
    <rect width="{width}" height="{height}" fill="#f6efdc"/>
    <g fill="#1b1815" font-family="Courier New, monospace" font-size="{font_size}" font-weight="bold">
    {shapes}</g>
    </svg>
    """
  picture.xml()
}

// Each glyph gets its own position, so that no font can move it. One stroke of the marker runs
// across the spaces between words, until it meets something that's kept.
fn row_shapes(cells: [Cell], top: Int) -> List<Html> {
  var shapes = List<Html>(), strokes = List<Span>(), column = 0, is_marker_down = false
  for cell in cells {
    match cell {
      :bar(width) => {
        if not is_marker_down { strokes.push(Span { start: column, end: column }) }
        is_marker_down = true
        column += width
        strokes[strokes.size - 1].end = column
      }
      :kept(glyph) => {
        if glyph.has_ink() {
          is_marker_down = false
          shapes.push("<text x='{left_of(column)}' y='{top + baseline}'>{glyph.text}</text>\n")
        }

        column += glyph.width
      }
    }
  }

  shapes + strokes.map(stroke => bar(stroke, top))
}

fn bar(columns: Span, top: Int) -> Html {
  width = columns.size() * column_width
  "<rect x='{left_of(columns.start)}' y='{top}' width='{width}' height='{bar_height}' rx='3'/>\n"
}

fn left_of(column: Int) -> Int { margin + column * column_width }
