// Draws the page as ink on paper, and scrolls it to where the poem has got to.
import extra/term_ui as ui
import extra/tui { Frame, Style }
import ./app { App, Look }
import ./erasure { Erasure }
import ./glyphs { Span, Word }

const paper = Style { color: :numbered(240), background: :numbered(230) }
const covering = Style { ..paper, color: :numbered(234) }

// These differ in more than color, for terminals that have none.
const found = Style { color: :numbered(16), background: :numbered(222), bold: true }
const found_at_caret = Style { ..found, background: :numbered(214) }
pub const just_shifted = Style { ..found, background: :numbered(218), italic: true }
pub const pinned = Style { ..found, background: :numbered(153), underline: true }

// This is a little lower than a full block, so that a line of paper shows between rows.
const bar = "▇"
pub const margin = 1

// How much is kept in sight around the caret's letter.
const rows_of_context = 4
const columns_of_context = 12

// What the page scrolls to keep in sight. That's nothing once it's been scrolled by hand.
pub type Follows = caret | word_at_caret | nothing

// The page's first row and column on the screen, and how many of each were last in sight.
pub data Viewport {
  top: Int = 0,
  left: Int = 0,
  rows: Int = 1,
  columns: Int = 1,
  follows: Follows = :caret,
}

// It moves no further than what's in sight, so that nothing is jumped over.
pub fn Viewport.scroll(edit self, columns: Int, rows: Int) {
  @top += rows.clamp(-@rows, @rows)
  @left += columns.clamp(-@columns, @columns)
  @follows = :nothing
}

pub fn show(current: App, edit viewport: Viewport, width: ui.Length) {
  ui.with_size(width: width, (columns, rows) => {
    inner_rows = max(rows - 2, 1)
    viewport.fit(current.work, max(columns - 2 - 2 * margin, 1), inner_rows)
    total = current.work.source.rows.size
    visible = Span { start: viewport.top, end: min(viewport.top + inner_rows, total) }
    extent = if visible.size() < total {
      " · lines {visible.start + 1}–{visible.end} of {total}"
    } else {
      ""
    }

    ui.panel(
      "{current.look.title}{extent}",
      () => ui.canvas((edit frame) => draw(edit frame, current, visible, viewport.left)),
    )
  })
}

// This runs in every pass, so a second call must change nothing.
fn Viewport.fit(edit self, work: Erasure, columns: Int, rows: Int) {
  (@columns, @rows) = (columns, rows)
  if @follows is not :nothing {
    word_end = if @follows is :word_at_caret { end_of_word_at_caret(work) } else { none }
    spot = (word_end else work.place_before_caret()).map(place => work.source.spots[place])
    @top = scrolled_to(@top, spot?.row else 0, rows, rows_of_context)
    @left = scrolled_to(@left, spot?.column else 0, columns, columns_of_context)
  }

  @top = @top.clamp(0, max(work.source.rows.size - rows, 0))
  @left = @left.clamp(0, max(work.source.width - columns, 0))
}

fn end_of_word_at_caret(work: Erasure) -> Size? {
  word = try work.poem.word_at_caret()
  work.places.get(word.letters.end - 1) else work.poem.typed[word.glyphs.end - 1].pin
}

fn scrolled_to(first: Int, target: Int, size: Int, wanted_context: Int) -> Int {
  context = min(wanted_context, (size - 1) / 2)
  first.clamp(target + context + 1 - size, target - context)
}

fn draw(edit frame: Frame, current: App, visible: Span, left: Int) {
  for row in 0..frame.rows { frame.put(0, row, " ".repeat(frame.columns), paper) }

  work = current.work
  (styles, covered) = (found_styles(work, current.shifted), covered_glyphs(work, current.look))
  for row, span in work.source.rows[visible.start..visible.end] {
    var column = margin - left
    for index in span.start..span.end {
      glyph = work.source.glyphs[index]
      if styles.get(index) is some(style) {
        frame.put(column, row, glyph.text, style)
      } else if glyph.has_ink() and index < covered {
        frame.put(column, row, bar.repeat(glyph.width), covering)
      } else if glyph.has_ink() {
        frame.put(column, row, glyph.text, paper)
      }

      column += glyph.width
    }
  }
}

// The style of each of the page's glyphs that the poem uses.
fn found_styles(work: Erasure, shifted: [Word]) -> Map<Size, Style> {
  current = work.poem.word_at_caret()?.glyphs
  var styles = Map<Size, Style>()
  for index, origin in work.origins() {
    styles[origin else continue] = if work.poem.typed[index].pin is not none {
      pinned
    } else if current is some(span) and span.has(index) {
      found_at_caret
    } else if shifted.any(word => word.glyphs.has(index)) {
      just_shifted
    } else {
      found
    }
  }

  styles
}

// How many glyphs are blacked out unless the poem uses them, from the top of the page.
fn covered_glyphs(work: Erasure, look: Look) -> Int {
  match look {
    :uncovered => 0
    :blacked_out => work.source.glyphs.size
    :working => work.place_before_caret().map(place => work.source.spots[place].glyph) else 0
  }
}
