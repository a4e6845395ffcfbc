// Draws the screen, and reads it and the picture back, to check that each character is where the
// model has it.
import extra/term_ui as ui
import extra/tui { Frame }
import ./erasure { Erasure }
import ./model { Seen, layout, seen_in }
import ./picture
import ./view { State }

// The view, with no terminal.
pub data Screen { state: State, session: ui.Session }

pub fn Screen.new(take state: State, size: (Int, Int)) -> Screen {
  Screen { state, session: ui.Session.new(size) }
}

// Takes the keys, if there are any, and returns what then shows.
pub fn Screen.render(edit self, typed: Str = "") -> Frame {
  @session.send_keys(typed)
  @session.render((edit provider) => with ui.View = edit provider { view.show(edit @state) })
}

// Some ink, by the row and the column that it starts at.
type Ink = (Int, Int, Text)

fn number_in(element: Str, attribute: Str) -> Int {
  rest = element.replace("\"", "'").cut_text(" {attribute}='").1.map(text => "{text}")
    else panic("no {attribute}")
  rest.cut('\'').0.to_int() else panic("{attribute} isn't a number")
}

// `showing` says which of the page's characters belong to the poem. In the picture a column is 12
// pixels, a row is 28 and the margin is 48.
pub fn check_picture(work: Erasure, page: [Seen], showing: [Bool]) {
  svg = picture.svg(work)
  elements = svg.lines()
  var drawn = List<Ink>(), barred = Set<(Int, Int)>()
  for element in elements[3..elements.size - 2] {
    (x, y) = (number_in(element, "x") - 48, number_in(element, "y") - 48)
    (row, column) = (y / 28, x / 12)
    expect x % 12 == 0
    if element.strip_suffix("</text>") is some(start) {
      drawn.push(
        (row, column, (start.cut('>').1 else "").replace("&lt;", "<").replace("&#39;", "'"))
      )
    } else {
      for offset in 0..number_in(element, "width") / 12 { barred.add((row, column + offset)) }
    }
  }

  var expected = List<Ink>()
  for index, (row, column) in layout(page) {
    seen = page[index]
    if not seen.has_ink() { continue }
    if showing[index] { expected.push((row, column, seen.text)) }
    for offset in 0..seen.width { expect barred.has((row, column + offset)) != showing[index] }
    expect (column + seen.width) * 12 + 2 * 48 <= number_in(elements[0], "width")
    expect (row + 1) * 28 + 2 * 48 <= number_in(elements[0], "height")
  }

  expect drawn == expected
}

// The page's panel is in the top left corner of the screen, and has a margin of one column.
// It's blacked out as far as the first `covered` characters.
pub fn check_screen(frame: Frame, state: State, page: [Seen], showing: [Bool], covered: Int) {
  screen = frame.text()
  lines = screen.lines().map(line => line.char_list())
  columns = (lines[0].find_where(char => char is '┐' | '╮') else panic("no corner")) - 1
  rows = (lines.find_where(line => line.first() is some('└' | '╰')) else panic("no corner")) - 1

  var drawn = List<Ink>()
  for row, line in screen.lines()[1..rows + 1] {
    var column = -1
    for seen in seen_in(line) {
      if seen.has_ink() and 0 <= column < columns { drawn.push((row, column, seen.text)) }
      column += seen.width
    }
  }

  var expected = List<Ink>()
  for index, (page_row, page_column) in layout(page) {
    seen = page[index]
    (row, column) = (page_row - state.viewport.top, page_column - state.viewport.left + 1)
    if not seen.has_ink() or not 0 <= row < rows { continue }
    if index < covered and not showing[index] {
      for at in max(column, 0)..min(column + seen.width, columns) { expected.push((row, at, "▇")) }
    } else if 0 <= column <= columns - seen.width {
      expected.push((row, column, seen.text))
    }
  }

  expect drawn == expected
}

// The poem has to be beside the page and all in sight. Returns each character that's marked in it,
// with how many letters come before that.
pub fn marks_on(frame: Frame) -> List<(Size, Text)> {
  var marks = List<(Size, Text)>(), letters = 0
  for runs in frame.runs()[1..] {
    var borders = 0
    for run in runs {
      for seen in seen_in(run.text) {
        if seen.text is "└" | "╰" { return marks }
        if seen.text == "│" { borders += 1 }
        if run.style.reverse { marks.push((letters, seen.text)) }
        if borders == 3 and seen.is_letter { letters += 1 }
      }
    }
  }

  marks
}
