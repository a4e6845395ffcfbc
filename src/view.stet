// What the screen shows.
import extra/term_ui as ui
import extra/tui { Frame, Run, Style }
import ./app { App, Status }
import ./erasure { Erasure }
import ./glyphs
import ./keys
import ./listing { Entry }
import ./page_view { Viewport }
import ./vocabulary

// `selected` is a position in the list of saved poems.
pub data State { app: App, viewport: Viewport = Viewport {}, selected: Size = 0 }

// The poem goes beside the page if it can have this many columns, and otherwise below it.
const min_side_width = 30
const lower_height = 7

// A panel's borders and one row.
const min_panel_height = 3

const quiet = Style { dim: true }
const suggestion = Style { color: :green, bold: true }
const warning = Style { color: :red, bold: true }
const marked_letter = Style { ..warning, reverse: true }

// This runs several times for each key, so the state may change only inside a handler.
pub fn show(edit state: State) {
  listed = copy state.app.listed
  if listed is some(entries) { return saved_poems(edit state, entries.value) }
  ui.intercept_keys(event => state.obey(keys.command_for(event) else return false))
  ui.with_size((_, screen_rows) => {
    ui.with_size((columns, rows) => panes(edit state, columns, rows))
    status_line(state.app.status(), screen_rows)
    ui.label(keys.reminder, style: quiet)
  })
}

fn State.obey(edit self, command: keys.Command) -> Bool {
  match command {
    :act(action) => {
      @app.act(action)
      match action {
        :change_look | :close_list => {}
        :show_list => @selected = 0
        :toggle_pin | :move_word(_) => @viewport.follows = :word_at_caret
        else => @viewport.follows = :caret
      }
    }
    :open(name) => if @app.open(name) { @viewport = Viewport {} }
    :scroll(columns, rows) => @viewport.scroll(columns, rows)
    :quit => ui.quit()
  }

  true
}

fn saved_poems(edit state: State, entries: [Entry]) {
  ui.intercept_keys(event => {
    state.obey(keys.list_command_for(event, entries[state.selected].name) else return false)
  })

  ui.panel("Saved poems", height: :fill, padding: (1, 0), () => {
    state.selected = ui.list("poems", entries.size, state.selected, index => {
      entry = entries[index]
      line = entry.first_line else "(can't be read)"
      ui.label("{entry.number.pad_start(entries[0].number.size)}  {line}")
    })
  })

  ui.label(keys.list_reminder, style: quiet)
}

fn panes(edit state: State, columns: Size, rows: Size) {
  page_width = max(state.app.work.source.width + 2 + 2 * page_view.margin, min_side_width)
  if columns >= page_width + min_side_width {
    ui.row(() => {
      page_view.show(state.app, edit state.viewport, :fixed(page_width))
      ui.column(width: :fill, () => desk(state.app.work))
    })
  } else {
    page_view.show(state.app, edit state.viewport, :fill)
    height = (rows - min_panel_height).clamp(min_panel_height, lower_height)
    ui.row(height: :fixed(height), () => desk(state.app.work))
  }
}

fn desk(work: Erasure) {
  ui.panel("Poem", width: :fill, height: :fill, padding: (1, 0), () => {
    ui.canvas((edit frame) => draw_poem(edit frame, work))
  })

  ui.panel(
    "Words left: {vocabulary.remaining_count(work).with_commas()}",
    width: :fill,
    height: :fill,
    padding: (1, 0),
    () => { ui.canvas((edit frame) => draw_vocabulary(edit frame, work)) },
  )
}

// Completions of the word being typed get the first row, with the one that Tab takes underlined.
fn draw_vocabulary(edit frame: Frame, work: Erasure) {
  words_per_row = frame.columns.ceil_div(2)
  var completions = List<Run>()
  for index, completion in vocabulary.completions(work, words_per_row) {
    completions.push(Run {
      text: completion.word,
      style: Style { ..suggestion, underline: index == 0 },
    })

    completions.push(Run { text: " " })
  }

  var rows = if completions.is_empty() {
    List<List<Run>>()
  } else {
    tui.wrap(completions, frame.columns)
  }

  rows.truncate(1)
  words = vocabulary.remaining(work, words_per_row * frame.rows)
  rows.append(tui.wrap([Run { text: words.join(" ") }], frame.columns))
  for row, runs in rows { frame.put_row(0, row, runs) }
}

fn draw_poem(edit frame: Frame, work: Erasure) {
  (all, caret, mark) = (work.poem.glyphs(), work.poem.caret, work.mark())
  if all.is_empty() { frame.put(0, 0, "Type a poem.", quiet) }

  // The last column is left for the caret.
  rows = glyphs.rows(all, frame.columns - 1)
  caret_row = rows.partition_point(row => row.start <= caret) - 1
  top = max(caret_row + 1 - frame.rows, 0)
  frame.cursor =
    (min(glyphs.width(all[rows[caret_row].start..caret]), frame.columns - 1), caret_row - top)

  for row, span in rows[top..].first_items(frame.rows) {
    var column = 0
    for index in span.start..span.end {
      style = match mark {
        some(at) if index == at => marked_letter
        _ if work.poem.typed[index].pin is not none => page_view.pinned
        some(at) if index > at => quiet
        else => Style {}
      }

      if all[index].has_ink() { frame.put(column, row, all[index].text, style) }
      column += all[index].width
    }
  }
}

fn status_line(status: Status, screen_rows: Size) {
  match status {
    :notice(message) => ui.text(message)

    // This wraps to show a whole word, but mustn't push the poem off the screen.
    :report(opening, trouble) => ui.column(height: :at_most(screen_rows.ceil_div(3)), () => {
      ui.styled_text([Run { text: opening }, Run { text: trouble, style: warning }])
    })
  }
}
