// Scrolls the page by its keys in terminals of any size, and reads what's in sight off the screen.
import system { FakeDisk }
import ./keyboard { page_down, page_up, shift_left, shift_right }
import ./page { Page }
import ./view { State }

with Fs, Disk, FileInfo, FileControl = FakeDisk.new()

const count = 30

// These aren't letters, so they show nowhere but on the page.
fn signs() -> List<Text> {
  List.filled_by(count, at => "{Char.of(u32(0x2801 + at)) else panic("it's Braille")}")
}

data Screen { state: State, session: ui.Session }

// A long word that isn't on the page makes the status wrap, which takes rows from the page.
fn Screen.new(prose: Str, size: (Int, Int), word_size: Int) -> Screen {
  state = State { app: App.new(Page.new(prose), "poems") }
  var screen = Screen { state, session: ui.Session.new(size) }
  _ = screen.in_sight_after("z".repeat(word_size))
  screen
}

// The numbers of the signs that are on the screen.
fn Screen.in_sight_after(edit self, typed: Str) -> List<Int> {
  @session.send_keys(typed)
  text = @session
    .render((edit provider) => with ui.View = edit provider { view.show(edit @state) })
    .text()
  all = signs()
  List.filled_by(count, at => Int(at)).filter(at => text.contains(all[at]))
}

test "each press moves by eight lines or a screenful, so every line comes into sight" {
  // At 80 columns the poem is beside this page, and otherwise below it.
  size = (each(4, 30, 80), each(0..=26))
  var screen = Screen.new(signs().join("\n") + "a", size, each(0, 200))
  var shown = screen.in_sight_after("")
  if shown.is_empty() { return }

  step = min(shown.size, 8)
  for (key, direction) in [(page_down, 1), (page_up, -1)] {
    var seen = Set.of(shown)
    for _ in 0..count.ceil_div(step) {
      top = (shown[0] + direction * step).clamp(0, count - shown.size)
      expected = List.filled_by(shown.size, row => top + row)
      shown = screen.in_sight_after(key)
      expect shown == expected
      seen.extend(shown)
    }

    expect seen.size == count
  }
}

test "every column comes into sight too" {
  var screen = Screen.new(signs().join("") + "a", (each(0..=30), 24), 0)
  if screen.in_sight_after("").is_empty() { return }

  for key in [shift_right, shift_left] {
    var seen = Set.of(screen.in_sight_after(""))
    for _ in 0..count { seen.extend(screen.in_sight_after(key)) }
    expect seen.size == count
  }
}
