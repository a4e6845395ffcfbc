// Scrolls the page by its keys in terminals of any size, and reads what's in sight off the screen.
import system { FakeDisk }
import ./keyboard { page_down, page_up, shift_left, shift_right }
import ./page { Page }
import ./sights { Screen }
import ./view { State }

with Fs, Disk, FileInfo, FileControl = FakeDisk.new()

const count = 30

// These aren't letters, so they show nowhere but on the page.
fn signs() -> List<Text> {
  List.filled_by(count, at => "{Char.of(u32(0x2801 + at)) else panic("it's Braille")}")
}

// A long word that isn't on the page makes the status wrap, which takes rows from the page.
fn screen_of(prose: Str, size: (Int, Int), word_size: Int) -> Screen {
  var screen = Screen.new(State { app: App.new(Page.new(prose), "poems") }, size)
  _ = screen.render("z".repeat(word_size))
  screen
}

// The numbers of the signs that are in sight.
fn signs_in(frame: Frame) -> List<Int> {
  text = frame.text()
  all = signs()
  List.filled_by(count, at => Int(at)).filter(at => text.contains(all[at]))
}

test "PgDn and PgUp move by eight lines or a screenful, so every line comes into sight" {
  // At 80 columns the poem is beside this page, and otherwise below it.
  size = (each(4, 30, 80), each(0..=26))
  var screen = screen_of(signs().join("\n") + "a", size, each(0, 200))
  var shown = signs_in(screen.render())
  if shown.is_empty() { return }

  step = min(shown.size, 8)
  for (key, direction) in [(page_down, 1), (page_up, -1)] {
    var seen = Set.of(shown)
    for _ in 0..count.ceil_div(step) {
      top = (shown[0] + direction * step).clamp(0, count - shown.size)
      expected = List.filled_by(shown.size, row => top + row)
      shown = signs_in(screen.render(key))
      expect shown == expected
      seen.extend(shown)
    }

    expect seen.size == count
  }
}

test "Shift-Left and Shift-Right bring every column into sight" {
  var screen = screen_of(signs().join("") + "a", (each(0..=30), 24), 0)
  if signs_in(screen.render()).is_empty() { return }

  for key in [shift_right, shift_left] {
    var seen = Set.of(signs_in(screen.render()))
    for _ in 0..count { seen.extend(signs_in(screen.render(key))) }
    expect seen.size == count
  }
}
