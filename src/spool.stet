// Sends the screen's output from a task of its own. A terminal can stop taking output for good, and
// the screen's library would then wait for it, when the poem still has to be saved.
import screen_io { ScreenIo }
import tasks

const changed = tasks.Notify.new()

pub shared port Output = Spool { add, unsent, mark_sent }

pub type Spool { text: Text = "" }

pub fn Spool.new() -> Spool { Spool {} }

pub fn Spool.unsent(self) -> Text { @text }

pub fn Spool.add(edit self, text: Str) {
  @text.add(text)
  changed.wake_all()
}

pub fn Spool.mark_sent(edit self, size: Size) {
  // More may have been added while that much was on its way.
  claim @text == (old @text)[size..]

  @text = "{@text[size..]}"
  changed.wake_all()
}

// Passes `Output` on to the terminal, until it's canceled.
pub fn send() {
  while changed.wait_until(() => not Output.unsent().is_empty()) {
    text = Output.unsent()
    if ScreenIo.draw(text) is not :done { return }
    Output.mark_sent(text.size)
  }
}

// The same terminal, except that what's drawn on it goes to `Output`.
pub data Spooled {}

pub Spooled is ScreenIo {
  forward size, palette, is_full_screen, hold, release, read, wait_for_resize

  fn write(self, text: Str) { Output.add(text) }

  fn draw(self, text: Str) -> ScreenIo.draw {
    Output.add(text)
    :done
  }

  // The screen has to be tidy before the shell gets it.
  fn suspend(self) -> ScreenIo.suspend {
    if not changed.wait_until(() => Output.unsent().is_empty()) { return :canceled }
    ScreenIo.suspend()
  }
}
