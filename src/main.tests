// These tests run the real main on a fake terminal. Time is simulated, so waiting takes no time.
import file_details
import sim
import sockets { FakeSignals }
import system { FakeDisk, FakeEnv, FakeLog, FakeStdin, FakeStdout }
import unix { FakeTerminal }
import extra/tui
import ./keyboard { ctrl_c, paste, quit, save }

with Env = FakeEnv.new(),
  Fs, Disk, FileInfo, FileControl = FakeDisk.new(),
  Log = FakeLog.new(),
  Signals = FakeSignals.new(),
  Stdin = FakeStdin { input: [], stays_open: true },
  Stdout, Console = FakeStdout.new(),
  Terminal = FakeTerminal.new()

test "Ctrl-Q quits, and the terminal is put back" {
  // If the key were lost, the program would rightly keep running.
  run_as_written()
  Stdin.after(2s, quit)
  expect main() == 0 and Terminal.mode is :normal
  expect Stdout.out.contains("Call me Ishmael")
}

test "Ctrl-C isn't a success" {
  run_as_written()
  Stdin.after(1s, ctrl_c)
  expect main() == 130
}

test "the terminal is put back after SIGTERM" {
  run_as_written()  // If the signal were lost, the program would rightly keep running.
  Signals.after(1s, :term)
  _ = main()
  expect Terminal.mode is :normal and Signals.exit_signal == :term
}

test "output that's still unsent at the end is sent, so pasting is put back too" {
  run_as_written()
  if each(true, false) { Signals.after(1s, :term) } else { Stdin.after(1s, quit) }
  _ = main()
  expect Stdout.out.utf8_lossy().split_text("\x1b[?2004h").last()?.contains("\x1b[?2004l") == true
}

// A terminal that takes no output between two times, and otherwise takes `delay` for each write.
type SlowTerminal { from: Moment, until: Moment, delay: Duration = 0s }

SlowTerminal is Stdout {
  forward write, flush

  fn write_unbuffered(self, data: [u8], more_ms: Int) -> Stdout.write_unbuffered {
    is_stalled = @from <= Clock.now() < @until
    wait = if is_stalled { @until - Clock.now() } else { @delay }
    if tasks.sleep(wait) is not :woke { return :canceled }
    Stdout.write_unbuffered(data, more_ms)
  }
}

// Types a key every tenth of a second from 1s on, and returns what the terminal shows at 30s.
fn screen_after_typing(keys: Str, slow: SlowTerminal) -> Text {
  for index, key in keys.char_list() { Stdin.after(1s + 100ms * index, "{key}") }
  Stdin.after(31s, quit)
  tasks.all(
    () => with Stdout = copy slow { main() },
    () => {
      _ = tasks.sleep(30s)
      var pane = tui.Pane.new(80, 24, 0)
      _ = pane.push(Stdout.out)
      pane.frame(0).text()
    },
  ).1
}

test "the screen catches up, with no further key, once the terminal takes output again" {
  run_as_written()
  stalled = SlowTerminal { from: Clock.now() + 500ms, until: Clock.now() + 5s }
  expect screen_after_typing("never mind", stalled).contains("│ never mind  ")
}

test "the screen ends up the same however slow the terminal" (from: u8, stall: u8, delay: u8) {
  run_as_written()
  expected =
    screen_after_typing("never mind", SlowTerminal { from: Clock.now(), until: Clock.now() })
  Stdout.out.clear()
  start = Clock.now() + 10ms * Int(from)
  slow = SlowTerminal { from: start, until: start + 10ms * Int(stall), delay: 2ms * Int(delay) }
  expect screen_after_typing("never mind", slow) == expected and expected.contains("│ never mind ")
}

test "the toy says so if there's no terminal" {
  Terminal.attached = false
  expect main() == 1 and Log.lines.any(line => line.contains("can't use the terminal"))
}

test "the toy shows the page that it's given" {
  run_as_written()
  Env.arguments = ["page.txt"]
  Fs.write_file("page.txt", "It was a dark night.")
  Stdin.after(1s, quit)
  expect main() == 0 and Stdout.out.contains("It was a dark night.")
}

test "a page that's missing, isn't text or has no letters is refused" {
  Env.arguments = ["page.txt"]
  expect main() == 1 and Log.lines[0].contains("no such file")
  Fs.write_file("page.txt", [0xff, 'a'])
  expect main() == 1 and Log.lines[1].contains("UTF-8")
  Fs.write_file("page.txt", "* * *\n")
  expect main() == 1 and Log.lines[2].contains("has no letters")
}

test "a folder that can't be made is refused before the screen is taken over" {
  run_as_written()
  folder = each("page.txt", "page.txt/poems")
  Env.arguments = ["page.txt", "--out", folder]
  Fs.write_file("page.txt", "call me")
  Stdin.after(1s, "call{quit}")
  expect main() == 1 and not Terminal.has_set_mode and Stdout.out.is_empty()
  expect Log.lines is [line] and line.contains(folder) and line.contains("--out")
  expect Fs.files["page.txt"] == "call me"
}

type Obstacle = is_file | unlistable | unwritable | unenterable | no_renames | room_for(Int)

test "if she may start writing, her poem can be saved, and otherwise the folder is left alone" {
  run_as_written()
  Env.arguments = ["page.txt", "--out", "group"]
  Fs.write_file("page.txt", "call me the sea\n".repeat(each(1, 300)))
  obstacle: Obstacle = each(
    :is_file,
    :unlistable,
    :unwritable,
    :unenterable,
    :no_renames,
    :room_for(each(0, 1, 100, 10_000, 100_000)),
  )

  Fs.write_file(if obstacle is :is_file { "group" } else { "group/notes.txt" }, "hers")
  match obstacle {
    :is_file => {}
    :unlistable => file_details.chmod("group", 0o300)
    :unwritable => file_details.chmod("group", 0o500)
    :unenterable => file_details.chmod("group", 0o600)
    :no_renames => for _ in 0..9 { Disk.publish.answer_next(:failed(:denied)) }
    :room_for(bytes) => Fs.free_bytes = bytes
  }

  before = copy Fs.files
  Stdin.after(1s, "call{quit}")
  exit_code = main()
  if Terminal.has_set_mode {
    expect exit_code == 0 and Fs.files["group/poem-001.txt"] == "call\n"
  } else {
    expect exit_code == 1 and Fs.files == before
    expect Log.lines is [line] and line.contains("group") and line.contains("--out")
  }
}

test "a bad page is reported before a bad folder" {
  Env.arguments = ["missing.txt", "--out", "page.txt"]
  Fs.write_file("page.txt", "call me")
  expect main() == 1
  expect Log.lines == ["erasure: can't read the page: \"missing.txt\": no such file or folder"]
}

test "the poem is saved however the writer leaves" {
  run_as_written()
  Env.arguments = ["--out", "group"]
  Stdin.after(1s, "call me")
  match each(quit, ctrl_c, "hang up", "SIGTERM", "SIGINT") {
    "hang up" => Signals.after(2s, :hup)
    "SIGTERM" => Signals.after(2s, :term)
    "SIGINT" => Signals.after(2s, :int)
    key => Stdin.after(2s, key)
  }

  _ = main()
  expect Fs.files["group/poem-001.txt"] == "call me\n"
  expect Fs.files["group/poem-001.page.txt"].starts_with("Call me ████████ ")
}

test "a pasted poem keeps its stanza breaks" {
  run_as_written()
  Stdin.after(1s, paste("never mind{each("\n\n", "\r\r", "\r\n\r\n")}the watery world") + quit)
  expect main() == 0 and Fs.files["poems/poem-001.txt"] == "never mind\n\nthe watery world\n"
}

// The disk fills up once the toy has started, and before the first key.
fn main_as_disk_fills() -> u8 {
  tasks.all(
    () => main(),
    () => {
      _ = tasks.sleep(500ms)
      Fs.free_bytes = 0
    },
  ).0
}

test "a poem that can't be saved is printed" {
  run_as_written()
  Stdin.after(1s, "call me{quit}")
  expect main_as_disk_fills() == 1 and Stdout.out.contains("Call me ████████ ")
  expect Stdout.out.ends_with("█\n\ncall me\n")
}

test "a poem that can't be saved is printed after SIGTERM too" {
  run_as_written()
  Stdin.after(1s, "call me")
  Signals.after(2s, :term)
  expect main_as_disk_fills() == 1 and Stdout.out.contains("Call me ████████ ")
  expect Stdout.out.ends_with("█\n\ncall me\n")
}

// Stands for a bug that a key runs into: a save that's made between these times panics.
type BuggyDisk { from: Moment, until: Moment }

BuggyDisk is Fs {
  forward begin,
    read,
    write,
    list_with_stat,
    stat_path,
    prefetch,
    mkdir,
    mkdir_above,
    rename,
    remove

  fn list(self, at: system.At) -> Fs.list {
    if @from <= Clock.now() < @until { panic("a bug") }
    Fs.list(at)
  }
}

test "a panic costs only its own key, and the poem is still saved" {
  run_as_written()
  sim.allow_panics(1)
  Stdin.after(1s, "call{save} me")
  Stdin.after(3s, quit)
  with Fs = BuggyDisk { from: Clock.now() + 500ms, until: Clock.now() + 2s } { expect main() == 0 }
  expect Fs.files["poems/poem-001.txt"] == "call me\n" and not Fs.files.has("poems/poem-002.txt")
}

test "a poem is saved again on leaving if the leader has collected its files" {
  run_as_written()
  Stdin.after(1s, "call me{save}")
  Stdin.after(3s, quit)
  _ = tasks.all(
    () => main(),
    () => {
      _ = tasks.sleep(2s)
      io.rename("poems", "collected")
    },
  )

  expect Fs.files["collected/poem-001.txt"] == "call me\n"
  expect Fs.files.has("poems/poem-001.txt") and Fs.files["poems/poem-001.txt"] == "call me\n"
}

// The rows that a terminal of 24 still shows once the program has ended.
fn last_screenful() -> List<Text> {
  output = Stdout.out.utf8_lossy()
  output.lines().last_items(24).map(row => "{row}")
}

test "a poem that can't be saved is still in sight when its page is a whole chapter" {
  run_as_written()
  Env.arguments = ["page.txt"]
  Fs.write_file("page.txt", "call me the sea\n".repeat(3000))
  Stdin.after(1s, "Sea, me!{quit}")
  expect main_as_disk_fills() == 1 and last_screenful().has("Sea, me!")
}

test "however she leaves, nothing is printed after a poem that can't be saved" (prose: Text) {
  run_as_written()
  Env.arguments = ["page.txt"]
  Fs.write_file("page.txt", "sea {prose}")
  Stdin.after(1s, "Sea,\rme!")
  match each(quit, ctrl_c, "SIGTERM") {
    "SIGTERM" => Signals.after(2s, :term)
    key => Stdin.after(2s, key)
  }

  expect main_as_disk_fills() == 1 and Stdout.out.ends_with("Sea,\nme!\n")
}
