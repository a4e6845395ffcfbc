// Runs whole toys on one simulated machine, and reads their screens and files.
import tasks
import extra/term_ui as ui
import extra/tui
import server/scenarios { HostProcess, main_host, start_command, write_file }
import ./keyboard { look, quit }
import ./main

pub fn on_new_machine(story: fn()) {
  scenarios.run(main.main, autostart: false, () => {
    write_file("sky.txt", "the sea and the sky and the sea")
    write_file("calm.txt", "the sea was calm")
    story()
  })
}

pub fn start(arguments: Str) -> HostProcess {
  toy = start_command(arguments, has_terminal: true)
  _ = tasks.sleep(1s)
  toy
}

pub fn press(toy: HostProcess, keys: Str) {
  toy.type_text(keys)
  _ = tasks.sleep(1s)
}

pub fn leave(toy: HostProcess, keys: Str = "") {
  toy.type_text(keys + quit)
  expect toy.wait_for_exit(5s) == 0
}

fn frame_of(toy: HostProcess) -> tui.Frame {
  var pane = tui.Pane.new(80, 24, 0)
  _ = pane.push(toy.terminal_output())
  pane.frame(0)
}

// The first row of the page or of the poem, which are side by side.
pub fn first_row(toy: HostProcess, panel: Int) -> Text {
  frame_of(toy).text().lines()[1].replace("││", "│").split_text("│").list()[panel].trim()
}

pub fn poem_of(toy: HostProcess) -> Text { first_row(toy, 2) }

// This presses Ctrl-O to see the page all blacked out, which clears the status.
pub fn page_of(toy: HostProcess) -> Text {
  press(toy, look)
  page = first_row(toy, 1).replace("▇", "█")
  press(toy, look + look)
  page
}

pub fn status_of(toy: HostProcess) -> Text {
  below =
    frame_of(toy).text().lines().split_where(row => row.contains("─")).last() else panic("rows")
  below[..below.size - 1].map(row => row.trim()).join(" ")
}

pub fn styled(toy: HostProcess, has_style: fn(tui.Style) -> Bool) -> Text {
  frame_of(toy).runs()[1].filter(run => has_style(run.style)).map(run => run.text).join("")
}

// These show twice: on the page, and then in the poem.
pub fn pinned_in(toy: HostProcess) -> Text { styled(toy, style => style.underline) }

pub fn listed_in(toy: HostProcess) -> List<Text> {
  rows = frame_of(toy)
    .text()
    .lines()[1..22]
    .map(row => row.replace("│", "").replace("┃", "").words().list().join(" "))
  rows.filter(row => not row.is_empty())
}

pub fn selected_in(toy: HostProcess) -> Text {
  ui.highlighted_text(frame_of(toy)).words().list().join(" ")
}

pub fn files() -> Map<Text, List<u8>> { main_host().edit_disk(disk => copy disk.files) }

pub fn has_folder(name: Str) -> Bool { main_host().edit_disk(disk => disk.folders.has(name)) }

pub fn saved_names() -> List<Text> {
  files().keys().filter(name => name.starts_with("poems/")).sorted()
}

pub fn remove(name: Str) {
  main_host().edit_disk(disk => { _ = disk.files.swap_remove(name) })
}
