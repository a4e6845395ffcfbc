import system { FakeDisk }
import tasks
import ./blackout
import ./examples { first_save, save_as_first, writing }

with Fs, Disk, FileInfo, FileControl = FakeDisk.new()

const calm = "the sea was calm"

test "whatever the disk does, opening a poem loses neither it nor mine" {
  save_as_first(first_save())
  before = copy Fs.files
  var mine = writing(calm, "was")
  mine.act(:toggle_pin)
  written = copy mine.work
  has_opened = simulate(() => mine.open("poem-001"))

  expect before.all((name, contents) => Fs.files[name] == contents)
  if has_opened {
    expect Fs.files["poems/poem-002.txt"] == "was\n" and mine.work.poem.text() == "the sea"
    expect mine.open("poem-002") and mine.status() == :report("Opened poem-002.txt. ", "")
  } else {
    expect mine.status() is :notice(told)
      and (told.starts_with("Not saved: ") or told.starts_with("Not opened: "))
  }

  expect mine.work.poem == written.poem and blackout.text(mine.work) == blackout.text(written)
}

test "members who open a poem at the same moment all keep their own" {
  save_as_first(first_save())
  poems = ["sea", "was", "calm"]
  opened = simulate(only: [], () => tasks.map(poems, text => {
    var mine = writing(calm, text)
    expect mine.open("poem-001")
    mine.work.poem
  }))

  expect opened.all(one => one == first_save().poem)
  expect ["002", "003", "004"].map(number => io.read_text("poems/poem-{number}.txt")).sorted()
    == ["calm\n", "sea\n", "was\n"]
}

test "a poem that's opened as it's being saved is whole, with all of its draft or none" {
  Fs.write_file("poems/notes.txt", "notes")
  var mine = writing(calm)
  simulate(only: [], () => {
    _ = tasks.all(
      () => while not mine.open("poem-001") {
        expect mine.status() is :notice(told) and not told.contains(".draft")
        _ = tasks.sleep(1ms)
      },
      () => save_as_first(first_save()),
    )
  })

  expect mine.work.poem.text() == "the sea"
  expect mine.status() is :report(told, _)
    and (mine.work.poem == first_save().poem or told.ends_with("it has no draft. "))
}
