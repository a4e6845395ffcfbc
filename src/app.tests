import system { FakeDisk }
import tasks
import ./blackout
import ./examples { first_save }

with Fs, Disk, FileInfo, FileControl = FakeDisk.new()

fn writing(text: Str) -> App {
  var current = App.new(Page.new("the sea was calm"), "poems")
  current.act(:write(:insert(text)))
  current
}

fn make_first_save() {
  var hers = Shelf.new("poems")
  _ = hers.save(first_save())
}

test "whatever the disk does, opening a poem loses neither it nor mine" {
  make_first_save()
  before = copy Fs.files
  var mine = writing("was")
  mine.act(:toggle_pin)
  written = copy mine.work
  simulate(() => mine.act(:open("poem-001")))

  expect before.all((name, contents) => Fs.files[name] == contents)
  if mine.has_just_opened {
    expect Fs.files["poems/poem-002.txt"] == "was\n" and mine.work.poem.text() == "the sea"
    mine.act(:open("poem-002"))
    expect mine.notice == "Opened poem-002.txt."
  } else {
    expect mine.notice.starts_with("Not saved: ") or mine.notice.starts_with("Not opened: ")
  }

  expect mine.work.poem == written.poem and blackout.text(mine.work) == blackout.text(written)
}

test "members who open a poem at the same moment all keep their own" {
  make_first_save()
  poems = ["sea", "was", "calm"]
  opened = simulate(only: [], () => tasks.map(poems, text => {
    var mine = writing(text)
    mine.act(:open("poem-001"))
    mine.work.poem
  }))

  expect opened.all(one => one == first_save().poem)
  expect ["002", "003", "004"].map(number => io.read_text("poems/poem-{number}.txt")).sorted()
    == ["calm\n", "sea\n", "was\n"]
}

test "a poem that's opened as it's being saved is whole, with all of its draft or none" {
  Fs.write_file("poems/notes.txt", "notes")
  var mine = writing("")
  simulate(only: [], () => {
    _ = tasks.all(
      () => while not mine.has_just_opened {
        mine.act(:open("poem-001"))
        expect not mine.notice.contains(".draft")
        _ = tasks.sleep(1ms)
      },
      () => make_first_save(),
    )
  })

  expect mine.work.poem.text() == "the sea"
  expect mine.work.poem == first_save().poem or mine.notice.ends_with("it has no draft.")
}
