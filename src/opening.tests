import file_details
import system { FakeDisk }
import ./examples { erasure_of, first_save }
import ./shelf { Shelf }

with Fs, Disk, FileInfo, FileControl = FakeDisk.new()

fn save(work: Erasure) {
  var shelf = Shelf.new("poems")
  expect shelf.save(work) == "poem-001"
}

fn open_on_calm() -> Opened {
  files = Files { poem: "poems/poem-001.txt", draft: "poems/poem-001.draft" }
  open(files, Frozen.of(Page.new("the sea was calm")))
}

fn has_pins(work: Erasure) -> Bool { work.poem.typed.any(one => one.pin is not none) }

test "a file agrees with its draft if it reads the same, whatever its line endings" {
  var work = erasure_of("sea and sea", "sea\n\nand| \n")
  expect work.toggle_pin()
  save(work)
  Fs.write_file(
    "poems/poem-001.txt",
    each("sea\n\nand\n", "sea\n\nand", "\u{feff}sea\r\n\r\nand\r\n", "sea\n\nand\t\u{200b}\n\n"),
  )

  opened = open_on_calm()
  expect opened.draft is :agrees and opened.work.poem == work.poem.trimmed()
}

test "any other edit costs the pins, but not the page" {
  save(first_save())
  edited = each("The sea", "the sea,", " the sea", "the\nsea", "the", "")
  Fs.write_file("poems/poem-001.txt", "{edited}\n")
  opened = open_on_calm()
  expect opened.draft is :edited and not has_pins(opened.work)
  expect opened.work.poem.text() == edited and opened.work.poem.caret == edited.size
  expect opened.work.source.text == first_save().source.text
}

test "a text is read as a paste is" {
  Fs.write_file("poems/poem-001.txt", "\tthe\r\nि\x1bﬁ \r\n")
  opened = open_on_calm()
  expect opened.draft is :missing and opened.work.poem.text() == "        the\nfi"
  expect opened.work.poem.caret == 14
}

test "a poem or a draft that can't be read is refused by name" {
  save(first_save())
  name = "poems/poem-001.{each("txt", "draft")}"
  file: Path = "poems/{name.trim_prefix("poems/")}"
  match each("not text", "locked", "folder") {
    "not text" => io.save(file, [0xff])
    "locked" => file_details.chmod(file, 0o200)
    else => {
      io.remove(file)
      io.make_folders(file)
    }
  }

  _ = open_on_calm() catch refusal {
    expect "{refusal}".starts_with("\"{name}\": ")
    return
  }

  panic("it opened")
}

test "a bad draft is refused even if the poem has been edited" {
  save(first_save())
  Fs.write_file("poems/poem-001.txt", "sea sky")
  Fs.write_file("poems/poem-001.draft", "")
  expect open_on_calm() fails :damaged_draft(_)
}
