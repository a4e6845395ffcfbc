// The folder that poems are saved in, which a whole group may share. Each save takes a number of
// its own, so no file is ever replaced, and a page is never paired with another draft's poem.
import io
import uuid
import ./blackout
import ./erasure { Erasure }
import ./picture

// `latest` is the name of the last save that was made in full.
pub type Shelf { pub readonly folder: Path, latest: Text? = none }

pub fn Shelf.new(take folder: Path) -> Shelf { Shelf { folder } }

// Returns the name that the files begin with, or none if there's no poem. Nothing is written if
// the last save's files already hold this draft. Anyone may have moved or changed those since.
pub fn Shelf.save(edit self, work: Erasure) -> Text? {
  // A save succeeds only if this very call wrote the poem to a file, or read it back from one.
  claim if succeeds and not work.poem.text().is_blank() {
    contents = "{work.poem.text().trim_end()}\n"
    (any io.save_new(_, written) returned _ { written == contents })
      or any io.read_text(_, _) returned found { found == contents }
  }

  if work.poem.text().is_blank() { return none }
  poem = "{work.poem.text().trim_end()}\n"
  (page, svg) = ("{blackout.text(work)}\n", picture.svg(work))
  if @latest is some(last)
      and holds("{@folder}/{last}.txt", poem)
      and holds("{@folder}/{last}.page.txt", page)
      and holds("{@folder}/{last}.page.svg", svg) {
    return last
  }

  name = save_poem(@folder, poem)
  io.save_new("{@folder}/{name}.page.txt", page)
  io.save_new("{@folder}/{name}.page.svg", svg)
  @latest = name
  name
}

// Fails unless `work` could be saved in the folder now. It makes the calls that a save does, on a
// trial file that's as large as the page's two files.
pub fn try_out(folder: Path, work: Erasure) {
  io.make_folders(folder)
  _ = io.list_names(folder)

  name = ".trial-{uuid.v4(Random.bytes(16))}"
  trial: Path = "{folder}/{name}"
  contents = "{name}\n{blackout.text(work)}\n{picture.svg(work)}"
  io.save_new(trial, contents) catch e {
    // If only its last sync failed, the file is there.
    if holds(trial, contents) { io.remove(trial) }
    fail e
  }

  io.remove(trial)
}

// A file that can't be read, for whatever reason, is no use to the writer.
fn holds(file: Path, contents: Str) -> Bool {
  found = io.read_text(file) catch io.Error(_) { return false }
  found == contents
}

// Whoever creates the poem's file owns its number.
fn save_poem(folder: Path, poem: Str) -> Text {
  io.make_folders(folder)
  taken = Set.of(io.list_names(folder).map(file => "{file.cut('.').0}"))
  var number = 0
  loop {
    number += 1
    name = "poem-{number.zero_pad(3)}"
    if taken.has(name) { continue }
    io.save_new("{folder}/{name}.txt", poem) catch io.Error { reason: :exists, .. } { continue }
    return name
  }
}
