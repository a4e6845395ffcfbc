// The folder that poems are saved in, which a whole group may share. Each save takes a number of
// its own, so no file is ever replaced, and a page is never paired with another draft's poem.
import io
import ./blackout
import ./erasure { Erasure }
import ./picture

data Draft { poem: Text, page: Text }

// `latest` is the last draft that was saved in full, with its name.
pub type Shelf { pub readonly folder: Path, latest: (Draft, Text)? = none }

pub fn Shelf.new(take folder: Path) -> Shelf { Shelf { folder } }

// Returns the name that the files begin with, or none if there's no poem. A draft that hasn't
// changed isn't saved again.
pub fn Shelf.save(edit self, work: Erasure) -> Text? {
  // A save succeeds only if this very call wrote the poem to a file, or read it back from one.
  claim if succeeds and not work.poem.text().is_blank() {
    contents = "{work.poem.text().trim_end()}\n"
    (any io.save_new(_, written) returned _ { written == contents })
      or any io.read_text(_, _) returned found { found == contents }
  }

  if work.poem.text().is_blank() { return none }
  draft = Draft { poem: "{work.poem.text().trim_end()}\n", page: "{blackout.text(work)}\n" }
  if @latest is some((saved, saved_name)) and saved == draft { return saved_name }

  name = save_poem(@folder, draft.poem)
  io.save_new("{@folder}/{name}.page.txt", draft.page)
  io.save_new("{@folder}/{name}.page.svg", picture.svg(work))
  @latest = (draft, name)
  name
}

// Whoever creates the poem's file owns its number.
fn save_poem(folder: Path, poem: Str) -> Text {
  io.make_folders(folder)
  taken = Set.of(io.list_names(folder).map(file => "{file.cut('.').0}"))
  var number = 0
  loop {
    number += 1
    name = "poem-{number.zero_pad(3)}"
    if taken.has(name) { continue }
    io.save_new("{folder}/{name}.txt", poem) catch io.Error { reason: :exists, .. } { continue }
    return name
  }
}
