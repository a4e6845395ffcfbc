// The folder that poems are saved in, which a whole group may share. Each save takes a number of
// its own, so no file is ever replaced, and a page is never paired with another save's poem.
import io
import uuid
import ./blackout
import ./draft
import ./erasure { Erasure }
import ./naming { SaveFile }
import ./picture
import ./poem { Poem, file_holds }

// The file that a poem was opened from, which may be in any folder, and the poem as it was then.
data Origin { file: Path, poem: Poem }

// `latest` is the name of the last save that was made in full. `origin` is that of the poem that
// she's on, until a revision of it is saved.
pub type Shelf {
  pub readonly folder: Path,
  pub readonly latest: Text? = none,
  origin: Origin? = none,
}

pub fn Shelf.new(take folder: Path) -> Shelf { Shelf { folder } }

pub fn Shelf.set_origin(edit self, take file: Path, work: Erasure) {
  @origin = Origin { file, poem: work.poem.trimmed() }
}

pub fn Shelf.clear_origin(edit self) { @origin = none }

// The file that the poem was opened from, unless it or its pins have changed since.
fn Shelf.unchanged_from(self, work: Erasure) -> Path? {
  origin = try @origin
  if origin.poem.typed == work.poem.trimmed().typed { origin.file } else { none }
}

// The next three each answer "is this saved already?", and they're meant to differ. All three read
// the files again, since anyone may have moved or changed them.

// For moving on from an opened poem that's unchanged. Returns its file, if that still holds it.
// Reading a poem mustn't make a copy, so that one file is enough, whatever folder it's in.
pub fn Shelf.still_in(self, work: Erasure) -> Path? {
  claim if result is not none {
    @origin is some(origin)
      and origin.poem.typed == work.poem.trimmed().typed
      and any io.read_text(_, _) returned found { file_holds(found, work.poem) }
  }

  file = try @unchanged_from(work)
  if opens_as(file, work.poem) { file } else { none }
}

// For Ctrl-S on an opened poem that's unchanged. Returns its name, if this folder has a whole save
// of it by that name, since that's what she asked for. The save may have come from another machine
// or an older toy, so its poem and its draft needn't be the bytes that this one would write.
pub fn Shelf.still_saved_as(self, work: Erasure) -> Text? {
  claim if result is not none {
    any io.read_text(_, _) returned found { file_holds(found, work.poem) }
  }

  name = name_of(try @unchanged_from(work))
  is_whole = opens_as("{@folder}/{SaveFile.poem.file_name(name)}", work.poem)
    and @text_in(name, :draft) is some(found)
    and draft.is_draft_of(found, work)
    and @has_exactly(name, pages(work))
  if is_whole { name } else { none }
}

// For any save. Returns the last save's name, if its four files have just these contents. This toy
// wrote them itself, so any difference at all is somebody's change.
fn Shelf.still_latest(self, poem: Str, others: [Companion]) -> Text? {
  name = try @latest
  if @text_in(name, :poem) == poem and @has_exactly(name, others) { name } else { none }
}

// Whether opening the file would give this poem's text.
fn opens_as(file: Path, written: Poem) -> Bool {
  // A poem may have been opened from a named pipe, and reading that again would wait for ever.
  details = io.stat(file) catch io.Error(_) { return false }
  details?.kind is some(:file) and text_of(file) is some(found) and written.is_held_by(found)
}

fn Shelf.has_exactly(self, name: Str, others: [Companion]) -> Bool {
  for other in others {
    if @text_in(name, other.kind) != other.contents { return false }
  }

  true
}

fn Shelf.text_in(self, name: Str, kind: SaveFile) -> Text? {
  text_of("{@folder}/{kind.file_name(name)}")
}

// A file that can't be read, for whatever reason, is no use to the writer.
fn text_of(file: Path) -> Text? {
  io.read_text(file) catch io.Error(_) { none }
}

fn name_of(file: Path) -> Text {
  name = file.name() else panic("a file that was read has a name")
  whole = "{name}"
  SaveFile.poem.name_in(whole) else whole
}

// Returns the name that the files begin with, or none if there's no poem. Nothing is written if
// the last save's files already hold all of this.
pub fn Shelf.save(edit self, work: Erasure) -> Text? {
  // A save succeeds only if this very call wrote the poem to a file, or read it back from one.
  claim if succeeds and not work.poem.text().is_blank() {
    contents = "{work.poem.text().trim_end()}\n"
    (any io.save_new(_, written) returned _ { written == contents })
      or any io.read_text(_, _) returned found { found == contents }
  }

  if work.poem.text().is_blank() { return none }
  poem = "{work.poem.text().trim_end()}\n"
  others = companions(work)
  if @still_latest(poem, others) is some(last) { return last }

  name = save_poem(@folder, poem)
  for other in others {
    io.save_new("{@folder}/{other.kind.file_name(name)}", other.contents)
  }

  @latest = name
  if @unchanged_from(work) is none { @origin = none }
  name
}

// A file that's saved beside the poem's.
data Companion { kind: SaveFile, contents: Text }

// The draft comes first, since if a save fails partway the other two can be made from it.
fn companions(work: Erasure) -> List<Companion> {
  [Companion { kind: :draft, contents: draft.encode(work) }] + pages(work)
}

fn pages(work: Erasure) -> List<Companion> {
  [
    Companion { kind: :page, contents: "{blackout.text(work)}\n" },
    Companion { kind: :picture, contents: picture.svg(work) },
  ]
}

// Fails unless `work` could be saved in the folder now. It makes the calls that a save does, on a
// trial file that's as large as the draft and the page's two files.
pub fn try_out(folder: Path, work: Erasure) {
  io.make_folders(folder)
  _ = io.list_names(folder)

  name = ".trial-{uuid.v4(Random.bytes(16))}"
  trial: Path = "{folder}/{name}"
  contents = "{name}\n{companions(work).map(other => other.contents).join("")}"
  io.save_new(trial, contents) catch e {
    // If only its last sync failed, the file is there.
    if text_of(trial) == contents { io.remove(trial) }
    fail e
  }

  io.remove(trial)
}

// A longer number doesn't count as the highest in the folder.
const max_counted_number = 999_999_999

// Takes the first free number above the highest. Whoever creates the poem's file owns its number.
fn save_poem(folder: Path, poem: Str) -> Text {
  io.make_folders(folder)
  files = io.list_names(folder)
  taken = Set.of(files.map(file => "{file.cut('.').0}"))
  numbers = files.filter_map(file => naming.number_of(file))
  var number = numbers.filter(one => one <= max_counted_number).max() else 0
  loop {
    number += 1
    name = naming.name_for(number)
    if taken.has(name) { continue }
    io.save_new(
      "{folder}/{SaveFile.poem.file_name(name)}",
      poem,
    ) catch io.Error { reason: :exists, .. } {
      continue
    }

    return name
  }
}
