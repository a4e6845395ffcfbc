// The folder that poems are saved in, which a whole group may share. Each save takes a number of
// its own, so no file is ever replaced, and a page is never paired with another save's poem.
import io
import uuid
import ./blackout
import ./draft
import ./erasure { Erasure }
import ./naming { SaveFile }
import ./picture
import ./poem { Poem, file_holds }

// The file that a poem was opened from, which may be in any folder, and the poem as it was then.
data Origin { file: Path, poem: Poem }

// `latest` is the name of the last save that was made in full. `origin` is that of the poem that
// she's on, until a revision of it is saved.
pub type Shelf {
  pub readonly folder: Path,
  pub readonly latest: Text? = none,
  origin: Origin? = none,
}

pub fn Shelf.new(take folder: Path) -> Shelf { Shelf { folder } }

pub fn Shelf.set_origin(edit self, take file: Path, work: Erasure) {
  @origin = Origin { file, poem: work.poem.trimmed() }
}

pub fn Shelf.clear_origin(edit self) { @origin = none }

// The file that the poem was opened from, unless it or its pins have changed since.
fn Shelf.unchanged_from(self, work: Erasure) -> Path? {
  origin = try @origin
  if origin.poem.typed == work.poem.trimmed().typed { origin.file } else { none }
}

// Returns the file that the poem was opened from, if the poem is unchanged and that still holds it.
pub fn Shelf.still_in(self, work: Erasure) -> Path? {
  claim if result is not none {
    @origin is some(origin)
      and origin.poem.typed == work.poem.trimmed().typed
      and any io.read_text(_, _) returned found { file_holds(found, work.poem) }
  }

  file = try @unchanged_from(work)
  if reads_as(file, work.poem) { file } else { none }
}

// Returns the name that the poem was opened by, if it's unchanged and this folder's four files of
// that name hold it.
pub fn Shelf.still_saved_as(self, work: Erasure) -> Text? {
  claim if result is not none {
    any io.read_text(_, _) returned found { file_holds(found, work.poem) }
  }

  name = name_of(try @unchanged_from(work))
  its_draft: Path = "{@folder}/{SaveFile.draft.file_name(name)}"
  is_whole = reads_as("{@folder}/{SaveFile.poem.file_name(name)}", work.poem)
    and (holds(its_draft, draft.encode(work))
      or holds(its_draft, draft.encode_without_places(work)))
    and @has_all(name, pages(work))
  if is_whole { name } else { none }
}

// Whether opening the file would give this poem's text.
fn reads_as(file: Path, written: Poem) -> Bool {
  // A named pipe holds nothing, and reading it again would wait for ever.
  details = io.stat(file) catch io.Error(_) { return false }
  if details?.kind is not some(:file) { return false }
  found = io.read_text(file) catch io.Error(_) { return false }
  written.is_held_by(found)
}

// Returns the name that the files begin with, or none if there's no poem. Nothing is written if
// the last save's files already hold all of this. Anyone may have moved or changed those since.
pub fn Shelf.save(edit self, work: Erasure) -> Text? {
  // A save succeeds only if this very call wrote the poem to a file, or read it back from one.
  claim if succeeds and not work.poem.text().is_blank() {
    contents = "{work.poem.text().trim_end()}\n"
    (any io.save_new(_, written) returned _ { written == contents })
      or any io.read_text(_, _) returned found { found == contents }
  }

  if work.poem.text().is_blank() { return none }
  poem = "{work.poem.text().trim_end()}\n"
  others = companions(work)
  if @latest is some(last)
      and holds("{@folder}/{SaveFile.poem.file_name(last)}", poem)
      and @has_all(last, others) {
    return last
  }

  name = save_poem(@folder, poem)
  for other in others {
    io.save_new("{@folder}/{other.kind.file_name(name)}", other.contents)
  }

  @latest = name
  if @unchanged_from(work) is none { @origin = none }
  name
}

fn name_of(file: Path) -> Text {
  name = file.name() else panic("a file that was read has a name")
  whole = "{name}"
  SaveFile.poem.name_in(whole) else whole
}

// A file that's saved beside the poem's.
data Companion { kind: SaveFile, contents: Text }

// The draft comes first, since if a save fails partway the other two can be made from it.
fn companions(work: Erasure) -> List<Companion> {
  [Companion { kind: :draft, contents: draft.encode(work) }] + pages(work)
}

fn pages(work: Erasure) -> List<Companion> {
  [
    Companion { kind: :page, contents: "{blackout.text(work)}\n" },
    Companion { kind: :picture, contents: picture.svg(work) },
  ]
}

fn Shelf.has_all(self, name: Str, others: [Companion]) -> Bool {
  for other in others {
    if not holds("{@folder}/{other.kind.file_name(name)}", other.contents) { return false }
  }

  true
}

// Fails unless `work` could be saved in the folder now. It makes the calls that a save does, on a
// trial file that's as large as the draft and the page's two files.
pub fn try_out(folder: Path, work: Erasure) {
  io.make_folders(folder)
  _ = io.list_names(folder)

  name = ".trial-{uuid.v4(Random.bytes(16))}"
  trial: Path = "{folder}/{name}"
  contents = "{name}\n{companions(work).map(other => other.contents).join("")}"
  io.save_new(trial, contents) catch e {
    // If only its last sync failed, the file is there.
    if holds(trial, contents) { io.remove(trial) }
    fail e
  }

  io.remove(trial)
}

// A file that can't be read, for whatever reason, is no use to the writer.
fn holds(file: Path, contents: Str) -> Bool {
  found = io.read_text(file) catch io.Error(_) { return false }
  found == contents
}

// A longer number doesn't count as the highest in the folder.
const max_counted_number = 999_999_999

// Takes the first free number above the highest. Whoever creates the poem's file owns its number.
fn save_poem(folder: Path, poem: Str) -> Text {
  io.make_folders(folder)
  files = io.list_names(folder)
  taken = Set.of(files.map(file => "{file.cut('.').0}"))
  numbers = files.filter_map(file => naming.number_of(file))
  var number = numbers.filter(one => one <= max_counted_number).max() else 0
  loop {
    number += 1
    name = naming.name_for(number)
    if taken.has(name) { continue }
    io.save_new(
      "{folder}/{SaveFile.poem.file_name(name)}",
      poem,
    ) catch io.Error { reason: :exists, .. } {
      continue
    }

    return name
  }
}
