// Takes up a saved poem. What opens depends on the draft that's beside it.
import io
import ./draft
import ./erasure { Erasure }
import ./naming { Files }
import ./page { Page }
import ./poem { Poem, file_holds }

// How the draft stands with the poem's file. `remark` follows the poem's name in the status.
pub table Agreement | remark: Str {
  agrees            | ""
  edited            | " without pins: it was edited after it was saved"
  missing           | " on this page: it has no draft"
}

pub data Opened { file: Path, work: Erasure, agreement: Agreement }

pub type Refusal = unreadable(io.Error) | damaged_draft(Path)

pub Refusal is Shown {
  fn text(self) -> LogLine {
    match self {
      :unreadable(e) => "{e}"
      :damaged_draft(file) => "{file.display()}: it's been cut short or altered"
    }
  }
}

pub fn open(files: Files, starting_page: Frozen<Page>) -> Opened {
  claim never uses files except [io.read_text]

  text = io.read_text(files.poem) catch e { fail Refusal.unreadable(e) }
  (work, agreement) = take_up(text, read_draft(files), starting_page)
  Opened { file: files.poem, work, agreement }
}

// Returns none only if there's no draft.
fn read_draft(files: Files) -> Erasure? {
  file = try files.draft
  text = io.read_text(file) catch e {
    if e.reason is :missing { return none }
    fail Refusal.unreadable(e)
  }

  draft.decode(text) else fail Refusal.damaged_draft(file)
}

fn take_up(text: Str, take saved: Erasure?, starting_page: Frozen<Page>) -> (Erasure, Agreement) {
  // The poem is always one that the file holds. Only a draft that agrees with it gives it any pins.
  claim match old saved {
    none => result.1 is :missing
      and identical(result.0.source, starting_page)
      and result.0.poem == Poem.read(text)
    some(work) if file_holds(text, work.poem) => result.1 is :agrees and identical(result.0, work)
    some(work) => result.1 is :edited
      and identical(result.0.source, work.source)
      and result.0.poem == Poem.read(text)
  }

  work = saved else return (Erasure.new(starting_page, Poem.read(text)), :missing)
  if work.poem.is_held_by(text) { return (work, :agrees) }
  (Erasure.new(work.source, Poem.read(text)), :edited)
}
