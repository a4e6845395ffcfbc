// What a save's files are called. They all begin with the save's *name*, such as poem-007.
import cli

const prefix = "poem-"

pub table SaveFile | ending: Literal {
  poem             | "txt"
  draft            | "draft"
  page             | "page.txt"
  picture          | "page.svg"
}

pub fn name_for(number: Int) -> Text { "{prefix}{number.zero_pad(3)}" }

// The number as it's written in the name, such as 007. It may be more than an Int holds.
pub fn digits_of(name: Str) -> Str? {
  digits = try name.strip_prefix(prefix)
  if not digits.is_empty() and digits.bytes.all(byte => byte.is_digit()) { digits } else { none }
}

// Returns none unless this is one of a save's four files.
pub fn number_of(file: Str) -> Int? {
  (name, ending) = file.cut('.')
  if not SaveFile.all.any(kind => kind.ending == ending) { return none }
  (try digits_of(name)).parse_digits(10)
}

// Callers add the folder themselves, so that stet can check it against the limits in package.stet.
pub fn SaveFile.file_name(self, name: Str) -> Text { "{name}.{@ending}" }

// What comes before the ending, if the file has this one.
pub fn SaveFile.name_in(self, file: Str) -> Str? {
  (try file.strip_suffix(@ending)).strip_suffix(".")
}

// `draft` is where the poem's draft would be, if a file of that name can have one.
pub data Files { poem: Path, draft: Path? }

pub fn Files.in_folder(folder: Path, name: Str) -> Files {
  Files {
    poem: "{folder}/{SaveFile.poem.file_name(name)}",
    draft: "{folder}/{SaveFile.draft.file_name(name)}",
  }
}

// The command line may name any file, and its draft is beside it.
pub fn Files.named_by(poem: cli.File) -> Files {
  if SaveFile.poem.name_in(poem.text()) is not none
      and poem.setting().with_extension(SaveFile.draft.ending) is some(beside) {
    return Files { poem: poem.path(), draft: "{beside}" }
  }

  Files { poem: poem.path(), draft: none }
}
