// The poems that are in a folder, for the writer to choose from.
import io
import ./glyphs
import ./naming { SaveFile }

// `name` is what the poem's files begin with, and `number` is as it's written there. `first_line`
// is none if the poem couldn't be read.
pub data Entry { name: Text, number: Text, first_line: Text? }

// The highest number comes first. A folder that has gone has no poems.
pub fn poems_in(folder: Path) -> List<Entry> {
  files = io.list_names(folder) catch io.Error { reason: :missing, .. } { return [] }
  var entries = List<Entry>()
  for file in files {
    name = SaveFile.poem.name_in(file) else continue
    number = naming.digits_of(name) else continue
    entries.push(Entry { name, number, first_line: first_line_of("{folder}/{file}") })
  }

  // The digits are compared as text, since there may be more of them than an Int holds.
  longest = entries.map(entry => entry.number.size).max() else 0
  entries.sorted_by(entry => entry.number.pad_start(longest, '0')).reversed()
}

// The first line that isn't blank, without its indent.
fn first_line_of(file: Path) -> Text? {
  text = io.read_text(file) catch io.Error(_) { return none }

  // A long text is read into characters only as far as it has to be.
  for line in text.split('\n') {
    all = glyphs.split_typed(line)
    rest = all[all.find_where(glyph => glyph.has_ink()) else continue..]
    return glyphs.join(rest[..rest.find_where(glyph => glyph.kind is :line_break) else rest.size])
  }

  ""
}
