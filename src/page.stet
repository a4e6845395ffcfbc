// The source page. It's laid out once, when it's loaded, so nothing that's typed and no size of
// terminal can move a letter. A *place* is a letter's index in reading order.
import ./glyphs { Glyph, Span, Word }

// A page with a longer line than this is taken to have a paragraph on each line, and is wrapped.
const max_line_width = 100
const paragraph_width = 72

// Where a letter is. `glyph` and `word` are indexes into the page's lists of those.
pub data Spot { glyph: Size, word: Size, row: Size, column: Size }

// `letters` and `spots` are indexed by place. `letters` has each one's code, from `alphabet`.
pub type Page {
  pub readonly glyphs: List<Glyph>,
  pub readonly rows: List<Span>,
  pub readonly width: Size,
  pub readonly words: List<Word>,
  pub readonly letters: List<Int> = [],
  pub readonly spots: List<Spot> = [],
  alphabet: Map<Text, Int> = Map(),
}

pub fn Page.new(text: Str) -> Page {
  all = glyphs.split(text.trim_end())
  lines = glyphs.rows(all, Int.max_value())
  rows = if widest(all, lines) > max_line_width { glyphs.rows(all, paragraph_width) } else { lines }
  var page = Page { width: widest(all, rows), words: glyphs.words(all), glyphs: all, rows }
  page.index_letters()
  page
}

fn widest(all: [Glyph], rows: [Span]) -> Int {
  rows.map(row => ink_width(all[row.start..row.end])).max() else 0
}

fn ink_width(line: [Glyph]) -> Int {
  last = line.find_last_where(glyph => glyph.has_ink()) else return 0
  glyphs.width(line[..last + 1])
}

fn Page.index_letters(edit self) {
  var word = 0
  for row, span in @rows {
    var column = 0
    for index in span.start..span.end {
      glyph = @glyphs[index]
      if glyph.kind is :letter {
        if not @words[word].glyphs.has(index) { word += 1 }
        next_code = @alphabet.size
        @letters.push(@alphabet.get_or_insert(glyph.key, next_code))
        @spots.push(Spot { glyph: index, word, row, column })
      }

      column += glyph.width
    }
  }
}

// A letter that isn't on the page gets a code that matches none of the page's.
pub fn Page.code(self, letter: Glyph) -> Int { @alphabet.get(letter.key) else @alphabet.size }

pub fn Page.word_at(self, place: Size) -> Word { @words[@spots[place].word] }
