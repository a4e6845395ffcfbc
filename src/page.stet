// The source page. It's laid out once, when it's loaded, so nothing that's typed and no size of
// terminal can move a letter. A *place* is a letter's index in reading order.
import ./glyphs { Glyph, Span, Word, divides, end_of, is_nth_letter, letter_count }

// A page with a longer line than this is taken to have a paragraph on each line, and is wrapped.
const max_line_width = 100
const paragraph_width = 72

// Where a letter is. `glyph` and `word` are indexes into the page's lists of those.
pub data Spot { glyph: Size, word: Size, row: Size, column: Size }

// `text` is just what the page was made from, so it makes the same page again. `letters` and
// `spots` are indexed by place. `letters` has each one's code, from `alphabet`. `in_break` says of
// each glyph whether it's in a printer's break.
pub type Page {
  pub readonly text: Text,
  pub readonly glyphs: List<Glyph>,
  pub readonly rows: List<Span>,
  pub readonly width: Size,
  pub readonly words: List<Word>,
  pub readonly in_break: List<Bool>,
  pub readonly has_broken_word: Bool,
  pub readonly letters: List<Int>,
  pub readonly spots: List<Spot>,
  alphabet: Map<Text, Int>,
}
  // Every letter of the page has a place, in reading order, and nothing else has one.
  claim @spots.size == letter_count(@glyphs) and are_letters(@spots, @glyphs)
  claim are_in_order(@spots, @words.size, @rows.size)
  claim every word in @words { word.glyphs.start < word.glyphs.end <= @glyphs.size }
  claim @in_break.size == @glyphs.size
  claim are_coded(@letters, @spots, @glyphs, @alphabet)

spec fn are_letters(spots: [Spot], all: [Glyph]) -> Bool {
  every place, spot in spots { is_nth_letter(all, place, spot.glyph) }
}

spec fn are_in_order(spots: [Spot], word_count: Int, row_count: Int) -> Bool {
  (every spot in spots { spot.word < word_count and spot.row < row_count })
    and every later in 0..spots.size {
      every earlier in 0..later {
        spots[earlier].glyph < spots[later].glyph
          and spots[earlier].word <= spots[later].word
          and spots[earlier].row <= spots[later].row
      }
    }
}

// Each letter has its key's code, and no two keys share one.
spec fn are_coded(letters: [Int], spots: [Spot], all: [Glyph], alphabet: Map<Text, Int>) -> Bool {
  letters.size == spots.size
    and (every place, spot in spots {
      spot.glyph < all.size and alphabet.get(all[spot.glyph].key) == letters[place]
    })
    and every key, code in alphabet {
      code < alphabet.size
        and every other, its_code in alphabet { its_code != code or other == key }
    }
}

// Without `joins_words`, the page is read as it was before broken words were joined.
pub fn Page.new(text: Str, joins_words: Bool = true) -> Page {
  claim result.text == text

  all = glyphs.split(text.trim_end())
  lines = glyphs.rows(all, Int.max_value())
  rows = if widest(all, lines) > max_line_width { glyphs.rows(all, paragraph_width) } else { lines }
  parts = glyphs.words(all)
  (words, in_break) = if joins_words {
    glyphs.join_broken(parts, all)
  } else {
    (parts, List.filled(all.size, false))
  }

  has_broken_word = in_break.has(true)
  spots = spots_in(all, rows, words)
  (letters, alphabet) = encode(spots, all)
  width = widest(all, rows)
  Page {
    text,
    width,
    glyphs: all,
    rows,
    words,
    in_break,
    has_broken_word,
    letters,
    spots,
    alphabet,
  }
}

fn widest(all: [Glyph], rows: [Span]) -> Int {
  rows.map(row => ink_width(all[row.start..row.end])).max() else 0
}

fn ink_width(line: [Glyph]) -> Int {
  last = line.find_last_where(glyph => glyph.has_ink()) else return 0
  glyphs.width(line[..last + 1])
}

fn spots_in(all: [Glyph], rows: [Span], words: [Word]) -> List<Spot> {
  proved require divides(rows, all.size)

  claim result.size == letter_count(all) and are_letters(result, all)
  claim are_in_order(result, words.size, rows.size)

  var spots = List<Spot>(), word = 0
  for row, span in rows {
    invariant spots.size == letter_count(all[..end_of(rows, row)]) and are_letters(spots, all)
    invariant every spot in spots { spot.glyph < end_of(rows, row) and spot.word <= word }

    var column = 0
    for index in span.start..span.end {
      invariant spots.size == letter_count(all[..index]) and are_letters(spots, all)
      invariant are_in_order(spots, words.size, row + 1)

      if all[index].kind is :letter {
        while not words[word].glyphs.has(index) { word += 1 }
        spots.push(Spot { glyph: index, word, row, column })
      }

      column += all[index].width
    }
  }

  spots
}

fn encode(spots: [Spot], all: [Glyph]) -> (List<Int>, Map<Text, Int>) {
  claim are_coded(result.0, spots, all, result.1)

  var letters = List<Int>(), alphabet = Map<Text, Int>()
  for spot in spots {
    next_code = alphabet.size
    letters.push(alphabet.get_or_insert(all[spot.glyph].key, next_code))
  }

  (letters, alphabet)
}

// The page has a letter with this glyph's key at `place`.
pub spec fn Page.has_at(self, place: Int, letter: Glyph) -> Bool {
  0 <= place < @spots.size and @glyphs[@spots[place].glyph].key == letter.key
}

// A letter that isn't on the page gets a code that matches none of the page's.
pub fn Page.code(self, letter: Glyph) -> Int {
  claim every place, code in @letters { (code == result) == @has_at(place, letter) }

  @alphabet.get(letter.key) else @alphabet.size
}

pub fn Page.word_at(self, place: Size) -> Word { @words[@spots[place].word] }

// Whether the letter at `place` is the first of a broken word's second or later part.
pub fn Page.follows_break(self, place: Size) -> Bool {
  @in_break.get(@spots[place].glyph - 1) == true
}

pub fn Page.has_break_between(self, first: Size, last: Size) -> Bool {
  @in_break[@spots[first].glyph..@spots[last].glyph].has(true)
}

// The word's letters and apostrophes, without its breaks.
pub fn Page.spelling_of(self, word: Word) -> List<Glyph> {
  var spelling = List<Glyph>()
  for index in word.glyphs.start..word.glyphs.end {
    if not @in_break[index] { spelling.push(@glyphs[index]) }
  }

  spelling
}
