// Text as a reader sees it: letters, punctuation and spaces, grouped into words and rows. The page
// and the poem are both read by this module, so they agree on what a letter and a word are. Only
// the page's broken words are then joined.
import unicode

// A digit counts as a letter. Punctuation is anything else that takes ink, even an emoji.
pub type Kind = letter | punctuation | space | line_break

// One character as a person would count them. Two glyphs match if they have the same `key`, and
// `width` is in terminal columns.
pub data Glyph { text: Text, key: Text, kind: Kind, width: Size }

// The indexes from `start` up to, but not including, `end`.
pub data Span { start: Size, end: Size }

pub fn Span.size(self) -> Int { @end - @start }

pub fn Span.has(self, index: Int) -> Bool { @start <= index < @end }

pub fn Glyph.has_ink(self) -> Bool { @kind is :letter | :punctuation }

pub fn Glyph.is_apostrophe(self) -> Bool { @key == "'" }

pub fn Glyph.is_hyphen(self) -> Bool { @key == "-" }

pub spec fn letter_count(glyphs: [Glyph]) -> Int { glyphs.count(glyph => glyph.kind is :letter) }

// The glyph at `index` is a letter, and has `number` letters before it.
pub spec fn is_nth_letter(glyphs: [Glyph], number: Int, index: Int) -> Bool {
  0 <= index < glyphs.size
    and glyphs[index].kind is :letter
    and letter_count(glyphs[..index]) == number
}

const tab_width = 8

// Tabs become spaces and printers' ligatures are spelled out. Control characters and anything else
// that can't be seen are left out.
pub fn split(text: Str) -> List<Glyph> {
  var glyphs = List<Glyph>(), column = 0
  for cluster in clusters(printable(text)) {
    (shown, count) = if cluster == "\t" {
      (" ", tab_width - column % tab_width)
    } else {
      (cluster, 1)
    }

    glyph = glyph_of(shown) else continue
    column = if glyph.kind is :line_break { 0 } else { column + glyph.width * count }
    glyphs.grow_by(count, glyph)
  }

  glyphs
}

// Like `split`, but without a sign that has nothing to sit on, as at the start of a line. In a
// poem, that would belong to any letter that was later put in front of it.
pub fn split_typed(text: Str) -> List<Glyph> {
  split(text).filter(glyph => not joins_letter(glyph.text))
}

fn joins_letter(text: Str) -> Bool { unicode.grapheme_count("a{text}") == 1 }

// Unicode's graphemes, except that a letter takes in only its own signs, so joined consonants such
// as त्य are a letter each. Otherwise an edit could join the letters on either side of the caret,
// and leave the caret inside one.
fn clusters(text: Str) -> List<Str> {
  var found = List<Str>()
  for grapheme in unicode.graphemes(text) {
    var start = 0, has_letter = false
    for (at, char) in unicode.char_indices(grapheme) {
      has_letter = has_letter or unicode.is_letter(char)
      if at > 0 and has_letter and stands_alone(char) {
        found.push(grapheme[start..at])
        start = at
      }
    }

    found.push(grapheme[start..])
  }

  found
}

// Some letters only ever add to another, such as a Hangul vowel or the Thai ำ.
fn stands_alone(char: Char) -> Bool { unicode.char_width(char) > 0 and not joins_letter("{char}") }

fn printable(text: Str) -> Text {
  var kept = ""
  for char in text.replace("\r\n", "\n").chars {
    match char {
      '\n' | '\r' | '\u{b}' | '\u{c}' | '\u{85}' | '\u{2028}' | '\u{2029}' => kept.push('\n')
      '\t' => kept.push('\t')
      '\u{fb00}'..='\u{fb06}' => kept.add(unicode.nfkc("{char}"))
      '\u{ad}' => {}  // A soft hyphen would otherwise split its word.
      else => if not char.is_unsafe_to_print() and not is_gap(char) { kept.push_char(char) }
    }
  }

  kept
}

// A gap, such as a zero-width space, can't be seen but would keep a sign from its letter.
fn is_gap(char: Char) -> Bool {
  is_unseen = unicode.char_width(char) == 0 or unicode.is_default_ignorable(char)
  is_unseen and unicode.grapheme_count("a{char}\u{301}") == 3
}

fn glyph_of(cluster: Str) -> Glyph? {
  if cluster == "\n" {
    return Glyph { text: "\n", key: "\n", kind: :line_break, width: 0 }
  }

  // A joiner or a variation selector stays in the text, since it affects how that's drawn.
  var visible = ""
  for char in cluster.chars {
    if not unicode.is_default_ignorable(char) { visible.push_char(char) }
  }

  width = unicode.display_width(cluster)
  if width <= 0 or visible.is_empty() { return none }
  Glyph { text: cluster, key: key_of(visible), kind: kind_of(visible), width }
}

fn kind_of(cluster: Str) -> Kind {
  if unicode.trim(cluster).is_empty() { return :space }
  if is_apostrophe(cluster) { return :punctuation }
  is_letter = cluster.char_list().any(char => unicode.is_letter(char) or unicode.is_digit(char))
  if is_letter { :letter } else { :punctuation }
}

fn is_apostrophe(cluster: Str) -> Bool { cluster is "'" | "’" | "ʼ" }

// Accents are ignored only on a to z. In other scripts a sign often makes a different letter.
fn key_of(cluster: Str) -> Text {
  if is_apostrophe(cluster) { return "'" }

  // A Greek iota below a letter folds differently once it's apart from it, so that comes first.
  // Folding leaves the Turkish ı alone, though its capital is I.
  folded = unicode.fold_simple(unicode.nfd(cluster)).replace("ı", "i")
  if folded.get(0) is some(base) and base.is_letter() {
    folded.first_bytes(1).lower_ascii()
  } else {
    folded
  }
}

pub fn join(glyphs: [Glyph]) -> Text { glyphs.map(glyph => glyph.text).join("") }

pub fn width(glyphs: [Glyph]) -> Int { glyphs.sum(glyph => glyph.width) }

// A run of letters, which may have apostrophes between them. `letters` counts only letters, from
// the start of the text.
pub data Word { glyphs: Span, letters: Span }

// Each word has some letters, its two spans agree, and it takes up where the last one left off.
pub spec fn are_words_of(found: [Word], glyphs: [Glyph]) -> Bool {
  every index, word in found {
    word.glyphs.start < word.glyphs.end <= glyphs.size
      and word.letters.start < word.letters.end
      and word.letters.start == letter_count(glyphs[..word.glyphs.start])
      and word.letters.end == letter_count(glyphs[..word.glyphs.end])
      and word.letters.start == if index == 0 { 0 } else { found[index - 1].letters.end }
  }
}

pub fn words(glyphs: [Glyph]) -> List<Word> {
  claim are_words_of(result, glyphs)
  claim never panics

  var found = List<Word>(), letter = 0
  for index, glyph in glyphs {
    invariant are_words_of(found, glyphs) and letter == letter_count(glyphs[..index])
    invariant letter == if found.is_empty() { 0 } else { found[found.size - 1].letters.end }

    if glyph.kind is not :letter { continue }
    if not continues_word(glyphs[..index]) {
      found.push(Word {
        glyphs: Span { start: index, end: index },
        letters: Span { start: letter, end: letter },
      })
    }

    letter += 1
    edit word = found[found.size - 1]
    word.glyphs.end = index + 1
    word.letters.end = letter
  }

  found
}

// Whether a letter that followed these glyphs would belong to a word that they've begun.
fn continues_word(before: [Glyph]) -> Bool {
  match before {
    [.., last] if last.kind is :letter => true
    [.., letter, last] => letter.kind is :letter and last.is_apostrophe()
    else => false
  }
}

// Makes one word of the parts of each that a printer broke across lines. Its `glyphs` then take in
// the *break*: the hyphen, the line end and the blanks around that. Also returns, for each glyph,
// whether it's in a break.
pub fn join_broken(parts: [Word], glyphs: [Glyph]) -> (List<Word>, List<Bool>) {
  proved require are_words_of(parts, glyphs)

  // Every letter is still in just one word, and with no break the words are as they were.
  claim are_words_of(result.0, glyphs) and result.0.last()?.letters.end == parts.last()?.letters.end
  claim if has_no_break(parts, glyphs) { result.0 == parts }
  claim result.1.size == glyphs.size

  var found = List<Word>(), in_break = List.filled(glyphs.size, false)
  for index, next in parts {
    invariant found.last()?.letters.end == parts[..index].last()?.letters.end

    if edit found.last() is some(word) and is_break(glyphs, word.glyphs.end, next.glyphs.start) {
      in_break[word.glyphs.end..next.glyphs.start].fill(true)
      word.glyphs.end = next.glyphs.end
      word.letters.end = next.letters.end
    } else {
      found.push(next)
    }
  }

  (found, in_break)
}

spec fn has_no_break(parts: [Word], glyphs: [Glyph]) -> Bool {
  every index in 1..parts.size {
    not is_break(glyphs, parts[index - 1].glyphs.end, parts[index].glyphs.start)
  }
}

// Whether the letters that stop at `end` are a broken word, which goes on at `start`.
fn is_break(glyphs: [Glyph], end: Size, start: Size) -> Bool {
  gap = glyphs[end..start]
  gap.first()?.is_hyphen() == true
    and gap.count(glyph => glyph.has_ink()) == 1
    and gap.count(glyph => glyph.kind is :line_break) == 1
    and glyphs[end - 1].text.char_list().any(char => unicode.is_letter(char))
    and glyphs[start].text.char_list().first() is some(first)
    and unicode.is_lower(first)
}

// The spans follow each other from 0 to `size`, with no gap.
pub spec fn divides(spans: [Span], size: Int) -> Bool {
  end_of(spans, spans.size) == size and every index, span in spans {
    span.start == end_of(spans, index) and span.start <= span.end <= size
  }
}

// Where the first `count` spans end.
pub spec fn end_of(spans: [Span], count: Int) -> Int {
  if 0 < count <= spans.size { spans[count - 1].end } else { 0 }
}

// Breaks the glyphs into rows, at each line break and wherever ink would pass `max_width`. A row
// keeps the spaces and the line break that end it, so every glyph is in exactly one row.
pub fn rows(glyphs: [Glyph], max_width: Int) -> List<Span> {
  claim divides(result, glyphs.size)

  var found = List<Span>(), start = 0, after_space = 0, column = 0
  for index, glyph in glyphs {
    invariant divides(found, start) and start <= index and after_space <= index

    while glyph.has_ink() and column + glyph.width > max_width and start < index {
      end = if after_space > start { after_space } else { index }
      found.push(Span { start, end })
      (start, column) = (end, width(glyphs[end..index]))
    }

    column += glyph.width
    if glyph.kind is :space { after_space = index + 1 }
    if glyph.kind is :line_break {
      found.push(Span { start, end: index + 1 })
      (start, column) = (index + 1, 0)
    }
  }

  found.push(Span { start, end: glyphs.size })
  found
}
