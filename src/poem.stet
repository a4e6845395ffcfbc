// The poem as it's typed, with its caret and its pins. A pin belongs to a letter, so it stays with
// that letter whatever is typed around it.
import unicode
import ./glyphs { Glyph, Span, Word, letter_count }

// `pin` is the place on the page that a letter is held at.
pub data Typed { glyph: Glyph, pin: Size? = none }

pub spec fn letters_in(typed: [Typed]) -> [Typed] { typed.filter(one => one.glyph.kind is :letter) }

pub spec fn letters_before(typed: [Typed], index: Int) -> Int {
  if 0 <= index <= typed.size { letters_in(typed[..index]).size } else { 0 }
}

pub type Poem { pub readonly typed: List<Typed> = [], pub readonly caret: Size = 0 }
  claim @caret <= @typed.size
  claim every one in @typed { one.pin is none or one.glyph.kind is :letter }

pub type Motion = left | right | word_left | word_right | line_start | line_end | up | down

// A deletion takes what's between the caret and where the motion would put it.
pub type Edit = insert(Text) | delete(Motion)

pub fn Poem.new() -> Poem { Poem {} }

// The caret goes at the end. Returns none if anything but a letter has a pin.
pub fn Poem.of(take typed: List<Typed>) -> Poem? {
  claim if result is some(whole) { whole.typed == old typed and whole.caret == whole.typed.size }

  if typed.any(one => one.pin is not none and one.glyph.kind is not :letter) { return none }
  Poem { caret: typed.size, typed }
}

// Reads a file's text as if it were pasted, and trims it.
pub fn Poem.read(text: Str) -> Poem {
  claim result.caret == result.typed.size and every one in result.typed { one.pin is none }

  var pasted = Poem.new()
  pasted.insert(text)
  pasted.trimmed()
}

// When a file with this text holds the poem. Not every poem reads back as itself, since a sign such
// as U+0600 takes in the blank after it, and a file ends without that. So it's enough that the two
// read the same once neither ends with a blank. Any other difference is somebody's edit.
//
// Keep this apart from `is_held_by`, or a slip there would be in both.
pub spec fn file_holds(text: Str, written: Poem) -> Bool {
  Poem.read(text).text() == written.trimmed().text()
    or Poem.read(unpadded(text)).text() == Poem.read(unpadded(written.text())).text()
}

pub fn Poem.is_held_by(self, text: Str) -> Bool {
  claim result == file_holds(text, self)

  Poem.read(text).text() == @trimmed().text()
    or Poem.read(unpadded(text)).text() == Poem.read(unpadded(@text())).text()
}

fn unpadded(text: Str) -> Str {
  // `file_holds` rests on this: nothing is left out but blanks at the end.
  claim text.starts_with(result) and text[result.size..].is_blank()

  unicode.split_suffix_where(text, char => "{char}".is_blank()).0
}

// Without the blanks that end it, of any script, and with the caret at its end.
pub fn Poem.trimmed(self) -> Poem {
  claim result.caret == result.typed.size <= @typed.size and result.typed == @typed[..result.caret]
  claim every index in result.caret..@typed.size { @typed[index].glyph.text.is_blank() }

  last = @typed.find_last_where(one => not one.glyph.text.is_blank()) else return Poem.new()
  Poem { typed: @typed[..last + 1], caret: last + 1 }
}

pub fn Poem.glyphs(self) -> List<Glyph> { @typed.map(typed => typed.glyph) }

pub fn Poem.text(self) -> Text { glyphs.join(@glyphs()) }

pub fn Poem.text_of(self, span: Span) -> Text {
  @typed[span.start..span.end].map(typed => typed.glyph.text).join("")
}

pub spec fn Poem.has_word(self, word: Word) -> Bool {
  word.glyphs.start < word.glyphs.end <= @typed.size
    and word.letters.start < word.letters.end
    and word.letters.start == letters_before(@typed, word.glyphs.start)
    and word.letters.end == letters_before(@typed, word.glyphs.end)
}

pub fn Poem.words(self) -> List<Word> {
  claim every word in result { @has_word(word) }
  claim every index, word in result {
    word.letters.start == if index == 0 { 0 } else { result[index - 1].letters.end }
  }

  all = @glyphs()
  prove every index in 0..=all.size { letter_count(all[..index]) == letters_before(@typed, index) }
  glyphs.words(all)
}

pub fn Poem.letters(self) -> List<Typed> { @typed.filter(typed => typed.glyph.kind is :letter) }

pub fn Poem.letters_before_caret(self) -> Size {
  @typed[..@caret].count(typed => typed.glyph.kind is :letter)
}

// Lines are counted from 1 as they were typed, however they wrap.
pub fn Poem.line_of(self, index: Size) -> Int {
  @typed[..index].count(typed => typed.glyph.kind is :line_break) + 1
}

// The word that the caret is in or touches, or else the one before it.
pub fn Poem.word_at_caret(self) -> Word? {
  claim if result is some(word) { @has_word(word) }

  @words().last_where(word => word.glyphs.start <= @caret)
}

pub fn Poem.move_caret(edit self, motion: Motion) {
  claim @typed == old @typed

  @caret = @destination(motion)
}

pub fn Poem.apply(edit self, change: Edit) {
  // An edit changes nothing, and so no pin, except at the caret.
  claim match change {
    :insert(_) => is_insertion(old self, self)
    :delete(_) => is_deletion(old self, self)
  }

  match change {
    :insert(text) => @insert(text)
    :delete(motion) => {
      other_end = @destination(motion)
      @typed.remove_range(min(@caret, other_end), max(@caret, other_end))
      @caret = min(@caret, other_end)
    }
  }
}

// One stretch that touches the caret has gone.
pub spec fn is_deletion(before: Poem, after: Poem) -> Bool {
  end = after.caret + before.typed.size - after.typed.size
  after.caret <= before.caret <= end
    and after.typed == before.typed[..after.caret] + before.typed[end..]
}

// The glyph before the caret has been replaced by some others, of which only the first can have a
// pin. It has the old glyph's if it's the same letter.
pub spec fn is_insertion(before: Poem, after: Poem) -> Bool {
  start = max(before.caret - 1, 0)
  start <= after.caret
    and after.typed[..start] == before.typed[..start]
    and after.typed[after.caret..] == before.typed[before.caret..]
    and every index in start..after.caret {
      glyph = after.typed[index].glyph
      is_same = index < before.caret
        and glyph.kind is :letter
        and glyph.key == before.typed[index].glyph.key
      after.typed[index].pin == if is_same { before.typed[index].pin } else { none }
    }
}

// An accent can arrive as a key of its own, so the glyph before the caret is read again with the
// new text. It keeps its pin if it's still the same letter.
fn Poem.insert(edit self, text: Str) {
  claim is_insertion(old self, self)

  // All of the text goes in, just as it's read, and the caret ends up after it.
  claim {
    again = Span { start: max(old @caret - 1, 0), end: old @caret }
    @typed[again.start..@caret].map(one => one.glyph)
      == glyphs.split_typed((old self).text_of(again) + text)
  }

  start = max(@caret - 1, 0)
  var added =
    glyphs.split_typed(@text_of(Span { start, end: @caret }) + text).map(glyph => Typed { glyph })
  if @caret > 0
      and not added.is_empty()
      and added[0].glyph.kind is :letter
      and added[0].glyph.key == @typed[start].glyph.key {
    added[0].pin = @typed[start].pin
  }

  after_caret = @typed.split_off(@caret)
  @typed.truncate(start)
  @typed.append(added)
  @caret = @typed.size
  @typed.append(after_caret)
}

// The word's letters are pinned at `places`, and nothing else has changed.
pub spec fn is_pinning(before: [Typed], after: [Typed], word: Word, places: [Size]) -> Bool {
  after.size == before.size and every index, one in before {
    letter = letters_before(before, index) - word.letters.start
    after[index].glyph == one.glyph
      and if word.glyphs.has(index) and one.glyph.kind is :letter {
        0 <= letter < places.size and after[index].pin == places[letter]
      } else {
        after[index].pin == one.pin
      }
  }
}

// `places` has one for each of the word's letters.
pub fn Poem.pin(edit self, word: Word, places: [Size]) {
  require places.size == word.letters.size()
  proved require @has_word(word)

  claim is_pinning(old @typed, @typed, word, places)

  var letter = 0
  for index in word.glyphs.start..word.glyphs.end {
    invariant letter == letters_before(old @typed, index) - word.letters.start
      and @caret <= @typed.size
    invariant is_pinning(
      old @typed,
      @typed,
      Word { ..word, glyphs: Span { ..word.glyphs, end: index } },
      places,
    )

    if @typed[index].glyph.kind is not :letter { continue }
    @typed[index].pin = places[letter]
    letter += 1
  }
}

pub fn Poem.unpin(edit self, word: Word) {
  proved require @has_word(word)

  claim never panics
  claim @typed.size == (old @typed).size and every index, one in old @typed {
    @typed[index].glyph == one.glyph
      and @typed[index].pin == if word.glyphs.has(index) { none } else { one.pin }
  }

  for edit typed in @typed[word.glyphs.start..word.glyphs.end] { typed.pin = none }
}

pub fn Poem.has_pin(self, word: Word) -> Bool {
  claim result == any index in word.glyphs.start..word.glyphs.end { @typed[index].pin is not none }

  @typed[word.glyphs.start..word.glyphs.end].any(typed => typed.pin is not none)
}

fn Poem.destination(self, motion: Motion) -> Size {
  claim result <= @typed.size

  (start, end) = (@line_start(@caret), @line_end(@caret))
  column = @caret - start
  match motion {
    :left => max(@caret - 1, 0)
    :right => min(@caret + 1, @typed.size)
    :word_left => @words().map(word => word.glyphs.start).last_where(at => at < @caret) else 0
    :word_right =>
      @words().map(word => word.glyphs.end).first_where(at => at > @caret) else @typed.size
    :line_start => start
    :line_end => end
    :up => if start == 0 { start } else { min(@line_start(start - 1) + column, start - 1) }
    :down => if end == @typed.size { end } else { min(end + 1 + column, @line_end(end + 1)) }
  }
}

fn Poem.line_start(self, at: Size) -> Size {
  line_break = @typed[..at].find_last_where(typed => typed.glyph.kind is :line_break) else return 0
  line_break + 1
}

fn Poem.line_end(self, at: Size) -> Size {
  distance =
    @typed[at..].find_where(typed => typed.glyph.kind is :line_break) else return @typed.size
  at + distance
}

// Ties a letter's index among all the glyphs to its index among the letters.
pub proof fn letters_line_up(typed: [Typed]) {
  claim every index, one in typed {
    if one.glyph.kind is :letter { letters_in(typed).get(letters_before(typed, index)) == one }
  }

  claim every later in 0..=typed.size {
    letters_before(typed, later) <= letters_in(typed).size and every earlier in 0..later {
      letters_before(typed, earlier) + (if typed[earlier].glyph.kind is :letter { 1 } else { 0 })
        <= letters_before(typed, later)
    }
  }

  if typed.size > 0 { letters_line_up(typed[..typed.size - 1]) }
}
