// Plays at random, and checks the rules in NOTES.md after every step, against model.tests.
import system { FakeDisk }
import ./app { App }
import ./blackout
import ./choosing { Direction }
import ./erasure { Erasure }
import ./model { Seen, Written, letter_indexes, letters_of, placeable_count, read_on, seen_in }
import ./page { Page }
import ./page_view { Viewport }
import ./picture
import ./poem { Motion }
import ./sights { Screen }
import ./view { State }
import ./vocabulary

with Fs, Disk, FileInfo, FileControl = FakeDisk.new()

// Few letters, so that words repeat and compete for them.
table Piece  | text: Str {
  a          | "a"
  b          | "B"
  c          | "c"
  ab         | "ab "
  ca         | " ca"
  space      | " "
  line       | "\n"
  apostrophe | "'"
  comma      | ","
}

// Text in which bytes, characters, letters and columns all count differently.
table Odd     | text: Str {
  accent      | "\u{306}"
  wide        | "海"
  wide_words  | "海a 海。"
  ligature    | "ﬁ"
  fi          | "fi "
  tab         | "\t"
  accented    | "É"
  e           | "e\u{306}"
  cyrillic    | "И"
  short_i     | " й"
  long_s      | "a’ſ "
  soft_hyphen | "s\u{ad}a"
  markup      | "<"
  line        | "\n"
}

// A terminal's size, and how far the page is scrolled by hand, in columns and rows.
table Sight | size: (Int, Int) | scroll: (Int, Int) {
  usual     | (80, 24)         | (0, 0)
  wide      | (140, 12)        | (0, 0)
  narrow    | (31, 14)         | (0, 0)
  scrolled  | (30, 13)         | (7, 1)
  at_end    | (40, 14)         | (99, 99)
}

type Step =
  | insert(Piece)
  | delete(Motion)
  | move_caret(Motion)
  | toggle_pin
  | move_word(Direction)
  | reopen

// The program's state, beside what the model says that the page and the poem are.
data Game { state: State, page: List<Seen>, poem: List<Seen> = [] }

fn Game.new(prose: Str) -> Game {
  source = "{prose}."
  Game { state: State { app: App.new(Page.new(source), "poems") }, page: seen_in(source) }
}

fn Game.work(self) -> read Erasure { @state.app.work }

fn Game.type_text(edit self, text: Str) {
  after_caret = @poem.split_off(@work().poem.caret)
  @state.app.act(:write(:insert(text)))
  if text == "\t" {
    // No rule says how many spaces a tab in the poem becomes.
    spaces = @work().poem.caret - @poem.size
    expect 1 <= spaces <= 8
    read_on(edit @poem, " ".repeat(spaces))
  } else {
    read_on(edit @poem, text)
  }

  expect @work().poem.caret == @poem.size
  @poem.append(after_caret)
  @check()
}

fn Game.put_caret(edit self, choice: u8) {
  target = Int(choice) % (@poem.size + 1)
  while @work().poem.caret > target { @state.app.act(:move_caret(:left)) }
  while @work().poem.caret < target { @state.app.act(:move_caret(:right)) }
}

fn Game.take_step(edit self, step: Step) {
  before = copy @work()
  match step {
    :insert(piece) => return @type_text(piece.text)
    :delete(motion) => {
      @state.app.act(:write(:delete(motion)))
      caret = @work().poem.caret
      @poem.remove_range(caret, caret + @poem.size - @work().poem.typed.size)
    }
    :move_caret(motion) => @state.app.act(:move_caret(motion))
    :toggle_pin => @state.app.act(:toggle_pin)
    :move_word(direction) => @move_word(direction)
    :reopen => @reopen()
  }

  // Pinning and moving change only their own word's pins, and never cost the poem a letter.
  if step is :toggle_pin | :move_word(_) and before.poem.word_at_caret() is some(word) {
    expect @work().places.size >= before.places.size
    for index in word.glyphs.start..word.glyphs.end {
      @poem[index].pin = @work().poem.typed[index].pin
    }
  }

  @check()
}

fn Game.move_word(edit self, direction: Direction) {
  before = copy @work()
  @state.app.act(:move_word(direction))
  first = before.poem.word_at_caret()?.letters.start else return
  word = model.written_words(@page, @poem).first_where(one => one.first == first)
    else panic("the model has the same words")

  present = @present_places(before, word)
  if present.is_empty() {
    expect @state.app.status() == :notice("That word has no place on the page yet.")
    return
  }

  options = word.options(@page, @poem)
  that_way = match direction {
    :earlier =>
      options.filter(places => places[word.size - 1] < present[present.size - 1]).reversed()
    :later => options.filter(places => places[0] > present[0])
  }

  if @work().poem == before.poem {
    expect @state.app.status() == :notice("That word can go no further that way.")
    expect that_way.is_empty()
    if not options.is_empty() { check_other_way(before, word, direction) }
  } else {
    @check_destination(word, options, that_way, present.size == word.size)
  }
}

// A word is at its places if it has them all, and otherwise at its pins.
fn Game.present_places(self, work: Erasure, word: Written) -> List<Size> {
  if word.first + word.size <= work.places.size { return word.share_of(work.places) }
  word.share_of(letters_of(@poem)).filter_map(seen => seen.pin)
}

// If the mark is in the word, any spelling that has room is in one direction or the other.
fn check_other_way(take work: Erasure, word: Written, refused: Direction) {
  if not word.first <= work.places.size < word.first + word.size { return }
  expect work.move_word(if refused is :earlier { :later } else { :earlier }) succeeds
}

// `that_way` has those of the options that are in the move's direction, nearest first.
fn Game.check_destination(
  self,
  word: Written,
  options: [List<Size>],
  that_way: [List<Size>],
  had_every_place: Bool,
) {
  moved = word.share_of(@work().poem.letters()).filter_map(typed => typed.pin)
  expect moved.size == word.size and options.any(places => places[0] == moved[0])
  if that_way.any(places => word.is_whole_at(places)) { expect word.is_whole_at(moved) }
  if had_every_place {
    expect that_way.any(places => places[0] == moved[0] and places.last() == moved.last())
    expect (that_way.first_where(places => word.is_whole_at(places)) else moved) == moved
  }
}

// Saves the poem, and takes it up again in a toy that was started on another page.
fn Game.reopen(edit self) {
  last = @poem.find_last_where(seen => seen.has_ink()) else return
  @state.app.act(:save)
  var next = App.new(Page.new("another page"), "poems")
  next.act(:show_list)
  entries = copy next.listed else panic("it was saved")
  name = entries.value[0].name
  has_opened = next.open(name)

  // The toy refuses a page with no letters, at the start or in a draft.
  if letters_of(@page).is_empty() {
    expect not has_opened and next.status() is :notice(told) and told.starts_with("Not opened: ")
    return
  }

  @poem.truncate(last + 1)
  expect has_opened and next.status() is :report(told, _) and told == "Opened {name}.txt. "
  expect next.work.poem.caret == @poem.size
  expect Fs.files["poems/{name}.page.txt"] == "{blackout.text(next.work)}\n"
  expect Fs.files["poems/{name}.page.svg"] == picture.svg(next.work)
  @state = State { app: next }
}

fn Game.check(self) {
  expect @work().poem.typed.map(typed => (typed.glyph.text, typed.pin))
    == @poem.map(seen => (seen.text, seen.pin))
  showing = @showing_in_text()
  @check_letters(showing)
  @check_whole_words()
  sights.check_picture(@work(), @page, showing)
  @check_offers()
  @check_status(@state.app.trouble() else "")
}

// Spaces are left out, since the screen may wrap the status.
fn Game.check_status(self, shown: Str) {
  index = letter_indexes(@poem).get(placeable_count(@page, @poem)) else {
    expect not shown.contains("“")
    return
  }

  line = @poem[..index].count(seen => seen.text == "\n") + 1
  expect shown.contains("“{@poem[index].text}”")
  unspaced = shown.replace(" ", "").replace("\n", "")
  expect unspaced.contains("It'sin“{model.word_around(@poem, index)}”,online{line}.")
}

// Which of the page's characters the saved text has. Every other one has a bar as wide as it is.
fn Game.showing_in_text(self) -> List<Bool> {
  text = blackout.text(@work())
  var at = 0, showing = List<Bool>()
  for seen in @page {
    is_covered = seen.has_ink() and text[at..].starts_with("█")
    expected = if is_covered { "█".repeat(seen.width) } else { copy seen.text }
    expect text[at..].starts_with(expected)
    at += expected.size
    showing.push(seen.has_ink() and not is_covered)
  }

  expect at == text.size
  showing
}

fn Game.check_letters(self, showing: [Bool]) {
  (letters, count) = (letters_of(@poem), placeable_count(@page, @poem))
  marked = @work().mark()
  expect marked.map(index => letters_of(@poem[..index]).size)
    == if count < letters.size { some(count) } else { none }
  if marked is some(index) { expect @poem[index].is_letter }

  // The letters that show pair off with the poem's, and each takes the punctuation after them both.
  on_page = letter_indexes(@page)
  var places = List.filled_by(on_page.size, place => place).filter(place => showing[on_page[place]])
  var expected = List.filled(@page.size, false)
  for letter, index in letter_indexes(@poem) {
    if letter >= count and @poem[index].pin is none { continue }
    expect not places.is_empty()
    place = places.remove(0)
    expect @poem[index].key == @page[on_page[place]].key and (@poem[index].pin else place) == place
    for offset, seen in @poem[index..] {
      if offset > 0 and (seen.is_letter or not seen.has_ink()) { break }
      if @page.get(on_page[place] + offset)?.key != seen.key { break }
      expected[on_page[place] + offset] = true
    }
  }

  expect showing == expected
}

// A word that the mark cuts short is judged by the part of it that's found.
fn Game.check_whole_words(self) {
  words = model.written_words(@page, @poem[..@work().mark() else @poem.size])
  expect words.count(word => word.is_whole_at(word.share_of(@work().places)))
    == model.most_whole(@page, @poem, words)
}

// Looks at the screen in each of its three looks, after scrolling by hand if `scroll` isn't 0.
fn Game.check_screen(self, size: (Int, Int), scroll: (Int, Int) = (0, 0)) {
  var screen = Screen.new(@state, size)
  if scroll != (0, 0) {
    screen.state.viewport = Viewport { left: scroll.0, top: scroll.1, follows: :nothing }
  }

  // At first, the blacking out stops at the last letter that's placed before the caret.
  (showing, count) = (@showing_in_text(), placeable_count(@page, @poem))
  passed = min(letters_of(@poem[..@work().poem.caret]).size, count)
  at_caret = letter_indexes(@page).filter(index => showing[index])[..passed].last() else 0
  for covered in [at_caret, @page.size, 0] {
    frame = screen.render()
    sights.check_screen(frame, screen.state, @page, showing, covered)
    screen.state.app.act(:change_look)
  }

  // Changing the look has cleared any notice, which would hide the status.
  @check_status(screen.render().text())
}

fn Game.check_mark_on_screen(self) {
  var screen = Screen.new(@state, (150, 50))
  count = placeable_count(@page, @poem)
  marks = sights.marks_on(screen.render())
  expect marks == letters_of(@poem)[count..].first_items(1).map(seen => (count, seen.text))
}

fn Game.check_offers(self) {
  offers = vocabulary.remaining(@work(), 99).map(word => " {word} ")
    + vocabulary.completions(@work(), 99).map(completion => completion.rest)
  for offer in offers {
    var tried = copy @work()
    tried.apply(:insert(offer))
    expect tried.places.size == @work().places.size + letters_of(seen_in(offer)).size
  }
}

// A word remains if it could be pinned at the caret with no earlier letter shifting, and with no
// later one losing its place. Offering nothing would pass `check_offers`, but not this.
fn Game.check_words_left(self) {
  (caret, count) = (@work().poem.caret, placeable_count(@page, @poem))
  var before = letters_of(@poem[..caret])
  for letter, place in @work().places.first_items(before.size) { before[letter].pin = place }

  left = model.words_in(@page).filter(word => {
    before.size <= count
      and placeable_count(@page, before + word + @poem[caret..]) >= count + word.size
  })

  var different = List<List<Text>>()
  for word in left { different.push_unique(word.map(seen => seen.key)) }
  expect vocabulary.remaining_count(@work()) == left.size
  expect Set.of(
    vocabulary.remaining(@work(), 999).map(word => letters_of(seen_in(word)).map(seen => seen.key))
  ).keys() == different
}

test "the rules hold whatever the writer does" (prose: [Piece; 40], turns: [(Piece, Step); 16]) {
  var game = Game.new(prose.map(piece => piece.text).join(""))
  for (piece, step) in turns {
    game.type_text(piece.text)
    game.take_step(step)
  }

  game.check_screen((80, 24))
  game.check_mark_on_screen()
  game.check_words_left()
  game.take_step(:reopen)
}

test "the rules hold for odd letters, and on a page that's wrapped" (
  prose: [(Odd, Piece); 36],
  is_one_paragraph: Bool,
  turns: [(Odd, Step, Sight); 10],
) {
  text = prose.map(((odd, piece)) => odd.text + piece.text).join("")
  var game =
    Game.new(if is_one_paragraph { "{text.replace("\n", " ")} {"c".repeat(30)}" } else { text })
  for (odd, step, sight) in turns {
    game.type_text(odd.text)
    game.take_step(step)
    game.check_screen(sight.size, sight.scroll)
  }

  game.check_mark_on_screen()
  game.check_words_left()
  game.take_step(:reopen)
}

// What may come between two letters. About half of these break a word, if a small letter follows.
table Gap    | text: Str {
  nothing    | ""
  space      | " "
  hyphen     | "-"
  broken     | "-\n"
  indented   | "-\n  "
  trailing   | "- \t\n"
  dash       | "--\n"
  empty_line | "-\n\n"
}

test "the rules hold on a page of broken words" (
  prose: [(Piece, Gap); 24],
  ending: [(Odd, Gap); 4],
  turns: [(Piece, Gap, Step); 6],
) {
  var game = Game.new(
    prose.map(((piece, gap)) => piece.text + gap.text).join("")
      + ending.map(((odd, gap)) => odd.text + gap.text).join("")
  )

  game.check_words_left()
  for (piece, gap, step) in turns {
    game.type_text(piece.text + gap.text.replace("\t", ""))
    game.take_step(step)
    game.check_words_left()
  }

  game.check_screen((80, 24))
  game.take_step(:reopen)
}

// Random letters seldom spell a part of a broken word, so here the poem has the page's own parts.
test "the rules hold however I join the parts of broken words" (
  prose: [(Piece, Bool); 14],
  turns: [(u8, Gap); 5],
) {
  parts = prose.map(((piece, _)) => "a{piece.text.trim()}c")
  gaps = prose.map(((_, is_broken)) => if is_broken { "-\n" } else { " " })
  var game = Game.new(List.filled_by(parts.size, at => parts[at] + gaps[at]).join("")), next = 0
  for (choice, gap) in turns {
    next += Int(choice % 4) / 3
    game.type_text(parts[next] + gap.text.replace("\t", ""))
    next += 1
  }
}

// Random play seldom leaves a pinned word past the mark, or with the mark in it.
test "the rules hold for moving a pinned word, whatever is typed before it or into it" (
  prose: [(Piece, Gap); 24],
  words: [(Piece, Gap, Bool); 4],
  turns: [(u8, Piece, u8, Direction); 5],
) {
  var game = Game.new(prose.map(((piece, gap)) => piece.text + gap.text).join(""))
  for (piece, gap, is_pinned) in words {
    game.type_text(piece.text)
    if is_pinned { game.take_step(:toggle_pin) }
    game.type_text(gap.text.replace("\t", ""))
  }

  for (typing_at, piece, moving_at, direction) in turns {
    game.put_caret(typing_at)
    game.type_text(piece.text)
    game.put_caret(moving_at)
    game.take_step(:move_word(direction))
  }

  game.take_step(:reopen)
}

test "the rules hold for a paste, wherever the caret is" (
  prose: [Piece; 40],
  turns: [([Piece; 8], Motion); 3],
) {
  var game = Game.new(prose.map(piece => piece.text).join(""))
  for (paste, motion) in turns {
    game.type_text(paste.map(piece => piece.text).join(""))
    game.take_step(:move_caret(motion))
  }
}

// Random play seldom gets an accent right beside a pin.
test "the rules hold whatever is typed beside a pinned letter" {
  var game = Game.new("a eи海ﬁ й eИ海fi eи\u{306}海fi a")
  game.type_text("eи海fi")
  game.take_step(each(:toggle_pin, :move_word(:later)))
  expect game.poem.all(seen => seen.pin is not none)

  for _ in 0..each(0..=5) { game.take_step(:move_caret(:left)) }
  game.type_text(each(Odd.all).text)
  game.take_step(:delete(:left))
}
