import ./blackout
import ./examples { erasure_of }

test "the first letter that can't be placed is marked, until it's deleted" {
  var work = erasure_of("the sea", "the, seat")
  expect work.mark() == 8
  work.apply(:delete(:left))
  expect work.mark() is none
}

test "well isn't we'll, and it's isn't its" {
  expect blackout.text(erasure_of("we'll be well", "well")) == "█████ ██ well"
  expect blackout.text(erasure_of("its end, it’s so", "it's")) == "███ ████ it’s ██"
}

test "a dotless i finds its capital" {
  expect blackout.text(erasure_of("Irmak akar", "ırmak")) == "Irmak ████"
}

test "a Hindi word is found once its missing virama is put in" {
  var work = erasure_of("यह सत्य है", "सत|य")
  work.apply(:insert("\u{94d}"))
  expect work.poem.text() == "सत्य" and work.mark() is none
}

test "a vowel sign that's typed before its letter is refused, and can be typed after it" {
  var work = erasure_of("कि सत्य", "ि")
  work.move_caret(:line_start)
  work.apply(:insert("क"))
  expect work.poem.text() == "क"
  work.apply(:insert("ि"))
  expect work.mark() is none and blackout.text(work) == "कि ███"
}

test "a pinned word doesn't shift to make room, until it's freed" {
  var work = erasure_of("season of light and sea", "sea")
  expect work.toggle_pin()
  work.apply(:insert(" light"))
  expect work.mark() == 4 and blackout.text(work) == "██████ ██ █████ ███ sea"

  work.move_caret(:line_start)
  expect not work.toggle_pin()
  expect work.mark() is none and blackout.text(work) == "sea███ ██ light ███ ███"
}

test "a word with no room before a pin gets the mark, and the pinned word still shows" {
  var work = erasure_of("a cold dog cat", "|dog")
  _ = work.toggle_pin()
  work.apply(:insert("cat "))
  expect work.mark() == 1 and blackout.text(work) == "█ c███ dog ███"
}

test "an ending can be added to a pinned word" {
  var work = erasure_of("dog is dogs", "dog")
  _ = work.toggle_pin()
  work.apply(:insert("s"))
  expect blackout.text(work) == "dog █s ████"
}

test "only a word that's been placed can be pinned" {
  var empty = erasure_of("sea", ""), unplaced = erasure_of("sea", "seat")
  expect empty.toggle_pin() fails :no_word
  expect unplaced.toggle_pin() fails :not_placed
}

test "a word moves from one whole word to the next, and is pinned there" {
  var work = erasure_of("sea season sea", "sea")
  work.move_word(:later)
  expect blackout.text(work) == "███ ██████ sea" and work.poem.typed[0].pin == 9
  expect work.move_word(:later) fails :no_other_place
  work.move_word(:earlier)
  expect blackout.text(work) == "sea ██████ ███"
}

test "with no whole word that way, a word moves to close letters" {
  var work = erasure_of("sea so we can disease", "sea")
  work.move_word(:later)
  expect blackout.text(work) == "███ ██ ██ ███ ██sea██"
}

test "a word that moves pushes its neighbors, but never off the page" {
  var work = erasure_of("a b a b a", "a| b")
  work.move_word(:later)
  expect blackout.text(work) == "█ █ a b █"
  expect work.move_word(:later) fails :no_other_place
}

fn with_pin(prose: Str, pinned: Str, moves: Int = 0) -> Erasure {
  var work = erasure_of(prose, pinned)
  expect work.toggle_pin()
  for _ in 0..moves { work.move_word(:later) }
  work
}

test "a word that's partly pinned moves whole, though the mark is in it" {
  var work = with_pin("seas then sea", "sea")
  work.apply(:insert("s"))
  expect work.mark() == 3 and work.move_word(:later) fails :no_other_place
  work.move_word(:earlier)
  expect blackout.text(work) == "seas ████ ███" and work.poem.typed[3].pin == 3
}

test "a word that's partly pinned can move to a spelling that overlaps its pins" {
  var work = with_pin("cat or not", "ca|t")
  work.apply(:insert("r"))
  expect work.move_word(:earlier) fails :no_other_place
  work.move_word(:later)
  expect blackout.text(work) == "ca█ █r ██t"
}

test "starting sooner isn't a move back, wherever the mark is" {
  var work = with_pin("so the sea was", "sea")
  work.apply(:insert("s"))
  work.move_caret(:line_start)
  work.apply(:insert(each("", "z ")))
  expect work.move_word(:earlier) fails :no_other_place
}

test "a word that's past the mark doesn't move back over a letter that's placed, or a pin" {
  var work = with_pin("was c was a was was", "was", moves: 3)
  work.move_caret(:line_start)
  work.apply(:insert("cz "))
  for _ in 0..2 { work.move_word(:earlier) }
  expect work.move_word(:earlier) fails :no_other_place
  expect blackout.text(work) == "███ c was █ ███ ███"

  work = with_pin("was it was", "it")
  work.apply(:insert(" was"))
  expect work.toggle_pin()
  work.move_caret(:line_start)
  work.apply(:insert("z "))
  work.move_caret(:line_end)
  expect work.move_word(:earlier) fails :no_other_place
}

// Words that have the same letters, or begin or end alike.
const lookalikes: List<Text> = [
  "well", "we'll", "wel'l", "we", "ell", "swell", "wells", "well's", "l", "l'l",
]

test "a poem that's made of the page's words shows just those words, whole" (
  prose: [(u8, Bool); 12],
) {
  words =
    prose.map(((choice, is_used)) => (copy lookalikes[Int(choice) % lookalikes.size], is_used))
  used = words.filter(word => word.1).map(word => word.0)
  page = blackout.text(erasure_of(words.map(word => word.0).join(" "), used.join(" ")))
  expect page.words().filter(word => not word.replace("█", "").is_empty()).join(" ")
    == used.join(" ")
}
