import ./blackout
import ./examples { erasure_of, first_save }
import ./vocabulary

fn reopened(work: Erasure) -> Erasure { decode(encode(work)) else panic("its draft was refused") }

fn pins_of(work: Erasure) -> List<Size?> { work.poem.typed.map(one => one.pin) }

test "a draft gives back the poem on its page, with its pins and the caret at its end" {
  var work = first_save()
  work.apply(:insert(" \n\n"))
  work.move_caret(:up)
  again = reopened(work)
  expect again.poem.text() == "the sea" and again.poem.caret == 7
  expect pins_of(again) == [none, none, none, none, 21, 22, 23]
  expect blackout.text(again) == "the ███ ███ ███ ███ ███ ███ sea"
}

// Members keep their drafts from week to week, so later versions have to read this one too.
test "a draft that's already been saved still opens as it did" {
  saved =
    `3594246323 {"page":"a sea, a sea","poem":[{"text":"A"},{"text":" "},{"text":"e","pin":6}]}`
  expect decode(saved).map(work => blackout.text(work)) == "a ████ █ █e█"
}

test "a page with no broken word has the draft that it always had" {
  expect encode(erasure_of("a sea", "a")) == with_checksum(`{"page":"a sea","poem":[{"text":"a"}]}`)
}

// The toy wrote this for "be" before it joined broken words, and found it in "be-".
const older_draft: Str =
  `1684602915 {"page":"be-\ncause I will be","poem":[{"text":"b"},{"text":"e"}]}`

test "a draft from before broken words were joined opens as it was saved, and so does its copy" {
  work = decode(older_draft) else panic("it was refused")
  expect blackout.text(work) == "be█\n█████ █ ████ ██"
  expect blackout.text(reopened(work)) == blackout.text(work)
}

test "an older draft's broken words are joined, and its poem is found afresh once it's changed" {
  var work = decode(older_draft) else panic("it was refused")
  work.move_caret(:line_start)
  expect vocabulary.remaining(work, 99) == ["because", "I", "will"]
  expect blackout.text(work) == "be█\n█████ █ ████ ██"

  work.move_caret(:line_end)
  work.apply(:insert("!"))
  expect blackout.text(work) == "███\n█████ █ ████ be"
}

test "a draft of a page with a broken word keeps its places, and opens at them" {
  saved = encode(erasure_of("be-\ncause I will be", "be"))
  expect saved == with_checksum(
    `{"page":"be-\ncause I will be","poem":[{"text":"b"},{"text":"e"}],"places":[12,13]}`
  )
  expect decode(saved).map(work => blackout.text(work)) == "███\n█████ █ ████ be"
}

test "a draft is refused unless its places find all of the poem that can be found" (
  numbers: List<u8>,
) {
  places = each(numbers.first_items(3).map(number => Size(number % 6)), [0, 3], [2, 1 << 50])
  written = [Character { text: "a" }, Character { text: "b", pin: 3 }]
  opened = decode(with_checksum(json.encode(Draft { page: "ab-\nab b", poem: written, places })))
  expect opened?.places == if places is [0 | 2, 3] { some(places) } else { none }
}

test "any page and poem come back from a draft the same" (prose: Text, written: Text) {
  work = erasure_of("a{prose}", written)
  again = reopened(work)
  expect again.source.value == work.source.value and again.places == work.places
  kept = again.poem.typed
  expect kept == work.poem.typed[..kept.size] and kept.last()?.glyph.text.is_blank() != true
  expect work.poem.text()[again.poem.text().size..].is_blank()
}

test "a page or a poem that would read differently as plain text comes back the same" {
  var work = erasure_of("a🇺 b\tि \u{200b}", "a|🇸 b")
  work.apply(:insert("🇺"))
  expect blackout.text(work).starts_with("a🇺 b")
  expect blackout.text(reopened(work)) == blackout.text(work)
}

test "every character that a poem can have comes back from a draft" {
  set_time_limit(120s)
  var text = ""
  for code in 0..0x20000 {
    char = Char.of(u32(code)) else continue
    text.add("\n{char}1{char}क{char} {char}.")
  }

  var work = erasure_of("z", "")
  work.apply(:insert(text))
  expect reopened(work).poem.typed == work.poem.typed
}

test "a draft that's cut short or altered anywhere is refused" {
  text = encode(first_save())
  for at in 0..text.size {
    (before, after) = (text[..at], text[at + 1..])
    expect decode(before) is none and decode(before + after) is none
    for code in 0..128 {
      other = "{Char(u8(code))}"
      expect decode(before + other + text[at..]) is none
      expect (decode(before + other + after) is none) == (code != text[at])
    }
  }

  expect decode(text + each("\n", " ", "}", text)) is none
}

fn forged(prose: Str, characters: [(Str, Size?)]) -> Erasure? {
  written = characters.map(((text, pin)) => Character { text, pin })
  decode(with_checksum(json.encode(Draft { page: prose, poem: written })))
}

test "a draft that no save could have written is refused, whatever its checksum" {
  expect forged("ab, ab", [("b", 1), (",", none), ("a", 2)]) is not none
  expect forged("ab, ab", [("a", each(1, 4, 1 << 50))]) is none
  expect forged("ab, ab", [("z", 0)]) is none and forged("ab, ab", [(",", 2)]) is none
  expect forged("ab, ab", [("a", 2), ("b", 1)]) is none
  expect forged("ab, ab", [("a", 2), ("a", 2)]) is none
  expect forged("* * *", []) is none
}

test "a draft is refused if it isn't a draft, or has a character that can't be typed" {
  expect decode(with_checksum(each("", "[]", `{"page":"a"}`))) is none
  expect forged("ab", [(each("", "ab", "\x1b", "a\x1b", "\t", "ि"), none)]) is none
}

test "whatever a draft's pins, it's refused or shows only its page's letters, in order" (
  prose: [Bool; 8],
  characters: [(Bool, u8); 3],
) {
  text = prose.map(is_a => if is_a { "a" } else { "b" }).join("")
  pinned = characters.map(((is_a, choice)) => {
    (if is_a { "a" } else { "b" }, if choice % 2 == 0 { none } else { Size.of(choice % 9) })
  })

  work = forged(text, pinned) else return
  shown = blackout.text(work).char_list()
  expect shown.size == 8
  for at, char in text.char_list() { expect shown[at] == '█' or shown[at] == char }
  for (letter, pin) in pinned {
    if pin is some(place) { expect "{shown[place]}" == letter }
  }

  if work.mark() is none {
    expect blackout.text(work).replace("█", "") == work.poem.text()
  }
}

test "a draft from before a typed hyphen made a part whole opens as it was saved" {
  saved = with_checksum(
    `{"page":"to-\nday and to","poem":[{"text":"t"},{"text":"o"},{"text":"-"}],"places":[8,9]}`
  )

  expect decode(saved).map(work => blackout.text(work)) == "███\n███ ███ to"
}
