import ./glyphs
import ./model { Written, seen_in }

fn wanted_in(source: Page, poem: Str) -> List<Wanted> {
  all = glyphs.split(poem)
  var letters = List<Wanted>()
  for index, glyph in all {
    if glyph.kind is not :letter { continue }
    letters.push(Wanted {
      letter: source.code(glyph),
      follows_hyphen: all.get(index - 1)?.text == "-",
      precedes_hyphen: all.get(index + 1)?.text == "-",
    })
  }

  letters
}

fn words_of(poem: Str) -> List<Span> { glyphs.words(glyphs.split(poem)).map(word => word.letters) }

// Returns the page with the chosen letters in capitals.
fn chosen(text: Str, poem: Str) -> Text {
  source = Page.new(text)
  var shown = source.glyphs.map(glyph => glyph.text)
  for place in find(source, wanted_in(source, poem), words_of(poem)) {
    edit letter = shown[source.spots[place].glyph]
    letter = letter.upper_ascii()
  }

  shown.join("")
}

test "a whole word is preferred, however far away, and the first of several" {
  expect chosen("season research sea sea", "sea") == "season research SEA sea"
  expect chosen("season\n" + "x\n".repeat(5000) + "sea", "sea").ends_with("SEA")
}

test "a broken word is as good as any other whole word" {
  expect chosen("a-\ngain and again", "again") == "A-\nGAIN and again"
  expect chosen("in-\ncom-\nplete incomplete", "incomplete") == "IN-\nCOM-\nPLETE incomplete"
}

test "letters that a broken word lends from both sides of its break are still a row apart" {
  expect chosen("circula-\ntion relation", "lat") == "circula-\ntion reLATion"
}

test "a break is as good as a word's edge, on a side where my word has a hyphen" {
  expect chosen("in-\ncom-\nplete incom", "incom-") == "IN-\nCOM-\nplete incom"
  expect chosen("a-\nsee sea", "-se") == "a-\nSEe sea"
  expect chosen("a-\nsee sea", "se") == "a-\nsee SEa"
}

test "a whole word that only the toy's wrapping cuts still costs a row" {
  expect chosen("{".".repeat(70)}sea {"x ".repeat(20)}sea", "sea").ends_with("SEA")
}

test "a word that the page hasn't got whole takes the nearest letters" {
  expect chosen("so we can see a disease", "sea") == "so we can see a diSEAse"
  expect chosen("disease season", "sea") == "disease SEAson"
  expect chosen("so many lost their hearts, most are", "star")
    == "so many lost their hearts, moST ARe"
}

test "a word stays on one row if it can" {
  expect chosen("most\nare most are", "star") == "most\nare moST ARe"
}

test "letters are gathered into runs" {
  expect chosen("my old spoon", "moon") == "My old spOON"
  expect chosen("cherish very nearly the same", "cherishes") == "CHERISH very nearly thE Same"
}

test "two words don't run together if they needn't" {
  expect chosen("xatox tox", "a to") == "xAtox TOx"
}

test "an earlier word shifts to make room for a later one" {
  expect chosen("season of light and sea", "sea") == "season of light and SEA"
  expect chosen("season of light and sea", "sea light") == "SEAson of LIGHT and sea"
}

test "the part before a letter that can't be placed is still chosen well" {
  expect chosen("other the end", "the enzyme") == "other THE ENd"
}

// The rest compares the search with trying every placement, on pages of a, b and c.

table Piece | text: Str {
  a         | "a"
  b         | "b"
  c         | "c"
  space     | " "
  line      | "\n"
  hyphen    | "-"
  broken    | "-\n"
}

fn text_of(pieces: [Piece]) -> Text { pieces.map(piece => piece.text).join("") }

// Every placement that gets as far as any does.
fn longest_placements(letters: [Int], poem: [Wanted]) -> List<List<Size>> {
  var found: List<List<Size>> = [[]]
  for index, wanted in poem {
    var longer = List<List<Size>>()
    for places in found {
      for place, letter in letters {
        if letter == wanted.letter
            and places.all(before => before < place)
            and (wanted.pin is none or wanted.pin == place)
            and not poem[index + 1..].any(later => later.pin is some(pin) and pin <= place) {
          longer.push(places + [place])
        }
      }
    }

    if longer.is_empty() { break }
    found = longer
  }

  found
}

fn score(source: Page, poem: [Wanted], words: [Written], places: [Size]) -> (Int, Int) {
  var pieced = 0, blemishes: Int = places.last() else 0
  for word in words {
    own = word.share_of(places)
    if not word.is_whole_at(own) { pieced += 1 }
    blemishes += scatter(source, word.share_of(poem), own)

    // Two words run together only if nothing at all is printed between them.
    if places.any(place => source.spots[place].glyph + 1 == source.spots[own[0]].glyph) {
      blemishes += for_touching_previous_word
    }
  }

  (pieced, blemishes)
}

// This calls `propose`, since `find` would cover up a proposal that isn't a placement.
test "no placement is better than the one proposed" (
  text: [Piece; 20],
  typed: [Piece; 7],
  pins: List<(u8, u8)>,
) {
  source = Page.new(text_of(text) + "a")
  words = words_of("a" + text_of(typed))
  var poem = wanted_in(source, "a" + text_of(typed))
  for (index, from) in pins.first_items(2) {
    edit wanted = poem[Int(index) % poem.size]
    wanted.pin = placing.first_match(
      source.letters,
      wanted,
      Int(from) % source.letters.size,
      source.letters.size,
    )
  }

  all = longest_placements(source.letters, poem)
  proposal = propose(source, poem, words)
  expect all.has(proposal)

  seen = seen_in("a" + text_of(typed))
  found = seen[..model.letter_indexes(seen).get(proposal.size) else seen.size]
  written = model.written_words(seen_in(source.text), found)
  expect all.map(places => score(source, poem, written, places)).min()
    == score(source, poem, written, proposal)
}
