// A slow, plain account of the page and the poem, for random play to be checked against. It shares
// no code with the program, and knows only the few characters that play uses.

// One character as a reader counts them. `key` is what it matches, and `pin` is only for the poem.
pub data Seen { text: Text, key: Text, width: Size, is_letter: Bool, pin: Size? = none }

pub fn Seen.has_ink(self) -> Bool { @text is not " " | "\n" }

table plain_form(char: Char) -> Char {
  'B'        => 'b'
  'É' or 'é' => 'e'
  'ſ'        => 's'
  'И'        => 'и'
  '’'        => '\''
  else       => char
}

fn seen_as(char: Char) -> Seen {
  key = plain_form(char)
  Seen {
    text: "{char}",
    key: if char == 'й' { "и\u{306}" } else { "{key}" },
    width: if char == '\n' { 0 } else if char is '海' | '。' { 2 } else { 1 },
    is_letter: key is 'a'..='z' | 'и' | 'й' | '海',
  }
}

// Reads text that comes straight after `before`.
pub fn read_on(edit before: List<Seen>, text: Str) {
  var is_after_tab = false
  for char in text.chars {
    match char {
      '\u{ad}' => continue
      '\u{306}' => if not is_after_tab { add_breve(edit before) } else { continue }
      'ﬁ' => before.extend([seen_as('f'), seen_as('i')])
      '\t' => {
        line_start = before.find_last_where(seen => seen.text == "\n") else 0
        before.grow_by(8 - before[line_start..].sum(seen => seen.width) % 8, seen_as(' '))
      }
      else => before.push(seen_as(char))
    }

    is_after_tab = char == '\t'
  }
}

// On anything but a to z, an accent makes a different character, which no pin was put on.
fn add_breve(edit before: List<Seen>) {
  if before.is_empty() or before[before.size - 1].text == "\n" { return }
  edit last = before[before.size - 1]
  last.text.add("\u{306}")
  if last.key[0].is_letter() { return }
  last.key = if last.is_letter { "{last.key}\u{306}" } else { last.text }
  last.pin = none
}

pub fn seen_in(text: Str) -> List<Seen> {
  var all = List<Seen>()
  read_on(edit all, text)
  all
}

pub fn letters_of(all: [Seen]) -> List<Seen> { all.filter(seen => seen.is_letter) }

pub fn letter_indexes(all: [Seen]) -> List<Int> {
  List.filled_by(all.size, index => Int(index)).filter(index => all[index].is_letter)
}

// Keeps every place that each letter could have, and counts the letters until there's none.
pub fn placeable_count(page: [Seen], poem: [Seen]) -> Size {
  (source, letters) = (letters_of(page), letters_of(poem))
  var reachable: List<Int> = [-1]
  for index in 0..letters.size {
    reachable = List.filled_by(source.size, place => Int(place)).filter(place => {
      may_go(source, letters, index, place) and reachable.any(before => before < place)
    })

    if reachable.is_empty() { return index }
  }

  letters.size
}

fn may_go(source: [Seen], letters: [Seen], index: Int, place: Int) -> Bool {
  source.get(place)?.key == letters[index].key
    and (letters[index].pin else place) == place
    and letters[index + 1..].all(later => place < (later.pin else source.size))
}

// A word of the poem. `first` counts letters, and `whole_at` has each place where the page has it
// as a whole word.
pub data Written { first: Int, size: Int, whole_at: List<Int> }

// What's between a letter and the one before it. `edge` is between two words.
type Seam = edge | nothing | apostrophe | printers_break

// One for each letter, and one for after the last.
fn seams(all: [Seen], carried_over: [Int]) -> List<Seam> {
  letter_indexes(all).map(index => {
    if carried_over.has(index) { return Seam.printers_break }
    if not is_in_word(all, index - 1) { return Seam.edge }
    if all[index - 1].is_letter { Seam.nothing } else { Seam.apostrophe }
  }) + [Seam.edge]
}

// A break is a word's edge only on a side where that word has a hyphen.
pub fn written_words(page: [Seen], poem: [Seen]) -> List<Written> {
  (source, indexes) = (letters_of(page), letter_indexes(poem))
  (printed, typed) = (seams(page, broken_word_ends(page)), seams(poem, []))
  edges = List.filled_by(typed.size, at => Int(at)).filter(at => typed[at] is :edge)
  List.filled_by(edges.size - 1, number => {
    (first, size) = (edges[number], edges[number + 1] - edges[number])
    var whole_at = List<Int>()
    for start in 0..=source.size - size {
      is_whole = is_edge(printed[start], poem.get(indexes[first] - 1)?.text == "-")
        and is_edge(printed[start + size], poem.get(indexes[first + size - 1] + 1)?.text == "-")
        and List.filled_by(size, at => at).all(at => {
          source[start + at].key == poem[indexes[first + at]].key
            and (at == 0 or reads_as(printed[start + at]) == typed[first + at])
        })

      if is_whole { whole_at.push(start) }
    }

    Written { first, size, whole_at }
  })
}

fn reads_as(seam: Seam) -> Seam {
  if seam is :printers_break { :nothing } else { seam }
}

fn is_edge(seam: Seam, has_hyphen: Bool) -> Bool {
  seam is :edge or (seam is :printers_break and has_hyphen)
}

// Of a list that has an item for each of the poem's letters, those that are this word's.
pub fn Written.share_of<T>(self, all: [T]) -> [T] { all[@first..@first + @size] }

pub fn Written.is_whole_at(self, places: [Size]) -> Bool {
  @whole_at.has(places[0]) and places[@size - 1] == places[0] + @size - 1
}

// The word's places if it begins at `start`, and each other letter comes as soon as it may.
pub fn Written.spelled_from(self, source: [Seen], letters: [Seen], start: Int) -> List<Size>? {
  var places = List<Size>()
  for place in start..source.size {
    if may_go(source, letters, @first + places.size, place) { places.push(place) }
    if places.is_empty() { break }
    if places.size == @size { return places }
  }

  none
}

// The spellings that the word could be pinned at, from each start in turn. They cross no other pin,
// and leave as much of the poem found.
pub fn Written.options(self, page: [Seen], poem: [Seen]) -> List<List<Size>> {
  (source, count) = (letters_of(page), placeable_count(page, poem))
  var freed = letters_of(poem), found = List<List<Size>>()
  for edit letter in freed[@first..@first + @size] { letter.pin = none }

  for start in 0..source.size {
    if freed[..@first].any(earlier => (earlier.pin else -1) >= start) { continue }
    places = @spelled_from(source, freed, start) else continue
    var moved = copy freed
    for at, place in places { moved[@first + at].pin = place }
    if placeable_count(page, moved) >= count { found.push(places) }
  }

  found
}

// How many of these words, which begin the poem, can be whole at once.
pub fn most_whole(page: [Seen], poem: [Seen], words: [Written]) -> Int? {
  (source, letters) = (letters_of(page), letters_of(poem))

  // For each place, the most so far that leave the page free from there on.
  var most: List<Int?> = List.filled(source.size + 1, some(0))
  for word in words {
    var next: List<Int?> = List.filled(source.size + 1, none)
    for start in 0..source.size {
      before = most[start] else continue
      places = word.spelled_from(source, letters, start) else continue
      count = before + if word.is_whole_at(places) { 1 } else { 0 }
      for edit best in next[places[word.size - 1] + 1..] { best = max(best else 0, count) }
    }

    most = next
  }

  most[source.size]
}

// Each character's row and column. If any line is over 100 columns, all are wrapped at 72.
pub fn layout(page: [Seen]) -> List<(Int, Int)> {
  as_written = wrapped(page, Int.max_value())
  for index, (_, column) in as_written {
    if page[index].has_ink() and column + page[index].width > 100 { return wrapped(page, 72) }
  }

  as_written
}

fn wrapped(page: [Seen], max_width: Int) -> List<(Int, Int)> {
  var positions = List<(Int, Int)>(), row = 0, column = 0
  for index, seen in page {
    if seen.has_ink() and column > 0 {
      // A word that won't fit goes on the next row, and one that's longer than a row is cut.
      rest = page[index..]
      word = rest[..rest.find_where(later => not later.has_ink()) else rest.size]
      needed = if page[index - 1].has_ink() { seen.width } else { word.sum(one => one.width) }
      if column + needed > max_width { (row, column) = (row + 1, 0) }
    }

    positions.push((row, column))
    (row, column) = if seen.text == "\n" { (row + 1, 0) } else { (row, column + seen.width) }
  }

  positions
}

// Each word's letters, pinned where the page has them.
pub fn words_in(page: [Seen]) -> List<List<Seen>> {
  carried_over = broken_word_ends(page)
  var words = List<List<Seen>>(), place = 0, previous = -9
  for index in letter_indexes(page) {
    is_joined = index == previous + 1 or (index == previous + 2 and page[index - 1].key == "'")
    if not is_joined and not carried_over.has(index) { words.push([]) }
    words[words.size - 1].push(Seen { ..page[index], pin: place })
    (place, previous) = (place + 1, index)
  }

  words
}

// Where a line begins with a lowercase letter, and the line above ends with a letter and a hyphen.
fn broken_word_ends(page: [Seen]) -> List<Int> {
  var starts = List<Int>(), line_start = 0, is_broken = false
  for line in page.split_where(seen => seen.text == "\n") {
    if is_broken and line.find_where(seen => seen.has_ink()) is some(indent) {
      is_lowercase = line[indent].text.char_list()[0] is 'a'..='z' | 'ſ' | 'й'
      if is_lowercase { starts.push(line_start + indent) }
    }

    is_broken = line.find_last_where(seen => seen.has_ink()) is some(last)
      and line[last].text == "-"
      and line.get(last - 1)?.is_letter == true
    line_start += line.size + 1
  }

  starts
}

// The word that the letter at `index` is in, as it's written.
pub fn word_around(all: [Seen], index: Int) -> Text {
  var start = index, end = index
  while is_in_word(all, start - 1) { start -= 1 }
  while is_in_word(all, end) { end += 1 }
  all[start..end].map(seen => seen.text).join("")
}

fn is_in_word(all: [Seen], index: Int) -> Bool {
  seen = all.get(index) else return false
  seen.is_letter
    or (seen.key == "'"
      and all.get(index - 1)?.is_letter == true
      and all.get(index + 1)?.is_letter == true)
}
