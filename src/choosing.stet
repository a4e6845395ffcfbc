// Chooses among a poem's placements. The best has the fewest words that are pieced together. Among
// those, it weighs how scattered the pieces are against how much of the page is used up.
//
// The choice is made afresh for the whole poem, which is how a new word shifts earlier ones.
import ./glyphs { Span }
import ./page { Page }
import ./placing { Wanted, is_longest_placement }

// Each of these is how many letters further down the page it's worth going to avoid a blemish.
const per_skipped_letter = 12
const per_word_crossed = 40
const per_row_crossed = 200
const for_starting_mid_word = 30
const for_touching_previous_word = 400  // The two would read as one word.

// `words` are the poem's words, as consecutive spans of its letters.
pub fn find(source: Page, poem: [Wanted], words: [Span]) -> List<Size> {
  claim is_longest_placement(source.letters, poem, result)

  placing.settle(source.letters, poem, propose(source, poem, words))
}

data Cost { pieced_words: Int = 0, blemishes: Int = 0 }
Cost is Ordered

// The cheapest way to place the poem up to some word so that the page is free from `end` on.
// `places` are that word's, and `previous` is the path that it extends in the word before's list.
data Path { end: Size = 0, cost: Cost = Cost {}, places: List<Size> = [], previous: Size = 0 }

fn propose(source: Page, poem: [Wanted], words: [Span]) -> List<Size> {
  count = placing.earliest(source.letters, poem).size
  latest = placing.latest(source.letters, poem, count)
  spans =
    words.filter(word => word.start < count).map(word => Span { ..word, end: min(word.end, count) })

  var stages: List<List<Path>> = [[Path {}]]
  for index, span in spans {
    stages.push(extend(source, stages[index], poem[span.start..span.end], latest[span.start]))
  }

  var chosen = stages[spans.size].find_min_by(
    path => (path.cost.pieced_words, path.cost.blemishes + path.end)
  ) else panic("letters that can be placed have a path")
  var spelled = List<List<Size>>()
  for index, span in reverse spans {
    path = stages[index + 1][chosen]
    spelled.push(in_longest_runs(source, poem[span.start..span.end], path.places))
    chosen = path.previous
  }

  spelled.reversed().flat_map(places => places)
}

// Adds a word to the paths. One that ends later is worth keeping only if it's cheaper, so a list of
// paths is short, with rising ends and falling costs.
fn extend(source: Page, paths: [Path], word: [Wanted], last_start: Size) -> List<Path> {
  var extended = List<Path>()
  each_spelling(source, word, Span { start: paths[0].end, end: last_start + 1 }, places => {
    (previous, so_far) = best_lead_in(source, paths, places[0])
    cost = Cost {
      pieced_words: so_far.pieced_words + if is_whole(source, places) { 0 } else { 1 },
      blemishes: so_far.blemishes + scatter(source, places),
    }

    end = places[places.size - 1] + 1
    if extended.last() is some(best) and best.cost <= cost { return }
    if extended.last()?.end == end { _ = extended.pop() }
    extended.push(Path { end, cost, places, previous })
  })

  extended
}

// Which path a word that begins at `start` should follow, and what that costs.
fn best_lead_in(source: Page, paths: [Path], start: Size) -> (Size, Cost) {
  last = paths.partition_point(path => path.end <= start) - 1
  cost = paths[last].cost
  if paths[last].end < start or starts_word(source, start) { return (last, cost) }

  touching = Cost { ..cost, blemishes: cost.blemishes + for_touching_previous_word }
  if last > 0 and paths[last - 1].cost <= touching {
    (last - 1, paths[last - 1].cost)
  } else {
    (last, touching)
  }
}

pub type Direction = earlier | later

// The nearest good place in that direction for a word that's now at `current`. That's a whole word
// if there is one, and otherwise a spelling that's at most twice as scattered as the best.
pub fn alternative(
  source: Page,
  word: [Wanted],
  starts: Span,
  current: [Size],
  direction: Direction,
) -> List<Size>? {
  var options = List<List<Size>>()
  each_spelling(source, word, starts, places => {
    is_that_way = match direction {
      :earlier => places[places.size - 1] < current[current.size - 1]
      :later => places[0] > current[0]
    }

    if is_that_way { options.push(places) }
  })

  if direction is :earlier { options.reverse() }
  least = try options.map(places => scatter(source, places)).min()
  nearest = options.find_where(places => is_whole(source, places))
    else options.find_where(places => scatter(source, places) <= 2 * least)
    else panic("the least scattered spelling is good enough")
  in_longest_runs(source, word, options[nearest])
}

// Visits the tightest spelling of the word from each place in `starts` that has its first letter.
// The word has to fit on the page from the last of those.
fn each_spelling(source: Page, word: [Wanted], starts: Span, visit: fn([Size])) {
  var places: List<Size> = List.filled(word.size, 0), from = starts.start
  while placing.first_match(source.letters, word[0], from, starts.end) is some(start) {
    places[0] = start
    for index in 1..word.size {
      // From here on the previous spelling still stands, so each letter passes over the page once.
      if places[index] > places[index - 1] { break }
      places[index] = placing.first_match(
        source.letters,
        word[index],
        places[index - 1] + 1,
        source.letters.size,
      ) else panic("the word fits from each start")
    }

    visit(places)
    from = start + 1
  }
}

// Whether these places, which rise, are exactly one word of the page.
fn is_whole(source: Page, places: [Size]) -> Bool {
  letters = source.word_at(places[0]).letters
  letters.size() == places.size and letters.end == places[places.size - 1] + 1
}

// How far a spelling is from being the start of one word of the page, at which it's 0.
fn scatter(source: Page, places: [Size]) -> Int {
  (first, last) = (places[0], places[places.size - 1])
  (last + 1 - first - places.size) * per_skipped_letter
    + (source.spots[last].word - source.spots[first].word) * per_word_crossed
    + (source.spots[last].row - source.spots[first].row) * per_row_crossed
    + if starts_word(source, first) { 0 } else { for_starting_mid_word }
}

fn starts_word(source: Page, place: Size) -> Bool { source.word_at(place).letters.start == place }

// Between the same first and last letters, gathering some of the rest at the end may leave longer
// runs, which are easier to read.
fn in_longest_runs(source: Page, word: [Wanted], places: [Size]) -> List<Size> {
  up_to_last = source.letters[..places[places.size - 1] + 1]
  at_end = placing.latest(up_to_last, word, word.size)
  var best = copy places
  for split in reverse 1..word.size {
    if at_end[split] == places[split] { continue }
    gathered = places[..split] + at_end[split..]
    if run_score(gathered) > run_score(best) { best = gathered }
  }

  best
}

// Each letter scores as many as come before it in its run.
fn run_score(places: [Size]) -> Int {
  var total = 0, run = 0
  for index in 1..places.size {
    run = if places[index] == places[index - 1] + 1 { run + 1 } else { 0 }
    total += run
  }

  total
}
