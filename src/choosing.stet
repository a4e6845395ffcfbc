// Chooses among a poem's placements. The best has the fewest words that are pieced together. Among
// those, it weighs how scattered the pieces are against how much of the page is used up.
//
// The choice is made afresh for the whole poem, which is how a new word shifts earlier ones.
import ./glyphs { Span, end_of }
import ./page { Page }
import ./placing { Wanted, is_longest_placement, rises, rises_by_steps, spans_its_size, spells }

// Each of these is how many letters further down the page it's worth going to avoid a blemish.
const per_skipped_letter = 12
const per_word_crossed = 40
const per_row_crossed = 200
const for_starting_mid_word = 30
const for_touching_previous_word = 400  // The two would read as one word.

// `words` are the poem's words, as consecutive spans of its letters.
pub fn find(source: Page, poem: [Wanted], words: [Span]) -> List<Size> {
  proved require are_consecutive(words)

  claim is_longest_placement(source.letters, poem, result)
  claim never panics
  claim terminates

  placing.settle(source.letters, poem, propose(source, poem, words))
}

pub spec fn are_consecutive(words: [Span]) -> Bool {
  every index, word in words { word.start == end_of(words, index) and word.start < word.end }
}

data Cost { pieced_words: Int = 0, blemishes: Int = 0 }
Cost is Ordered

// The cheapest way to place the poem up to some word so that the page is free from `end` on.
// `places` are that word's, and `previous` is the route that it extends in the word before's list.
data Route { end: Size = 0, cost: Cost = Cost {}, places: List<Size> = [], previous: Size = 0 }

// There's a route, they're in the order of their ends, and none ends after `limit`.
spec fn are_routes(source: Page, routes: [Route], limit: Int) -> Bool {
  routes.size > 0 and every index, route in routes {
    route.end <= limit
      and is_in_budget(source, route.cost, route.end)
      and (index == 0 or routes[index - 1].end <= route.end)
  }
}

// Each route spells the word, and extends one of the `count` before it.
spec fn all_spell(source: Page, word: [Wanted], routes: [Route], count: Int) -> Bool {
  every route in routes {
    spells(source.letters, word, route.places) and route.previous < count
  }
}

// A cost is limited by how much of the page has been used, which is why it can't overflow.
spec fn is_in_budget(source: Page, cost: Cost, end: Int) -> Bool {
  0 <= cost.pieced_words <= end and 0 <= cost.blemishes <= budget(source, end)
}

spec fn budget(source: Page, end: Int) -> Int {
  if not 0 < end <= source.spots.size { return 0 }
  end * (per_skipped_letter + for_starting_mid_word + for_touching_previous_word)
    + source.spots[end - 1].word * per_word_crossed
    + source.spots[end - 1].row * per_row_crossed
}

fn propose(source: Page, poem: [Wanted], words: [Span]) -> List<Size> {
  proved require are_consecutive(words)

  claim never panics
  claim terminates

  latest = placing.latest(source.letters, poem, placing.earliest(source.letters, poem))
  proof rises_by_steps(latest)
  begun = words[..words.find_where(word => word.start >= latest.size) else words.size]
  spans = begun.map(word => Span { ..word, end: min(word.end, latest.size) })
  prove every index, span in spans {
    span.start < span.end <= latest.size and span.start == end_of(spans, index)
  }

  var stages: List<List<Route>> = [[Route {}]]
  for index, span in spans {
    invariant stages.size == index + 1
    invariant are_routes(
      source,
      stages[index],
      latest.get(end_of(spans, index)) else source.letters.size,
    )
    invariant every at in 0..index {
      all_spell(source, poem[spans[at].start..spans[at].end], stages[at + 1], stages[at].size)
    }

    stages.push(
      extend(source, stages[index], poem[span.start..span.end], latest[span.start..span.end])
    )
  }

  var chosen = stages[spans.size].find_min_by(
    route => (route.cost.pieced_words, route.cost.blemishes + route.end)
  ) else panic("letters that can be placed have a route")
  var spelled = List<List<Size>>()
  for index, span in reverse spans {
    route = stages[index + 1][chosen]
    spelled.push(in_longest_runs(source, poem[span.start..span.end], route.places))
    chosen = route.previous
  }

  spelled.reversed().flat_map(places => places)
}

// Adds a word to the routes, at `last` or before. One that ends later is worth keeping only if it's
// cheaper, so a list of routes is short, with rising ends and falling costs.
fn extend(source: Page, routes: [Route], word: [Wanted], last: [Size]) -> List<Route> {
  proved require word.size > 0 and spells(source.letters, word, last)
  proved require are_routes(source, routes, last[0])

  claim are_routes(source, result, last[word.size - 1] + 1)
  claim all_spell(source, word, result, routes.size)
  claim never panics
  claim terminates

  var extended = List<Route>(), places = List<Size>()
  while next_spelling(source.letters, word, routes[0].end, last, edit places) {
    invariant extended.is_empty() == places.is_empty()
    invariant places.is_empty() or are_routes(source, extended, places[word.size - 1] + 1)
    decreases last[0] - (places.first() else -1)

    (previous, so_far) = best_lead_in(source, routes, places[0])
    cost = Cost {
      pieced_words: so_far.pieced_words + if is_whole(source, word, places) { 0 } else { 1 },
      blemishes: so_far.blemishes + scatter(source, word, places),
    }

    end = places[places.size - 1] + 1
    if extended.last() is some(best) and best.cost <= cost { continue }
    if extended.last()?.end == end { _ = extended.pop() }
    extended.push(Route { end, cost, places, previous })
  }

  extended
}

// Which route a word that begins at `start` should follow, and what that costs.
fn best_lead_in(source: Page, routes: [Route], start: Size) -> (Size, Cost) {
  proved require are_routes(source, routes, source.letters.size)
  proved require routes[0].end <= start < source.letters.size

  claim result.0 < routes.size and 0 <= result.1.pieced_words <= start
  claim 0 <= result.1.blemishes <= budget(source, start) + for_touching_previous_word
  claim never panics
  claim terminates

  last = routes.partition_point(route => route.end <= start) - 1
  cost = routes[last].cost
  if routes[last].end < start or starts_word(source, start) or source.follows_break(start) {
    return (last, cost)
  }

  touching = Cost { ..cost, blemishes: cost.blemishes + for_touching_previous_word }
  if last > 0 and routes[last - 1].cost <= touching {
    (last - 1, routes[last - 1].cost)
  } else {
    (last, touching)
  }
}

pub type Direction = earlier | later

// A letter of a word that's to be moved, by its index in the word, and where it is now. A spelling
// is further in a direction if it takes any of the word's anchors that way.
pub data Anchor { letter: Size, place: Size }

// `places` are the word's, if all of it is placed. Otherwise it moves from its pins.
pub fn anchors_of(
  source: Page,
  word: [Wanted],
  places: List<Size>?,
  direction: Direction,
) -> List<Anchor> {
  proved require word.size > 0 and if places is some(known) { known.size == word.size }

  claim every anchor in result { anchor.letter < word.size }
  claim never panics

  // Just starting sooner doesn't move a word back, so that goes by its end, if it has one.
  last = word.size - 1
  if direction is :earlier {
    spelled = places else placing.earliest(source.letters, word)
    if spelled.get(last) is some(place) { return [Anchor { letter: last, place }] }
  } else if places is some(known) {
    return [Anchor { letter: 0, place: known[0] }]
  }

  var pinned = List<Anchor>()
  for letter, one in word { pinned.push(Anchor { letter, place: one.pin else continue }) }
  pinned
}

fn Anchor.is_moved_by(self, spelling: [Size], direction: Direction) -> Bool {
  match direction {
    :earlier => spelling[@letter] < @place
    :later => spelling[@letter] > @place
  }
}

// The nearest good place for the word in that direction from its anchors, within `room`. That's a
// whole word if there is one, and otherwise a spelling that's at most twice as scattered as the
// best.
pub fn alternative(
  source: Page,
  word: [Wanted],
  room: Span,
  anchors: [Anchor],
  direction: Direction,
) -> List<Size>? {
  proved require word.size > 0 and room.end <= source.letters.size
  proved require every anchor in anchors { anchor.letter < word.size }

  claim if result is some(places) { fits_room(source.letters, word, room, places) }
  claim never panics

  from = room.start
  soonest = placing.earliest(source.letters[..room.end], word)
  if soonest.size < word.size { return none }
  last = placing.latest(source.letters[..room.end], word, soonest)
  proof rises_by_steps(last)

  var options = List<List<Size>>(), spelling = List<Size>()
  while next_spelling(source.letters, word, from, last, edit spelling) {
    invariant spelling.is_empty() or spells_up_to(source.letters, word, from, last, spelling)
    invariant every option in options { spells_up_to(source.letters, word, from, last, option) }

    if anchors.any(anchor => anchor.is_moved_by(spelling, direction)) { options.push(spelling) }
  }

  if direction is :earlier { options.reverse() }
  prove every option in options { spells_up_to(source.letters, word, from, last, option) }
  scatters = options.map(places => scatter(source, word, places))
  prove every one in scatters { 0 <= one < 1 << 61 }
  least = try scatters.min()
  nearest = options.find_where(places => is_whole(source, word, places))
    else scatters.find_where(one => one <= 2 * least)
    else panic("the least scattered spelling is good enough")
  in_longest_runs(source, word, options[nearest])
}

// `places` has the word's letters, in reading order and within `room`, whatever its pins.
pub spec fn fits_room(page: [Int], word: [Wanted], room: Span, places: [Size]) -> Bool {
  places.size == word.size and rises(places) and every index, place in places {
    room.start <= place < room.end and page.get(place) == word[index].letter
  }
}

// `places` spells the word, starts at `from` or after, and ends no later than `last` does.
spec fn spells_up_to(page: [Int], word: [Wanted], from: Int, last: [Size], places: [Size]) -> Bool {
  last.size == word.size > 0
    and spells(page, word, places)
    and from <= places[0]
    and places[word.size - 1] <= last[word.size - 1]
}

// Steps through the tightest spelling of the word from each place that has its first letter, from
// `from` up to the spelling `last`. Begin with no `places`. Returns false after the last one.
fn next_spelling(
  page: [Int],
  word: [Wanted],
  from: Size,
  last: [Size],
  edit places: List<Size>,
) -> Bool {
  proved require word.size > 0 and spells(page, word, last)
  proved require places.is_empty() or spells_up_to(page, word, from, last, places)

  claim if result {
    spells_up_to(page, word, from, last, places) and places[0] <= last[0]
  } else {
    places == old places
  }

  claim if (old places).is_empty() {
    result == (from <= last[0])
  } else if result {
    (old places)[0] < places[0] and (old places)[word.size - 1] <= places[word.size - 1]
  }

  claim never panics
  claim terminates

  untried = if places.first() is some(start) { start + 1 } else { from }
  first = placing.first_match(page, word[0], untried, last[0] + 1) else return false
  places.grow_to(word.size, 0)
  spec before = places
  places[0] = first
  for index in 1..word.size {
    invariant places.size == word.size
      and places[0] == first
      and places[index - 1] <= last[index - 1]
    invariant spells(page, word[..index], places[..index])
      and before[index - 1] <= places[index - 1]

    // From here on the previous spelling still stands, so each letter passes over the page once.
    if places[index] > places[index - 1] { break }

    // The search can't fail, since `last` has this letter further on.
    prove word[index].matches(page, last[index])
    places[index] = placing.first_match(page, word[index], places[index - 1] + 1, page.size)
      else panic("the word fits from each start")
  }

  true
}

// Whether these places, which rise, are exactly one word of the page, with the same apostrophes.
fn is_whole(source: Page, word: [Wanted], places: [Size]) -> Bool {
  if not fills_word(source, word, places) { return false }
  for index in 1..places.size {
    before = source.glyphs[source.spots[places[index]].glyph - 1]
    if before.is_apostrophe() != word[index].follows_apostrophe { return false }
  }

  true
}

// Whether they run from edge to edge within one word of the page, and skip no letter.
fn fills_word(source: Page, word: [Wanted], places: [Size]) -> Bool {
  (first, last) = (places[0], places[places.size - 1])
  last + 1 - first == places.size
    and source.spots[first].word == source.spots[last].word
    and starts_at_edge(source, word[0], first)
    and ends_at_edge(source, word[word.size - 1], last)
}

// A break in the page's word is an edge only on a side where the poem's word has a hyphen.
fn starts_at_edge(source: Page, letter: Wanted, place: Size) -> Bool {
  starts_word(source, place) or (letter.follows_hyphen and source.follows_break(place))
}

fn ends_at_edge(source: Page, letter: Wanted, place: Size) -> Bool {
  next = place + 1
  next == source.letters.size
    or starts_word(source, next)
    or (letter.precedes_hyphen and source.follows_break(next))
}

// How far a spelling is from being the start of one word of the page, at which it's 0.
fn scatter(source: Page, word: [Wanted], places: [Size]) -> Int {
  claim if places.size > 0 and rises(places) and places[places.size - 1] < source.spots.size {
    0
      <= result
      <= budget(source, places[places.size - 1] + 1)
        - budget(source, places[0])
        - for_touching_previous_word
  }

  proof if rises(places) { spans_its_size(places) }
  (first, last) = (places[0], places[places.size - 1])
  (last + 1 - first - places.size) * per_skipped_letter
    + (source.spots[last].word - source.spots[first].word) * per_word_crossed
    + rows_crossed(source, word, places) * per_row_crossed
    + if starts_at_edge(source, word[0], first) { 0 } else { for_starting_mid_word }
}

// A broken word is as good as any other, so its rows don't count. They do for letters that it only
// lends, and for a word that only the toy's wrapping cuts.
fn rows_crossed(source: Page, word: [Wanted], places: [Size]) -> Int {
  (first, last) = (places[0], places[places.size - 1])
  rows = source.spots[last].row - source.spots[first].row
  if rows > 0 and fills_word(source, word, places) and source.has_break_between(first, last) {
    0
  } else {
    rows
  }
}

fn starts_word(source: Page, place: Size) -> Bool { source.word_at(place).letters.start == place }

// Between the same first and last letters, gathering some of the rest at the end may leave longer
// runs, which are easier to read.
fn in_longest_runs(source: Page, word: [Wanted], places: [Size]) -> List<Size> {
  proved require word.size > 0 and spells(source.letters, word, places)

  claim spells(source.letters, word, result)
  claim result[0] == places[0] and result[word.size - 1] == places[word.size - 1]
  claim never panics
  claim terminates

  up_to_last = source.letters[..places[places.size - 1] + 1]
  at_end = placing.latest(up_to_last, word, places)
  proof rises_by_steps(at_end)
  var best = copy places
  for split in reverse 1..word.size {
    if at_end[split] == places[split] { continue }
    gathered = places[..split] + at_end[split..]
    if run_score(gathered) > run_score(best) { best = gathered }
  }

  best
}

// Each letter scores as many as come before it in its run.
fn run_score(places: [Size]) -> i128 {
  claim never panics

  var total: i128 = 0, run = 0
  for index in 1..places.size {
    run = if places[index] == places[index - 1] + 1 { run + 1 } else { 0 }
    total += run
  }

  total
}
