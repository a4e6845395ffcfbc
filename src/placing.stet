// What it means to find letters on a page, and a simple search that never misses.
import ./glyphs { Span }

// A letter of the poem, by its code on the page. A pinned letter may go only at that place.
// Punctuation doesn't have to be found. But an apostrophe tells "we'll" from "well", and a hyphen
// lets a word begin or end at a printer's break.
pub data Wanted {
  letter: Int,
  pin: Size? = none,
  follows_apostrophe: Bool = false,
  follows_hyphen: Bool = false,
  precedes_hyphen: Bool = false,
}

pub fn unpinned(word: [Wanted]) -> List<Wanted> { word.map(one => Wanted { ..one, pin: none }) }

// The letter at `index` may go at `place`: the page has it there, its own pin agrees, and it comes
// before every later pin.
pub spec fn may_go(page: [Int], poem: [Wanted], index: Int, place: Int) -> Bool {
  0 <= index < poem.size
    and 0 <= place < page.size
    and page[place] == poem[index].letter
    and (if poem[index].pin is some(pin) { place == pin })
    and every later in index + 1..poem.size {
      if poem[later].pin is some(pin) { place < pin }
    }
}

// `places` finds the first `places.size` letters of the poem, in reading order and around its pins.
pub spec fn is_placement(page: [Int], poem: [Wanted], places: [Size]) -> Bool {
  places.size <= poem.size
    and (every index in 0..places.size { may_go(page, poem, index, places[index]) })
    and every index in 1..places.size { places[index - 1] < places[index] }
}

// No placement gets further. So `places` covers the whole poem if anything does, and otherwise the
// letter at `places.size` is the first that can't be placed.
pub spec fn is_longest_placement(page: [Int], poem: [Wanted], places: [Size]) -> Bool {
  is_placement(page, poem, places) and every other: List<Size> {
    if is_placement(page, poem, other) { other.size <= places.size }
  }
}

// Puts each letter at the first place that it may go, and stops at one that has none.
pub fn earliest(page: [Int], poem: [Wanted]) -> List<Size> {
  claim is_longest_placement(page, poem, result)
  claim never panics
  claim terminates

  limits = ceilings(page, poem)
  var places = List<Size>(), from = 0
  for index, wanted in poem {
    invariant from == if index == 0 { 0 } else { places[index - 1] + 1 }

    // No other placement is ever ahead of this one, so where this one is stuck, they all are.
    invariant every other: List<Size> {
      if is_placement(page, poem, other) and other.size > index { from <= other[index] }
    }

    place = first_match(page, wanted, from, limits[index]) else return places
    places.push(place)
    from = place + 1
  }

  places
}

// For each letter, the place that it has to come before: a later pin, or the end of the page.
pub fn ceilings(page: [Int], poem: [Wanted]) -> List<Size> {
  claim result.size == poem.size
  claim every index in 0..poem.size { is_ceiling(page, poem, index, result[index]) }

  var limits: List<Size> = List.filled(poem.size, page.size), limit = page.size
  for index in reverse 0..poem.size {
    invariant limits.size == poem.size and is_ceiling(page, poem, index - 1, limit)

    limits[index] = limit
    if poem[index].pin is some(pin) { limit = min(limit, pin) }
  }

  limits
}

pub spec fn is_ceiling(page: [Int], poem: [Wanted], index: Int, limit: Int) -> Bool {
  index >= -1
    and limit <= page.size
    and (every later in index + 1..poem.size {
      if poem[later].pin is some(pin) { limit <= pin }
    })
    and (limit == page.size
      or any later in index + 1..poem.size { poem[later].pin is some(pin) and pin == limit })
}

pub fn Wanted.matches(self, page: [Int], place: Size) -> Bool {
  place < page.size and page[place] == @letter and (@pin else place) == place
}

pub fn first_match(page: [Int], wanted: Wanted, from: Size, limit: Size) -> Size? {
  claim if result is some(place) { from <= place < limit and wanted.matches(page, place) }
  claim every place in from..(result else limit) { not wanted.matches(page, place) }

  for place in from..limit {
    if wanted.matches(page, place) { return place }
  }

  none
}

// Returns the proposal if it's a placement that gets as far as any, and otherwise the earliest one.
// So a cleverer search can choose among placements, but can't lose a poem or invent a letter.
pub fn settle(page: [Int], poem: [Wanted], take proposal: List<Size>) -> List<Size> {
  claim is_longest_placement(page, poem, result)
  claim if is_longest_placement(page, poem, old proposal) { result == old proposal }

  sure = earliest(page, poem)
  if proposal.size == sure.size and is_allowed(page, poem, proposal) { proposal } else { sure }
}

fn is_allowed(page: [Int], poem: [Wanted], places: [Size]) -> Bool {
  require places.size <= poem.size

  claim result == is_placement(page, poem, places)

  limits = ceilings(page, poem)
  for index, place in places {
    if place >= limits[index] or not poem[index].matches(page, place) { return false }
    if index > 0 and place <= places[index - 1] { return false }
  }

  true
}

// Takes a placement, and moves each of its letters to the last place that it can have.
pub fn latest(page: [Int], poem: [Wanted], known: [Size]) -> List<Size> {
  proved require is_placement(page, poem, known)

  claim result.size == known.size and is_placement(page, poem, result)
  claim every index, place in known { place <= result[index] }
  claim never panics
  claim terminates

  limits = ceilings(page, poem)
  var places = copy known, place: Int = page.size
  for index in reverse 0..known.size {
    // The letters move one at a time, last first, and it's a placement after each.
    invariant places.size == known.size and is_placement(page, poem, places)
    invariant place == if index == known.size { page.size } else { places[index] }

    place = min(place, limits[index]) - 1
    while not poem[index].matches(page, place) {
      // At worst the letter stays where it is, so this can't run off the page.
      invariant places[index] <= place < limits[index]
      decreases place

      place -= 1
    }

    places[index] = place
  }

  places
}

// The room for moving these letters: both the earlier ones and the later ones may shift. `known` is
// a longest placement, and needn't get as far as them.
pub fn room_if_all_shift(page: [Int], poem: [Wanted], known: [Size], letters: Span) -> Span {
  proved require is_longest_placement(page, poem, known)
  proved require letters.start < letters.end <= poem.size

  claim result.end <= page.size and is_between_pins(poem, letters, result)
  claim is_between_placed(earliest(page, poem), latest(page, poem, known), letters, result)

  (early, late) = (earliest(page, poem), latest(page, poem, known))
  proof rises_by_steps(early)
  proof rises_by_steps(late)
  placed_before = early.first_items(letters.start).last()
  pin_before = poem[..letters.start].filter_map(one => one.pin).max()
  Span {
    start: max(placed_before else -1, pin_before else -1) + 1,
    end: late.get(letters.end) else ceilings(page, poem)[letters.end - 1],
  }
}

// No other letter's pin is in `room`, or on the wrong side of it.
pub spec fn is_between_pins(poem: [Wanted], letters: Span, room: Span) -> Bool {
  every index, one in poem {
    if one.pin is some(pin) {
      (if index < letters.start { pin < room.start })
        and (if index >= letters.end { room.end <= pin })
    }
  }
}

// One placement has the earlier letters before `room`, and another has the later ones after it.
pub spec fn is_between_placed(early: [Size], late: [Size], letters: Span, room: Span) -> Bool {
  (every index, place in early {
    if index < letters.start { place < room.start }
  })
    and every index, place in late {
      if index >= letters.end { room.end <= place }
    }
}

// `places` has each letter of the word, in reading order and at its own pin if it has one.
pub spec fn spells(page: [Int], word: [Wanted], places: [Size]) -> Bool {
  places.size == word.size and rises(places) and every index, place in places {
    place < page.size
      and page[place] == word[index].letter
      and (word[index].pin else place) == place
  }
}

pub spec fn rises(places: [Size]) -> Bool {
  every later in 0..places.size {
    every earlier in 0..later { places[earlier] < places[later] }
  }
}

pub proof fn rises_by_steps(places: [Size]) {
  require every index in 1..places.size { places[index - 1] < places[index] }

  claim rises(places)

  if places.size > 0 { rises_by_steps(places[..places.size - 1]) }
}

pub proof fn spans_its_size(places: [Size]) {
  require rises(places)

  claim places.size == 0 or places[places.size - 1] + 1 - places[0] >= places.size

  if places.size > 1 { spans_its_size(places[..places.size - 1]) }
}
