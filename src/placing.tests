fn codes(text: Str) -> List<Int> { text.bytes.map(byte => Int(byte)) }

// Each pin is a letter's index and its place.
fn poem_of(text: Str, pins: [(Size, Size)] = []) -> List<Wanted> {
  var poem = codes(text).map(letter => Wanted { letter })
  for (index, place) in pins { poem[index].pin = place }
  poem
}

test "letters are found in order, up to the first that can't be" {
  expect earliest(codes("abcabc"), poem_of("cab")) == [2, 3, 4]
  expect earliest(codes("abcabc"), poem_of("cbab")) == [2, 4]
  expect earliest(codes(""), poem_of("a")) == []
  expect earliest(codes("abc"), poem_of("")) == []
}

test "a pin holds its letter, and leaves no room after it for earlier ones" {
  expect earliest(codes("abcabc"), poem_of("ac", [(0, 3)])) == [3, 5]
  expect earliest(codes("abcabc"), poem_of("acb", [(2, 1)])) == [0]
}

test "pins that cross, or miss their letter or the page, stop the poem" {
  expect earliest(codes("abab"), poem_of("ab", [(0, 2), (1, 1)])) == []
  expect earliest(codes("abab"), poem_of("ab", [(1, each(2, 99))])) == [0]
}

test "the latest places stay before a pin that the poem doesn't reach" {
  expect latest(codes("abcabc"), poem_of("ab"), [0, 1]) == [3, 4]
  expect latest(codes("ababcab"), poem_of("abzc", [(3, 4)]), [0, 1]) == [2, 3]
}

test "a proposal is taken only if it's right" {
  expect settle(codes("abab"), poem_of("ab"), [2, 3]) == [2, 3]
  expect settle(codes("abab"), poem_of("ab"), [2, 1]) == [0, 1]
  expect settle(codes("abab"), poem_of("ab"), [1, 3]) == [0, 1]
  expect settle(codes("abab"), poem_of("ab"), [2]) == [0, 1]
}
