// A word that the printer broke across lines, as the writer meets it.
import system { FakeDisk }
import ./app { App }
import ./blackout
import ./examples { writing }
import ./page { Page }
import ./vocabulary

with Fs, Disk, FileInfo, FileControl = FakeDisk.new()

fn page_of(toy: App) -> Text { blackout.text(toy.work) }

fn words_left(prose: Str) -> (Int, Text) {
  work = copy writing(prose).work
  (vocabulary.remaining_count(work), vocabulary.remaining(work, 99).join(" "))
}

test "a broken word counts once, is listed without its hyphen, and Tab finishes it" {
  prose = "the circula-\ntion of the sea"
  expect words_left(prose) == (5, "the circulation of sea")

  var toy = writing(prose, each("circ", "circula", "circulat"))
  toy.act(:complete)
  expect toy.work.poem.text() == "circulation" and page_of(toy) == "███ circula█\ntion ██ ███ ███"
}

test "a broken word is preferred to pieces" {
  expect page_of(writing("sun days and Sun-\nday rain", "sunday")) == "███ ████ ███ Sun█\nday ████"
}

test "a broken word's parts aren't whole words, but lend their letters" {
  prose = "be-\ncause I will be"
  expect page_of(writing(prose, "be")) == "███\n█████ █ ████ be"
  expect page_of(writing(prose, "cause")) == "███\ncause █ ████ ██"
  expect vocabulary.completions(writing(prose, "ca").work, 99).is_empty()
}

test "Ctrl-F and Ctrl-B stop at a broken word" {
  var toy = writing("again and a-\ngain and again", "again")
  toy.act(:move_word(:later))
  expect page_of(toy) == "█████ ███ a█\ngain ███ █████"
  toy.act(:move_word(:later))
  expect page_of(toy) == "█████ ███ ██\n████ ███ again"
  toy.act(:move_word(:earlier))
  expect page_of(toy) == "█████ ███ a█\ngain ███ █████"
}

test "nothing is joined before a capital, after a dash or a digit, or over an empty line" {
  expect words_left("an Anglo-\nSaxon sea--\nand 1914-\n18 or -\nso well-\n\nknown, half-done")
    == (13, "an Anglo Saxon sea and 1914 18 or so well known half done")
}

test "a word may be broken twice, whatever the blanks and line ends, and a typed hyphen shows" {
  prose = "in-  \r\n  com-\r\nplete and well-\r\nknown"
  expect words_left(prose) == (3, "incomplete and wellknown")
  expect page_of(writing(prose, "well-known")) == "███  \n  ████\n█████ ███ well-\nknown"
}

test "any letter may come before a break, and any lowercase one after it" {
  (prose, word) = each(
    ("CAFE\u{301}-\t\u{a0}\n\t\u{3000}s", "CAFE\u{301}s"),
    ("d-\re\u{301}jà", "de\u{301}jà"),
    ("de-\nﬁne", "define"),
    ("мо-\nре", "море"),
    ("o’er-\nta'en", "o’erta'en"),
    ("4to-\ns", "4tos"),
  )

  expect words_left(prose) == (1, word) and writing(prose, word).work.mark() is none
}

test "only a hyphen and one line end, between a letter and a lowercase one, break a word" {
  prose = each(
    "a1-\nb",
    "a٣-\nb",
    "a-\n1",
    "a-\nÉ",
    "a-\n海",
    "a'-\nb",
    "a-\n'b",
    "a-,\nb",
    "a-\n-b",
    "a\n-b",
    "a- b",
    "a-\n \nb",
    "a‐\nb",
    "a—\nb",
    "a\u{ad}\nb",
    "a-\n\u{c}b",
  )

  expect words_left(prose).0 == 2
}

test "a line end that the toy makes joins nothing, and the page's own still does" {
  prose = "{"x ".repeat(33)}well-{each(" ", "")}known {"x ".repeat(20)}be-\ncause"
  source = Page.new(prose)
  expect source.rows.size == 3
  expect words_left(prose).0 == 56 and words_left(prose).1.ends_with("well known because")
}

test "a hyphen at the end of a line of my poem ends a word" {
  var toy = writing("be-\ncause be cause", "be-\ncause")
  expect toy.work.poem.words().size == 2 and page_of(toy) == "be-\n█████ ██ cause"

  toy = writing("be-\ncause", "be-")
  toy.act(:complete)
  expect toy.work.poem.text() == "be-"
}

test "a broken word that's typed with its hyphen is found where the page breaks it" {
  expect page_of(writing("a well-\nknown man, who took no wine", "well-known"))
    == "█ well-\nknown ████ ███ ████ ██ ████"
  expect page_of(writing("we shall meet a well-\nknown man", "well-known"))
    == "██ █████ ████ █ well-\nknown ███"
  expect page_of(writing("I shall go to-\nmorrow or from sorrow die", "to-morrow"))
    == "█ █████ ██ to-\nmorrow ██ ████ ██████ ███"
}

test "two words on either side of a break don't run together" {
  expect page_of(writing("I shall go to-\nmorrow or from sorrow die", "to morrow"))
    == "█ █████ ██ to█\nmorrow ██ ████ ██████ ███"
}

test "a broken word's part is a whole word only with my hyphen" {
  prose = "a well-\nknown man is well, I know not"
  expect page_of(writing(prose, "well-known")) == "█ well-\nknown ███ ██ █████ █ ████ ███"
  expect page_of(writing(prose, "well known")) == "█ █████\n█████ ███ ██ well█ █ know n██"
}

test "a word that's broken twice may be typed with either hyphen, or both" {
  prose = "in-\ncom-\nplete, as in a complex note"
  expect page_of(writing(prose, "in-com-plete")) == "in-\ncom-\nplete█ ██ ██ █ ███████ ████"
  expect page_of(writing(prose, "incom-plete")) == "in█\ncom-\nplete█ ██ ██ █ ███████ ████"
  expect page_of(writing(prose, "in-complete")) == "in-\ncom█\nplete█ ██ ██ █ ███████ ████"
}

test "Ctrl-F and Ctrl-B stop at a part, if my hyphen is on the side of its break" {
  prose = "well, a well-\nknown well"
  var toy = writing(prose, "well-")
  toy.act(:move_word(:later))
  expect page_of(toy) == "█████ █ well-\n█████ ████"
  toy.act(:move_word(:later))
  toy.act(:move_word(:earlier))
  expect page_of(toy) == "█████ █ well-\n█████ ████"

  toy = writing(prose, each("well", "-well", "well -"))
  toy.act(:move_word(:later))
  expect page_of(toy) == "█████ █ █████\n█████ well"
}

test "a broken word's part isn't offered after my hyphen" {
  work = copy writing("a well-\nknown man", each("well-", "well-kn")).work
  expect vocabulary.remaining(work, 99) == ["man"] and vocabulary.completions(work, 99).is_empty()
}
