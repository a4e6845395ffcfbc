import system { FakeDisk }
import tasks
import ./examples { erasure_of }

with Fs, Disk, FileInfo, FileControl = FakeDisk.new()

const prose = "one two three"

test "a poem is saved with its page, as text and as a picture" {
  var shelf = Shelf.new("poems")
  expect shelf.save(erasure_of(prose, "One,\n  tree\n\n")) == "poem-001"
  expect io.read_text("poems/poem-001.txt") == "One,\n  tree\n"
  expect io.read_text("poems/poem-001.page.txt") == "one ███ t█ree\n"
  expect io.read_text("poems/poem-001.page.svg").starts_with("<svg")
}

test "a poem is saved with its draft, and a change to its pins alone is saved again" {
  var shelf = Shelf.new("poems"), work = erasure_of(prose, "two")
  expect shelf.save(work) == "poem-001"
  expect work.toggle_pin()
  expect shelf.save(work) == "poem-002" and Fs.files.size == 8
  expect Fs.files["poems/poem-001.page.txt"] == Fs.files["poems/poem-002.page.txt"]
  expect draft.decode(io.read_text("poems/poem-002.draft"))?.poem == work.poem
}

test "a blank poem isn't saved, and another is saved again only if it has changed" {
  var shelf = Shelf.new("poems"), work = erasure_of("one one", "one")
  expect shelf.save(erasure_of(prose, " \n")) is none and Fs.files.is_empty()
  expect shelf.save(work) == "poem-001"
  expect shelf.save(work) == "poem-001"
  work.move_word(:later)
  expect shelf.save(work) == "poem-002"
}

test "a number that any file has is passed over" {
  Fs.write_file("poems/poem-001.txt", "hers")
  Fs.write_file("poems/poem-002.page.svg", "his")
  var shelf = Shelf.new("poems")
  expect shelf.save(erasure_of(prose, "two")) == "poem-003"
  expect Fs.files["poems/poem-001.txt"] == "hers" and Fs.files["poems/poem-002.page.svg"] == "his"
}

test "a save goes above the highest number, unless that has more than nine digits" {
  Fs.write_file("poems/poem-041.page.svg", "his")
  Fs.write_file("poems/poem-99999999999999999999.txt", "hers")
  var shelf = Shelf.new("poems")
  expect shelf.save(erasure_of(prose, "two")) == "poem-042"
}

// A file that someone may put in the folder. It has `highest` as its number, if that counts.
table Stray    | file: Str                       | highest: Int {
  poem         | "poem-005.txt"                  | 5
  draft        | "poem-020.draft"                | 20
  page         | "poem-999.page.txt"             | 999
  picture      | "poem-1200.page.svg"            | 1200
  unpadded     | "poem-7.txt"                    | 7
  padded       | "poem-000000000030.txt"         | 30
  nine_digits  | "poem-999999999.draft"          | 999_999_999
  ten_digits   | "poem-1000000000.page.svg"      | 0
  huge         | "poem-99999999999999999999.txt" | 0
  backup       | "poem-002.txt.bak"              | 0
  other_ending | "poem-400.pdf"                  | 0
  no_ending    | "poem-500"                      | 0
  not_a_number | "poem-600a.txt"                 | 0
  signed       | "poem-+700.txt"                 | 0
  other_name   | "draft-800.txt"                 | 0
}

type Event = save | add(Stray) | take_away(u8)

test "whatever comes and goes, a save takes the first free number above the highest" (
  events: [Event; 16],
) {
  var shelf = Shelf.new("poems"), numbers = Map<Text, Int>()
  for turn, event in events {
    match event {
      :add(stray) => {
        Fs.write_file("poems/{stray.file}", "hers")
        numbers[stray.file] = stray.highest
      }
      :take_away(choice) => {
        file = numbers.keys().get(Int(choice % 8)) else continue
        io.remove("poems/{file}")
        _ = numbers.swap_remove(file)
      }
      :save => {
        var number = (numbers.values().max() else 0) + 1
        while numbers.any((file, _) => file.starts_with("poem-{number.zero_pad(3)}.")) {
          number += 1
        }

        name = "poem-{number.zero_pad(3)}"
        expect shelf.save(erasure_of(prose, "two{"!".repeat(turn)}")) == name
        for ending in ["txt", "draft", "page.txt", "page.svg"] {
          numbers["{name}.{ending}"] = if number <= 999_999_999 { number } else { 0 }
        }
      }
    }
  }
}

const members_poems: List<Text> = ["one", "two", "three"]

// Returns the name of each member's poem, or none if her save failed.
fn save_together() -> List<Text?> {
  tasks.map(members_poems, poem => {
    var shelf = Shelf.new("poems")
    shelf.save(erasure_of(prose, poem)) catch io.Error(_) { none }
  })
}

test "members who save at the same moment each get a number" {
  run_as_written()
  expect save_together().filter_map(name => name).sorted() == ["poem-001", "poem-002", "poem-003"]
}

test "whatever the disk does, a save that succeeds has its own poem and page" {
  for member, outcome in simulate(() => save_together()) {
    name = outcome else continue
    poem = members_poems[member]
    expect Fs.files["poems/{name}.txt"] == "{poem}\n"
    expect Fs.files["poems/{name}.page.txt"].contains(poem)
    expect Fs.files["poems/{name}.draft"] == draft.encode(erasure_of(prose, poem))
  }
}

test "whatever became of the last save, the next one leaves all four files whole" {
  var shelf = Shelf.new("poems")
  work = erasure_of(prose, "two")
  expect shelf.save(work) == "poem-001"

  endings = ["txt", "draft", "page.txt", "page.svg"]
  originals = endings.map(ending => io.read("poems/poem-001.{ending}"))
  file: Path = "poems/poem-001.{each(endings)}"
  match each("removed", "emptied", "rewritten", "not text", "all removed") {
    "removed" => io.remove(file)
    "emptied" => io.save(file, "")
    "rewritten" => io.save(file, "one\n")
    "not text" => io.save(file, [0xff])
    else => io.remove_tree("poems")
  }

  name = shelf.save(work) else panic("there's a poem")
  expect endings.map(ending => io.read("poems/{name}.{ending}")) == originals
}

test "other line endings are a change to my last save, but not to a poem that I opened" {
  var shelf = Shelf.new("poems")
  work = erasure_of(prose, "two")
  expect shelf.save(work) == "poem-001"
  Fs.write_file("poems/poem-001.txt", "two\r\n")
  expect shelf.save(work) == "poem-002"

  shelf.set_origin("poems/poem-001.txt", work)
  expect shelf.still_in(work) is not none and shelf.still_saved_as(work) == "poem-001"
}

test "a trial needs room for the draft too" {
  work = erasure_of("sea ".repeat(1000), "")
  Fs.free_bytes = blackout.text(work).size + picture.svg(work).size + 1000
  expect try_out("poems", work) fails io.Error { reason: :full, .. }
}

test "a trial that meets a failing sync leaves the folder as it was" {
  Fs.write_file("poems/poem-001.txt", "hers")
  before = copy Fs.files
  Fs.syncs_before_failure = each(0..4)
  expect try_out("poems", erasure_of(prose, "")) fails io.Error { reason: :other, .. }
  expect Fs.files == before
}

test "whatever the disk does, a trial costs nobody the poem that she's saving" {
  (_, name) = simulate(
    () => tasks.all(
      () => try_out("poems", erasure_of(prose, "")) catch io.Error(_) {},
      () => {
        var shelf = Shelf.new("poems")
        shelf.save(erasure_of(prose, "two")) catch io.Error(_) { none }
      },
    )
  )

  if name is some(saved) {
    expect Fs.files["poems/{saved}.txt"] == "two\n"
    expect Fs.files.has("poems/{saved}.page.txt") and Fs.files.has("poems/{saved}.page.svg")
  }
}

test "a file that has the trial's name is left alone" {
  for _ in 0..2 { Random.bytes.answer_next(List.filled(16, u8(0))) }
  name = "poems/.trial-{uuid.v4(Random.bytes(16))}"
  Fs.write_file(name, "hers")
  expect try_out("poems", erasure_of(prose, "")) fails io.Error { reason: :exists, .. }
  expect Fs.files[name] == "hers"
}

test "an opened poem's four files hold it though its draft is from before broken words were joined" {
  var shelf = Shelf.new("poems"), work = erasure_of("be-\ncause I will be", "will")
  expect shelf.save(work) == "poem-001"
  Fs.write_file(
    "poems/poem-001.draft",
    `1771365200 {"page":"be-\ncause I will be","poem":[{"text":"w"},{"text":"i"},{"text":"l"},{"text":"l"}]}`,
  )

  work = draft.decode(io.read_text("poems/poem-001.draft")) else panic("it was refused")
  shelf.set_origin("poems/poem-001.txt", work)
  expect shelf.still_saved_as(work) == "poem-001"

  work.apply(:insert("s"))
  work.apply(:delete(:left))
  expect shelf.still_saved_as(work) == "poem-001"

  Fs.write_file("poems/poem-001.{each("draft", "page.txt", "page.svg")}", "altered")
  expect shelf.still_saved_as(work) is none
}
