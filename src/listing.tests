import system { FakeDisk }

with Fs, Disk, FileInfo, FileControl = FakeDisk.new()

fn numbers() -> List<Text> { poems_in("poems").map(entry => entry.number) }

test "poems are listed by number, highest first" {
  expect numbers() == []
  huge = "9".repeat(30)
  for number in ["002", "1000", huge, "999", "10", "0003"] {
    Fs.write_file("poems/poem-{number}.txt", "sea")
  }

  expect numbers() == [huge, "1000", "999", "10", "0003", "002"]
}

test "only a file named poem-, digits and .txt is listed" {
  name =
    each("poem-001.page.txt", "poem-001.draft", "poem-.txt", "poem--1.txt", "poem-1a.txt", "1.txt")
  Fs.write_file("poems/{name}", "sea")
  expect numbers() == []
}

fn line_for(contents: [u8]) -> Text? {
  Fs.write_file("poems/poem-001.txt", contents)
  [entry] = poems_in("poems") else panic("there's one poem")
  entry.first_line
}

test "a poem is listed with its first line that isn't blank" {
  expect line_for("\n \t\r\n\u{a0}\u{200b}\n  the sea\r\nthe sky") == "the sea"
  expect line_for("\rthe\x1b sea\rthe sky") == "the sea"
  expect line_for(each("", " \n")) == ""
}

test "a poem that can't be read is still listed" { expect line_for([0xff]) is none }
