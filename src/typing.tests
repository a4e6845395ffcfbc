// These tests type into a whole toy, and check its screen and what it saves.
import server/scenarios { read_file, write_file }
import ./keyboard {
  alt_backspace, backspace, ctrl_h, ctrl_j, ctrl_w, delete, down, home, new_poem, pin, up,
  word_right,
}
import ./toys { files, has_folder, leave, on_new_machine, poem_of, press, start, status_of }

test "Ctrl-W and Alt-Backspace delete a word, and Ctrl-H and Delete a letter" with scenarios {
  on_new_machine(() => {
    toy = start("calm.txt")

    // The bar shows that the space before it is still there.
    press(toy, "the sea was{ctrl_w}|")
    expect poem_of(toy) == "the sea |"
    press(toy, "{backspace}{alt_backspace}|")
    expect poem_of(toy) == "the |"

    leave(toy, "{backspace}sea{ctrl_h}{home}{delete}")
    expect read_file("poems/poem-001.txt") == "he se\n"
    expect read_file("poems/poem-001.page.txt") == "█he se█ ███ ████\n"
  })
}

test "Ctrl-J begins a line, and the caret moves by lines and words" with scenarios {
  on_new_machine(() => {
    leave(start("calm.txt"), "the sea{ctrl_j}was{up}!{down}?{home}{up}{word_right},")
    expect read_file("poems/poem-001.txt") == "the,! sea\nwas?\n"
    expect read_file("poems/poem-001.page.txt") == "the sea was ████\n"
  })
}

test "Tab doesn't finish a pinned word until it's freed" with scenarios {
  on_new_machine(() => {
    write_file("page.txt", "by the seaside")
    toy = start("page.txt")
    press(toy, "sea{pin}")
    expect status_of(toy) == "Pinned. That word stays where it is."
    press(toy, "\t")
    expect status_of(toy) == "No word on the page finishes that." and poem_of(toy) == "sea"
    press(toy, pin)
    expect status_of(toy) == "Freed. That word may shift again."
    press(toy, "\t")
    expect poem_of(toy) == "seaside"
  })
}

test "the status names the last word that shifted, and counts the others" with scenarios {
  on_new_machine(() => {
    write_file("page.txt", "season of light and sea of")
    toy = start("page.txt")
    press(toy, "sea of l")
    expect status_of(toy) == "Shifted “of” and 1 other word to make room."
    press(toy, backspace)
    expect status_of(toy) == "Shifted “of” and 1 other word back."
  })
}

test "-o names the folder, and Ctrl-N saves no blank poem in it" with scenarios {
  on_new_machine(() => {
    toy = start("calm.txt -o group")
    press(toy, new_poem)
    expect status_of(toy) == "There's no poem to save yet."
    leave(toy, "sea")
    expect files().keys().filter(name => name.starts_with("group/")).sorted()
      == ["draft", "page.svg", "page.txt", "txt"].map(ending => "group/poem-001.{ending}")
    expect not has_folder("poems") and has_folder("group")
  })
}
