// These tests run whole toys on one simulated machine, which save poems and take them up again.
import tasks
import server/scenarios { read_file, write_file }
import ./keyboard {
  backspace, bare_escape, ctrl_c, end, forward, home, list, new_poem, page_down, paste, pin, quit,
  save,
}
import ./toys {
  files, first_row, leave, listed_in, on_new_machine, page_of, pinned_in, poem_of, press, remove,
  saved_names, selected_in, start, status_of, styled,
}

fn make_first_save() { leave(start("sky.txt"), "the sea{forward}") }

fn cut_first_draft() {
  whole = files()["poems/poem-001.draft"]
  write_file("poems/poem-001.draft", whole[..whole.size / 2])
}

test "a poem opens on its own page with its pins, though the page's file has gone" with scenarios {
  on_new_machine(() => {
    make_first_save()
    remove("sky.txt")
    toy = start("--open poems/poem-001.txt")
    expect status_of(toy) == "Opened poem-001.txt." and pinned_in(toy) == "seasea"
    expect page_of(toy) == "the ███ ███ ███ ███ ███ ███ sea"

    before = files()
    leave(toy, save)
    expect files() == before and saved_names().size == 4
    leave(start("--open poems/poem-001.txt"), pin)
    expect read_file("poems/poem-002.page.txt") == "the sea ███ ███ ███ ███ ███ ███\n"
    expect before.all((name, contents) => files()[name] == contents)
  })
}

test "two saves that differ only in their pins open with their own" with scenarios {
  on_new_machine(() => {
    leave(start("sky.txt"), "the sea{save}{pin}{save}")
    expect saved_names().size == 8
    ending = each("txt", "page.txt")
    expect files()["poems/poem-001.{ending}"] == files()["poems/poem-002.{ending}"]
    expect pinned_in(start("--open poems/poem-001.txt")) == ""
    expect pinned_in(start("--open poems/poem-002.txt")) == "seasea"
  })
}

test "a word that's partly pinned, and a poem with a mark, open as they were" with scenarios {
  on_new_machine(() => {
    leave(start("calm.txt"), "sea{pin}s{new_poem}was{pin}{home}calm ")
    first = start("--open poems/poem-001.txt")
    expect poem_of(first) == "seas" and pinned_in(first) == "seasea"
    expect page_of(first) == "███ sea ██s ████"

    second = start("--open poems/poem-002.txt")
    expect status_of(second)
      == "Opened poem-002.txt. No “c” is left around the pinned words. It's in “calm”, on line 1."
    expect styled(second, style => style.reverse) == "c" and page_of(second) == "███ ███ was ████"
  })
}

test "an edited poem opens on its draft's page, without pins" with scenarios {
  on_new_machine(() => {
    make_first_save()
    write_file("poems/poem-001.txt", "sea sky")
    toy = start("calm.txt --open poems/poem-001.txt")
    expect status_of(toy) == "Opened poem-001.txt without pins: it was edited after it was saved."
    expect pinned_in(toy) == "" and page_of(toy) == "███ sea ███ ███ sky ███ ███ ███"
    leave(toy)
    expect saved_names().size == 4
    press(start("calm.txt --open poems/poem-001.txt"), save)
    expect read_file("poems/poem-002.txt") == "sea sky\n"
  })
}

test "an edit to the blanks inside a poem isn't ignored" with scenarios {
  on_new_machine(() => {
    leave(start("calm.txt"), "sea{pin}\r\rcalm")
    edited = each("sea\ncalm\n", "sea\n\n\ncalm\n", "sea \n\ncalm\n")
    write_file("poems/poem-001.txt", edited)
    toy = start("--open poems/poem-001.txt")
    expect status_of(toy) == "Opened poem-001.txt without pins: it was edited after it was saved."
    expect pinned_in(toy) == ""
    leave(toy, save)
    expect read_file("poems/poem-002.txt") == edited
  })
}

test "a poem with no draft opens on the starting page" with scenarios {
  on_new_machine(() => {
    make_first_save()
    remove("poems/poem-001.draft")
    toy = start("calm.txt --open poems/poem-001.txt")
    expect status_of(toy) == "Opened poem-001.txt on this page: it has no draft."
    expect page_of(toy) == "the sea ███ ████"
    leave(toy)
    expect saved_names().size == 3
  })
}

test "only a .txt file has a draft" with scenarios {
  on_new_machine(() => {
    make_first_save()
    name = each("poem-001", "poem-001.md", "Zoë’s,海.txt")
    write_file("poems/{name}", "the sea")
    expect status_of(start("calm.txt --open poems/{name}"))
      == "Opened {name} on this page: it has no draft."
  })
}

test "Ctrl-N goes back to the starting page, and saves go to --out" with scenarios {
  on_new_machine(() => {
    make_first_save()
    toy = start("calm.txt --open poems/poem-001.txt --out mine")
    press(toy, ".{new_poem}")
    expect poem_of(toy) == "Type a poem." and first_row(toy, 1) == "the sea was calm"
    expect read_file("mine/poem-001.txt") == "the sea.\n" and saved_names().size == 4
  })
}

test "a bad poem or draft is reported after a bad page, and before a bad folder" with scenarios {
  on_new_machine(() => {
    make_first_save()
    cut_first_draft()
    before = files()
    (arguments, problem) = each(
      (
        "--open poems/poem-001.txt",
        `can't open "poems/poem-001.draft": it's been cut short or altered`,
      ),
      ("--open missing.txt --out sky.txt", `can't open "missing.txt": no such file or folder`),
      ("gone.txt --open missing.txt", `can't read the page: "gone.txt": no such file or folder`),
    )

    expect scenarios.run_command(arguments)
      == scenarios.CommandResult { exit_code: 1, stderr: "erasure: {problem}\n" }
    toy = start(arguments)
    expect toy.wait_for_exit(5s) == 1 and not toy.terminal_output().contains("\x1b")
    expect files() == before
  })
}

test "an opened poem that ends up as it was isn't saved again" with scenarios {
  on_new_machine(() => {
    make_first_save()
    before = files()
    toy = start("--open {each("poems", "./poems/../poems")}/poem-001.txt")
    leave(
      toy,
      each("", home, " \r", "s{backspace}", "{pin}{backspace.repeat(3)}sea{forward}")
        + each("", save, new_poem),
    )
    expect files() == before
  })
}

test "a poem from another folder is saved in mine only by Ctrl-S, and only once" with scenarios {
  on_new_machine(() => {
    leave(start("sky.txt --out hers"), "the sea{forward}")
    leave(start("calm.txt"), "was")
    toy = start("--open hers/poem-001.txt")
    leave(toy)
    expect toy.terminal_output().contains("That poem is still in hers/poem-001.txt.")
    expect saved_names().size == 4

    leave(start("--open hers/poem-001.txt"), save + save)
    expect saved_names().size == 8
    expect files()["poems/poem-002.draft"] == files()["hers/poem-001.draft"]
  })
}

test "an opened poem is saved, with its pins, if its file no longer holds it" with scenarios {
  on_new_machine(() => {
    make_first_save()
    toy = start("--open poems/poem-001.txt")
    if each(true, false) {
      remove("poems/poem-001.txt")
    } else {
      write_file("poems/poem-001.txt", "sky")
    }

    leave(toy, each("", new_poem))
    expect read_file("poems/poem-002.txt") == "the sea\n"
    expect files()["poems/poem-002.draft"] == files()["poems/poem-001.draft"]
  })
}

test "Ctrl-S saves an opened poem that lacks any of its four files" with scenarios {
  on_new_machine(() => {
    make_first_save()
    toy = start("--open poems/poem-001.txt")
    remove("poems/poem-001.{each("txt", "draft", "page.txt", "page.svg")}")
    leave(toy, save)
    expect saved_names().count(name => name.contains("poem-002")) == 4 and saved_names().size == 7
  })
}

test "going back on a revision that was saved is another revision" with scenarios {
  on_new_machine(() => {
    make_first_save()
    leave(start("--open poems/poem-001.txt"), "!{save}{backspace}")
    expect read_file("poems/poem-002.txt") == "the sea!\n"
    expect read_file("poems/poem-003.txt") == "the sea\n"
  })
}

test "a new poem is saved even if it has the words of the one that was open" with scenarios {
  on_new_machine(() => {
    write_file("hers.txt", "the sea")
    leave(start("calm.txt --open hers.txt"), "{new_poem}the sea")
    expect read_file("poems/poem-001.txt") == "the sea\n"
  })
}

test "Enter saves my poem and opens the other, and Esc leaves things as they were" with scenarios {
  on_new_machine(() => {
    make_first_save()
    toy = start("calm.txt")
    press(toy, "was calm{list}\r")
    expect read_file("poems/poem-002.txt") == "was calm\n"
    expect status_of(toy) == "Opened poem-001.txt." and pinned_in(toy) == "seasea"
    expect page_of(toy) == "the ███ ███ ███ ███ ███ ███ sea"

    press(toy, list)
    expect listed_in(toy) == ["002 was calm", "001 the sea"] and selected_in(toy) == "002 was calm"
    press(toy, "x")
    press(toy, bare_escape)
    expect poem_of(toy) == "the sea"

    press(toy, new_poem)
    expect poem_of(toy) == "Type a poem." and first_row(toy, 1) == "the sea was calm"
    leave(toy)
    expect saved_names().size == 8
  })
}

test "End and Home move through the list, and the status is only about the poem that opens"
    with scenarios {
  on_new_machine(() => {
    toy = start("calm.txt")
    press(toy, "the{new_poem}sea{new_poem}was{new_poem}zoo{list}{end}\r")
    expect poem_of(toy) == "the" and status_of(toy) == "Opened poem-001.txt."
    expect read_file("poems/poem-004.txt") == "zoo\n"

    press(toy, "{list}{end}{home}\r")
    expect status_of(toy) == "Opened poem-004.txt. This page has no “z”. It's in “zoo”, on line 1."
    leave(toy)
    expect saved_names().size == 16
  })
}

test "a poem that's refused from the list leaves me at my own" with scenarios {
  on_new_machine(() => {
    make_first_save()
    cut_first_draft()
    toy = start("calm.txt")
    press(toy, "was{list}\r")
    expect status_of(toy) == `Not opened: "poems/poem-001.draft": it's been cut short or altered`
    expect poem_of(toy) == "was" and page_of(toy) == "███ ███ was ████"
    leave(toy)
    expect read_file("poems/poem-002.txt") == "was\n" and saved_names().size == 8
  })
}

test "the list has what's in the folder at that moment, however many poems" with scenarios {
  on_new_machine(() => {
    toy = start("calm.txt")
    press(toy, list)
    expect status_of(toy) == "No poems are saved yet."
    for number in 1..=1000 { write_file("poems/poem-{number.zero_pad(3)}.txt", "sea") }
    press(toy, list)
    _ = tasks.sleep(5s)  // The simulated disk takes 2 ms to read each file.
    expect listed_in(toy)[..2] == ["1000 sea", "999 sea"]
    press(toy, page_down.repeat(200))
    expect selected_in(toy) == "001 sea"
    press(toy, "\r")
    expect status_of(toy) == "Opened poem-001.txt on this page: it has no draft."
    expect page_of(toy) == "███ sea ███ ████"
  })
}

test "a poem that has gone since it was listed is refused, though mine takes its number"
    with scenarios {
  on_new_machine(() => {
    make_first_save()
    toy = start("calm.txt")
    press(toy, "was{list}")
    for name in saved_names() { remove(name) }
    press(toy, "\r")
    expect status_of(toy) == `Not opened: "poems/poem-001.txt": no such file or folder`
    expect poem_of(toy) == "was" and read_file("poems/poem-001.txt") == "was\n"
  })
}

test "my poem is saved however I leave from the list" with scenarios {
  on_new_machine(() => {
    make_first_save()
    toy = start("calm.txt")
    press(toy, "was{list}")
    match each(quit, ctrl_c, "SIGTERM") {
      "SIGTERM" => toy.signal(:term)
      key => toy.type_text(key)
    }

    expect toy.wait_for_exit(5s) is not none and read_file("poems/poem-002.txt") == "was\n"
  })
}

test "Ctrl-S makes no copy for the blanks that end a poem's file" with scenarios {
  on_new_machine(() => {
    leave(start("sky.txt"), "the sea{each("", "\u{a0}", "\u{3000} ")}")
    if each(false, true) { write_file("poems/poem-001.txt", "the sea\r\n\r\n") }
    toy = start("--open poems/poem-001.txt")
    expect status_of(toy) == "Opened poem-001.txt."
    leave(toy, save)
    expect saved_names().size == 4
  })
}

test "a number isn't used again once its poem has been collected" with scenarios {
  on_new_machine(() => {
    toy = start("calm.txt")
    press(toy, "the{new_poem}sea{new_poem}")
    for name in saved_names().filter(name => name.contains("poem-001")) { remove(name) }
    press(toy, "calm{save}")
    expect status_of(toy) == "Saved poems/poem-003.txt and its page."
    press(toy, list)
    expect listed_in(toy) == ["003 calm", "002 sea"]
  })
}

test "a poem that ends with a sign that takes in the next space opens with its pin" with scenarios {
  on_new_machine(() => {
    write_file("me.txt", "the sea and me")
    leave(start("me.txt"), "sea{pin}" + paste(" \u{600} "))
    before = files()
    toy = start("--open poems/poem-001.txt")
    expect status_of(toy) == "Opened poem-001.txt." and pinned_in(toy) == "seasea"
    expect page_of(toy) == "███ sea ███ ██"
    leave(toy, each(save, ""))
    expect files() == before and saved_names().size == 4
  })
}
