// What the writer can do, and what she's told about it.
import io
import ./choosing { Direction }
import ./erasure { Erasure }
import ./glyphs { Word }
import ./listing { Entry }
import ./naming { Files, SaveFile }
import ./opening { Opened }
import ./page { Page }
import ./poem { Edit, Motion }
import ./shelf { Shelf }
import ./vocabulary

// How much of the page is blacked out: up to the caret, all of it, or none.
pub table Look | title: Str {
  working      | "Page"
  blacked_out  | "Page, blacked out"
  uncovered    | "Page, uncovered"
}

table next_look(look: Look) -> Look {
  :working     => :blacked_out
  :blacked_out => :uncovered
  :uncovered   => :working
}

pub type Action =
  | write(Edit)
  | move_caret(Motion)
  | complete
  | toggle_pin
  | move_word(Direction)
  | change_look
  | save
  | start_new_poem
  | show_list
  | close_list

// What she's told about the latest action.
type Notice = nothing | told(Text) | opened(Text)

// What the status says. A notice stands alone. A report gives the poem's trouble, after the news
// that it has opened, and either part may be empty.
pub type Status = notice(Text) | report(opening: Text, trouble: Text)

// `shifted` has the words that the latest action shifted, and `listed` has the saved poems while
// she's choosing one.
pub type App {
  pub readonly work: Erasure,
  pub readonly look: Look = :working,
  pub readonly shifted: List<Word> = [],
  pub readonly listed: Frozen<List<Entry>>? = none,
  notice: Notice = :nothing,
  starting_page: Frozen<Page>,
  shelf: Shelf,
}

pub fn App.new(take source: Page, take folder: Path) -> App {
  starting_page = Frozen.of(source)
  App { work: Erasure.new(starting_page), starting_page, shelf: Shelf.new(folder) }
}

// Opens a poem before she has written anything, so there's nothing to save first.
pub fn App.start_with(edit self, files: Files) {
  proved require @work.poem.typed.is_empty()

  @replace_poem(files)
}

fn App.replace_poem(edit self, files: Files) {
  Opened { file, work, agreement } = opening.open(files, @starting_page)
  name = file.name() else panic("a file that was read has a name")
  @shelf.set_origin(file, work)
  (@work, @look) = (work, :working)
  @notice = :opened("Opened {name}{agreement.remark}.")
}

fn App.tell(edit self, take message: Text) { @notice = :told(message) }

fn App.forget_last_action(edit self) {
  @shifted.clear()
  (@notice, @listed) = (:nothing, none)
}

pub fn App.act(edit self, action: Action) {
  // Looking, moving the caret, saving and listing leave the poem and its pins alone.
  claim if action is :move_caret(_) | :change_look | :save | :show_list | :close_list {
    @work.poem.typed == old @work.poem.typed
  }

  // A poem is cleared away only if saving it didn't fail, or the file it came from still holds it.
  claim if action is :start_new_poem {
    @work.poem.typed == old @work.poem.typed
      or Shelf.save returned _
      or Shelf.still_in returned some(_)
  }

  @forget_last_action()
  match action {
    :write(change) => @write(change)
    :move_caret(motion) => @work.move_caret(motion)
    :complete => @complete()
    :toggle_pin => @toggle_pin()
    :move_word(direction) => @move_word(direction)
    :change_look => @look = next_look(@look)
    :save => _ = @save_and_tell(:asked)
    :start_new_poem => if @save_and_tell(:moving_on) {
      @shelf.clear_origin()
      (@work, @look) = (Erasure.new(@starting_page), :working)
    }
    :show_list => @show_list()
    :close_list => {}
  }
}

fn App.show_list(edit self) {
  entries = listing.poems_in(@shelf.folder) catch e { return @tell("Can't list the poems: {e}") }

  if entries.is_empty() { return @tell("No poems are saved yet.") }
  @listed = Frozen.of(entries)
}

// Saves her poem, and takes up one from the list. Returns whether that opened.
pub fn App.open(edit self, name: Str) -> Bool {
  // It's her own poem that's saved, before the other is even read.
  claim before Shelf.save(_, work) { identical(work, old @work) }
  claim before opening.open(_, _) { Shelf.save returned _ or Shelf.still_in returned some(_) }

  // Unless the other one opens, she's back at hers as it was.
  claim identical(@work, old @work) or opening.open returned _
  claim result == (opening.open returned _)

  @forget_last_action()
  files = Files.in_folder(@shelf.folder, name)
  was_hers = @shelf.latest == name
  if not @save_and_tell(:moving_on) { return false }

  // If the poem has gone since it was listed, that save may have taken its number.
  if @shelf.latest == name and not was_hers {
    @tell("Not opened: {io.error(files.poem, :missing)}")
    return false
  }

  @replace_poem(files) catch refusal {
    @tell("Not opened: {refusal}")
    return false
  }

  true
}

fn App.write(edit self, change: Edit) {
  before = @work
  @work.apply(change)
  @shifted = @work.shifted_since(before)

  // A notice would hide the reason why a letter can't be placed.
  if @shifted.is_empty() or @work.mark() is not none { return }
  others = @shifted.size - 1
  var message = "Shifted “{@work.poem.text_of(@shifted[others].glyphs)}”"
  if others > 0 {
    message.add(" and {others.with_noun("other word", "other words")}")
  }

  message.add(if change is :insert(_) { " to make room." } else { " back." })
  @tell(message)
}

fn App.complete(edit self) {
  [first] = vocabulary.completions(@work, 1) else return @tell("No word on the page finishes that.")
  @write(:insert(first.rest))
}

fn App.toggle_pin(edit self) {
  is_pinned = @work.toggle_pin() catch refusal { return @tell(refusal.message) }
  @tell(
    if is_pinned {
      "Pinned. That word stays where it is."
    } else {
      "Freed. That word may shift again."
    }
  )
}

fn App.move_word(edit self, direction: Direction) {
  @work.move_word(direction) catch refusal { return @tell(refusal.message) }
  @tell("Moved and pinned.")
}

// Moving on is quitting, starting a new poem or opening another.
pub type Occasion = asked | moving_on

// Returns what to tell the writer, or none if there's no poem to save.
pub fn App.save(edit self, occasion: Occasion) -> Text? {
  if occasion is :moving_on and @shelf.still_in(@work) is some(file) {
    return "That poem is still in {file.display()}."
  }

  unchanged = if occasion is :asked { @shelf.still_saved_as(@work) } else { none }
  name = try (unchanged else @shelf.save(@work))
  caution = if @work.mark() is none { "" } else { " Only part of the poem was found." }
  "Saved {@shelf.folder.display()}/{SaveFile.poem.file_name(name)} and its page.{caution}"
}

// Returns false if the save failed.
fn App.save_and_tell(edit self, occasion: Occasion) -> Bool {
  message = @save(occasion) catch e {
    @tell("Not saved: {e}")
    return false
  }

  @tell(message else "There's no poem to save yet.")
  true
}

pub fn App.status(self) -> Status {
  opening = match @notice {
    :told(message) => return :notice(message)
    :opened(message) => "{message} "
    :nothing => ""
  }

  :report(opening, @trouble() else "")
}

// Says which letter can't be placed, why, and where it is in the poem, if there is one.
pub fn App.trouble(self) -> Text? {
  index = try @work.mark()
  written = @work.poem
  word = written.words().first_where(one => one.glyphs.has(index))
    else panic("every letter is in a word")
  "{@why_marked(index)} It's in “{written.text_of(word.glyphs)}”, on line {written.line_of(index)}."
}

fn App.why_marked(self, index: Size) -> Text {
  (typed, source) = (@work.poem.typed, @work.source)
  letter = typed[index].glyph
  if not source.letters.has(source.value.code(letter)) {
    return "This page has no “{letter.text}”."
  }

  has_pins = typed.any(one => one.pin is not none)
  "No “{letter.text}” is left {if has_pins { "around the pinned words" } else { "on the page" }}."
}
