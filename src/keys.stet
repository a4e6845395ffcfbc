// What each key does. Plain keys all type, so commands are on Ctrl.
import extra/tui { Event, Key, Mods }
import ./app { Action }

pub type Command = act(Action) | open(name: Text) | scroll(columns: Int, rows: Int) | quit

pub const reminder =
  "Tab finish  ^P pin  ^B ^F move  ^O view  PgDn  ^S save  ^R open  ^N new  ^Q quit"

pub const list_reminder = "↑ ↓ PgUp PgDn move  Enter open  Esc back  ^Q quit"

const scroll_step = 8

pub fn command_for(event: Event) -> Command? {
  match event {
    :paste(text) => Command.act(:write(:insert(text)))
    :key(:char(char), :plain) => Command.act(:write(:insert("{char}")))
    :key(key, mods) => binding(key, mods)
    else => none
  }
}

// `selected` is the name of a poem. The list itself takes the keys that move through it.
pub fn list_command_for(event: Event, selected: Str) -> Command? {
  match event {
    :key(:enter, _) | :key(:char('j'), :ctrl) => Command.open(selected)
    :key(:escape, _) => Command.act(:close_list)
    :key(:char('q'), :ctrl) => Command.quit
    else => none
  }
}

table binding(key: Key, mods: Mods) -> Command? {
  :enter     | _             => :act(:write(:insert("\n")))
  :char('j') | :ctrl         => :act(:write(:insert("\n")))
  :backspace | :alt          => :act(:write(:delete(:word_left)))
  :char('w') | :ctrl         => :act(:write(:delete(:word_left)))
  :backspace | _             => :act(:write(:delete(:left)))
  :char('h') | :ctrl         => :act(:write(:delete(:left)))
  :delete    | _             => :act(:write(:delete(:right)))
  :left      | :plain        => :act(:move_caret(:left))
  :right     | :plain        => :act(:move_caret(:right))
  :up        | :plain        => :act(:move_caret(:up))
  :down      | :plain        => :act(:move_caret(:down))
  :left      | :ctrl or :alt => :act(:move_caret(:word_left))
  :right     | :ctrl or :alt => :act(:move_caret(:word_right))
  :home      | _             => :act(:move_caret(:line_start))
  :end       | _             => :act(:move_caret(:line_end))
  :page_up   | _             => :scroll(0, -scroll_step)
  :page_down | _             => :scroll(0, scroll_step)
  :left      | :shift        => :scroll(-scroll_step, 0)
  :right     | :shift        => :scroll(scroll_step, 0)
  :tab       | :plain        => :act(:complete)
  :char('p') | :ctrl         => :act(:toggle_pin)
  :char('b') | :ctrl         => :act(:move_word(:earlier))
  :char('f') | :ctrl         => :act(:move_word(:later))
  :char('o') | :ctrl         => :act(:change_look)
  :char('s') | :ctrl         => :act(:save)
  :char('r') | :ctrl         => :act(:show_list)
  :char('n') | :ctrl         => :act(:start_new_poem)
  :char('q') | :ctrl         => :quit
  _          | _             => none
}
