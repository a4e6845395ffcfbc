// erasure [PAGE] [--open POEM] [--out FOLDER]
//
// Finds a poem, as it's typed, in a page of someone else's prose.
import cli
import io
import screen_io { ScreenIo }
import sockets
import tasks
import terminal
import unix
import extra/term_ui as ui
import ./app { App }
import ./blackout
import ./erasure { Erasure }
import ./naming { Files }
import ./page { Page }
import ./shelf
import ./spool { Output, Spool, Spooled }
import ./view { State }

// Finds a poem, as you type it, in a page of someone else's prose.
data Options {
  page: cli.File?,  // a text file, or else the opening of Moby-Dick
  open: cli.File?,  // a saved poem to start with
  out: cli.File?,   // where to save poems, or else in ./poems
}

Options is cli.Cli {
  page as "PAGE", open as "--open POEM", out as "-o --out FOLDER"
}

// The program replaces no file, so it can't harm the source page or anyone's saved poem. It removes
// only a file that it has made, or that holds just what it tried to write under that name.
claim never uses files except [
  io.read_text,
  io.stat,
  io.list_names,
  io.make_folders,
  io.save_new,
  io.remove,
]

claim before io.remove(removed, _) {
  io.save_new(removed) returned _ or any io.save_new(tried, written) failed _ {
    tried == removed
      and any io.read_text(file, _) returned found { file == removed and found == written }
  }
}

// Nobody starts writing until the calls that a save needs have worked.
claim before terminal.full_screen(_, _) { io.list_names returned _ and io.save_new returned _ }

const sample: Str = embed "sample.txt"

// How long the program has to finish after a signal such as SIGTERM. That's long, since it can't
// save until it has caught up with the keys, and in a whole book each may take a second.
const time_to_stop = 10m

fn load(file: cli.File?) -> Page {
  named = file else return Page.new(sample)
  Page.new(io.read_text(named.path()))
}

// Returns the signal that arrived meanwhile, if any. It has to wait, or the trial file would stay.
fn try_folder(folder: Path, work: Erasure) -> unix.SignalKind? {
  sockets.until_signal([:int, :term, :hup, :quit], 5s, () => {
    as_cleanup(() => shelf.try_out(folder, work))
  }).1
}

type LastSave = no_poem | saved(Text) | failed(io.Error)

// Takes over the terminal, runs the view until it ends, saves, and then puts the terminal back.
fn run_on_screen(edit state: State, edit last_save: LastSave) -> ui.Ending {
  // However the view ends, the poem is saved.
  claim after ui.run returned _ { save_on_leaving called }

  (ending, received) = terminal.full_screen(time_to_stop, screen => {
    with ScreenIo = screen.io(), Output = Spool.new() {
      how = tasks.cancel_when(() => run_and_save(edit state, edit last_save), () => spool.send())
      ScreenIo.write(Output.unsent())
      how
    }
  })

  // If a signal stopped the program, it exits by that signal once main has returned.
  if received is some(signal) { Signals.exit_with_signal(signal) }
  ending
}

// This comes before the terminal is put back, which may never finish, and after which a second
// Ctrl-C or any other signal ends the program at once.
fn run_and_save(edit state: State, edit last_save: LastSave) -> ui.Ending {
  options = ui.Options { uses_mouse: false }
  ending = with ScreenIo = Spooled {} {
    ui.run(edit state, options, (edit current, edit provider) => with ui.View = edit provider {
      view.show(edit current)
    })
  }

  last_save = tasks.uncanceled(time_to_stop, () => save_on_leaving(edit state.app))
  ending
}

fn save_on_leaving(edit current: App) -> LastSave {
  // Unless a save went through or wasn't needed, the caller is told that it failed.
  claim result is :failed(_) or shelf.Shelf.save returned _ or shelf.Shelf.still_in returned some(_)

  message = current.save(:moving_on) catch e { return :failed(e) }
  :saved(message else return :no_poem)
}

// A poem that couldn't be saved is printed, so that it isn't lost. It comes last, since a long page
// would push it out of the scrollback.
fn tell(last_save: LastSave, work: Erasure) {
  match last_save {
    :no_poem => {}
    :saved(message) => Console.print(message)
    :failed(e) => {
      Console.print("{blackout.text(work)}\n\n{work.poem.text()}")
      Log.line("erasure: can't save the poem, so it's printed above: {e}")
    }
  }
}

fn main() -> u8 {
  options = cli.read<Options>("erasure") catch e { return cli.report(e) }
  source = load(options.page) catch e { return io.report(1, "erasure: can't read the page: {e}") }
  if source.letters.is_empty() { return io.report(1, "erasure: that page has no letters") }

  folder: Path = if options.out is some(named) { named.path() } else { "poems" }
  var state = State { app: App.new(source, folder) }, last_save = LastSave.no_poem
  if options.open is some(poem) {
    state.app.start_with(Files.named_by(poem)) catch e {
      return io.report(1, "erasure: can't open {e}")
    }
  }

  received = try_folder(folder, state.app.work) catch e {
    return io.report(
      1,
      "erasure: can't save poems in {io.error(folder, e.reason)}. Choose another folder with --out.",
    )
  }

  if received is some(signal) {
    Signals.exit_with_signal(signal)
    return 1
  }

  ending = run_on_screen(edit state, edit last_save) catch e {
    tell(last_save, state.app.work)
    return io.report(1, "erasure: can't use the terminal: {e}")
  }

  tell(last_save, state.app.work)
  if last_save is :failed(_) { return 1 }
  match ending {
    :quit => 0
    :interrupted => 130  // as a shell reports Ctrl-C
  }
}
