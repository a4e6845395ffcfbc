// erasure [PAGE] [--out FOLDER]
//
// Finds a poem, as it's typed, in a page of someone else's prose.
import cli
import io
import screen_io { ScreenIo }
import terminal
import extra/term_ui as ui
import ./app { App }
import ./blackout
import ./page { Page }
import ./view { State }

// Finds a poem, as you type it, in a page of someone else's prose.
data Options {
  page: cli.File?,  // a text file, or else the opening of Moby-Dick
  out: cli.File?,   // where to save poems, or else in ./poems
}

Options is cli.Cli { page as "PAGE", out as "-o --out FOLDER" }

// The program only ever adds files, so it can't harm the source page or anyone's saved poem.
claim never uses files except [io.read_text, io.list_names, io.make_folders, io.save_new]

const sample: Str = embed "sample.txt"

// How long the program has to finish after a signal such as SIGTERM.
const time_to_stop = 5s

fn load(file: cli.File?) -> Page {
  named = file else return Page.new(sample)
  Page.new(io.read_text(named.path()))
}

// Takes over the terminal, runs the view until it ends, and then puts the terminal back.
fn run_on_screen(edit state: State) -> ui.Ending {
  options = ui.Options { uses_mouse: false }
  (ending, received) = terminal.full_screen(time_to_stop, screen => with ScreenIo = screen.io() {
    ui.run(edit state, options, (edit draft, edit provider) => with ui.View = edit provider {
      view.show(edit draft)
    })
  })

  // If a signal stopped the program, it exits by that signal once main has returned.
  if received is some(signal) { Signals.exit_with_signal(signal) }
  ending
}

// Returns false if the poem couldn't be saved, and then prints it so that it isn't lost.
fn save_on_leaving(edit current: App) -> Bool {
  message = current.save() catch e {
    Console.print("{current.work.poem.text()}\n\n{blackout.text(current.work)}")
    Log.line("erasure: can't save the poem, so it's printed above: {e}")
    return false
  }

  if message is some(saved) { Console.print(saved) }
  true
}

fn main() -> u8 {
  options = cli.read<Options>("erasure") catch e { return cli.report(e) }
  source = load(options.page) catch e { return io.report(1, "erasure: can't read the page: {e}") }
  if source.letters.is_empty() { return io.report(1, "erasure: that page has no letters") }

  folder: Path = if options.out is some(named) { named.path() } else { "poems" }
  var state = State { app: App.new(source, folder) }
  ending = run_on_screen(edit state) catch e {
    _ = save_on_leaving(edit state.app)
    return io.report(1, "erasure: can't use the terminal: {e}")
  }

  if not save_on_leaving(edit state.app) { return 1 }
  match ending {
    :quit => 0
    :interrupted => 130  // as a shell reports Ctrl-C
  }
}
