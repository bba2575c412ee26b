// geartrain FILE [--table]
//
// Sketches the gear train in FILE on the terminal, or prints its ratio table.
import cli
import io
import screen_io { ScreenIo }
import terminal
import extra/term_ui as ui
import ./app { App }
import ./design { Design }
import ./report
import ./storage { SketchFile }
import ./study { Study }
import ./view

// Nothing writes a file except by the save that first checks whose it is.
claim never uses files except [files.read, SketchFile.save]

// Sketches a gearbox, and keeps it in FILE.
data Options {
  file: cli.File,
  prints_table: Bool,  // print the ratio table and exit
}

Options is cli.Cli { file as "FILE", prints_table as "--table" }

// How long the program has to finish after a signal such as SIGTERM.
const time_to_stop = 5s

// Every key is a key of its own, and the mouse is left for selecting text.
const ui_options = ui.Options { uses_alt: false, uses_mouse: false }

// A held key changes the design many times a second, so saves are spaced out.
const save_interval = 250ms

type State { app: App, file: SketchFile }

// The sketching goes on after a failure, and the save is tried again.
fn autosave(edit state: State) {
  if state.file.holds(state.app.design()) or not ui.every("save", save_interval) { return }
  state.app.save_problem = none
  state.file.save(state.app.design()) catch e { state.app.save_problem = "{e}" }
}

// Takes over the terminal, runs the view until it ends, and then puts the terminal back.
fn run_on_screen(edit state: State) -> ui.Ending {
  (ending, received) = terminal.full_screen(time_to_stop, screen => with ScreenIo = screen.io() {
    ui.run(edit state, ui_options, (edit draft, edit provider) => with ui.View = edit provider {
      view.show(edit draft.app)
      autosave(edit draft)
    })
  })

  // If a signal stopped the program, it exits by that signal once main has returned.
  if received is some(signal) { Signals.exit_with_signal(signal) }
  ending
}

table exit_code(ending: ui.Ending) -> u8 {
  :quit        => 0
  :interrupted => 130  // as a shell reports Ctrl-C
}

fn sketch(path: Path) -> u8 {
  (file, design) = storage.open(path) catch e {
    return io.report(1, "geartrain: can't read the design: {e}")
  }

  var state = State { app: App(design), file }
  code = exit_code(run_on_screen(edit state)) catch e {
    io.report(1, "geartrain: can't use the terminal: {e}")
  }

  // The work is saved however the screen ended, and whatever has become of the last save.
  state.file.recheck()
  state.file.save(state.app.design()) catch e {
    Console.print(state.app.design().to_json())
    return io.report(1, "geartrain: can't save the design, so it's printed above: {e}")
  }

  code
}

fn print_table(path: Path) -> u8 {
  design = Design.from_json(io.read(path)) catch e {
    return io.report(1, "geartrain: can't read the design: {e}")
  }

  io.write_stdout(report.text(Study(design))) catch e {
    return io.report(1, "geartrain: can't print the table: {e}")
  }

  0
}

fn main() -> u8 {
  options = cli.read<Options>("geartrain") catch e { return cli.report(e) }
  if options.prints_table { print_table(options.file.path()) } else { sketch(options.file.path()) }
}
