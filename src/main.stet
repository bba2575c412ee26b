// geartrain FILE [--table]
//
// Sketches the gear train in FILE on the terminal, or prints its ratio table.
import cli
import io
import screen_io { ScreenIo }
import sockets { SignalQueue }
import tasks
import terminal
import unix { SignalKind }
import extra/term_ui as ui
import ./app { App }
import ./design { Design }
import ./report
import ./storage { SketchFile }
import ./study { Study }
import ./view

// Nothing writes a file except the save, which first checks whose it is, and the rescue, which only
// makes a new one.
claim never uses files except [files.read, SketchFile.save, SketchFile.rescue]

// Sketches a gearbox, and keeps it in FILE.
data Options {
  file: cli.File,
  prints_table: Bool,  // print the ratio table and exit
}

Options is cli.Cli { file as "FILE", prints_table as "--table" }

// How long the program has to finish after a signal such as SIGTERM.
const time_to_stop = 5s

// The signals that would end the program if it didn't catch them.
const ending_signals = SignalKind.all.filter(
  signal => signal.can_be_received and signal is not :winch | :chld | :cont | :tstp
)

// Every key is a key of its own, and the mouse is left for selecting text.
const ui_options = ui.Options { uses_alt: false, uses_mouse: false }

// A held key changes the design many times a second, so saves are spaced out.
const save_interval = 250ms

type State { app: App, file: SketchFile }

// The sketching goes on after a failure, and the save is tried again.
fn autosave(edit state: State) {
  if state.file.holds(state.app.design()) or not ui.every("save", save_interval) { return }
  state.app.save_problem = none
  state.file.save(state.app.design()) catch e { state.app.save_problem = "{e}" }
}

// Takes over the terminal, runs the view until it ends, and then puts the terminal back. The screen
// stops by itself at the usual signals, such as SIGTERM, and `signals` has the rest.
fn run_on_screen(edit state: State, signals: SignalQueue) -> ui.Ending {
  var queued: SignalKind? = none
  (ending, received) = terminal.full_screen(time_to_stop, screen => with ScreenIo = screen.io() {
    tasks.cancel_when_with(
      edit queued,
      () => ui.run(
        edit state,
        ui_options,
        (edit draft, edit provider) => with ui.View = edit provider {
          view.show(edit draft.app)
          autosave(edit draft)
        },
      ),
      signal => { signal = signals.next() },
    )
  })

  // If a signal stopped the program, it exits by that signal once main has returned.
  if (received else queued) is some(signal) { Signals.exit_with_signal(signal) }
  ending
}

table exit_code(ending: ui.Ending) -> u8 {
  :quit        => 0
  :interrupted => 130  // as a shell reports Ctrl-C
}

// Saves the design, whatever has become of the last save, or else rescues it. Returns none if it's
// saved, and otherwise says why not and where it went.
fn save_or_rescue(edit file: SketchFile, design: Design) -> LogLine? {
  claim if result is none {
    SketchFile.save(_, design) returned _ and SketchFile.rescue never called
  } else {
    SketchFile.save failed and SketchFile.rescue(_, design) called
  }

  file.recheck()
  file.save(design) catch unsaved {
    path = file.rescue(design) catch e {
      return "{unsaved}. No rescue file could be written either: {e}"
    }

    return "{unsaved}. It's in the rescue file {path}"
  }

  none
}

fn sketch(path: Path) -> u8 {
  (file, design) = storage.open(path) catch e {
    return io.report(1, "geartrain: can't read the design: {e}")
  }

  // The work is saved however the screen ended, and no signal cuts that short.
  var state = State { app: App(design), file }
  (code, problem) = sockets.receive_signals(ending_signals, signals => {
    ended = exit_code(run_on_screen(edit state, signals)) catch e {
      io.report(1, "geartrain: can't use the terminal: {e}")
    }

    (ended, save_or_rescue(edit state.file, state.app.design()))
  })

  // This comes last, since the terminal may be gone, or stuck.
  reason = problem else return code
  Console.print(state.app.design().to_json())
  io.report(1, "geartrain: can't save the design, so it's printed above: {reason}")
}

fn print_table(path: Path) -> u8 {
  design = Design.from_json(io.read(path)) catch e {
    return io.report(1, "geartrain: can't read the design: {e}")
  }

  io.write_stdout(report.text(Study(design))) catch e {
    return io.report(1, "geartrain: can't print the table: {e}")
  }

  0
}

fn main() -> u8 {
  options = cli.read<Options>("geartrain") catch e { return cli.report(e) }
  if options.prints_table { print_table(options.file.path()) } else { sketch(options.file.path()) }
}
