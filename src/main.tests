// These tests run the real main on a fake terminal. Time is simulated, so waiting takes no time.
import json
import sockets { FakeSignals }
import system { FakeDisk, FakeEnv, FakeLog, FakeStdin, FakeStdout }
import tasks
import unix { FakeTerminal, SignalKind }
import ./commands { Command }
import ./samples { gearbox }
import ./geometry

with Env = FakeEnv { vars: Map(), arguments: ["box.json"] },
  Fs, Disk, FileInfo, FileControl = FakeDisk.new(),
  Log = FakeLog.new(),
  Signals = FakeSignals.new(),
  Stdin = FakeStdin { input: [], stays_open: true },
  Stdout, Console = FakeStdout.new(),
  Terminal = FakeTerminal.new()

test "q quits, and the terminal is put back" {
  // If the q were lost, the program would rightly keep running.
  run_as_written()
  Stdin.after(1s, "s")
  Stdin.after(2s, "q")
  expect main() == 0 and Terminal.mode is :normal
  expect Stdout.out.contains("(input)")
}

test "Ctrl-C isn't a success" {
  run_as_written()
  Stdin.after(1s, "\x03")
  expect main() == 130
}

test "the terminal is put back after SIGTERM" {
  run_as_written()  // If the signal were lost, the program would rightly keep running.
  Signals.after(1s, :term)
  _ = main()
  expect Terminal.mode is :normal and Signals.exit_signal == :term
}

test "it says so if there's no terminal" {
  Terminal.attached = false
  expect main() == 1 and Log.lines.any(line => line.contains("can't use the terminal"))
}

test "--table prints the ratios, and needs no terminal" {
  run_as_written()
  Terminal.attached = false
  Env.arguments = ["box.json", "--table"]
  Fs.files["box.json"] = gearbox().to_json().into_bytes()
  expect main() == 0 and Stdout.out == report.text(Study(gearbox()))
}

const readme: [u8] = embed "../README.md"

test "README.md's keys make the gearbox whose table it shows" {
  run_as_written()
  Stdin.after(1s, "sg18\r]g31\r[sog54\rmca\r]g\rc[\r")
  Stdin.after(2s, "u r\x1b")
  Stdin.after(3s, "q")
  expect main() == 0 and Stdout.out.contains("LOCKED")

  Stdout.out.clear()
  Env.arguments = ["box.json", "--table"]
  expect main() == 0 and Stdout.out.contains("-41:31")
  expect readme.replace("\n    ", "\n").contains(Stdout.out)
}

test "--table says so if the file is missing or damaged" {
  run_as_written()
  Env.arguments = ["box.json", "--table"]
  if each(true, false) { Fs.files["box.json"] = copy "shopping list".bytes }
  expect main() == 1 and Log.lines.any(line => line.contains("can't read the design"))
}

fn shafts_in(path: Path) -> Size { Design.from_json(io.read(path)).shafts.size }

test "the last change is saved, however the program ends" {
  run_as_written()
  Fs.files["box.json"] = gearbox().to_json().into_bytes()
  Stdin.after(1s, "s")
  match each(0..4) {
    0 => Stdin.after(1010ms, "q")
    1 => Stdin.after(1010ms, "\x03")
    2 => Signals.after(1010ms, :term)
    else => Signals.after(1010ms, :hup)
  }

  _ = main()
  expect shafts_in("box.json") == 4
}

test "a gear is still kept in the next session, which asks its questions afresh" {
  run_as_written()
  Fs.files["box.json"] = samples.reducer(7.3).to_json().into_bytes()
  Stdin.after(1s, "w\tyes\r\x1b")
  Stdin.after(2s, "kq")
  expect main() == 0 and Stdout.out.contains("3763:513")

  Stdin.after(1s, "w\r\r")
  Stdin.after(2s, "q")
  expect main() == 0
  gears = Design.from_json(io.read("box.json")).shafts.flat_map(shaft => shaft.gears)
  expect gears.map(gear => gear.teeth) == [20, 60, 26, 64] and gears[0].is_kept
}

test "the room that an offer made is there in the next session" {
  run_as_written()
  design = samples.pair(geometry.Housing { width: 140, height: 50 }, 35, 25, 2)
  Fs.files["box.json"] = design.to_json().into_bytes()
  Stdin.after(1s, "w\r\rq")
  expect main() == 0

  Stdout.out.clear()
  Stdin.after(1s, "q")
  expect main() == 0 and Stdout.out.contains("140 × 84 mm")
  shafts = Design.from_json(io.read("box.json")).shafts
  expect shafts.map(shaft => (shaft.center.x, shaft.center.y, shaft.gears[0].teeth))
    == [(35, 42, 20), (95, 42, 40)]
}

test "looking at a file doesn't write it, or make one" {
  run_as_written()
  if each(true, false) { Fs.files["box.json"] = json.encode(gearbox()).into_bytes() }
  before = copy Fs.files
  Stdin.after(1s, "\t ]")
  Stdin.after(2s, "q")
  expect main() == 0 and Fs.files == before
}

test "a file that isn't a design is left alone" {
  run_as_written()
  Fs.files["box.json"] = copy "shopping list".bytes
  expect main() == 1 and Fs.files["box.json"] == "shopping list"
}

test "a design that can't be saved is printed at the end" {
  run_as_written()
  Fs.free_bytes = 0
  Stdin.after(1s, "s")
  Stdin.after(2s, "q")
  expect main() == 1
  expect Stdout.out.contains("Not saved") and Stdout.out.contains(`"name": "A"`)
}

// Runs the program, and calls `meanwhile` when this much time has passed.
fn main_with(delay: Duration, meanwhile: fn()) -> u8 {
  (code, _) = tasks.all(
    () => main(),
    () => {
      _ = tasks.sleep(delay)
      meanwhile()
    },
  )

  code
}

test "a change is saved soon after it's made, without waiting for another key" {
  run_as_written()
  Stdin.after(1s, "s")
  Stdin.after(1100ms, "s")
  Stdin.after(9s, "q")
  expect main_with(1400ms, () => { expect shafts_in("box.json") == 2 }) == 0
}

test "a file that's changed or damaged during a session is left alone, and the design is printed" {
  run_as_written()
  theirs: Text = each(gearbox().to_json(), "shopping list", "")
  Stdin.after(1s, "s")
  Stdin.after(3s, "sq")
  expect main_with(2s, () => io.save("box.json", theirs)) == 1
  expect io.read_text("box.json") == theirs
  expect Stdout.out.contains(`"name": "B"`)
  expect Log.lines.any(line => line.contains("something else has changed the file"))
}

test "a sketch whose file is replaced after its last save is printed at the end" {
  run_as_written()
  Stdin.after(1s, "s")
  Stdin.after(3s, "q")
  expect main_with(2s, () => io.save("box.json", "shopping list")) == 1
  expect io.read_text("box.json") == "shopping list" and Stdout.out.contains(`"name": "A"`)
}

test "a sketch whose file is removed after its last save is saved again at the end" {
  run_as_written()
  Stdin.after(1s, "s")
  Stdin.after(3s, "q")
  expect main_with(2s, () => io.remove("box.json")) == 0
  expect shafts_in("box.json") == 1
}

test "work that can't be saved goes to the first free rescue file" {
  run_as_written()
  original = samples.example().to_json()
  reindented = original.replace("  ", "\t")
  io.save("box.json", original)
  Stdin.after(2s, "sss")
  Signals.after(3s, :hup)
  _ = main_with(1s, () => io.save("box.json", reindented))
  expect Signals.exit_signal == :hup and io.read_text("box.json") == reindented
  expect shafts_in("box.json.rescue") == 6

  first_rescue = io.read("box.json.rescue")
  Stdout.out.clear()
  Stdin.after(2s, "sq")
  expect main_with(1s, () => io.save("box.json", original)) == 1
  expect shafts_in("box.json.rescue2") == 4 and Stdout.out.contains(io.read("box.json.rescue2"))
  expect Log.lines.last() is some(line) and line.contains("box.json.rescue2")
  expect io.read_text("box.json") == original and io.read("box.json.rescue") == first_rescue
}

test "there's no rescue file if the last save succeeds, though an earlier one failed" {
  run_as_written()
  Fs.free_bytes = 0
  Stdin.after(1s, "s")
  Stdin.after(3s, "q")
  expect main_with(2s, () => { Fs.free_bytes = 1_000_000 }) == 0
  expect Stdout.out.contains("Not saved") and Fs.files.keys() == ["box.json"]
}

test "it says so if no rescue file can be written either" {
  run_as_written()
  Env.arguments = ["work/box.json"]
  io.make_folders("work")
  io.save("work/box.json", gearbox().to_json())
  Stdin.after(2s, "sq")
  expect main_with(1s, () => io.remove_tree("work")) == 1
  expect Stdout.out.contains(`"name": "D"`) and Fs.files.is_empty()
  expect Log.lines.any(line => line.contains("No rescue file could be written"))
}

// Something that happens in a session. The last two are another program's doing.
type Incident = add_shaft | undo | replace_file | remove_file

type Exit = by_q | by_ctrl_c | by_signal(SignalKind)

// These are the signals that can be caught, and whose usual effect is to end a program.
fn is_fatal(signal: SignalKind) -> Bool {
  signal.can_be_received and signal is not :winch | :chld | :cont | :tstp
}

// The design's own name, and then those of its rescue files.
const names = [
  "box.json", "box.json.rescue", "box.json.rescue2", "box.json.rescue3", "box.json.rescue4",
]

test "however it ends, a sketch is in its file or a new one, and no other file changes" (
  drawn: List<Incident>,
  drawn_exit: Exit,
  is_taken: [Bool; 3],
) {
  run_as_written()
  for at in 0..3 {
    if is_taken[at] { Fs.files[names[at + 1]] = copy "older work".bytes }
  }

  var expected = copy Fs.files
  exit: Exit = if drawn_exit is :by_signal(signal) and not is_fatal(signal) {
    :by_signal(:hup)
  } else {
    drawn_exit
  }

  incidents = drawn.first_items(6)
  var model = App(Design.new()), is_theirs = false
  for at, incident in incidents {
    match incident {
      :add_shaft | :undo => {
        command: Command = if incident is :undo { :undo } else { :add_shaft }
        Stdin.after(1s * (at + 1), command.key)
        commands.press(edit model, command)
      }
      :replace_file | :remove_file => is_theirs = incident is :replace_file
    }
  }

  match exit {
    :by_q => Stdin.after(9s, "q")
    :by_ctrl_c => Stdin.after(9s, "\x03")
    :by_signal(signal) => Signals.after(9s, signal)
  }

  Stdin.after(11s, "q")  // A fake signal that isn't caught does nothing.
  code = main_with(
    1s,
    () => for incident in incidents {
      if incident is :replace_file { io.save("box.json", "shopping list") }
      if incident is :remove_file { io.remove("box.json") }
      _ = tasks.sleep(1s)
    },
  )

  has_sketched = incidents.has(:add_shaft)
  if is_theirs { expected["box.json"] = copy "shopping list".bytes }
  if has_sketched {
    free =
      names.first_where(name => not expected.has(name)) else panic("the last name is never taken")
    expected[free] = model.design().to_json().into_bytes()
    expect not is_theirs or Log.lines.any(line => line.contains(free))
  }

  expect Fs.files == expected
  is_unsaved = has_sketched and is_theirs
  expect Stdout.out.contains(model.design().to_json()) == is_unsaved
  expect code == if is_unsaved { 1 } else if exit is :by_q { 0 } else { 130 }
  expect Signals.exit_signal == if exit is :by_signal(signal) { signal } else { none }
  expect Terminal.mode is :normal
}

test "every signal that would end the program lets it rescue the work first" {
  run_as_written()
  signal = each(SignalKind.all.filter(it => is_fatal(it)))
  Stdin.after(2s, "s")
  Signals.after(3s, signal)
  Stdin.after(5s, "q")
  _ = main_with(1s, () => io.save("box.json", "shopping list"))
  expect Signals.exit_signal == signal and shafts_in("box.json.rescue") == 1
}
