// The file that a design is kept in.
import io
import ./design { Design }

// How long a save waits for another copy of the program to finish its own.
const wait_for_turn = 2s

pub type SketchFile {
  path: Path,
  // What the file held when it was last seen. It's none if that's in doubt, as after a save that
  // failed, which may have landed.
  saved: Design?,
  // The contents that are ours to replace. Anything else was written by someone else.
  ours: List<List<u8>>,
  // This session has saved work of its own, and hasn't only looked.
  has_written: Bool = false,
}

pub data ChangedElsewhere {}

ChangedElsewhere is Shown {
  fn text(self) -> LogLine { "something else has changed the file" }
}

// A missing file is an empty sketch, and isn't made until there's something to save.
pub fn open(path: Path) -> (SketchFile, Design) {
  bytes = io.read(path) catch io.Error { reason: :missing, .. } {
    return (SketchFile { path, saved: Design.new(), ours: [] }, Design.new())
  }

  design = Design.from_json(bytes)
  (SketchFile { path, saved: design, ours: [bytes] }, design)
}

pub fn SketchFile.holds(self, design: Design) -> Bool { @saved is some(saved) and saved == design }

pub fn SketchFile.save(edit self, design: Design) {
  claim never uses files except [io.update]

  // A design counts as saved only once it has been written.
  claim if succeeds { @saved == design } else { @saved is none }
  claim if succeeds and old @saved != design { io.update returned _ }

  if @holds(design) { return }

  bytes = design.to_json().into_bytes()
  path = @path
  @saved = none
  io.update(path, wait: wait_for_turn, contents => {
    if contents is some(found) and not @ours.any(own => own == found) { fail ChangedElsewhere {} }
    @ours.retain(own => contents is some(found) and own == found)
    @ours.push(bytes)
    bytes
  })

  (@saved, @ours, @has_written) = (design, [bytes], true)
}

// Looks at the file again. If this session's work is no longer there, it counts as unsaved.
pub fn SketchFile.recheck(edit self) {
  claim @saved is none or @saved == old @saved

  if not @has_written { return }

  // If the file can't be read, the next save makes it again or says what's wrong.
  is_intact = @ours.has(io.read(@path)) catch _ { false }
  if not is_intact { @saved = none }
}

// Writes a design that couldn't be saved to the first free name of FILE.rescue, FILE.rescue2 and so
// on, and returns that name.
pub fn SketchFile.rescue(self, design: Design) -> Path {
  // It never replaces a file.
  claim never uses files except [io.save_new]
  claim if succeeds { io.save_new returned _ }

  bytes = design.to_json().into_bytes()
  var number = 0
  loop {
    number += 1
    ending = if number == 1 { "" } else { "{number}" }
    path: Path = "{@path}.rescue{ending}"

    // A name is busy while another copy of the program is writing its own rescue file there.
    io.save_new(path, bytes, wait: 0s) catch io.Error { reason: :exists | :busy, .. } { continue }
    return path
  }
}
