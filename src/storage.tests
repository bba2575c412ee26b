import sim
import system { FakeDisk, FakeLog }
import tasks
import ./geometry { Point }

with Fs, Disk, FileInfo, FileControl = FakeDisk.new(), Log = FakeLog.new()

fn with_shafts(count: Size) -> Design {
  var design = Design.new()
  for _ in 0..count { design.add_shaft(Point { x: 60, y: 80 }) }
  design
}

fn opened() -> SketchFile { open("box.json").0 }

fn shafts_saved() -> Size { open("box.json").1.shafts.size }

// Returns true if the design was saved, and false if the file had been changed.
fn try_save(take file: SketchFile, shafts: Size) -> Bool {
  file.save(with_shafts(shafts)) catch ChangedElsewhere(_) { return false }
  true
}

test "each save replaces the one before" {
  var file = opened()
  for count in [1, 2, 0] {
    file.save(with_shafts(count))
    expect shafts_saved() == count
  }
}

test "someone else's change is never overwritten" {
  var file = opened()
  if each(true, false) { file.save(with_shafts(1)) }
  Fs.files["box.json"] = with_shafts(5).to_json().into_bytes()
  for count in [2, 3] {
    expect file.save(with_shafts(count)) fails ChangedElsewhere {}
  }

  expect shafts_saved() == 5
}

test "a file that was removed is made again" {
  var file = opened()
  file.save(with_shafts(1))
  io.remove("box.json")
  file.save(with_shafts(2))
  expect shafts_saved() == 2
}

test "of two copies that save at once, one wins and the other is told" {
  file = opened()
  simulate(only: [], () => {
    wins = tasks.map([1, 2], shafts => try_save(file, shafts))
    expect wins == [shafts_saved() == 1, shafts_saved() == 2] and wins.has(true)
  })
}

test "whatever fails, the file is whole, and a later save succeeds" {
  var file = opened()
  file.save(with_shafts(1))
  simulate(
    () => for count in [2, 3] {
      file.save(with_shafts(count)) catch io.Error(_) {}
    }
  )
  expect 1 <= shafts_saved() <= 3

  // This is the design from before the failures, as after an undo.
  file.save(with_shafts(1))
  expect shafts_saved() == 1
}

test "a crash and a power cut leave the old design or the new one" {
  var file = opened()
  file.save(with_shafts(1))
  simulate(() => sim.with_crashes(() => {
    _ = try_save(opened(), 2) catch _ { false }
  }))

  Disk.restart(Sim.below(9))
  expect shafts_saved() is 1 | 2
}

test "copies that are rescued at once get a file each" {
  file = opened()
  simulate(only: [], () => {
    paths = tasks.map([1, 2, 3], shafts => file.rescue(with_shafts(shafts)))
    expect paths.map(path => open(path).1.shafts.size) == [1, 2, 3]
  })

  expect Fs.files.keys().sorted() == ["box.json.rescue", "box.json.rescue2", "box.json.rescue3"]
}

test "whatever fails, a rescue replaces no file, and the one that it names survives a power cut" {
  io.save("box.json.rescue", "older work")
  file = opened()
  var rescued: Path? = none
  simulate(() => {
    rescued = file.rescue(with_shafts(2)) catch io.Error(_) { return }
  })

  Disk.restart(Sim.below(9))
  expect io.read_text("box.json.rescue") == "older work"
  if rescued is some(path) { expect open(path).1 == with_shafts(2) }
}
