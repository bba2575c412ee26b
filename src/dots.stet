// A picture made of braille characters, each of which has two dots across and four down. A cell is
// about twice as tall as it's wide, so the dots are evenly spaced and a circle looks round.
import extra/tui { Frame, Style }

// A cell has only one style, so it takes the last of these that's drawn in it.
pub table Ink | style: Style {
  faint       | Style { dim: true }
  guide       | Style { color: :yellow }
  wall        | Style { color: :blue }
  idle        | Style {}
  driven      | Style { color: :green }
  locked      | Style { color: :magenta }
  collision   | Style { color: :red }
}

data Cell { dots: u8 = 0, ink: Ink = :faint }

pub type Picture { columns: Size, rows: Size, cells: List<Cell> }

pub fn Picture.new(columns: Size, rows: Size) -> Picture {
  require columns > 0, rows > 0

  Picture { columns, rows, cells: List.filled(columns * rows, Cell {}) }
}

// Each dot's bit in a braille character, by its row and column.
const dot_bits: [[u8; 2]; 4] = [[0x01, 0x08], [0x02, 0x10], [0x04, 0x20], [0x40, 0x80]]

// Sets the dot that's nearest to x, y, which are counted from the top left. It may be out of sight.
fn Picture.set(edit self, x: F64, y: F64, ink: Ink) {
  across = x.round().to_int(0, 2 * @columns - 1) else return
  down = y.round().to_int(0, 4 * @rows - 1) else return
  edit cell = @cells[down / 4 * @columns + across / 2]

  // Faint dots give way, or they'd be drawn in the stronger ink and blur its line.
  if ink is :faint and cell.ink is not :faint { return }
  if cell.ink is :faint and ink is not :faint { cell.dots = 0 }
  cell.dots |= dot_bits[down % 4][across % 2]
  if Int(ink) > Int(cell.ink) { cell.ink = ink }
}

// This visits the picture's own rows and columns, so a huge circle costs no more than a small one.
// With a `spacing` above 1, the line is dotted.
pub fn Picture.circle(edit self, x: F64, y: F64, radius: F64, ink: Ink, spacing: Size = 1) {
  require spacing >= 1

  for across in 0..2 * @columns by spacing {
    if half_chord(radius, F64(across) - x) is some(rise) {
      for side in [rise, -rise] { @set(F64(across), y + side, ink) }
    }
  }

  for down in 0..4 * @rows by spacing {
    if half_chord(radius, F64(down) - y) is some(run) {
      for side in [run, -run] { @set(x + side, F64(down), ink) }
    }
  }
}

// Returns none where the circle is so steep that the other axis draws it better.
fn half_chord(radius: F64, offset: F64) -> F64? {
  if offset.abs() > radius * 0.75 { none } else { (radius * radius - offset * offset).sqrt() }
}

pub fn Picture.rectangle(edit self, left: F64, top: F64, right: F64, bottom: F64, ink: Ink) {
  for across in 0..2 * @columns {
    if left.round() <= F64(across) <= right.round() {
      for y in [top, bottom] { @set(F64(across), y, ink) }
    }
  }

  for down in 0..4 * @rows {
    if top.round() <= F64(down) <= bottom.round() {
      for x in [left, right] { @set(x, F64(down), ink) }
    }
  }
}

pub fn Picture.paint(self, edit frame: Frame) {
  for row in 0..@rows {
    for column in 0..@columns {
      cell = @cells[row * @columns + column]
      if cell.dots == 0 { continue }
      braille = Char.of(0x2800 + u32(cell.dots)) else panic("every pattern is a character")
      frame.put(column, row, "{braille}", cell.ink.style)
    }
  }
}
