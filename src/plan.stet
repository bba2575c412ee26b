// The drawing of the selected plane, seen along the shafts. As on an engineer's drawing, a gear is
// its pitch circle, so gears in mesh just touch.
import extra/tui { Frame, Style }
import ./app { App }
import ./assembly { Part }
import ./collisions
import ./dots { Ink, Picture }
import ./geometry { Mm, Point }
import ./places
import ./train { Motion }

// Maps millimeters to dots. The origin is the dot at which 0, 0 falls.
data Viewport { origin_x: F64, origin_y: F64, dots_per_mm: F64 }

fn Viewport.place(self, point: Point) -> (F64, F64) {
  (@origin_x + F64(point.x) * @dots_per_mm, @origin_y - F64(point.y) * @dots_per_mm)
}

fn Viewport.radius(self, diameter: Mm) -> F64 { F64(diameter) / 2.0 * @dots_per_mm }

// Fits the housing and all the parts in the frame, and then zooms in on the selected shaft.
fn viewport(app: App, frame: Frame) -> Viewport {
  housing = app.design().housing
  var left = 0.0, bottom = 0.0, right = F64(housing.width), top = F64(housing.height)
  discs = app.design().shafts.map(shaft => collisions.disc_of(shaft))
    + app.study().assembly.gears.map(mounted => mounted.wheel.tips())
  for disc in discs {
    (x, y, radius) = (F64(disc.center.x), F64(disc.center.y), F64(disc.diameter) / 2.0)
    (left, right) = (min(left, x - radius), max(right, x + radius))
    (bottom, top) = (min(bottom, y - radius), max(top, y + radius))
  }

  (width, height) = (F64(2 * frame.columns - 1), F64(4 * frame.rows - 1))
  dots_per_mm = min(width / (right - left), height / (top - bottom)) * (2.0).powi(app.zoom)
  (middle_x, middle_y) = if app.zoom > 0 and app.shaft() is some(shaft) {
    (F64(shaft.center.x), F64(shaft.center.y))
  } else {
    ((left + right) / 2.0, (bottom + top) / 2.0)
  }

  Viewport {
    origin_x: width / 2.0 - middle_x * dots_per_mm,
    origin_y: height / 2.0 + middle_y * dots_per_mm,
    dots_per_mm,
  }
}

pub fn ink_for(motion: Motion) -> Ink {
  match motion {
    :driven(_) => :driven
    :idle(_) => :idle
    :locked => :locked
  }
}

pub fn ink_of(app: App, part: Part) -> Ink {
  if app.study().collisions.any(collision => collision.involves(part)) { return :collision }
  ink_for(match part {
    :shaft(shaft) => app.running().shafts[shaft]
    :gear(gear) => app.running().gears[gear]
  })
}

// The input turns clockwise.
pub fn arrow(motion: Motion) -> Str {
  match motion {
    :driven(speed) => if speed.is_negative() { "↺" } else { "↻" }
    :idle(_) => ""
    :locked => "×"
  }
}

// Tips that are nearer than this to the pitch circle would only blur it.
const min_tip_dots = 1.5

fn draw_gears(edit picture: Picture, app: App, view: Viewport) {
  for at, mounted in app.study().assembly.gears {
    wheel = mounted.wheel
    (x, y) = view.place(wheel.center)
    (pitch, tips) = (view.radius(wheel.pitch_diameter()), view.radius(wheel.tips().diameter))
    if wheel.plane != app.selected.plane {
      picture.circle(x, y, pitch, :faint, spacing: 3)
      continue
    }

    ink = ink_of(app, :gear(at))
    picture.circle(x, y, pitch, ink)
    if tips - pitch >= min_tip_dots { picture.circle(x, y, tips, ink, spacing: 3) }
  }
}

fn draw_shafts(edit picture: Picture, app: App, view: Viewport) {
  for at, shaft in app.design().shafts {
    (x, y) = view.place(shaft.center)
    ink = if collisions.reaches(shaft, app.selected.plane) {
      ink_of(app, :shaft(at))
    } else {
      :faint
    }

    picture.circle(x, y, view.radius(shaft.diameter), ink)
  }
}

// Shows where the moving shaft's gears would mesh.
fn draw_rings(edit picture: Picture, app: App, view: Viewport) {
  for pair in places.pairs_of(app.design(), app.selected.shaft) {
    (x, y) = view.place(pair.other.center)
    picture.circle(x, y, pair.radius() * view.dots_per_mm, :guide, spacing: 2)
  }
}

// Writes text whose middle is at this dot, if that's in sight.
fn put_at(edit frame: Frame, x: F64, y: F64, text: Str, style: Style) {
  across = x.round().to_int(0, 2 * frame.columns - 1) else return
  down = y.round().to_int(0, 4 * frame.rows - 1) else return
  frame.put((across + 1 - tui.display_width(text)).floor_div(2), down / 4, text, style)
}

fn mark_meshes(edit frame: Frame, app: App, view: Viewport) {
  gears = app.study().assembly.gears
  for mesh in app.study().assembly.meshes {
    (a, b) = (gears[mesh.a].wheel, gears[mesh.b].wheel)
    if a.plane != app.selected.plane { continue }
    ((ax, ay), (bx, by)) = (view.place(a.center), view.place(b.center))
    share = F64(a.teeth) / F64(a.teeth + b.teeth)
    style = ink_for(app.running().gears[mesh.a]).style
    put_at(edit frame, ax + (bx - ax) * share, ay + (by - ay) * share, "◆", style)
  }
}

fn label_shaft(edit frame: Frame, app: App, view: Viewport, at: Size) {
  shaft = app.design().shafts[at]
  (x, y) = view.place(shaft.center)
  style = Style {
    ..ink_of(app, :shaft(at)).style,
    reverse: at == app.selected.shaft,
    dim: not collisions.reaches(shaft, app.selected.plane),
  }

  put_at(edit frame, x, y, "{shaft.name}{arrow(app.running().shafts[at])}", style)
}

pub fn draw(edit frame: Frame, app: App) {
  if frame.columns == 0 or frame.rows == 0 { return }

  view = viewport(app, frame)
  var picture = Picture(frame.columns, frame.rows)
  housing = app.design().housing
  (left, top) = view.place(Point { x: 0, y: housing.height })
  (right, bottom) = view.place(Point { x: housing.width, y: 0 })
  picture.rectangle(left, top, right, bottom, :wall)
  draw_gears(edit picture, app, view)
  draw_shafts(edit picture, app, view)
  if app.is_moving and app.snaps { draw_rings(edit picture, app, view) }
  picture.paint(edit frame)

  mark_meshes(edit frame, app, view)
  for at in 0..app.design().shafts.size { label_shaft(edit frame, app, view, at) }

  // The selected shaft's label goes on top of any that's in line with it.
  if app.shaft() is not none { label_shaft(edit frame, app, view, app.selected.shaft) }
}
