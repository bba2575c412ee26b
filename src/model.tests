// NOTES.md's rules for offers, done the slow and obvious way, and small layouts to try them on.
// It solves the whole design again for each combination, and shares no code with the search.
import random
import ./assembly { Mesh, Part }
import ./collisions { Collision }
import ./design { Design, Number, Setting }
import ./geometry { Housing, Mm, Point, Teeth }
import ./study { Study }
import ./wording { ratio_text }

// With module 2, many pairs of these are a whole number of teeth apart. Two shafts can be in line.
const spots = [(0, 0), (24, 0), (48, 0), (0, 18), (24, 18), (48, 18), (0, 0), (24, 36)]

// No gear that meshes in a layout can have more teeth than this.
const teeth_in_reach = 60

// Adds a row of gears in mesh, from this shaft through others that are chosen at random.
fn add_row(edit design: Design, edit rng: random.Rng, plane: Int, start: Size) {
  var at = start, teeth = rng.choice([9, 12, 12, 12, 13, 15]) else 12
  for _ in 0..(rng.choice([2, 2, 2, 3, 4]) else 2) {
    design.add_gear(at, plane, teeth, 2) catch _ { return }
    center = design.shafts[at].center
    others = List.filled_by(design.shafts.size, other => other).filter(other => {
      distance = center.distance_to(design.shafts[other].center).units
      distance % 1000 == 0 and teeth + 3 <= distance / 1000 <= 30
    })

    at = rng.choice(others) else return
    teeth = center.distance_to(design.shafts[at].center).units / 1000 - teeth
  }
}

// The first setting has a wanted ratio.
pub fn layout(edit rng: random.Rng) -> Design {
  var design = Design.new()
  margin = rng.choice([16, 20, 40, 40]) else 40
  design.housing = Housing { width: Mm(48 + 2 * margin), height: Mm(36 + 2 * margin) }
  for at, (x, y) in rng.sample(spots, rng.between(3, 6)) {
    design.add_shaft(Point { x: Mm(x + margin), y: Mm(y + margin) })
    design.size_shaft(at, rng.choice([Mm(1), 1, 1, 1, 4, 13]) else 1)
    if rng.chance(0.4) { design.toggle_stub(at) }
  }

  design.give_role(1, :output)
  for at in 0..3 {
    wanted = Number.units(rng.choice([500, 1000, 1000, 1500, rng.between(200, 4000)]) else 1000)
    if at == 0 {
      design.replace_setting(0, Setting { name: "1st", wanted_ratio: wanted })
    } else {
      design.add_setting(Setting {
        name: "{at}",
        wanted_ratio: if rng.chance(0.25) { wanted } else { none },
      })
    }
  }

  // Rows may share a plane, and a shaft's gears aren't in order of their planes.
  for _ in 0..rng.between(3, 8) {
    add_row(edit design, edit rng, rng.between(1, 6), rng.below(design.shafts.size))
  }

  for mounted in Study(design).assembly.gears {
    (shaft, plane) = (mounted.shaft, mounted.gear.plane)
    if rng.chance(0.03) { design.toggle_kept(shaft, plane) }
    if rng.chance(0.3) {
      design.toggle_clutch(shaft, plane, rng.below(3))
      design.toggle_engaged(shaft, plane, rng.below(3))
    }
  }

  design
}

fn are_joined(a: Part, b: Part, study: Study, setting: Size) -> Bool {
  match (a, b) {
    (:gear(x), :gear(y)) => study.assembly.meshes.has(Mesh { a: min(x, y), b: max(x, y) })
    (:gear(gear), :shaft(shaft)) | (:shaft(shaft), :gear(gear)) => {
      mounted = study.assembly.gears[gear]
      mounted.shaft == shaft and mounted.gear.is_held(study.design().settings[setting])
    }
    else => false
  }
}

// Follows every way on from this one, and adds the gears of the meshes on those that arrive.
fn follow(way: List<Part>, study: Study, setting: Size, edit used: Set<Size>) {
  last = way[way.size - 1]
  if last is :shaft(shaft) and study.design().shafts[shaft].role == :output {
    for at in 1..way.size {
      if way[at - 1] is :gear(_) and way[at] is :gear(gear) { used.add(gear) }
    }

    return
  }

  for body in 0..study.design().shafts.size + study.assembly.gears.size {
    next = study.assembly.part_of(body)
    if not way.has(next) and are_joined(last, next, study, setting) {
      follow(way + [next], study, setting, edit used)
    }
  }
}

fn is_used(set: [Size], study: Study, setting: Size) -> Bool {
  var used = Set<Size>()
  if study.ratio(setting) is :exact(_) and study.design().find_role(:input) is some(input) {
    follow([:shaft(input)], study, setting, edit used)
  }

  set.any(gear => used.has(gear))
}

// Each gear after the first meshes with an earlier one.
fn set_of(first: Size, study: Study) -> List<Size> {
  var set: List<Size> = [first]
  while study.assembly.meshes.first_where(it => set.has(it.a) != set.has(it.b)) is some(mesh) {
    set.push(if set.has(mesh.a) { mesh.b } else { mesh.a })
  }

  set
}

pub fn open_sets(study: Study) -> List<List<Size>> {
  settings = study.design().settings
  wanted = List
    .filled_by(settings.size, at => at)
    .filter(at => at != 0 and settings[at].wanted_ratio is not none)
  List.filled_by(study.assembly.gears.size, gear => set_of(gear, study)).filter(set => {
    set.min() == set[0]
      and is_used(set, study, 0)
      and not wanted.any(other => is_used(set, study, other))
      and not set.any(gear => study.assembly.gears[gear].gear.is_kept)
  })
}

// Returns each way to give these gears teeth that keeps the meshes among them.
pub fn combinations(gears: [Size], study: Study, fewest: Teeth) -> List<Map<Size, Teeth>> {
  var found: List<Map<Size, Teeth>> = [Map()]
  for gear in gears {
    for earlier in replace(edit found, []) {
      for teeth in fewest..=teeth_in_reach {
        wheel = geometry.Wheel { ..study.assembly.gears[gear].wheel, teeth }
        keeps_meshes = earlier.all((other, count) => {
          not are_joined(:gear(gear), :gear(other), study, 0) or wheel.meshes_with(geometry.Wheel {
            ..study.assembly.gears[other].wheel,
            teeth: count,
          })
        })

        if keeps_meshes {
          var longer = copy earlier
          longer[gear] = teeth
          found.push(longer)
        }
      }
    }
  }

  found
}

// The ratio is `top` over `bottom` off the wanted one.
data Trial {
  top: Int,
  bottom: Int,
  change: Int,
  teeth: List<Teeth>,
  ratio: Text,
  // These are the ones that the open sets' gears are in.
  collisions: List<Collision>,
}

fn Trial.is_nearer(self, other: Trial) -> Bool {
  i128(@top) * other.bottom < i128(other.top) * @bottom
}

fn Trial.is_better(self, other: Trial) -> Bool {
  @is_nearer(other) or not other.is_nearer(self) and (@change, @teeth) < (other.change, other.teeth)
}

fn Trial.text(self) -> Text { "{@teeth.map(teeth => "{teeth}").join(" ")} = {@ratio}" }

// Returns none if the teeth break a rule other than that on collisions.
fn trial(teeth: Map<Size, Teeth>, was: Study, is_hunting: Bool) -> Trial? {
  mounted = was.assembly.gears
  var design = copy was.design()
  for gear, count in teeth {
    design.size_gear(mounted[gear].shaft, mounted[gear].gear.plane, count, 2)
  }

  now = Study(design)
  if now.assembly.meshes != was.assembly.meshes { return none }
  for mesh in now.assembly.meshes {
    if is_hunting and teeth.has(mesh.a) and teeth[mesh.a].gcd(teeth[mesh.b]) > 1 { return none }
  }

  for at, run in now.runs {
    before = was.runs[at].shafts + was.runs[at].gears
    for part, motion in run.shafts + run.gears {
      if motion is :locked and before[part] is not :locked { return none }
    }
  }

  :exact(ratio) = now.ratio(0) else panic("it has the same meshes, and no more locks")
  (some(top), some(bottom), some(wanted)) = (
    ratio.numerator.to_int(),
    ratio.denominator.to_int(),
    design.settings[0].wanted_ratio,
  ) else panic("a layout's ratio is small, and is wanted")
  gears = teeth.keys().sorted_by(gear => (mounted[gear].shaft, mounted[gear].gear.plane))
  Trial {
    top: (1000 * top.abs() - wanted.units * bottom).abs(),
    bottom: wanted.units * bottom,
    change: gears.sum(gear => (teeth[gear] - mounted[gear].gear.teeth).abs()),
    teeth: gears.map(gear => teeth[gear]),
    ratio: ratio_text(now.ratio(0)),
    collisions: now.collisions.filter(it => gears.any(gear => it.involves(:gear(gear)))),
  }
}

// Returns the offers among these combinations, and the last offer.
pub fn best(tried: [Map<Size, Teeth>], study: Study, is_hunting: Bool) -> (List<Text>, Text?) {
  var trials = tried.filter_map(teeth => trial(teeth, study, is_hunting))
  trials.sort_with((a, b) => a.is_better(b))
  offers = trials.filter(it => it.collisions.is_empty())
  nearer = trials.filter(it => offers.all(offer => it.is_nearer(offer)))
  last_offer =
    nearer.first_where(it => it.collisions.all(hit => hit is :gear_and_wall(_))) else nearer.first()
  (offers.first_items(10).map(offer => offer.text()), last_offer.map(it => it.text()))
}

// Returns the design that taking these teeth as the last offer makes, or none if they'd still
// collide. It moves a wall one millimeter at a time, while one of the gears is beyond it.
pub fn with_room(was: Study, gears: [Size], teeth: [Teeth]) -> Design? {
  var design = copy was.design()
  for at, gear in gears {
    (shaft, plane) = (was.assembly.gears[gear].shaft, was.assembly.gears[gear].gear.plane)
    design.size_gear(shaft, plane, teeth[at], 2)

    // With module 2, a tip is a millimeter from the center for each tooth, and two more.
    reach = Mm(teeth[at] + 2)
    while design.shafts[shaft].center.x < reach {
      design.housing.width += 1
      shift(edit design, 1, 0)
    }

    while design.shafts[shaft].center.y < reach {
      design.housing.height += 1
      shift(edit design, 0, 1)
    }

    while design.shafts[shaft].center.x + reach > design.housing.width { design.housing.width += 1 }
    while design.shafts[shaft].center.y + reach > design.housing.height {
      design.housing.height += 1
    }
  }

  collides = Study(design).collisions.any(it => gears.any(gear => it.involves(:gear(gear))))
  if collides { none } else { design }
}

pub fn shift(edit design: Design, across: Mm, up: Mm) {
  for at in 0..design.shafts.size {
    center = design.shafts[at].center
    design.move_shaft(at, Point { x: center.x + across, y: center.y + up })
  }
}
