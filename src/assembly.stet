// A design with its gears put in their places: which of them mesh, and how they turn in a setting.
import ./design { Design, Gear, Setting, Shaft }
import ./geometry { Wheel }
import ./train { Conflict, Link, Motion }

// A gear, and the number of its shaft.
pub data Mounted { shaft: Size, gear: Gear, wheel: Wheel }

// The numbers of two gears.
pub data Mesh { a: Size, b: Size }

pub type Assembly {
  pub readonly design: Design,
  pub readonly gears: List<Mounted>,
  pub readonly meshes: List<Mesh>,
}
  claim are_gears_of(@gears, @design.shafts) and has_no_repeats(@gears)
  claim are_meshes_of(@meshes, @gears)

pub spec fn is_mounted(mounted: Mounted, shafts: [Shaft]) -> Bool {
  mounted.shaft < shafts.size
    and shafts[mounted.shaft].gears.has(mounted.gear)
    and mounted.wheel.center == shafts[mounted.shaft].center
    and mounted.wheel.plane == mounted.gear.plane
    and mounted.wheel.teeth == mounted.gear.teeth
    and mounted.wheel.tooth_size == mounted.gear.tooth_size
}

// No gear is made up, and none is left out.
pub spec fn are_gears_of(gears: [Mounted], shafts: [Shaft]) -> Bool {
  every mounted in gears { is_mounted(mounted, shafts) } and every at, shaft in shafts {
    every gear in shaft.gears {
      any mounted in gears { mounted.shaft == at and mounted.gear == gear }
    }
  }
}

pub spec fn has_no_repeats(gears: [Mounted]) -> Bool {
  every b in 0..gears.size {
    every a in 0..b {
      gears[a].shaft != gears[b].shaft or gears[a].gear.plane != gears[b].gear.plane
    }
  }
}

// No mesh is made up, and none is left out.
pub spec fn are_meshes_of(meshes: [Mesh], gears: [Mounted]) -> Bool {
  every mesh in meshes {
    mesh.a < mesh.b < gears.size and geometry.should_mesh(gears[mesh.a].wheel, gears[mesh.b].wheel)
  }
    and every b in 0..gears.size {
      every a in 0..b {
        if geometry.should_mesh(gears[a].wheel, gears[b].wheel) { meshes.has(Mesh { a, b }) }
      }
    }
}

fn mount_gears(design: Design) -> List<Mounted> {
  claim are_gears_of(result, design.shafts) and has_no_repeats(result)

  var gears = List<Mounted>()
  for at, shaft in design.shafts {
    gears += shaft.gears.map(gear => Mounted { shaft: at, gear, wheel: shaft.wheel(gear) })
  }

  gears
}

fn find_meshes(gears: [Mounted]) -> List<Mesh> {
  claim are_meshes_of(result, gears)

  var meshes = List<Mesh>()
  for b, second in gears {
    spec earlier = meshes
    for a, first in gears[..b] {
      invariant every mesh in earlier { meshes.has(mesh) }
      invariant every mesh in meshes {
        mesh.a < mesh.b <= b and geometry.should_mesh(gears[mesh.a].wheel, gears[mesh.b].wheel)
      }

      invariant every done in 0..a {
        if geometry.should_mesh(gears[done].wheel, second.wheel) { meshes.has(Mesh { a: done, b }) }
      }

      if first.wheel.meshes_with(second.wheel) { meshes.push(Mesh { a, b }) }
    }
  }

  meshes
}

pub fn Assembly.new(take design: Design) -> Assembly {
  claim result.design == design

  gears = mount_gears(design)
  Assembly { design, meshes: find_meshes(gears), gears }
}

pub fn Assembly.wheels(self) -> List<Wheel> { @gears.map(mounted => mounted.wheel) }

// How everything turns in one setting.
pub data Running { shafts: List<Motion>, gears: List<Motion>, conflicts: List<Conflict> }

// The solver's bodies are the shafts, and then the gears. A gear that's held is part of its shaft's
// body, and leaves its own unused.
pub fn Assembly.body_of(self, gear: Size, setting: Setting) -> Size {
  require gear < @gears.size

  // A gear whose clutch is released shares its body with nothing.
  claim result
    == if @gears[gear].gear.clutch is some(clutch) and not clutch.engaged_in.has(setting.name) {
      @design.shafts.size + gear
    } else {
      @gears[gear].shaft
    }

  mounted = @gears[gear]
  if mounted.gear.is_held(setting) { mounted.shaft } else { @design.shafts.size + gear }
}

pub type Part = shaft(Size) | gear(Size)

pub fn Assembly.part_of(self, body: Size) -> Part {
  if body < @design.shafts.size { :shaft(body) } else { :gear(body - @design.shafts.size) }
}

pub fn Assembly.link(self, mesh: Mesh, setting: Setting) -> Link {
  require mesh.a < @gears.size, mesh.b < @gears.size
  claim result.a == @body_of(mesh.a, setting) and result.a_teeth == @gears[mesh.a].wheel.teeth
  claim result.b == @body_of(mesh.b, setting) and result.b_teeth == @gears[mesh.b].wheel.teeth

  Link {
    a: @body_of(mesh.a, setting),
    a_teeth: @gears[mesh.a].gear.teeth,
    b: @body_of(mesh.b, setting),
    b_teeth: @gears[mesh.b].gear.teeth,
  }
}

pub fn Assembly.links(self, setting: Setting) -> List<Link> {
  claim result.size == @meshes.size
  claim every at, mesh in @meshes { result[at] == @link(mesh, setting) }

  @meshes.map(mesh => @link(mesh, setting))
}

pub spec fn is_true(motion: Motion, body: Int, assembly: Assembly, links: [Link]) -> Bool {
  count = assembly.design.shafts.size + assembly.gears.size
  train.is_true(motion, body, links, count, assembly.design.find_role(:input))
}

// No shaft or gear is locked.
pub spec fn is_free(running: Running) -> Bool {
  every motion in running.shafts { motion is not :locked }
    and every motion in running.gears { motion is not :locked }
}

pub fn Assembly.run(self, setting: Setting) -> Running {
  claim result.shafts.size == @design.shafts.size and result.gears.size == @gears.size

  // Gears in mesh turn by their tooth counts, or else are both locked.
  claim every mesh in @meshes {
    train.move_together(@link(mesh, setting), result.gears[mesh.a], result.gears[mesh.b])
  }

  // A gear that's fixed, or whose clutch is engaged, turns with its shaft.
  claim every at, mounted in @gears {
    if mounted.gear.clutch is none
        or mounted.gear.clutch is some(clutch) and clutch.engaged_in.has(setting.name) {
      result.gears[at] == result.shafts[mounted.shaft]
    }
  }

  // No other speeds would do, and nothing that could turn is shown as locked.
  claim every at, motion in result.shafts { is_true(motion, at, self, @links(setting)) }
  claim every at, motion in result.gears {
    is_true(motion, @body_of(at, setting), self, @links(setting))
  }

  claim every at, shaft in @design.shafts {
    if shaft.role == :input { train.is_input_motion(result.shafts[at]) }
  }

  // There's a conflict to show exactly when a part is locked, and each is a real one.
  claim result.conflicts.is_empty() == is_free(result)
  claim every conflict in result.conflicts { train.is_real(conflict, @links(setting)) }
  claim every at, motion in result.gears {
    if motion is :locked {
      train.is_explained(@body_of(at, setting), result.conflicts, @links(setting))
    }
  }

  shaft_count = @design.shafts.size
  solution = train.solve(@links(setting), shaft_count + @gears.size, @design.find_role(:input))
  Running {
    shafts: solution.motions[..shaft_count],
    gears: List.filled_by(@gears.size, gear => solution.motions[@body_of(gear, setting)]),
    conflicts: solution.conflicts,
  }
}
