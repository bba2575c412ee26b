// The sets of gears that meshes join together, and which of them a search for teeth may change.
import graph { Graph }
import ./assembly { Assembly, Mesh }
import ./study { Study }

// A gear and its present teeth. While the shafts stay put, each mesh fixes the sum of its teeth. So
// a set can only be shifted as a whole: what one gear gains, each gear in mesh with it loses.
pub data Member { gear: Size, teeth: Int, gains: Bool }

pub data GearSet { members: List<Member>, meshes: List<Mesh> }

pub fn Member.teeth_at(self, shift: Int) -> Int {
  if @gains { @teeth + shift } else { @teeth - shift }
}

// Returns the numbers of each gear's meshes.
fn meshes_by_gear(assembly: Assembly) -> List<List<Size>> {
  var found = List.filled(assembly.gears.size, List<Size>())
  for at, mesh in assembly.meshes {
    found[mesh.a].push(at)
    found[mesh.b].push(at)
  }

  found
}

// An odd ring of gears can't be shifted, but it's locked in every setting, so none of them uses it.
fn find(assembly: Assembly) -> List<GearSet> {
  meshes_of = meshes_by_gear(assembly)
  var sets = List<GearSet>(), seen = Set<Size>()
  for first in 0..assembly.gears.size {
    var members = List<Member>(), meshes = List<Mesh>(), due: List<(Size, Bool)> = [(first, true)]
    while due.pop() is some((gear, gains)) {
      if seen.has(gear) { continue }
      seen.add(gear)
      members.push(Member { gear, teeth: assembly.gears[gear].gear.teeth, gains })
      for at in meshes_of[gear] {
        mesh = assembly.meshes[at]
        if mesh.a == gear { meshes.push(mesh) }
        due.push((if mesh.a == gear { mesh.b } else { mesh.a }, not gains))
      }
    }

    if not meshes.is_empty() { sets.push(GearSet { members, meshes }) }
  }

  sets
}

// Returns the meshes that some way from input to output takes, through no shaft or gear twice.
fn used_meshes(study: Study, setting: Size) -> Set<Mesh> {
  (assembly, design) = (study.assembly, study.design())
  if study.ratio(setting) is not :exact(_) { return Set() }

  // The nodes are the shafts, the gears, the meshes, and a root that leads to input and output.
  first_gear = design.shafts.size
  first_mesh = first_gear + assembly.gears.size
  root = first_mesh + assembly.meshes.size
  var joints = List<(Int, Int)>()
  for at, shaft in design.shafts {
    if shaft.role is not none { joints.push((root, at)) }
  }

  for at, mounted in assembly.gears {
    if mounted.gear.is_held(design.settings[setting]) {
      joints.push((mounted.shaft, first_gear + at))
    }
  }

  for at, mesh in assembly.meshes {
    joints += [(first_mesh + at, first_gear + mesh.a), (first_mesh + at, first_gear + mesh.b)]
  }

  parts = Graph.from_edges(root + 1, joints + joints.map(((a, b)) => (b, a)))
    else panic("each joint is between two nodes")

  // By Menger's theorem, a mesh has separate ways to the input and the output exactly when no one
  // part stands on all of its ways to the root.
  dominators = parts.dominators(root)
  var used = Set<Mesh>()
  for at, mesh in assembly.meshes {
    if dominators.immediate_dominator(first_mesh + at) == root { used.add(mesh) }
  }

  used
}

// Returns the sets that this setting uses and no other with a wanted ratio does, and that have no
// kept gear.
pub fn find_open(study: Study, setting: Size) -> List<GearSet> {
  used = used_meshes(study, setting)
  var taken = Set<Mesh>()
  for at, other in study.design().settings {
    if at != setting and other.wanted_ratio is not none { taken.add_all(used_meshes(study, at)) }
  }

  find(study.assembly).filter(set => {
    set.meshes.any(mesh => used.has(mesh))
      and not set.meshes.any(mesh => taken.has(mesh))
      and not set.members.any(member => study.assembly.gears[member.gear].gear.is_kept)
  })
}
