// The ratio table, as plain text for the screen or a printer.
import unicode
import ./geometry { decimal_text }
import ./study { Study }
import ./wording {
  collision_text, conflict_text, engaged_text, gear_name, off_by_text, ratio_text, rpm_text,
  speed_text,
}

fn ratio_rows(study: Study) -> List<List<Text>> {
  design = study.design()
  var rows: List<List<Text>> = [
    ["Setting", "Clutches", "Ratio", "Decimal", "Output rpm", "Wanted", "Off by"],
  ]

  for at, setting in design.settings {
    ratio = study.ratio(at)
    output = design.find_role(:output)
    rows.push([
      setting.name,
      engaged_text(study, at),
      ratio_text(ratio),
      if ratio is :exact(exact) { exact.decimal_text() } else { "" },
      output.map(shaft => rpm_text(study, study.runs[at].shafts[shaft])) else "",
      setting.wanted_ratio.map(wanted => decimal_text(wanted)) else "",
      if ratio is :exact(exact) and setting.wanted_ratio is some(wanted) {
        off_by_text(exact, wanted)
      } else {
        ""
      },
    ])
  }

  rows
}

fn speed_rows(study: Study) -> List<List<Text>> {
  design = study.design()
  heading: List<Text> = ["Shaft"]
  var rows: List<List<Text>> = [heading + design.settings.map(setting => Text(setting.name))]
  for at, shaft in design.shafts {
    title: List<Text> = [shaft.title()]
    rows.push(title + study.runs.map(run => speed_text(run.shafts[at])))
  }

  rows
}

fn mesh_rows(study: Study) -> List<List<Text>> {
  var rows: List<List<Text>> = [["Mesh", "Teeth", "Module", "Centers"]]
  for mesh in study.assembly.meshes {
    (a, b) = (study.assembly.gears[mesh.a].wheel, study.assembly.gears[mesh.b].wheel)
    rows.push([
      "{gear_name(study, mesh.a)} {gear_name(study, mesh.b)}",
      "{a.teeth}:{b.teeth}",
      decimal_text(a.tooth_size),
      "{decimal_text(a.mesh_distance(b))} mm",
    ])
  }

  rows
}

fn problem_rows(study: Study) -> List<List<Text>> {
  var problems = List<Text>()
  for at, setting in study.design().settings {
    for conflict in study.runs[at].conflicts {
      problems.push("Locked in {setting.name}: {conflict_text(study, conflict)}")
    }
  }

  for collision in study.collisions {
    problems.push("Collision: {collision_text(study, collision)}")
  }

  if study.collisions.is_empty() {
    problems.push("Nothing collides, and it all fits in {study.design().housing.text()}.")
  }

  problems.map(problem => List.filled(1, problem))
}

// A name from a file may hold control characters, so every name goes through `format_table`, which
// replaces those.
pub fn text(study: Study) -> Text {
  rpm = decimal_text(study.design().input_rpm)
  sections: List<Text> = [
    "Ratios, as input turns : output turns, with the input at {rpm} rpm.\n"
      + "A minus sign means that a shaft turns against the input.\n",
    unicode.format_table(ratio_rows(study), [:left, :left, :right, :right, :right, :right]),
    "Turns of each shaft, for one turn of the input.\n",
    unicode.format_table(
      speed_rows(study),
      [unicode.Align.left] + study.runs.map(_ => unicode.Align.right),
    ),
    unicode.format_table(mesh_rows(study), [:left, :right, :right, :right]),
    unicode.format_table(problem_rows(study), []),
  ]

  sections.join("\n")
}
