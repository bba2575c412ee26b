// The words for a study's figures. Those are proved, and these are only tested.
import ./collisions { Collision }
import ./design { Amount }
import ./fraction { Fraction }
import ./geometry { decimal_text }
import ./study { Ratio, Study }
import ./train { Conflict, Motion }

pub fn ratio_text(ratio: Ratio) -> Text {
  match ratio {
    :exact(turns) => "{turns.numerator.decimal()}:{turns.denominator.decimal()}"
    :neutral => "neutral"
    :locked => "LOCKED"
    :no_input => "no input"
    :no_output => "no output"
  }
}

// Returns how far the ratio's size is from the one that's wanted, as in "2.5% high".
pub fn off_by_text(ratio: Fraction, wanted: Amount) -> Text {
  percent = ratio.abs().over_decimal(wanted).plus(-1).times(Fraction.whole(100))
  if percent.numerator.is_zero() { return "exact" }
  "{percent.abs().decimal_text()}% {if percent.is_negative() { "low" } else { "high" }}"
}

pub fn speed_text(motion: Motion) -> Text {
  match motion {
    :driven(speed) => speed.text()
    :idle(_) => "idle"
    :locked => "LOCKED"
  }
}

pub fn rpm_text(study: Study, motion: Motion) -> Text {
  :driven(speed) = motion else return ""
  speed.times_decimal(study.design().input_rpm).decimal_text()
}

// A gear is named for its shaft and its plane, as in "B.2".
pub fn gear_name(study: Study, gear: Size) -> Text {
  mounted = study.assembly.gears[gear]
  "{shaft_name(study, mounted.shaft)}.{mounted.gear.plane}"
}

pub fn engaged_text(study: Study, setting: Size) -> Text {
  var names = List<Text>()
  for at, mounted in study.assembly.gears {
    if mounted.gear.clutch is not none and mounted.gear.is_held(study.design().settings[setting]) {
      names.push(gear_name(study, at))
    }
  }

  names.join(" ")
}

fn shaft_name(study: Study, shaft: Size) -> Str { study.design().shafts[shaft].name }

fn body_name(study: Study, body: Size) -> Text {
  match study.assembly.part_of(body) {
    :shaft(shaft) => "shaft {shaft_name(study, shaft)}"
    :gear(gear) => "gear {gear_name(study, gear)}"
  }
}

pub fn conflict_text(study: Study, conflict: Conflict) -> Text {
  "A loop turns {body_name(study, conflict.link.b)} both {conflict.one.text()} and "
    + "{conflict.other.text()} for each turn of {body_name(study, conflict.start)}."
}

fn why_not_in_mesh(study: Study, first: Size, second: Size) -> Text {
  (a, b) = (study.assembly.gears[first].wheel, study.assembly.gears[second].wheel)
  if not a.matches(b) { return "their tooth sizes differ" }
  "they mesh at {decimal_text(a.mesh_distance(b))} mm, not {decimal_text(a.center.distance_to(b.center))}"
}

pub fn collision_text(study: Study, collision: Collision) -> Text {
  match collision {
    :gears(a, b) =>
      "{gear_name(study, a)} hits {gear_name(study, b)}: {why_not_in_mesh(study, a, b)}."
    :gear_and_shaft(gear, shaft) =>
      "{gear_name(study, gear)} hits shaft {shaft_name(study, shaft)}."
    :shafts(a, b) => "Shaft {shaft_name(study, a)} hits shaft {shaft_name(study, b)}."
    :gear_and_wall(gear) => "{gear_name(study, gear)} doesn't fit in the housing."
    :shaft_and_wall(shaft) => "Shaft {shaft_name(study, shaft)} doesn't fit in the housing."
    :bore(gear) => "{gear_name(study, gear)} is too small for its shaft."
  }
}
