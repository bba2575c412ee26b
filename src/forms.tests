import ./design { Design }
import ./samples { add_shaft, example, gearbox, three_stages }

// Types these answers in the form's first fields, and presses Enter.
fn answered(take app: App, take form: Form, answers: [Str]) -> App {
  for at, answer in answers { form.entries[at].typed = answer }
  app.form = form
  submit(edit app)
  app
}

fn problem(app: App) -> Text { app.form?.problem else "" }

fn presets(form: Form) -> List<Text> { form.entries.map(entry => entry.preset) }

test "a form that's left blank changes nothing" (design: Design) {
  app = App(design)
  expect answered(app, for_housing(app), []).design() == design
  if app.shaft() is not none { expect answered(app, for_shaft(app), []).design() == design }
  if app.gear() is not none { expect answered(app, for_gear(app), []).design() == design }
}

test "a shaft gets an exact place, a size and a name" {
  app = App(gearbox())
  changed = answered(app, for_shaft(app), [" -1.125", "", "20", "Main "])
  expect changed.form is none
  expect presets(for_shaft(changed)) == ["-1.125", "80", "20", "Main"]
}

test "a form that's refused stays open, and applies none of its answers" {
  app = App(gearbox())
  refused = answered(app, for_shaft(app), ["10", "", "", "B"])
  expect problem(refused) == "That name is taken." and refused.design() == gearbox()
  expect refused.form is some(form) and form.entries[0].typed == "10"
}

test "a number that's out of range, or that would be rounded, is refused" {
  app = App(gearbox())
  expect problem(answered(app, for_gear(app), [each("2", "10001", "20.5", "many")]))
    == "Teeth has to be a whole number from 3 to 10000."
  expect problem(answered(app, for_gear(app), ["", each("0.049", "100.001", "1.0625")]))
    .starts_with("Module")
  expect problem(answered(app, for_gear(app), ["", "", "0"])).starts_with("Plane")
  expect problem(answered(app, for_shaft(app), ["100000.001"])).starts_with("x")
  expect problem(answered(app, for_housing(app), ["", "0"])).starts_with("Height")
  expect problem(answered(app, for_housing(app), ["", "", "-5"])).starts_with("Input rpm")
}

test "a wanted ratio with four decimals is told that three is the most" {
  app = App(gearbox())
  expect problem(answered(app, for_setting(app), ["", "3.3333"]))
    == "Wanted ratio has to be from 0.001 to 1000000, with up to 3 decimals, or none."
}

// Reads the field's hint as a user would, and returns true if it allows this number.
fn Field.allows(self, typed: Str) -> Bool {
  number = typed.to_float() else panic("it's a number")
  (range, decimals) = @hint.cut_text("with up to 3 decimals")
  limits = range.words().filter_map(word => word.trim_suffix(",").to_float())
  places = typed.cut('.').1?.size else 0
  number >= limits[0]
    and limits[1..].all(high => number <= high)
    and (places <= 3 or decimals is none)
    and (places == 0 or not range.contains("whole"))
}

test "every field takes exactly the numbers that its hint allows" {
  numbers = "-100000.001 -100000 0 0.001 0.049 0.05 4 4.125 4.0625 100 100.001 10000 10001 100000 "
    + "100000.001 1000000 1000000.001"
  var design = gearbox()
  samples.want(edit design, 0, 3)
  app = App(design)
  for form in [for_shaft(app), for_gear(app), for_setting(app), for_housing(app), for_search(app)] {
    for at, entry in form.entries {
      if entry.field is :name | :hunting_teeth { continue }
      for typed in numbers.words() {
        var answers = List<Str>.filled(at, "")
        answers.push(typed)
        is_taken = answered(app, form, answers).form is none
        expect (entry.field, typed, is_taken) == (entry.field, typed, entry.field.allows(typed))
      }
    }
  }
}

test "a gear can go to a free plane, and stays selected" {
  app = App(gearbox())
  expect problem(answered(app, for_gear(app), ["", "", "2"])).contains("already has a gear")
  expect presets(for_gear(answered(app, for_gear(app), ["36", "1", "5"]))) == ["36", "1", "5"]
}

test "the housing and the input's speed can be changed" {
  app = App(gearbox())
  expect presets(for_housing(answered(app, for_housing(app), ["200", "150.5", "1450"])))
    == ["200", "150.5", "1450"]
}

test "a new gear starts with the teeth that would mesh with the nearest, if any would" {
  (x, teeth) = each((Mm(60), "55"), (59.995, "55"), (60.4, "20"))
  var design = Design.new()
  add_shaft(edit design, x, 0, [])
  add_shaft(edit design, 0, 0, [25])
  design.size_gear(1, 1, 25, 1.5)
  app = App(design)
  expect presets(for_gear(app)) == [teeth, "1.5"]
  expect presets(for_gear(answered(app, for_gear(app), []))) == [teeth, "1.5", "1"]
}

test "a new setting starts with the next ordinal, and is selected" {
  app = App(gearbox())
  added = answered(app, for_new_setting(app), [])
  expect added.selected.setting == 4 and presets(for_setting(added)) == ["3rd", "none"]
  expect [4, 11, 12, 13, 21, 112].map(number => ordinal(number))
    == ["4th", "11th", "12th", "13th", "21st", "112th"]
}

test "a wanted ratio can be set and cleared" {
  app = App(gearbox())
  wanted = answered(app, for_setting(app), ["Low", "3.25"])
  expect presets(for_setting(wanted)) == ["Low", "3.25"]
  expect presets(for_setting(answered(wanted, for_setting(wanted), ["", "none"])))
    == ["Low", "none"]
  expect problem(answered(app, for_setting(app), ["", "0"])).starts_with("Wanted ratio")
  expect problem(answered(app, for_setting(app), ["2nd"])) == "That name is taken."
}

test "the search starts with 17 and no, and then with the last answers that would do" {
  app = App(example())
  expect presets(for_search(app)) == ["17", "no"]
  searched = answered(app, for_search(app), ["12", "yes"])
  expect searched.page is not none and presets(for_search(searched)) == ["12", "yes"]

  expect problem(answered(app, for_search(app), ["2"]))
    == "Fewest teeth has to be a whole number from 3 to 10000."
  refused = answered(app, for_search(app), ["12", "maybe"])
  expect problem(refused) == "Hunting teeth has to be yes or no."
  expect refused.page is none and presets(for_search(refused)) == ["17", "no"]
}

test "a search that's too large suggests k, and its answers are kept for the next try" {
  app = App(three_stages())
  refused = answered(app, for_search(app), ["16"])
  expect problem(refused).ends_with("keep a gear with k.") and refused.page is none
  expect presets(for_search(refused)) == ["16", "no"]
}
