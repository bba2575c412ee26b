// A Session runs the view with no terminal.
import ./design { Design }
import ./samples { gearbox }

const right = "\x1b[C"
const shift_tab = "\x1b[Z"

// Returns the text on the screen after these keys are typed.
fn screen_after(take design: Design, keys: Str) -> Text {
  var app = App(design), session = ui.Session.new((80, 24))
  session.send_keys(keys, uses_alt: false)
  frame = session.render((edit provider) => with ui.View = edit provider { show(edit app) })
  frame.text()
}

test "an empty sketch says how to begin" {
  expect screen_after(Design.new(), "").contains("Press s to add a shaft.")
}

test "each command's key can be typed" {
  expect Command.all.all(command => Keystroke.read(command.key) is not none)
  expect command_for(:key(:char('U'), :plain)) == :redo
  expect command_for(:key(:char('u'), :ctrl)) is none
}

test "keys select and move a shaft" {
  expect screen_after(gearbox(), "\t{right}").contains("at 140, 80")
  expect screen_after(gearbox(), shift_tab).contains("at 72.889, 113.614")
}

test "a notice lasts until the next key" {
  expect screen_after(gearbox(), "u").contains("nothing to undo")
  expect not screen_after(gearbox(), "u\t").contains("nothing to undo")
}

test "a form takes the keys until Enter or Esc" {
  expect screen_after(gearbox(), "e70\t90\t\tsq\r").contains("sq (input) at 70, 90")
  expect screen_after(gearbox(), "e70\x1b\t").contains("B (output) at 132, 80")
  expect screen_after(gearbox(), "gx\r").contains("Teeth has to be")
}
