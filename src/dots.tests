fn Picture.text(self) -> Text {
  var frame = Frame.new((@columns, @rows))
  @paint(edit frame)
  frame.text().trim_end()
}

test "a rectangle has four sides, and what's out of sight is left out" {
  var picture = Picture(3, 1)
  picture.rectangle(0.0, 0.0, 5.0, 3.0, :wall)
  expect picture.text() == "⣏⣉⣹"

  picture = Picture(3, 1)
  picture.rectangle(-9.0, 0.0, 3.0, 99.0, :wall)
  expect picture.text() == "⠉⢹"
}

test "a circle is round and closed" {
  var picture = Picture(4, 2)
  picture.circle(3.5, 3.5, 3.5, :idle)
  expect picture.text() == "⡔⠉⠉⢢\n⠣⣀⣀⠜"
}

test "a small part of a huge circle is a straight line" {
  var picture = Picture(3, 1)
  picture.circle(0.0, 1e9, 1e9, :idle)
  expect picture.text() == "⠉⠉⠉"
}

test "a faint line gives way to a stronger one, whichever is drawn first" {
  var picture = Picture(1, 1)
  picture.set(0.0, 0.0, :faint)
  picture.set(1.0, 3.0, :collision)
  picture.set(0.0, 1.0, :faint)
  picture.set(0.0, 3.0, :wall)
  expect picture.text() == "⣀" and picture.cells[0].ink is :collision
}
