fn link(a: Size, a_teeth: Positive, b: Size, b_teeth: Positive) -> Link {
  Link { a, a_teeth, b, b_teeth }
}

pub fn shown(motions: [Motion]) -> Text {
  texts = motions.map(motion => match motion {
    :driven(speed) => speed.text()
    :idle(_) => "idle"
    :locked => "locked"
  })

  texts.join(" ")
}

fn speeds(links: [Link], count: Size, input: Size?) -> Text {
  shown(solve(links, count, input).motions)
}

test "each mesh reverses the direction, and scales by its tooth counts" {
  expect speeds([link(0, 20, 1, 40)], 2, 0) == "1 -1/2"
  expect speeds([link(0, 20, 1, 40)], 2, 1) == "-2 1"
  expect speeds([link(2, 51, 1, 13), link(0, 17, 1, 43)], 3, 0) == "1 -17/43 13/129"
}

test "an idler changes only the direction" {
  expect speeds([link(0, 20, 1, 33), link(1, 33, 2, 40)], 3, 0) == "1 -20/33 1/2"
}

test "what the input doesn't reach is idle" {
  expect speeds([link(1, 20, 2, 40)], 3, 0) == "1 idle idle"
  expect speeds([link(0, 20, 1, 40)], 2, none) == "idle idle"
  expect speeds([], 0, none) == ""
}

test "two ratios between the same shafts lock them, and all that's geared to them" {
  links = [link(0, 20, 1, 40), link(0, 24, 1, 36), link(1, 10, 2, 10)]
  expect speeds(links, 4, 0) == "locked locked locked idle"

  [conflict] = solve(links, 4, 0).conflicts else panic("there's one conflict")
  expect conflict.link == links[1]
  expect conflict.one.text() == "-1/2" and conflict.other.text() == "-2/3"
}

test "a loop that agrees with itself turns" {
  expect speeds([link(0, 20, 1, 40), link(0, 30, 1, 60)], 2, 0) == "1 -1/2"
  square = [link(0, 20, 1, 30), link(1, 30, 2, 25), link(2, 25, 3, 17), link(3, 17, 0, 20)]
  expect speeds(square, 4, 0) == "1 -2/3 4/5 -20/17"
}

test "three gears in a ring are locked, even if nothing drives them" {
  ring = [link(1, 20, 2, 20), link(2, 20, 3, 20), link(3, 20, 1, 20)]
  expect speeds(ring, 4, 0) == "1 locked locked locked"
}

test "each group that's locked has one conflict, however many loops it has" {
  links = [0, 2].flat_map(body => [20, 30, 40].map(teeth => link(body, 20, body + 1, teeth)))
  expect solve(links, 5, 2).conflicts.map(conflict => conflict.start) == [2, 0]
}

test "a loop that's off by less than a float can tell is locked" {
  // One way round gives 1 - 2^-60, and the other gives 1.
  var links = List<Link>()
  for body in 0..2 {
    links.push(link(body, (1 << 30) + 2 * body - 1, body + 1, 1 << 30))
  }

  links += [link(0, 20, 3, 20), link(3, 20, 2, 20)]
  expect speeds(links, 4, 0) == "locked locked locked locked"
}
