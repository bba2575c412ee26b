import ./design { Design }
import ./samples { add_shaft, example, layshaft_box, reducer, three_stages, twin_pairs, want }
import ./study { Ratio }

const hunting = Rules { is_hunting: true }

fn Offer.text(self) -> Text {
  "{@teeth.map(teeth => "{teeth}").join(" ")} = {Ratio.exact(@ratio).text()}"
}

fn offers(design: Design, setting: Size = 0, rules: Rules = Rules {}) -> List<Text> {
  find(Study(design), setting, rules).offers.map(offer => offer.text())
}

fn cramped(design: Design, setting: Size = 0, rules: Rules = Rules {}) -> Text? {
  find(Study(design), setting, rules).cramped.map(offer => offer.text())
}

test "the ten nearest are offered, high or low" {
  var design = example()
  want(edit design, 2, 1.55)
  expect offers(design, 2).size == 10
  expect offers(design, 2)[..3] == ["28 44 = -11:7", "29 43 = -43:29", "27 45 = -5:3"]
  expect offers(design, 2, hunting)[..2] == ["29 43 = -43:29", "31 41 = -41:31"]
}

test "teeth that would add a mesh are neither offered nor held back by space" {
  var design = example()
  want(edit design, 3, 2.6)
  rules = Rules { fewest_teeth: 12 }
  expect offers(design, 3, rules).size == 7 and offers(design, 3, rules)[0] == "18 50 18 = 25:9"
  expect cramped(design, 3, rules) == "21 53 15 = 53:21"
}

test "both stages of a reducer change, unless one is kept" {
  var design = reducer(7.3)
  expect offers(design)[0] == "21 59 25 65 = 767:105"
  expect offers(design, rules: hunting)[0] == "27 53 19 71 = 3763:513"
  design.toggle_kept(0, 1)
  expect offers(design)[0] == "26 64 = 96:13"
}

test "the present teeth win a tie, unless they don't fit" {
  var design = reducer(10.5)
  expect offers(design)[0] == "20 60 20 70 = 21:2" and cramped(design) is none
  design.housing.width = 290
  expect offers(design)[0] == "17 63 32 58 = 1827:272" and cramped(design) == "20 60 20 70 = 21:2"
}

test "a set that another wanted ratio needs is left alone, and a tie goes to fewer teeth first" {
  var design = layshaft_box()
  expect offers(design)[0] == "25 47 = 94:25"
  want(edit design, 1, none)
  expect offers(design)[..2] == ["19 53 31 41 = 2173:589", "31 41 19 53 = 2173:589"]
}

test "no offer locks the box" {
  var design = twin_pairs()
  expect offers(design)[0] == "24 24 36 36 = -3:2"
  design.toggle_kept(0, 2)
  expect offers(design) == ["20 40 = -2:1"]
  expect offers(design, rules: hunting).is_empty() and cramped(design, rules: hunting) is none
}

test "there has to be a wanted ratio, a ratio and an open set" {
  var design = example()
  expect offers(design, 4) fails Refusal.no_wanted_ratio
  design.toggle_kept(0, 1)
  expect offers(design) fails Refusal.no_open_set
  design.toggle_engaged(1, each(1, 2), 0)
  expect offers(design) fails Refusal.no_ratio
}

test "a million combinations are searched, and no more" {
  set_time_limit(120s)
  expect offers(three_stages())[0] == "21 112 34 99 44 89 = -534:17"
  expect offers(three_stages(), rules: Rules { fewest_teeth: 16 }) fails Refusal.too_many
}

test "a set with no choice leaves no offer, however many the others have" {
  var design = Design.new()
  add_shaft(edit design, 0, 0, [5000])
  add_shaft(edit design, 10_000, 0, [5000, 5000])
  add_shaft(edit design, 20_000, 0, [none, 5000, 16])
  add_shaft(edit design, 20_032, 0, [none, none, 16])
  design.give_role(3, :output)
  want(edit design, 0, 2)
  expect offers(design).is_empty()
}
