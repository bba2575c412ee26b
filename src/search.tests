import random
import ./design { Design, Setting }
import ./model
import ./refit
import ./samples { add_shaft, example, layshaft_box, reducer, three_stages, twin_pairs, want }
import ./wording { ratio_text }

const hunting = Rules { is_hunting: true }

fn Offer.text(self) -> Text {
  "{@teeth.map(teeth => "{teeth}").join(" ")} = {ratio_text(:exact(@ratio))}"
}

fn offers(design: Design, setting: Size = 0, rules: Rules = Rules {}) -> List<Text> {
  find(Study(design), setting, rules).offers.map(offer => offer.text())
}

fn last_offer(design: Design, setting: Size = 0, rules: Rules = Rules {}) -> Text? {
  find(Study(design), setting, rules).last_offer.map(offer => offer.text())
}

test "the ten nearest are offered, high or low" {
  var design = example()
  want(edit design, 2, 1.55)
  expect offers(design, 2).size == 10
  expect offers(design, 2)[..3] == ["28 44 = -11:7", "29 43 = -43:29", "27 45 = -5:3"]
  expect offers(design, 2, hunting)[..2] == ["29 43 = -43:29", "31 41 = -41:31"]
}

test "teeth that would add a mesh are in no offer, not even the last" {
  var design = example()
  want(edit design, 3, 2.6)
  rules = Rules { fewest_teeth: 12 }
  expect offers(design, 3, rules).size == 7 and offers(design, 3, rules)[0] == "18 50 18 = 25:9"
  expect last_offer(design, 3, rules) == "21 53 15 = 53:21"
}

test "both stages of a reducer change, unless one is kept" {
  var design = reducer(7.3)
  expect offers(design)[0] == "21 59 25 65 = 767:105"
  expect offers(design, rules: hunting)[0] == "27 53 19 71 = 3763:513"
  design.toggle_kept(0, 1)
  expect offers(design)[0] == "26 64 = 96:13"
}

test "the present teeth win a tie, unless they don't fit" {
  var design = reducer(10.5)
  expect offers(design)[0] == "20 60 20 70 = 21:2" and last_offer(design) is none
  design.housing.width = 290
  expect offers(design)[0] == "17 63 32 58 = 1827:272"
    and last_offer(design) == "20 60 20 70 = 21:2"
}

test "a set that another wanted ratio needs is left alone, and a tie goes to fewer teeth first" {
  var design = layshaft_box()
  expect offers(design)[0] == "25 47 = 94:25"
  want(edit design, 1, none)
  expect offers(design)[..2] == ["19 53 31 41 = 2173:589", "31 41 19 53 = 2173:589"]
}

test "no offer locks the box" {
  var design = twin_pairs()
  expect offers(design)[0] == "24 24 36 36 = -3:2"
  design.toggle_kept(0, 2)
  expect offers(design) == ["20 40 = -2:1"]
  expect offers(design, rules: hunting).is_empty() and last_offer(design, rules: hunting) is none
}

test "there has to be a wanted ratio, a ratio and an open set" {
  var design = example()
  expect offers(design, 4) fails Refusal.no_wanted_ratio
  design.toggle_kept(0, 1)
  expect offers(design) fails Refusal.no_open_set
  design.toggle_engaged(1, each(1, 2), 0)
  expect offers(design) fails Refusal.no_ratio
}

test "a million combinations are searched, and no more" {
  set_time_limit(120s)
  expect offers(three_stages())[0] == "21 112 34 99 44 89 = -534:17"
  expect offers(three_stages(), rules: Rules { fewest_teeth: 16 }) fails Refusal.too_many
}

test "a set with no choice leaves no offer, however many the others have" {
  var design = Design.new()
  add_shaft(edit design, 0, 0, [5000])
  add_shaft(edit design, 10_000, 0, [5000, 5000])
  add_shaft(edit design, 20_000, 0, [none, 5000, 16])
  add_shaft(edit design, 20_032, 0, [none, none, 16])
  design.give_role(3, :output)
  want(edit design, 0, 2)
  expect offers(design).is_empty()
}

// Returns none if there's no open set, or there are too many combinations for the model.
fn compare_with_model(design: Design, rules: Rules) -> Findings? {
  study = Study(design)
  (open, own) = (model.open_sets(study), sets.find_open(study, 0))
  expect own.map(set => set.members.map(it => it.gear).sorted()) == open.map(set => set.sorted())
  counts = open.map(set => model.combinations(set, study, rules.fewest_teeth).size)
  expect own.map(set => choices.count(set, rules)) == counts

  var product = 1
  for count in counts { product *= count }
  if open.is_empty() or product > 1000 { return none }

  found = find(study, 0, rules)
  tried = model.combinations(open.flat_map(set => set), study, rules.fewest_teeth)
  expect (found.offers.map(offer => offer.text()), found.last_offer.map(offer => offer.text()))
    == model.best(tried, study, rules.is_hunting)
  expect found.offers.all(offer => refit.checked(study, 0, found.gears, offer.teeth) is not none)
  found
}

fn compare_drawn(seed: u64) -> Findings {
  var rng = random.new(seed)
  loop {
    rules = Rules { fewest_teeth: rng.between(6, 11), is_hunting: rng.chance(0.2) }
    if compare_with_model(model.layout(edit rng), rules) is some(found) { return found }
  }
}

test "the search agrees with the slow model" (seed: u64) { _ = compare_drawn(seed) }

test "the drawn layouts reach full lists, empty ones and last offers" {
  set_time_limit(120s)
  found = List.filled_by(400, seed => compare_drawn(u64(seed)))
  expect found.count(it => it.offers.size == 10) > 20
  expect found.count(it => it.offers.is_empty()) > 20
  expect found.count(it => it.last_offer is not none and not it.offers.is_empty()) > 20
}

// The drawn layouts seldom reach the cases below.

test "two open sets on one plane stay apart" {
  var design = Design.new()
  add_shaft(edit design, 60, 60, [12])
  add_shaft(edit design, 84, 60, [12, 16])
  add_shaft(edit design, 84, 92, [12, 16])
  add_shaft(edit design, 60, 92, [12])
  for shaft in 0..4 { design.size_shaft(shaft, 1) }
  for shaft in [0, 3] { design.toggle_stub(shaft) }
  design.give_role(3, :output)
  design.toggle_kept(1, 2)
  want(edit design, 0, each(Amount(0.25), 0.5, 1, 1.1, 3.9))
  expect compare_with_model(design, Rules { fewest_teeth: 5 }) is not none
}

test "no offer locks parts that only idle in another setting" {
  var design = Design.new()
  add_shaft(edit design, 60, 80, [12])
  add_shaft(edit design, 84, 80, [12, 12, 12])
  add_shaft(edit design, 108, 80, [none, 12, 12])
  design.give_role(2, :output)
  design.add_setting(Setting { name: "2nd" })
  design.toggle_clutch(1, 1, 0)
  design.toggle_clutch(2, 3, 1)
  want(edit design, 0, 1.4)
  found = compare_with_model(design, Rules { fewest_teeth: 9 }) else panic("it's small")
  expect found.offers.size == 7 and found.offers.all(offer => offer.teeth[2..] == [12, 12])
}

test "a tie counts the teeth of idlers too" {
  // The row A, B, C changes three gears for each step, and the pair changes two.
  var design = Design.new()
  add_shaft(edit design, 60, 80, [11])
  add_shaft(edit design, 84, 80, [13])
  add_shaft(edit design, 108, 80, [11, 12])
  add_shaft(edit design, 132, 80, [none, 12])
  for shaft in 0..4 { design.size_shaft(shaft, 1) }
  design.give_role(3, :output)
  want(edit design, 0, 1)
  expect compare_with_model(design, Rules { fewest_teeth: 9 }) is not none
}
