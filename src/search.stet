// Tries every combination of the open sets' choices, and keeps those nearest to the wanted ratio.
import ./assembly { Assembly }
import ./choices { Choice, Fit, Neighbors, Rules }
import ./design { Amount }
import ./formulas { Formula }
import ./fraction { Fraction }
import ./geometry { Teeth, Wheel }
import ./refusal { Refusal }
import ./sets { GearSet }
import ./study { Study }

const max_combinations = 1_000_000
const max_offers = 10

// What there is to search for in one setting.
pub type Problem { ratio: Fraction, wanted: Amount, open: List<GearSet> }

pub fn Problem.new(study: Study, setting: Size) -> Problem {
  wanted = study.design().settings[setting].wanted_ratio else fail Refusal.no_wanted_ratio
  :exact(ratio) = study.ratio(setting) else fail Refusal.no_ratio
  open = sets.find_open(study, setting)
  if open.is_empty() { fail Refusal.no_open_set }
  Problem { ratio, wanted, open }
}

pub data Offer { teeth: List<Teeth>, ratio: Fraction }

pub data Findings {
  present: Fraction,
  wanted: Amount,
  // The gears of the open sets, in order of shafts and then planes. An offer's teeth are for these.
  gears: List<Size>,
  // These fit in the present housing.
  offers: List<Offer> = [],
  // The best of the teeth that fail only by colliding and are nearer than every offer. Those that
  // hit nothing but walls come before the rest.
  last_offer: Offer? = none,
}

// The search has a stage for each set, which tests all that's settled once that set has its teeth.
data Stage {
  set: GearSet,
  // Each choice comes with its factor of the ratio's formula.
  choices: List<(Choice, Fraction)>,
  // The gears of earlier stages that have to stay apart from this one's.
  neighbors: List<Neighbors>,
  // Each loop comes with the value that it has to keep.
  loops: List<(Formula, Fraction)>,
}

fn plan(study: Study, sets: [GearSet], ratio: Formula, rules: Rules) -> List<Stage> {
  var stage_of = Map<Size, Size>()
  for at, set in sets {
    for member in set.members { stage_of[member.gear] = at }
  }

  present = study.assembly.wheels()
  loops = formulas.of_loops(study, sets)
    .group_by(formula => (formula.above + formula.below).map(gear => stage_of[gear]).max())
  List.filled_by(sets.size, at => {
    set = sets[at]
    neighbors = choices.neighbors_of(set, study.assembly)
    settled = neighbors.filter(pair => (stage_of.get(pair.other) else at) == at)
    factor = ratio.only(gear => stage_of[gear] == at)
    var wheels = copy present
    Stage {
      set,
      choices: choices.list(set, rules, settled, study.assembly).map(choice => {
        choices.put_teeth(edit wheels, set, choice.teeth)
        (choice, factor.value(wheels))
      }),
      neighbors: neighbors.filter(pair => (stage_of.get(pair.other) else at) < at),
      loops: loops.get(at).map(own => own.map(formula => (formula, formula.value(present))))
        else [],
    }
  })
}

// `share` is the ratio's size over the wanted one, and `off_by` is how far that is from 1.
data Entry { teeth: List<Teeth>, share: Fraction, off_by: Fraction, change: Int }

// The best combinations so far, with the best first.
type Ranking { max_size: Size, entries: List<Entry> = [] }

// Most combinations aren't good enough to rank, so their teeth are only listed if they're needed.
fn Ranking.add(edit self, take share: Fraction, change: Int, teeth: fn() -> List<Teeth>) {
  off_by = share.plus(-1).abs()
  var at = @entries.size
  while at > 0 {
    above = @entries[at - 1]
    order = (off_by.compare(above.off_by), change)
    if order > (0, above.change) or order == (0, above.change) and teeth() > above.teeth { break }
    at -= 1
  }

  if at == @max_size { return }
  @entries.insert(at, Entry { teeth: teeth(), share, off_by, change })
  @entries.truncate(@max_size)
}

type Search {
  gears: List<Size>,
  wheels: List<Wheel>,
  clear: Ranking = Ranking { max_size: max_offers },
  hitting_walls: Ranking = Ranking { max_size: 1 },
  blocked: Ranking = Ranking { max_size: 1 },
}

// `share` is the ratio's size over the wanted one, without the factors of these stages.
fn Search.try_all(edit self, stages: [Stage], take share: Fraction, change: Int, fit: Fit) {
  stage = stages.first() else {
    edit ranking = match fit {
      :clear => @clear
      :hits_walls => @hitting_walls
      :blocked => @blocked
    }

    return ranking.add(share, change, () => @gears.map(gear => @wheels[gear].teeth))
  }

  for (choice, factor) in stage.choices {
    choices.put_teeth(edit @wheels, stage.set, choice.teeth)
    if not stage.loops.all(((formula, value)) => formula.value(@wheels).equals(value)) { continue }
    among_sets = choices.fit_among(stage.neighbors, @wheels) else continue
    @try_all(
      stages[1..],
      share.times(factor),
      change + choice.change,
      fit.or_worse(choice.fit).or_worse(among_sets),
    )
  }
}

fn Problem.gears(self, assembly: Assembly) -> List<Size> {
  @open
    .flat_map(set => set.members.map(member => member.gear))
    .sorted_by(gear => (assembly.gears[gear].shaft, assembly.gears[gear].gear.plane))
}

fn Problem.offer(self, entry: Entry) -> Offer {
  sign = if @ratio.is_negative() { -1 } else { 1 }
  Offer { teeth: entry.teeth, ratio: entry.share.times_decimal(@wanted * sign) }
}

pub fn find(study: Study, setting: Size, rules: Rules) -> Findings {
  problem = Problem(study, setting)
  gears = problem.gears(study.assembly)
  counts = problem.open.map(set => choices.count(set, rules))
  nothing = Findings { present: problem.ratio, wanted: problem.wanted, gears }
  if counts.has(0) { return nothing }
  var combinations = 1
  for count in counts {
    combinations *= count
    if combinations > max_combinations { fail Refusal.too_many }
  }

  // The sets with the fewest choices come first, so that their tests are repeated least.
  sets = problem.open.sorted_by(set => choices.count(set, rules))
  formula = formulas.of_ratio(study, setting, sets)
  var search = Search { gears, wheels: study.assembly.wheels() }
  without_sets = formula.value(search.wheels).inverse() else panic("no gear has 0 teeth")
  share = problem.ratio.abs().times(without_sets).over_decimal(problem.wanted)
  search.try_all(plan(study, sets, formula, rules), share, 0, :clear)

  colliding = search.hitting_walls.entries + search.blocked.entries
  last = colliding.first_where(entry => {
    search.clear.entries.all(offer => entry.off_by.compare(offer.off_by) < 0)
  })

  Findings {
    ..nothing,
    offers: search.clear.entries.map(entry => problem.offer(entry)),
    last_offer: last.map(entry => problem.offer(entry)),
  }
}
