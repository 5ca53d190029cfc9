// A small drawn rescue, and what README.md and NOTES.md say that the service should make of it. It
// shares no code with the service. rescue.tests compares the two.
import random { Rng }

// Each side has one field of each kind, with the kind's name as its key. An answer is an Int: 0 or
// 1, a number of hundredths, or a bit for each of the options.
pub type Kind = yes_no | number | choice | choices
pub const options: List<Text> = ["red", "green", "blue"]

// The options that the fields have at each stage. The one that's added last goes first.
pub const options_at: List<Int> = [0b010, 0b110, 0b111]
pub const last_stage = 2

pub fn options_in(bits: Int) -> List<Text> {
  List.filled_by(3, at => at).filter(at => ((bits >> at) & 1) == 1).map(at => options[at])
}

pub type Subject = animal | home | housemate

pub type Test =
  | equals
  | not_equals
  | at_least
  | at_most
  | more_than
  | less_than
  | any_of
  | none_of
  | all_of

pub data Read { subject: Subject, kind: Kind }
pub type Operand = value(Kind, Int) | field(Read)
pub data Check { left: Read, test: Test, right: Operand }

// With no `needs`, it rules out.
pub data Rule { key: Text, is_firm: Bool, is_shared: Bool, when: List<Check>, needs: List<Check> }

// No two have the same label. `stage` is when they last gave their `choices` answer.
pub data Someone { label: Text, answers: Map<Kind, Int>, stage: Int }

// `declined` has the labels of animals.
pub data Home { own: Someone, capacity: Int, pets: List<Someone>, declined: List<Text> = [] }

// `home` and `offered_to` are the labels of homes.
pub data Group { animals: List<Someone>, home: Text?, offered_to: Text? = none }
pub data World { rules: List<Rule>, homes: List<Home>, groups: List<Group> }

// ## Drawing one

fn one_of<T: Copy>(edit rng: Rng, items: [T]) -> T { items[rng.below(items.size)] }

// There are few values, so that ties are common.
fn draw_answer(edit rng: Rng, kind: Kind) -> Int {
  match kind {
    :yes_no => rng.below(2)
    :number => one_of(edit rng, [-100_000_000_000, 0, 2349, 2350])
    :choice => 1 << rng.below(3)
    :choices => rng.below(8)
  }
}

fn draw_someone(edit rng: Rng, label: Str) -> Someone {
  var answers = Map<Kind, Int>()
  share_answered = one_of(edit rng, [0.5, 0.75, 0.9])
  for kind in Kind.all {
    if rng.chance(share_answered) { answers[kind] = draw_answer(edit rng, kind) }
  }

  stage = one_of(edit rng, [0, 1, last_stage, last_stage])
  if edit answers.get(:choices) is some(ticked) { ticked &= options_at[stage] }
  Someone { label, answers, stage }
}

fn draw_check(edit rng: Rng, is_shared: Bool) -> Check {
  test = one_of(edit rng, Test.all)
  (left_kind, right_kind) = match test {
    :equals | :not_equals => {
      kind = one_of(edit rng, [Kind.yes_no, :yes_no, :number, :choice])
      (kind, kind)
    }
    :at_least | :at_most | :more_than | :less_than => (Kind.number, Kind.number)
    :all_of => (Kind.choices, one_of(edit rng, [Kind.choice, :choices]))
    :any_of | :none_of => {
      (one_of(edit rng, [Kind.choice, :choices]), one_of(edit rng, [Kind.choice, :choices]))
    }
  }

  subjects = Subject.all.first_items(if is_shared { 3 } else { 2 })
  left = Read { subject: one_of(edit rng, subjects), kind: left_kind }
  if rng.chance(0.4) {
    return Check {
      left,
      test,
      right: :field(Read { subject: one_of(edit rng, subjects), kind: right_kind }),
    }
  }

  // The service refuses a condition that compares with no options.
  value = if right_kind == :choices { rng.between(1, 7) } else { draw_answer(edit rng, right_kind) }
  Check { left, test, right: :value(right_kind, value) }
}

fn draw_rule(edit rng: Rng, key: Str, is_firm: Bool) -> Rule {
  is_shared = rng.chance(0.5)
  when = List.filled_by(one_of(edit rng, [0, 1, 1, 2, 2]), _ => draw_check(edit rng, is_shared))
  needs = List.filled_by(one_of(edit rng, [0, 1, 1, 1, 2]), _ => draw_check(edit rng, is_shared))
  Rule { key, is_firm, is_shared, when, needs }
}

pub fn draw(seed: u64) -> World {
  var rng = random.new(seed)
  var rules = List.filled_by(rng.between(1, 3), i => draw_rule(edit rng, "firm_{i}", true))
  for i in 0..rng.below(4) { rules.push(draw_rule(edit rng, "wish_{i}", false)) }

  homes = List.filled_by(3, i => Home {
    own: draw_someone(edit rng, "home{i}"),
    capacity: one_of(edit rng, [0, 1, 2, 3, 4, 6, 6, 6, 30]),
    pets: List.filled_by(rng.below(3), pet => draw_someone(edit rng, "home{i}/pet{pet}")),
  })

  var world = World { rules, homes, groups: [] }
  for i in 0..8 {
    size = one_of(edit rng, [1, 1, 1, 2, 3])
    animals = List.filled_by(size, at => draw_someone(edit rng, "animal{i}.{at}"))
    var group = Group { animals, home: none }
    home = one_of(edit rng, homes)
    if rng.chance(0.3) and world.has_room(home, group) { group.home = home.own.label }
    world.groups.push(group)
  }

  for at in 0..world.groups.size {
    (group, home) = (copy world.groups[at], one_of(edit rng, homes))
    if rng.chance(0.25) and group.home != some(home.own.label) and world.has_room(home, group) {
      world.groups[at].offered_to = home.own.label
    }
  }

  // Each was offered alone, before any bond.
  for edit home in world.homes {
    for group in world.groups {
      if home.capacity == 0 or group.counts_in(home) { continue }
      for animal in group.animals {
        if rng.chance(0.08) { home.declined.push(animal.label) }
      }
    }
  }

  world
}

// ## One requirement, for one animal and perhaps a housemate

data Scene { animal: Someone, home: Someone, housemate: Someone? }

fn Scene.whose(self, field: Read) -> Someone {
  match field.subject {
    :animal => @animal
    :home => @home
    :housemate => @housemate else panic("only a shared rule reads a housemate")
  }
}

// The options that were added after they gave this answer.
fn Someone.unasked(self, kind: Kind) -> Int {
  if kind == :choices and @answers.has(kind) { 0b111 ^ options_at[@stage] } else { 0 }
}

// What an answer would be, for each way of ticking its new options. A missing one has none.
fn Scene.tickings(self, field: Read) -> List<Int> {
  someone = @whose(field)
  given = someone.answers.get(field.kind) else return []
  List.filled_by(8, ticks => given | (ticks & someone.unasked(field.kind)))
}

// Returns none if either side is unanswered, or it depends on how their new options are ticked.
fn Scene.passes(self, check: Check) -> Bool? {
  results = @tickings(check.left).flat_map(left => {
    rights: List<Int> = match check.right {
      :value(_, value) => [value]
      :field(other) => if other == check.left { [left] } else { @tickings(other) }
    }

    rights.map(right => check.holds(left, right))
  })

  if results.has(true) == results.has(false) { none } else { results.has(true) }
}

fn Check.holds(self, left: Int, right: Int) -> Bool {
  match @test {
    :equals => left == right
    :not_equals => left != right
    :at_least => left >= right
    :at_most => left <= right
    :more_than => left > right
    :less_than => left < right
    :any_of => (left & right) != 0
    :none_of => (left & right) == 0
    :all_of => (left & right) == right
  }
}

fn Check.reads(self) -> List<Read> {
  if @right is :field(other) { [@left, other] } else { [@left] }
}

fn Rule.reads(self, subject: Subject) -> Bool {
  (@when + @needs).any(check => check.reads().any(field => field.subject == subject))
}

// The service only takes the rule with this as its `any_housemate`.
pub fn Rule.is_for_any_housemate(self) -> Bool { @is_shared and not @reads(:housemate) }

// Whether the rule holds, for each way that its open conditions could turn out. A way has a bit for
// each condition.
fn Scene.outcomes(self, rule: Rule) -> Map<Int, Bool> {
  known = (rule.when + rule.needs).map(check => @passes(check))
  var outcomes = Map<Int, Bool>()
  for way in 0..(1 << known.size) {
    passing = List.filled_by(known.size, at => ((way >> at) & 1) == 1)
    if List.filled_by(known.size, at => known[at] == some(not passing[at])).has(true) { continue }
    outcomes[way] = passing[..rule.when.size].has(false)
      or (rule.needs.size > 0 and not passing[rule.when.size..].has(false))
  }

  outcomes
}

pub data Question { label: Text, field: Text, new_options: List<Text>? }

// The gaps in each condition that could tip the rule one way or the other.
fn Scene.waits_for(self, rule: Rule) -> List<Question> {
  outcomes = @outcomes(rule)
  var questions = List<Question>()
  for at, check in rule.when + rule.needs {
    if not outcomes.any((way, holds) => outcomes.get(way ^ (1 << at)) == some(not holds)) {
      continue
    }

    for field in check.reads() {
      someone = @whose(field)
      unasked = someone.unasked(field.kind)
      if unasked != 0 or not someone.answers.has(field.kind) {
        new_options = if unasked == 0 { none } else { options_in(unasked) }
        questions.push(Question { label: someone.label, field: field.kind.name, new_options })
      }
    }
  }

  questions
}

// ## A pairing

fn Group.counts_in(self, home: Home) -> Bool { [@home, @offered_to].has(some(home.own.label)) }

fn World.rescue_animals(self, home: Home, besides: Group) -> List<Someone> {
  @groups
    .filter(group => group.counts_in(home) and group.animals != besides.animals)
    .flat_map(group => group.animals)
}

fn World.has_room(self, home: Home, group: Group) -> Bool {
  @rescue_animals(home, besides: group).size + group.animals.size <= home.capacity
}

fn World.scenes(self, rule: Rule, home: Home, group: Group) -> List<Scene> {
  if not rule.is_shared {
    return group.animals.map(animal => Scene { animal, home: home.own, housemate: none })
  }

  reads_home = rule.reads(:home)
  everyone = group.animals + home.pets + @rescue_animals(home, besides: group)
  var scenes = List<Scene>()
  for animal in everyone {
    for housemate in everyone {
      newcomers = [animal, housemate].count(someone => group.animals.has(someone))
      if animal != housemate and (newcomers == 1 or (newcomers == 2 and reads_home)) {
        scenes.push(Scene { animal, home: home.own, housemate })
      }
    }
  }

  scenes
}

pub data Finding { is_firm: Bool, is_broken: Bool, concerns: Set<Text>, missing: Set<Question> }

fn World.finding(self, rule: Rule, home: Home, group: Group) -> Finding? {
  unmet = @scenes(rule, home, group).filter(scene => scene.outcomes(rule).values().has(false))
  if unmet.is_empty() { return none }

  broken = unmet.filter(scene => not scene.outcomes(rule).values().has(true))
  at_fault = if broken.is_empty() { unmet } else { broken }
  var concerns = Set<Text>()
  for scene in at_fault {
    concerns.add(scene.animal.label)
    if scene.housemate is some(housemate) { concerns.add(housemate.label) }
  }

  missing = Set.of(at_fault.flat_map(scene => scene.waits_for(rule)))
  Finding { is_firm: rule.is_firm, is_broken: not broken.is_empty(), concerns, missing }
}

pub const verdicts: List<Text> = ["suitable", "unknown", "unsuitable"]

// `findings` are by their requirements' keys.
pub data Pairing {
  home: Text,
  animals: Set<Text>,
  verdict: Text,
  has_room: Bool,
  findings: Map<Text, Finding>,
  declined: Set<Text>,
}

pub fn World.pairing(self, home: Home, group: Group) -> Pairing {
  var findings = Map<Text, Finding>()
  for rule in @rules {
    findings[rule.key] = @finding(rule, home, group) else continue
  }

  (has_room, firm) = (@has_room(home, group), findings.values().filter(found => found.is_firm))
  animals = Set.of(group.animals.map(animal => animal.label))
  declined = animals.intersection(Set.of(home.declined))
  verdict = if not has_room or not declined.is_empty() or firm.any(found => found.is_broken) {
    "unsuitable"
  } else if firm.is_empty() {
    "suitable"
  } else {
    "unknown"
  }

  Pairing { home: home.own.label, animals, verdict, has_room, findings, declined }
}

pub fn World.waiting(self) -> List<Group> {
  @groups.filter(group => group.home is none and group.offered_to is none)
}

pub fn World.offered_to(self, home: Home) -> List<Group> {
  @groups.filter(group => group.offered_to == some(home.own.label))
}

// Offered animals don't count in these.
pub fn World.placements_in(self, home: Home) -> List<Pairing> {
  without_offers = World {
    ..self,
    groups: @groups.map(group => Group { ..group, offered_to: none }),
  }

  without_offers.groups
    .filter(group => group.home == some(home.own.label))
    .map(group => without_offers.pairing(home, group))
}

// A list of matches has the lowest of these first.
pub fn Pairing.rank(self) -> (Int, Int, Int) {
  wishes = @findings.values().filter(found => not found.is_firm)
  (
    verdicts.find(@verdict) else panic("there are three verdicts"),
    wishes.count(found => found.is_broken),
    wishes.count(found => not found.is_broken),
  )
}

// A list of pairings leaves out whom each finding concerns, and what's missing.
pub fn Pairing.in_brief(self) -> Pairing {
  var brief = copy self
  for _, edit found in brief.findings { (found.concerns, found.missing) = (Set(), Set()) }
  brief
}

// ## Questions

// For each unknown pairing of one of these homes with a group that's waiting, offered to it or
// placed in it, what its firm requirements are waiting for.
pub fn World.held_up(self, homes: [Home]) -> List<Set<Question>> {
  homes
    .flat_map(home => {
      (@waiting() + @offered_to(home)).map(group => @pairing(home, group)) + @placements_in(home)
    })
    .filter(pairing => pairing.verdict == "unknown")
    .map(pairing => {
      firm = pairing.findings.values().filter(found => found.is_firm)
      Set.of(firm.flat_map(found => found.missing.keys()))
    })
}

pub fn World.side_of(self, question: Question) -> Text {
  if @homes.any(home => home.own.label == question.label) { "home" } else { "animal" }
}

// Each question's `holds_up` and `alone`.
pub fn tallies(held_up: [Set<Question>]) -> Map<Question, (Int, Int)> {
  Map.of(held_up.flat_map(questions => questions.keys()), question => {
    waiting = held_up.filter(questions => questions.has(question))
    (question, (waiting.size, waiting.count(questions => questions.size == 1)))
  })
}

// How many pairings wait for anyone's answer to a field, by its side and key.
pub fn World.field_tallies(self, held_up: [Set<Question>]) -> Map<(Text, Text), Int> {
  var counts = Map<(Text, Text), Int>()
  for side in ["animal", "home"] {
    for kind in Kind.all {
      count = held_up.count(questions => {
        questions.any(question => @side_of(question) == side and question.field == kind.name)
      })

      if count > 0 { counts[(side, kind.name)] = count }
    }
  }

  counts
}
