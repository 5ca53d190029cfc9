// Compares verdicts and questions with a model that knows nothing of "unknown". It tries every way
// of filling in the missing answers, and judges each by ordinary logic.
import sim
import ./fields { Answers }
import ./matching { Verdict, Who }
import ./requirements { Condition, FieldRef, Operand, Subject }

// There are two yes-or-no fields, and each of these six answers both.
type Someone = home | first | second | third | pet | foster
type Letter = a | b

data Asked { subject: Subject, letter: Letter }
type Wanted = value(Bool) | field(Asked)
data Check { asked: Asked, wanted: Wanted }
type Checks = List<Check> where it.size <= 2
data Rule { is_firm: Bool, is_shared: Bool, when: Checks, needs: Checks }
type Rules = List<Rule> where it.size <= 3
type GroupSize = Int where 1 <= it <= 3

data World {
  rules: Rules,
  answers: [Bool?; 12],
  group_size: GroupSize,
  has_pet: Bool,
  has_foster: Bool,
}

fn slot(someone: Someone, letter: Letter) -> Int { Int(someone) * 2 + Int(letter) }

fn Rule.subject_of(self, asked: Asked) -> Subject {
  if asked.subject == :housemate and not @is_shared { :animal } else { asked.subject }
}

fn World.newcomers(self) -> List<Someone> {
  [Someone.first, :second, :third].first_items(@group_size)
}

// ## The model
// A filling has a bit for each slot.

fn bit(filling: Int, at: Int) -> Bool { ((filling >> at) & 1) == 1 }

fn Rule.answer(self, filling: Int, asked: Asked, animal: Someone, housemate: Someone) -> Bool {
  someone = match @subject_of(asked) {
    :animal => animal
    :home => :home
    :housemate => housemate
  }

  bit(filling, slot(someone, asked.letter))
}

fn Rule.holds(self, filling: Int, animal: Someone, housemate: Someone) -> Bool {
  passing = (@when + @needs).map(check => {
    wanted = match check.wanted {
      :value(value) => value
      :field(other) => @answer(filling, other, animal, housemate)
    }

    @answer(filling, check.asked, animal, housemate) == wanted
  })

  passing[..@when.size].has(false) or (@needs.size > 0 and not passing[@when.size..].has(false))
}

fn Rule.asks_the_household(self) -> Bool {
  (@when + @needs).any(check => {
    check.asked.subject == :home or (check.wanted is :field(other) and other.subject == :home)
  })
}

fn World.suits_everyone(self, filling: Int) -> Bool {
  for rule in @rules.filter(rule => rule.is_firm) {
    for newcomer in @newcomers() {
      if not rule.is_shared and not rule.holds(filling, newcomer, newcomer) { return false }
      for (resident, is_there) in [(Someone.pet, @has_pet), (Someone.foster, @has_foster)] {
        if not (rule.is_shared and is_there) { continue }
        if not rule.holds(filling, newcomer, resident) { return false }
        if not rule.holds(filling, resident, newcomer) { return false }
      }

      if not (rule.is_shared and rule.asks_the_household()) { continue }
      for partner in @newcomers() {
        if partner != newcomer and not rule.holds(filling, newcomer, partner) { return false }
      }
    }
  }

  true
}

// Whether each possible filling suits everyone.
fn World.outcomes(self) -> Map<Int, Bool> {
  var outcomes = Map<Int, Bool>()
  for filling in 0..4096 {
    var is_possible = true
    for at, given in @answers {
      if given == some(not bit(filling, at)) { is_possible = false }
    }

    if is_possible { outcomes[filling] = @suits_everyone(filling) }
  }

  outcomes
}

// ## The same world, for the real code

fn who(someone: Someone) -> Who {
  named = Named { id: someone.name, name: someone.name }
  if someone == :home { :home(named) } else { :animal(named) }
}

fn World.party(self, someone: Someone) -> Party {
  var answers = Answers()
  for letter in Letter.all {
    if @answers[slot(someone, letter)] is some(given) { answers[letter.name] = :yes_no(given) }
  }

  Party { who: who(someone), profile: Profile { ..Profile.blank(), answers: Frozen.of(answers) } }
}

fn Rule.field(self, asked: Asked) -> FieldRef {
  FieldRef { subject: @subject_of(asked), key: asked.letter.name }
}

fn Rule.condition(self, check: Check) -> Condition {
  to: Operand = match check.wanted {
    :value(value) => :value(:yes_no(value))
    :field(other) => :field(@field(other))
  }

  Condition { field: @field(check.asked), test: :equals, to }
}

fn World.judge(self) -> (Verdict, Set<Question>) {
  rules = @rules.map(rule => Requirement {
    name: "R",
    strength: if rule.is_firm { :firm } else { :preferred },
    scope: if rule.is_shared { :housemate } else { :home },
    when: rule.when.map(check => rule.condition(check)),
    needs: rule.needs.map(check => rule.condition(check)),
    rules_out: rule.needs.is_empty(),
  })

  household = Household {
    home: @party(:home),
    capacity: 4,
    pets: if @has_pet { [@party(:pet)] } else { [] },
    rescue_animals: if @has_foster { [@party(:foster)] } else { [] },
  }

  newcomers = @newcomers().map(someone => @party(someone))
  var found = Backlog { limit: 12 }  // which is every question
  found.add(rules, [household], newcomers)
  found.rank(Someone.all.map(someone => @party(someone)))
  (household.verdict(rules, newcomers), Set.of(found.top.map(((question, _)) => question)))
}

test "verdicts and questions agree with every way of filling in the gaps" (world: World) {
  ((verdict, questions), outcomes) = (world.judge(), world.outcomes())
  if verdict != :unknown {
    expect outcomes.all((_, suits) => suits == (verdict == :suitable))
  }

  expect questions.is_empty() == (verdict != :unknown)

  var answered = copy world
  for someone in Someone.all {
    for letter in Letter.all {
      at = slot(someone, letter)
      matters =
        outcomes.any((filling, suits) => outcomes.get(filling ^ (1 << at)) == some(not suits))
      if questions.has(Question { about: who(someone), field: letter.name }) {
        expect world.answers[at] is none
        answered.answers[at] = Sim.below(2) == 1
      } else {
        expect not matters
      }
    }
  }

  // Answering just the questions that were named is enough.
  expect answered.judge().0 != :unknown
}
