// Why a pairing isn't ideal: which requirements aren't met, for whom, and what's still unanswered.
import ./fields { Field, Key, Name, Side }
import ./matching { Household, Party, Who }
import ./requirements { FieldRef, Requirement, Subject }
import ./truth { Scene }

pub data Question { about: Who, field: Key }

pub fn Question.side(self) -> Side {
  if @about is :home(_) { :home } else { :animal }
}

// Returns the options that its answer says nothing about, in the field's order, or none if the
// whole answer is missing. `parties` has to include whoever it's about.
pub fn Question.new_options(self, parties: [Party], find: fn(Side, Key) -> Field?) -> List<Name>? {
  party = parties.first_where(party => party.who == @about) else panic("it's about one of these")
  new = party.profile.new_options(@field)
  if new.is_empty() { return none }

  field = find(@side(), @field) else panic("a field is never removed")
  field.options.filter(option => new.has(option))
}

// Calls `visit` for each time that a requirement is checked, with the animal and any housemate.
fn each_scene(
  household: Household,
  requirement: Requirement,
  newcomers: [Party],
  visit: fn(Scene, Party, read Party?),
) {
  is_within_bond = newcomers.size > 1 and requirement.applies_within_bond()
  for at, newcomer in newcomers {
    if requirement.scope == :home {
      visit(household.scene(newcomer), newcomer, none)
      continue
    }

    partners: [Party] = if is_within_bond { newcomers[at + 1..] } else { [] }
    for others in [household.pets[..], household.rescue_animals[..], partners] {
      for other in others {
        visit(household.shared_scene(newcomer, other), newcomer, other)
        visit(household.shared_scene(other, newcomer), other, newcomer)
      }
    }
  }
}

// The animals for which a requirement is broken or undecided.
pub fn concerned(household: Household, requirement: Requirement, newcomers: [Party]) -> List<Who> {
  outcome = household.truth(requirement, newcomers)
  var animals = Set<Who>()
  each_scene(household, requirement, newcomers, (scene, animal, housemate) => {
    if outcome == :yes or scene.truth(requirement) != outcome { return }
    animals.add(animal.who)
    if housemate is some(other) { animals.add(other.who) }
  })

  animals.keys()
}

spec fn asks(
  question: Question,
  requirement: Requirement,
  scene: Scene,
  subject: Subject,
  party: Party,
) -> Bool {
  question.about == party.who
    and truth.waits_for(requirement, scene, FieldRef { subject, key: question.field })
}

spec fn waits_between(
  household: Household,
  requirement: Requirement,
  animal: Party,
  housemate: Party,
  question: Question,
) -> Bool {
  scene = household.shared_scene(animal, housemate)
  asks(question, requirement, scene, :animal, animal)
    or asks(question, requirement, scene, :housemate, housemate)
    or asks(question, requirement, scene, :home, household.home)
}

spec fn waits_among(
  household: Household,
  requirement: Requirement,
  newcomer: Party,
  others: [Party],
  question: Question,
) -> Bool {
  any other in others {
    waits_between(household, requirement, newcomer, other, question)
      or waits_between(household, requirement, other, newcomer, question)
  }
}

spec fn waits_with(
  household: Household,
  requirement: Requirement,
  newcomers: [Party],
  at: Int,
  question: Question,
) -> Bool {
  newcomer = newcomers.get(at) else return false
  if requirement.scope == :home {
    scene = household.scene(newcomer)
    return asks(question, requirement, scene, :animal, newcomer)
      or asks(question, requirement, scene, :home, household.home)
  }

  waits_among(household, requirement, newcomer, household.pets, question)
    or waits_among(household, requirement, newcomer, household.rescue_animals, question)
    or (requirement.applies_within_bond()
      and waits_among(household, requirement, newcomer, newcomers[at + 1..], question))
}

// One of the times that the requirement is checked, it's undecided and waiting for this answer.
pub spec fn is_waiting(
  household: Household,
  requirement: Requirement,
  newcomers: [Party],
  question: Question,
) -> Bool {
  any at in 0..newcomers.size { waits_with(household, requirement, newcomers, at, question) }
}

// Adds the questions that leave a requirement undecided for any of these animals.
pub fn add_missing(
  edit questions: Set<Question>,
  household: Household,
  requirement: Requirement,
  newcomers: [Party],
) {
  claim every question in questions {
    (old questions).has(question) or is_waiting(household, requirement, newcomers, question)
  }

  each_scene(household, requirement, newcomers, (scene, animal, housemate) => {
    invariant every question in questions {
      (old questions).has(question) or is_waiting(household, requirement, newcomers, question)
    }

    for field in scene.missing(requirement) {
      about = match field.subject {
        :animal => animal.who
        :home => household.home.who
        :housemate => housemate?.who else panic("only a housemate requirement reads a housemate")
      }

      questions.add(Question { about, field: field.key })
    }
  })
}
