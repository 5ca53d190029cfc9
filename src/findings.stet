// Why a pairing isn't ideal: which requirements aren't met, for whom, and what's still unanswered.
import json { Json }
import ./fields { Key, Side }
import ./matching { Household, Party, Who }
import ./requirements { Requirement }
import ./truth { Scene }

pub data Question is Json { about: Who, field: Key }

pub fn Question.side(self) -> Side {
  if @about is :home(_) { :home } else { :animal }
}

// Calls `visit` for each time that a requirement is checked, with the animal and any housemate.
fn each_scene(
  household: Household,
  requirement: Requirement,
  newcomers: [Party],
  visit: fn(Scene, Party, read Party?),
) {
  is_within_bond = newcomers.size > 1 and requirement.applies_within_bond()
  for at, newcomer in newcomers {
    if requirement.scope == :home {
      visit(household.scene(newcomer), newcomer, none)
      continue
    }

    partners: [Party] = if is_within_bond { newcomers[at + 1..] } else { [] }
    for others in [household.pets[..], household.fosters[..], partners] {
      for other in others {
        visit(household.shared_scene(newcomer, other), newcomer, other)
        visit(household.shared_scene(other, newcomer), other, newcomer)
      }
    }
  }
}

// The animals for which a requirement is broken or undecided.
pub fn concerned(household: Household, requirement: Requirement, newcomers: [Party]) -> List<Who> {
  outcome = household.truth(requirement, newcomers)
  var animals = Set<Who>()
  each_scene(household, requirement, newcomers, (scene, animal, housemate) => {
    if outcome == :yes or scene.truth(requirement) != outcome { return }
    animals.add(animal.who)
    if housemate is some(other) { animals.add(other.who) }
  })

  animals.keys()
}

// Adds the questions that leave a requirement undecided for any of these animals.
pub fn add_missing(
  edit questions: Set<Question>,
  household: Household,
  requirement: Requirement,
  newcomers: [Party],
) {
  each_scene(household, requirement, newcomers, (scene, animal, housemate) => {
    for field in scene.missing(requirement) {
      about = match field.subject {
        :animal => animal.who
        :home => household.home.who
        :housemate => housemate?.who else panic("only a housemate requirement reads a housemate")
      }

      questions.add(Question { about, field: field.key })
    }
  })
}
