// What the routes for animals' profiles, copies and bonds share.
import error
import json { Json }
import ./fields { Name, SharedAnswers }
import ./profiles { SentAnswers }
import ./state { Animal, State }

pub const max_bond = 30  // No home can take more.

pub data SentAnimal is Json { name: Name, answers: SentAnswers = Map() }

// Fails with 413 if an animal with this name and these answers would be too large.
pub fn check_size(name: Name, answers: SharedAnswers) {
  profiles.check_size(SentAnimal { name, answers: profiles.as_sent(answers) })
}

// `home` is null while the animal is waiting for one, and `offered_to` unless it has an open offer.
pub data AnimalReply {
  id: Text,
  name: Text,
  answers: SharedAnswers,
  bonded_with: List<Text>,
  home: Text?,
  offered_to: Text?,
}

pub AnimalReply is Json { writes_null = true }

pub fn AnimalReply.new(state: State, id: Str, animal: Animal) -> AnimalReply {
  home = state.placements.get(animal.group)?.home
  offered_to = state.offers.get(animal.group)?.home
  bonded_with = state.animals_in(animal.group).filter(other => other != id)
  AnimalReply { id, name: animal.name, answers: animal.answers, bonded_with, home, offered_to }
}

// Fails with 404 if there's no such animal, and with 409 if it's placed or offered.
pub fn waiting_animal(state: State, id: Str) -> Animal {
  animal = error.found(state.animals.get(id))
  if state.placements.has(animal.group) {
    fail error.conflict("end this animal's placement first", code: "placed")
  }

  if state.offers.has(animal.group) {
    fail error.conflict("withdraw this animal's offer first", code: "offered")
  }

  animal
}
