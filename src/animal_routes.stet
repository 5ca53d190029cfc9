// Coordinators keep the profiles of the rescue's animals, and say which are bonded.
import error
import json { Json }
import server/http { Created, Patch, Reply, Request, Response, Staff }
import server/saved_state { Tx }
import server/verbs { Verbs }
import ./fields { Name, no_options_seen, SharedAnswers }
import ./paging { Page, Wanted }
import ./profiles { SentAnswers }
import ./state { Animal, database, State }

const max_bond = 30  // No home can take more.

pub fn add_routes(edit router: http.Router<Text>) {
  router.read("GET /animals", list)
  router.read("GET /animals/:id", show)
  router.write("POST /animals", add)
  router.write("POST /animals/:id/copies", copy_animal)
  router.write("PATCH /animals/:id", change)
  router.write("DELETE /animals/:id", remove)
  router.write("POST /bonds", bond)
  router.write("DELETE /animals/:id/bond", unbond)
}

data SentAnimal is Json { name: Name, answers: SentAnswers = Map() }

// `home` is null while the animal is waiting for one, and `offered_to` unless it has an open offer.
data AnimalReply {
  id: Text,
  name: Text,
  answers: SharedAnswers,
  bonded_with: List<Text>,
  home: Text?,
  offered_to: Text?,
}

AnimalReply is Json { writes_null = true }

fn AnimalReply.new(state: State, id: Str, animal: Animal) -> AnimalReply {
  home = state.placements.get(animal.group)?.home
  offered_to = state.offers.get(animal.group)?.home
  bonded_with = state.animals_in(animal.group).filter(other => other != id)
  AnimalReply { id, name: animal.name, answers: animal.answers, bonded_with, home, offered_to }
}

fn list(_: Staff<Text>, request: Request, wanted: Wanted) -> Page<AnimalReply> {
  database.read(request, state => {
    Page(
      state.animals.all()
        .page(wanted.from, wanted.limit, (id, animal) => AnimalReply(state, id, animal))
    )
  })
}

fn show(_: Staff<Text>, request: Request, id: Str) -> AnimalReply {
  database.read(request, state => AnimalReply(state, id, error.found(state.animals.get(id))))
}

fn checked_answers(state: State, sent: SentAnimal) -> SharedAnswers {
  answers = profiles.checked_answers(state, :animal, sent.answers, "answers")
  profiles.check_size(SentAnimal { name: sent.name, answers: profiles.as_sent(answers) })
  answers
}

fn add(caller: Staff<Text>, request: Request, sent: SentAnimal) -> Response {
  database.write(request, caller, (state, tx) => {
    id = tx.new_id()
    answers = checked_answers(state, sent)
    options_seen =
      profiles.options_seen(state.added(:animal), answers, sent.answers, no_options_seen())
    animal = Animal { name: sent.name, answers, group: state.new_group(edit tx), options_seen }

    state.animals.insert(id, animal)
    Created(AnimalReply(state, id, animal)).respond()
  })
}

// With the original, that's as many as a bond can have.
type Names = List<Name> where 1 <= it.size < max_bond, "must be 1 to 29 names"

data WantedCopies is Json { names: Names, bonded: Bool = false }
data CopiesReply is Json { animals: List<AnimalReply> }

fn copy_animal(caller: Staff<Text>, request: Request, id: Str, wanted: WantedCopies) -> Response {
  database.write(request, caller, (state, tx) => {
    copies = state.animals.get_all(add_copies(edit state, edit tx, id, wanted))
    animals = copies.map(((copy_id, animal)) => AnimalReply(state, copy_id, animal))
    Created(CopiesReply { animals }).respond()
  })
}

// Its answers are given for the same options as the original's, and it has no home and no offer.
spec fn is_fresh_copy(state: State, made: Animal, original: Animal, name: Name) -> Bool {
  made.name == name
    and identical(made.answers, original.answers)
    and identical(made.options_seen, original.options_seen)
    and state.placements.row(made.group) is none
    and state.offers.row(made.group) is none
}

// Returns the copies' ids, in the order of their names.
fn add_copies(edit state: State, edit tx: Tx, id: Str, wanted: WantedCopies) -> List<Text> {
  // No animal that was there changes, and each name makes a new one with the original's answers.
  claim identical(state, State { ..old state, animals: state.animals })
  claim if fails { identical(state, old state) }
  claim if succeeds {
    result.size == wanted.names.size
      and result.all_distinct(copy_id => copy_id)
      and state.animals.size() == (old state).animals.size() + wanted.names.size
  }

  claim every other: Text {
    if (old state).animals.row(other) is not none {
      identical(state.animals.row(other), (old state).animals.row(other))
    }
  }

  claim if succeeds {
    (old state).animals.row(id) is some(original) and every at, copy_id in result {
      (old state).animals.row(copy_id) is none
        and state.animals.row(copy_id) is some(made)
        and is_fresh_copy(state, made, original, wanted.names[at])
        and (if wanted.bonded { made.group == original.group })
    }
  }

  // A copy has no home and no offer, so it can't be bonded to an animal that has either.
  original = if wanted.bonded {
    waiting_animal(state, id)
  } else {
    error.found(state.animals.get(id))
  }

  if wanted.bonded and state.animals_in(original.group).size + wanted.names.size > max_bond {
    fail error.conflict("a bond can't have over 30 animals", code: "bond_too_large")
  }

  if not state.accepts(:animal, original.answers) { panic("every saved answer fits its field") }
  for name in wanted.names {
    profiles.check_size(SentAnimal { name, answers: profiles.as_sent(original.answers) })
  }

  var ids = List<Text>()
  for done, name in wanted.names {
    // Without these, the proof takes a long search.
    invariant ids.size == done
    invariant every other: Text {
      if (old state).animals.row(other) is not none {
        identical(state.animals.row(other), (old state).animals.row(other))
      }
    }

    invariant every at, made_id in ids {
      (old state).animals.row(made_id) is none
        and state.animals.row(made_id) is some(made)
        and is_fresh_copy(state, made, original, wanted.names[at])
        and (if wanted.bonded { made.group == original.group })
    }

    copy_id = tx.new_id()
    group = if wanted.bonded { original.group } else { state.new_group(edit tx) }

    // It keeps `options_seen`, since nobody has been asked about any later option.
    state.animals.insert(copy_id, Animal { ..original, name, group })
    ids.push(copy_id)
  }

  ids
}

fn change(caller: Staff<Text>, request: Request, id: Str, patch: Patch<SentAnimal>) -> Response {
  database.write(request, caller, (state, _) => {
    animal = apply_patch(edit state, id, patch)
    http.json_of(200, AnimalReply(state, id, animal))
  })
}

fn apply_patch(edit state: State, id: Str, patch: Patch<SentAnimal>) -> Animal {
  // So an edit never reaches a copy or its original.
  claim state.animals.differs_only_at((old state).animals, id)

  saved = error.found(state.animals.get(id))
  sent = patch.applied_to(SentAnimal { name: saved.name, answers: profiles.as_sent(saved.answers) })
  answers = checked_answers(state, sent)
  named = patch.applied_to(SentAnimal { name: saved.name }).answers
  options_seen = profiles.options_seen(state.added(:animal), answers, named, saved.options_seen)
  animal = Animal { ..saved, name: sent.name, answers, options_seen }
  state.animals.put(id, animal)
  animal
}

fn waiting_animal(state: State, id: Str) -> Animal {
  animal = error.found(state.animals.get(id))
  if state.placements.has(animal.group) {
    fail error.conflict("end this animal's placement first", code: "placed")
  }

  if state.offers.has(animal.group) {
    fail error.conflict("withdraw this animal's offer first", code: "offered")
  }

  animal
}

fn remove(caller: Staff<Text>, request: Request, id: Str) -> Response {
  database.write(request, caller, (state, _) => {
    _ = waiting_animal(state, id)
    state.remove_animal(id)
    http.empty(204)
  })
}

type Bonded = List<Text>
  where 2 <= it.size <= max_bond and Set.of(it).size == it.size, "must be 2 to 30 different animals"

data Bond is Json { animals: Bonded }

// A bond is taken as word that its animals get along, so this draws nobody into one without their
// being named in it.
fn bond(caller: Staff<Text>, request: Request, new: Bond) -> Response {
  database.write(request, caller, (state, tx) => {
    for id in new.animals {
      partners = state.animals_in(waiting_animal(state, id).group)
      if not partners.all(partner => new.animals.has(partner)) {
        fail error.conflict(
          "name all of an existing bond's animals, or end it first",
          code: "bonded",
        )
      }
    }

    group = state.new_group(edit tx)
    for id in new.animals {
      state.animals.put(id, Animal { ..waiting_animal(state, id), group })
    }

    Created(new).respond()
  })
}

// The rest of its group stay bonded to each other.
fn unbond(caller: Staff<Text>, request: Request, id: Str) -> Response {
  database.write(request, caller, (state, tx) => {
    state.animals.put(id, Animal { ..waiting_animal(state, id), group: state.new_group(edit tx) })
    http.empty(204)
  })
}
