// Coordinators enter a litter by copying one of its animals.
import error
import json { Json }
import server/http { Created, Reply, Request, Response, Staff }
import server/saved_state { Tx }
import server/verbs { Verbs }
import ./animals { AnimalReply, max_bond, waiting_animal }
import ./fields { Name }
import ./state { Animal, database, State }

pub fn add_routes(edit router: http.Router<Text>) {
  router.write("POST /animals/:id/copies", copy_animal)
}

// With the original, that's as many as a bond can have.
type Names = List<Name> where 1 <= it.size < max_bond, "must be 1 to 29 names"

data WantedCopies is Json { names: Names, bonded: Bool = false }
data CopiesReply is Json { animals: List<AnimalReply> }

fn copy_animal(caller: Staff<Text>, request: Request, id: Str, wanted: WantedCopies) -> Response {
  database.write(request, caller, (state, tx) => {
    copies = state.animals.get_all(add_copies(edit state, edit tx, id, wanted))
    replies = copies.map(((copy_id, animal)) => AnimalReply(state, copy_id, animal))
    Created(CopiesReply { animals: replies }).respond()
  })
}

// Its answers are given for the same options as the original's, and it has no home and no offer.
spec fn is_fresh_copy(state: State, made: Animal, original: Animal, name: Name) -> Bool {
  made.name == name
    and identical(made.answers, original.answers)
    and identical(made.options_seen, original.options_seen)
    and state.placements.row(made.group) is none
    and state.offers.row(made.group) is none
}

// `ids` are new, and each is a fresh copy with the name at its position in `wanted`.
spec fn are_new_copies(
  before: State,
  after: State,
  ids: [Text],
  original: Animal,
  wanted: WantedCopies,
) -> Bool {
  every at, id in ids {
    before.animals.row(id) is none
      and after.animals.row(id) is some(made)
      and is_fresh_copy(after, made, original, wanted.names[at])
      and (if wanted.bonded { made.group == original.group })
  }
}

spec fn keeps_every_animal(before: State, after: State) -> Bool {
  every id: Text {
    if before.animals.row(id) is not none {
      identical(after.animals.row(id), before.animals.row(id))
    }
  }
}

// Fails unless these copies can be made of it.
fn checked_original(state: State, id: Str, wanted: WantedCopies) -> Animal {
  // A copy has no home and no offer, so it can't be bonded to an animal that has either.
  original = if wanted.bonded {
    waiting_animal(state, id)
  } else {
    error.found(state.animals.get(id))
  }

  if wanted.bonded and state.animals_in(original.group).size + wanted.names.size > max_bond {
    fail error.conflict("a bond can't have over 30 animals", code: "bond_too_large")
  }

  if not state.accepts(:animal, original.answers) { panic("every saved answer fits its field") }
  for name in wanted.names { animals.check_size(name, original.answers) }
  original
}

// Returns the copies' ids, in the order of their names.
fn add_copies(edit state: State, edit tx: Tx, id: Str, wanted: WantedCopies) -> List<Text> {
  claim identical(state, State { ..old state, animals: state.animals })
  claim if fails { identical(state, old state) }
  claim keeps_every_animal(old state, state)
  claim if succeeds {
    result.size == wanted.names.size
      and result.all_distinct(copy_id => copy_id)
      and state.animals.size() == (old state).animals.size() + wanted.names.size
  }

  claim if succeeds {
    (old state).animals.row(id) is some(original)
      and are_new_copies(old state, state, result, original, wanted)
  }

  original = checked_original(state, id, wanted)
  var ids = List<Text>()
  for done, name in wanted.names {
    invariant ids.size == done
    invariant keeps_every_animal(old state, state)

    // The last claim holds of the copies so far.
    invariant are_new_copies(old state, state, ids, original, wanted)

    copy_id = tx.new_id()
    group = if wanted.bonded { original.group } else { state.new_group(edit tx) }

    // It keeps `options_seen`, since nobody has been asked about any later option.
    state.animals.insert(copy_id, Animal { ..original, name, group })
    ids.push(copy_id)
  }

  ids
}
