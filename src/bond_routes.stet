// Coordinators say which animals are bonded.
import error
import json { Json }
import server/http { Created, Reply, Request, Response, Staff }
import server/verbs { Verbs }
import ./animals { max_bond, waiting_animal }
import ./state { Animal, database }

pub fn add_routes(edit router: http.Router<Text>) {
  router.write("POST /bonds", bond)
  router.write("DELETE /animals/:id/bond", unbond)
}

type Bonded = List<Text>
  where 2 <= it.size <= max_bond and Set.of(it).size == it.size, "must be 2 to 30 different animals"

data Bond is Json { animals: Bonded }

// A bond is taken as word that its animals get along, so this draws nobody into one without their
// being named in it.
fn bond(caller: Staff<Text>, request: Request, new: Bond) -> Response {
  database.write(request, caller, (state, tx) => {
    for id in new.animals {
      partners = state.animals_in(waiting_animal(state, id).group)
      if not partners.all(partner => new.animals.has(partner)) {
        fail error.conflict(
          "name all of an existing bond's animals, or end it first",
          code: "bonded",
        )
      }
    }

    group = state.new_group(edit tx)
    for id in new.animals {
      state.animals.put(id, Animal { ..waiting_animal(state, id), group })
    }

    Created(new).respond()
  })
}

// The rest of its group stay bonded to each other.
fn unbond(caller: Staff<Text>, request: Request, id: Str) -> Response {
  database.write(request, caller, (state, tx) => {
    state.animals.put(id, Animal { ..waiting_animal(state, id), group: state.new_group(edit tx) })
    http.empty(204)
  })
}
