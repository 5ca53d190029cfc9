// Coordinators keep the profiles of the rescue's animals.
import error
import server/http { Created, Patch, Reply, Request, Response, Staff }
import server/verbs { Verbs }
import ./animals { AnimalReply, SentAnimal, waiting_animal }
import ./fields { no_options_seen, SharedAnswers }
import ./paging { Page, Wanted }
import ./profiles
import ./state { Animal, database, State }

pub fn add_routes(edit router: http.Router<Text>) {
  router.read("GET /animals", list)
  router.read("GET /animals/:id", show)
  router.write("POST /animals", add)
  router.write("PATCH /animals/:id", change)
  router.write("DELETE /animals/:id", remove)
}

fn list(_: Staff<Text>, request: Request, wanted: Wanted) -> Page<AnimalReply> {
  database.read(request, state => {
    Page(
      state.animals.all()
        .page(wanted.from, wanted.limit, (id, animal) => AnimalReply(state, id, animal))
    )
  })
}

fn show(_: Staff<Text>, request: Request, id: Str) -> AnimalReply {
  database.read(request, state => AnimalReply(state, id, error.found(state.animals.get(id))))
}

fn checked_answers(state: State, sent: SentAnimal) -> SharedAnswers {
  answers = profiles.checked_answers(state, :animal, sent.answers, "answers")
  animals.check_size(sent.name, answers)
  answers
}

fn add(caller: Staff<Text>, request: Request, sent: SentAnimal) -> Response {
  database.write(request, caller, (state, tx) => {
    id = tx.new_id()
    answers = checked_answers(state, sent)
    options_seen =
      profiles.options_seen(state.added(:animal), answers, sent.answers, no_options_seen())
    animal = Animal { name: sent.name, answers, group: state.new_group(edit tx), options_seen }

    state.animals.insert(id, animal)
    Created(AnimalReply(state, id, animal)).respond()
  })
}

fn change(caller: Staff<Text>, request: Request, id: Str, patch: Patch<SentAnimal>) -> Response {
  database.write(request, caller, (state, _) => {
    animal = apply_patch(edit state, id, patch)
    http.json_of(200, AnimalReply(state, id, animal))
  })
}

fn apply_patch(edit state: State, id: Str, patch: Patch<SentAnimal>) -> Animal {
  // So an edit never reaches a copy or its original.
  claim state.animals.differs_only_at((old state).animals, id)

  saved = error.found(state.animals.get(id))
  sent = patch.applied_to(SentAnimal { name: saved.name, answers: profiles.as_sent(saved.answers) })
  answers = checked_answers(state, sent)

  // Only the answers that the patch names are given for today's options, even if they're unchanged.
  // A `Patch` can't be read, so applying it to a blank profile is how to find out which those are.
  named = patch.applied_to(SentAnimal { name: saved.name }).answers
  options_seen = profiles.options_seen(state.added(:animal), answers, named, saved.options_seen)
  animal = Animal { ..saved, name: sent.name, answers, options_seen }
  state.animals.put(id, animal)
  animal
}

fn remove(caller: Staff<Text>, request: Request, id: Str) -> Response {
  database.write(request, caller, (state, _) => {
    _ = waiting_animal(state, id)
    state.remove_animal(id)
    http.empty(204)
  })
}
