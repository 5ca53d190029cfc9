// Each fosterer keeps the profile of their own home, and coordinators can read them all.
import error
import json { Json }
import server/http { Patch, Request, Response, SignedIn, Staff }
import server/private_rows { Private }
import server/saved_state { Tx }
import server/verbs { Verbs }
import ./access { Viewer }
import ./fields { Name, no_options_seen, OptionsSeen, SharedAnswers }
import ./fit
import ./matching { Named }
import ./paging { Page, Wanted }
import ./profiles { SentAnswers }
import ./rescue
import ./residents
import ./state { Capacity, database, Home, Pets, State }

pub fn add_routes(edit router: http.Router<Text>) {
  router.read("GET /home", show_own)
  router.write("PUT /home", replace_own)
  router.write("PATCH /home", change_own)
  router.read("GET /homes", list)
  router.read("GET /homes/:id", show)
}

// `pets` has no default, since leaving it out mustn't be taken to mean that there are none. A pet
// that's null isn't there, so that's how a PATCH removes one.
data SentHome is Json {
  name: Name,
  capacity: Capacity,
  answers: SentAnswers = Map(),
  pets: Map<Name, SentAnswers?>,
}

fn SentHome.new(home: Home) -> SentHome {
  var pets = Map<Name, SentAnswers?>()
  for name, answers in home.pets { pets[name] = some(profiles.as_sent(answers)) }
  SentHome {
    name: home.name,
    capacity: home.capacity,
    answers: profiles.as_sent(home.answers),
    pets,
  }
}

// `named` has just the answers that the request sent. Any others are from the `saved` profile.
fn SentHome.checked(self, state: State, named: SentHome, saved: Home?) -> Home {
  claim if succeeds { fit.home_fits(state, result) }

  var pets = Map<Name, SharedAnswers>(), options_seen_by_pet = Map<Name, OptionsSeen>()
  for name, pet in @pets {
    answers = profiles.checked_answers(state, :animal, pet else continue, "pets.{name}")
    of_pet = if named.pets.get(name) is some(some(sent)) { sent } else { SentAnswers() }
    before = saved?.options_seen_for(name) else no_options_seen()
    seen = profiles.options_seen(state.added(:animal), answers, of_pet, before)
    if not seen.is_empty() { options_seen_by_pet[name] = seen }
    pets[name] = answers
  }

  answers = profiles.checked_answers(state, :home, @answers, "answers")
  home = Home {
    name: @name,
    capacity: @capacity,
    answers,
    pets: error.check_field("pets", Pets.of(pets), "must be at most 30"),
    options_seen: profiles.options_seen(
      state.added(:home),
      answers,
      named.answers,
      saved?.options_seen else no_options_seen(),
    ),
    options_seen_by_pet,
  }

  profiles.check_size(SentHome(home))
  home
}

data HomeReply is Json {
  id: Text,
  name: Text,
  capacity: Int,
  answers: SharedAnswers,
  pets: Map<Name, SharedAnswers>,
  fosters: List<Named>,
}

fn HomeReply.new(state: State, id: Str, home: Home) -> HomeReply {
  Home { name, capacity, answers, pets, .. } = home
  fosters = rescue.names(state, state.fosters_in(id))
  HomeReply { id, name, capacity, answers, pets, fosters }
}

fn find(state: State, viewer: Viewer, id: Str) -> HomeReply {
  HomeReply(state, id, error.found(access.home(state, viewer, id)))
}

fn show_own(caller: SignedIn<Text>, request: Request) -> HomeReply {
  database.read(request, state => find(state, access.as_member(caller), caller.id))
}

fn show(caller: Staff<Text>, request: Request, id: Str) -> HomeReply {
  database.read(request, state => find(state, access.as_staff(caller), id))
}

fn list(caller: Staff<Text>, request: Request, wanted: Wanted) -> Page<HomeReply> {
  database.read(request, state => {
    viewer = access.as_staff(caller)
    Page(state.homes.all().page(wanted.from, wanted.limit, (id, stored) => {
      HomeReply(state, id, try access.read_home(viewer, stored))
    }))
  })
}

fn save_own(edit state: State, tx: Tx, home: Home) -> Response {
  proved require fit.home_fits(state, home)
  claim if succeeds {
    access.saved_home(state, tx.user_id) is some(saved) and fit.home_fits(state, saved)
  }

  claim if succeeds { residents.has_room_for_its_fosters(state, tx.user_id) }

  fosters = state.fosters_in(tx.user_id)
  foster_count = fosters.size
  if home.capacity < foster_count {
    fail error.conflict(
      "the capacity can't be below the {foster_count} placed here",
      code: "has_fosters",
    )
  }

  status: u16 = if state.homes.has(tx.user_id) { 200 } else { 201 }
  state.homes.put(tx.user_id, Private(tx.user_id, home))
  proof residents.fosters_are_among(state, tx.user_id, fosters)
  prove identical(access.saved_home(state, tx.user_id), some(home))
  http.json_of(status, HomeReply(state, tx.user_id, home))
}

fn replace_own(caller: SignedIn<Text>, request: Request, sent: SentHome) -> Response {
  // The sender may mean a pet about which nothing is known, so it can't just be left out.
  if sent.pets.any((_, pet) => pet is none) {
    fail error.with_field(error.bad_request("can't have a pet that's null"), "pets")
  }

  database.write(request, caller, (state, tx) => {
    save_own(edit state, tx, sent.checked(state, named: sent, saved: none))
  })
}

fn change_own(caller: SignedIn<Text>, request: Request, patch: Patch<SentHome>) -> Response {
  database.write(request, caller, (state, tx) => {
    saved = error.found(access.home(state, access.as_writer(tx), tx.user_id))
    sent = patch.applied_to(SentHome(saved))

    // Only the answers that the patch names are given for today's options, even if they're
    // unchanged. A `Patch` can't be read, so applying it to a blank profile is how to find out
    // which those are.
    named = patch.applied_to(SentHome { name: saved.name, capacity: saved.capacity, pets: Map() })
    save_own(edit state, tx, sent.checked(state, named, saved))
  })
}
