// Fosterers answer the offers to their own homes.
import error
import json { Json }
import server/http { Request, Response, SignedIn }
import server/saved_state { Tx }
import server/verbs { Verbs }
import ./access
import ./matching { Named }
import ./placement_routes { save_placement }
import ./rescue
import ./state { database, State }

pub fn add_routes(edit router: http.Router<Text>) {
  router.read("GET /home/offers", list)
  router.write("POST /home/offers/:id/accept", accept_offer)
}

// This has no verdict, which would tell them about the animals' answers.
data OwnOffer { id: Text, since: Moment, note: Text?, animals: List<Named> }
OwnOffer is Json { writes_null = true }

data OffersReply is Json { offers: List<OwnOffer> }

fn list(caller: SignedIn<Text>, request: Request) -> OffersReply {
  database.read(request, state => {
    if not state.homes.has(caller.id) { fail error.not_found() }

    offers = state.offers.get_all(state.groups_offered_to(caller.id)).map(((group_id, offer)) => {
      animals = rescue.names(state, state.animals_in(group_id))
      OwnOffer { id: offer.id, since: offer.since, note: offer.note, animals }
    })

    // Ids are in the order that they were made, even if the clock has been set back.
    OffersReply { offers: offers.sorted_by(offer => offer.id[..]) }
  })
}

// Returns the offered group's id. Another home's offer gets the same 404 as one that's closed.
fn offered_group(state: State, tx: Tx, id: Str) -> Text {
  (group_id, offer) = error.found(state.offers.find(it => it.id, id))
  if offer.home != tx.user_id { fail error.not_found() }
  group_id
}

fn accept_offer(caller: SignedIn<Text>, request: Request, id: Str) -> Response {
  database.write(request, caller, (state, tx) => {
    group = rescue.group(state, offered_group(state, tx, id))
    household = rescue.household(state, access.as_writer(tx), tx.user_id, without: group.id)
      else panic("an offer goes with its home")
    requirements = state.requirements.all().values()

    // This doesn't even say whether it's unknown or unsuitable.
    if household.verdict(requirements, group.animals) != :suitable {
      fail error.conflict("this offer can't be accepted as things stand", code: "not_suitable")
    }

    _ = save_placement(edit state, edit tx, requirements, group, tx.user_id, household)
    http.empty(204)
  })
}
