// Fosterers answer the offers to their own homes.
import error
import json { Json }
import server/http { Body, Later, Request, Response, SignedIn }
import server/saved_state { Tx }
import server/verbs { Verbs }
import ./access
import ./fields { Words }
import ./matching { Named, Reason }
import ./pairings { Declined }
import ./proposals { Proposal }
import ./rescue
import ./state { database, Decline, State }

pub fn add_routes(edit router: http.Router<Text>) {
  router.read("GET /home/offers", list)
  router.write("POST /home/offers/:id/accept", accept_offer)
  router.write("POST /home/offers/:id/decline", decline_offer)
  router.write("DELETE /home/declined/:animal", take_back)
}

// This has no verdict, which would tell them about the animals' answers.
data OwnOffer { id: Text, since: Moment, note: Text?, animals: List<Named> }
OwnOffer is Json { writes_null = true }

data OffersReply is Json { offers: List<OwnOffer>, declined: List<Declined> }

fn list(caller: SignedIn<Text>, request: Request) -> OffersReply {
  database.read(request, state => {
    if not state.homes.has(caller.id) { fail error.not_found() }

    offers = state.offers.get_all(state.groups_offered_to(caller.id)).map(((group_id, offer)) => {
      animals = rescue.names(state, state.animals_in(group_id))
      OwnOffer { id: offer.id, since: offer.since, note: offer.note, animals }
    })

    // Ids are in the order that they were made, even if the clock has been set back.
    declines = state.declines_by(caller.id).sorted_by(((_, decline)) => decline.id[..])
    OffersReply {
      offers: offers.sorted_by(offer => offer.id[..]),
      declined: declines.map(((id, decline)) => {
        name = state.animals.get(id)?.name else panic("a decline goes with its animal")
        Declined { id, name, reason: decline.reason }
      }),
    }
  })
}

// Returns the offered group's id. Another home's offer gets the same 404 as one that's closed.
fn offered_group(state: State, tx: Tx, id: Str) -> Text {
  (group_id, offer) = error.found(state.offers.find(it => it.id, id))
  if offer.home != tx.user_id { fail error.not_found() }
  group_id
}

fn accept_offer(caller: SignedIn<Text>, request: Request, id: Str) -> Response {
  database.write(request, caller, (state, tx) => {
    group = rescue.group(state, offered_group(state, tx, id))
    household = rescue.around_offer(state, access.as_writer(tx), tx.user_id, group.id)

    // This doesn't even say whether it's unknown or unsuitable.
    if household.verdict(state.requirements.all().values(), group.animals) != :suitable {
      fail error.conflict("this offer can't be accepted as things stand", code: "not_suitable")
    }

    _ = proposals.save_placement(edit state, edit tx, Proposal {
      group,
      home_id: tx.user_id,
      household,
    })

    http.empty(204)
  })
}

data SentDecline is Json { reason: Words? }

fn decline_offer(
  caller: SignedIn<Text>,
  request: Request,
  id: Str,
  body: Body,
  sent: Later<SentDecline>,
) -> Response {
  reason: Reason = if body.bytes.is_empty() {
    none
  } else {
    sent.read().reason.map(text => Frozen.of(text))
  }

  database.write(request, caller, (state, tx) => {
    group_id = offered_group(state, tx, id)
    state.offers.remove(group_id)
    for animal_id in state.animals_in(group_id) {
      state.declines.put((tx.user_id, animal_id), Decline { id: tx.new_id(), reason })
    }

    http.empty(204)
  })
}

fn take_back(caller: SignedIn<Text>, request: Request, animal: Str) -> Response {
  database.write(request, caller, (state, tx) => {
    _ = error.found(state.declines.get((tx.user_id, animal)))
    state.declines.remove((tx.user_id, animal))
    http.empty(204)
  })
}
