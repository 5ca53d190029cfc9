// Coordinators offer animals to fosterers, and withdraw those offers.
import error
import format { Flat }
import json { Json }
import server/http { Created, Reply, Request, Response, Staff }
import server/saved_state { Tx }
import server/verbs { Verbs }
import ./access
import ./fields { Words }
import ./paging { Page, Wanted }
import ./pairings { Filter, Pairing }
import ./proposals
import ./rescue
import ./residents
import ./state { database, Offer, State }

pub fn add_routes(edit router: http.Router<Text>) {
  router.read("GET /offers", list)
  router.write("POST /offers", make)
  router.write("DELETE /offers/:id", withdraw)
}

// The pairing is judged by today's answers and requirements, so it may no longer be suitable.
data OfferReply { id: Text, since: Moment, note: Text?, pairing: Flat<Pairing> }
OfferReply is Json { writes_null = true }

fn OfferReply.new(offer: Offer, take pairing: Pairing) -> OfferReply {
  OfferReply { id: offer.id, since: offer.since, note: offer.note, pairing: Flat(pairing) }
}

fn list(caller: Staff<Text>, request: Request, wanted: Wanted, filter: Filter) -> Page<OfferReply> {
  database.read(request, state => {
    (viewer, requirements) = (access.as_staff(caller), state.requirements.all().to_map())
    Page(state.offers.all().page(wanted.from, wanted.limit, (group_id, offer) => {
      household = rescue.around_offer(state, viewer, offer.home, group_id)
      pairing = pairings.summary(requirements, household, rescue.group(state, group_id).animals)
      if filter.allows(pairing) { OfferReply(offer, pairing) } else { none }
    }))
  })
}

data NewOffer is Json { animal: Text, home: Text, note: Words? }

// The pairing is judged in the change that saves it, so that two at once can't both hold a place.
fn make(caller: Staff<Text>, request: Request, new: NewOffer) -> Response {
  database.write(request, caller, (state, tx) => offer_if_suitable(edit state, edit tx, new))
}

fn offer_if_suitable(edit state: State, edit tx: Tx, new: NewOffer) -> Response {
  claim residents.offers_keep_their_places(old state, state)
  claim if residents.declines_hold(old state) { residents.declines_hold(state) }

  proposal = proposals.look_up(state, tx, new.animal, new.home)
  if state.offers.has(proposal.group.id) {
    fail error.conflict("this animal already has an open offer", code: "offered")
  }

  if state.placements.get(proposal.group.id) is some(placement) and placement.home == new.home {
    fail error.conflict("this animal is already in that home", code: "placed")
  }

  pairing = proposal.judge(state)
  if pairing.verdict != :suitable { return proposals.refusal(pairing) }

  offer = proposals.save_offer(edit state, edit tx, proposal, new.note)
  Created(OfferReply(offer, pairing)).respond()
}

fn withdraw(caller: Staff<Text>, request: Request, id: Str) -> Response {
  database.write(request, caller, (state, _) => {
    (group_id, _) = error.found(state.offers.find(it => it.id, id))
    state.offers.remove(group_id)
    http.empty(204)
  })
}
