// Coordinators place animals in homes, and end those placements.
import error
import format { Flat }
import json { Json }
import server/http { Created, Reply, Request, Response, Staff }
import server/saved_state { Tx }
import server/verbs { Verbs }
import ./access
import ./paging { Page, Wanted }
import ./pairings { Filter, Pairing }
import ./proposals
import ./rescue
import ./residents
import ./state { database, Placement, State }

pub fn add_routes(edit router: http.Router<Text>) {
  router.read("GET /placements", list)
  router.write("POST /placements", begin)
  router.write("DELETE /placements/:id", end)
}

// The pairing is judged by today's answers and requirements, so it may no longer be suitable.
data PlacementReply is Json { id: Text, since: Moment, pairing: Flat<Pairing> }

fn PlacementReply.new(placement: Placement, take pairing: Pairing) -> PlacementReply {
  PlacementReply { id: placement.id, since: placement.since, pairing: Flat(pairing) }
}

fn list(
  caller: Staff<Text>,
  request: Request,
  wanted: Wanted,
  filter: Filter,
) -> Page<PlacementReply> {
  database.read(request, state => {
    (viewer, requirements) = (access.as_staff(caller), state.requirements.all().to_map())
    Page(state.placements.all().page(wanted.from, wanted.limit, (group_id, placement) => {
      household = rescue.around_placement(state, viewer, placement.home, group_id)
      pairing = pairings.summary(requirements, household, rescue.group(state, group_id).animals)
      if filter.allows(pairing) { PlacementReply(placement, pairing) } else { none }
    }))
  })
}

data NewPlacement is Json { animal: Text, home: Text }

// The pairing is judged in the change that saves it, so that two at once can't both take a place.
fn begin(caller: Staff<Text>, request: Request, new: NewPlacement) -> Response {
  database.write(request, caller, (state, tx) => place_if_suitable(edit state, edit tx, new))
}

fn place_if_suitable(edit state: State, edit tx: Tx, new: NewPlacement) -> Response {
  claim residents.new_placements_suit_everyone(old state, state)
  claim residents.homes_keep_room(old state, state)
  claim residents.offers_keep_their_places(old state, state)
  claim if residents.declines_hold(old state) { residents.declines_hold(state) }

  proposal = proposals.look_up(state, tx, new.animal, new.home)
  match state.offers.get(proposal.group.id) {
    some(offer) => if offer.home != new.home {
      fail error.conflict("this animal is offered to another home", code: "offered")
    }
    none => if state.placements.has(proposal.group.id) {
      fail error.conflict("this animal is already in a home", code: "placed")
    }
  }

  pairing = proposal.judge(state)
  if pairing.verdict != :suitable { return proposals.refusal(pairing) }

  placement = proposals.save_placement(edit state, edit tx, proposal)
  Created(PlacementReply(placement, pairing)).respond()
}

fn end(caller: Staff<Text>, request: Request, id: Str) -> Response {
  database.write(request, caller, (state, _) => {
    (group_id, _) = error.found(state.placements.find(it => it.id, id))
    state.placements.remove(group_id)
    http.empty(204)
  })
}
