// Coordinators place animals in homes, and end those placements.
import error
import format { Flat }
import json { Json }
import server/http { Created, Reply, Request, Response, Staff }
import server/saved_state { Tx }
import server/verbs { Verbs }
import ./access
import ./matching { Household, Verdict }
import ./paging { Page, Wanted }
import ./pairings { Pairing }
import ./requirements { Requirement }
import ./rescue { Group }
import ./residents
import ./state { database, Placement, State }

pub fn add_routes(edit router: http.Router<Text>) {
  router.read("GET /placements", list)
  router.write("POST /placements", begin)
  router.write("DELETE /placements/:id", end)
}

// The pairing is judged by today's answers and requirements, so it may no longer be suitable.
data PlacementReply is Json { id: Text, since: Moment, pairing: Flat<Pairing> }

fn PlacementReply.new(placement: Placement, take pairing: Pairing) -> PlacementReply {
  PlacementReply { id: placement.id, since: placement.since, pairing: Flat(pairing) }
}

pub data Filter is http.Query { verdict: Verdict? = none }

pub fn Filter.allows(self, pairing: Pairing) -> Bool {
  @verdict is none or @verdict == some(pairing.verdict)
}

fn list(
  caller: Staff<Text>,
  request: Request,
  wanted: Wanted,
  filter: Filter,
) -> Page<PlacementReply> {
  database.read(request, state => {
    (viewer, requirements) = (access.as_staff(caller), state.requirements.all().to_map())
    Page(state.placements.all().page(wanted.from, wanted.limit, (group_id, placement) => {
      household = rescue.around_placement(state, viewer, placement.home, group_id)
      pairing = pairings.summary(requirements, household, rescue.group(state, group_id).animals)
      if filter.allows(pairing) { PlacementReply(placement, pairing) } else { none }
    }))
  })
}

data NewPlacement is Json { animal: Text, home: Text }
data Refusal is Json { error: Text, message: Text, pairing: Pairing }

// This gives the reasons, so it's only for coordinators.
pub fn refusal(take pairing: Pairing) -> Response {
  message = "this pairing is {pairing.verdict}"
  http.json(409, json.encode(Refusal { error: "not_suitable", message, pairing }))
}

// The pairing is judged in the change that saves it, so that two at once can't both take a place.
fn begin(caller: Staff<Text>, request: Request, new: NewPlacement) -> Response {
  database.write(request, caller, (state, tx) => place_if_suitable(edit state, edit tx, new))
}

fn place_if_suitable(edit state: State, edit tx: Tx, new: NewPlacement) -> Response {
  claim residents.new_placements_suit_everyone(old state, state)
  claim residents.homes_keep_room(old state, state)
  claim residents.offers_keep_their_places(old state, state)
  claim if residents.declines_hold(old state) { residents.declines_hold(state) }

  group = rescue.group_of(state, new.animal) else fail error.not_found("there's no such animal")
  household = rescue.household(state, access.as_writer(tx), new.home, without: group.id)
    else fail error.not_found("there's no such home")
  match state.offers.get(group.id) {
    some(offer) => if offer.home != new.home {
      fail error.conflict("this animal is offered to another home", code: "offered")
    }
    none => if state.placements.has(group.id) {
      fail error.conflict("this animal is already in a home", code: "placed")
    }
  }

  requirements = state.requirements.all().to_map()
  pairing =
    pairings.in_full(requirements, household, group.animals, (side, key) => state.field(side, key))
  if pairing.verdict != :suitable { return refusal(pairing) }

  placement = save_placement(edit state, edit tx, requirements.values(), group, new.home, household)
  Created(PlacementReply(placement, pairing)).respond()
}

// Saves a pairing that has been judged suitable, in place of any offer or placement that the group
// had.
pub fn save_placement(
  edit state: State,
  edit tx: Tx,
  requirements: [Requirement],
  group: Group,
  home_id: Str,
  household: Household,
) -> Placement {
  proved require residents.are_all_requirements(state, requirements)
  proved require residents.is_whole_group(state, group.id, group.animals)
  proved require residents.is_whole_household(state, home_id, group.id, household)
  proved require residents.has_every_offer(state, home_id, group.id, household)
  proved require residents.has_every_decline(state, home_id, household)
  proved require household.suits(requirements, group.animals)
  claim residents.new_placements_suit_everyone(old state, state)
  claim residents.homes_keep_room(old state, state)
  claim residents.offers_keep_their_places(old state, state)
  claim if residents.declines_hold(old state) { residents.declines_hold(state) }

  spec before = state
  placement = Placement { id: tx.new_id(), home: home_id, since: tx.now }
  state.placements.put(group.id, placement)
  state.offers.remove(group.id)
  proof residents.a_suitable_pairing_suits_everyone(
    state, group.id, home_id, requirements, household, group.animals,
  )
  proof residents.a_pairing_with_room_fits(state, group.id, home_id, household, group.animals)
  proof residents.only_arrivals_add_fosters(before, state)
  placement
}

fn end(caller: Staff<Text>, request: Request, id: Str) -> Response {
  database.write(request, caller, (state, _) => {
    (group_id, _) = error.found(state.placements.find(it => it.id, id))
    state.placements.remove(group_id)
    http.empty(204)
  })
}
