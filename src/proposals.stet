// What placing, offering and accepting share: a group and a home are looked up, judged, and then
// refused or saved, all in one change.
import error
import json { Json }
import server/http { Response }
import server/saved_state { Tx }
import ./access
import ./fields { Words }
import ./matching { Household }
import ./pairings { Pairing }
import ./rescue { Group }
import ./residents
import ./state { Offer, Placement, State }

// A group, and the home that it would go to. `household` leaves the group itself out.
pub data Proposal { group: Group, home_id: Text, household: Household }

// Nobody has been left out of it.
pub spec fn Proposal.is_whole(self, state: State) -> Bool {
  residents.is_whole_group(state, @group.id, @group.animals)
    and residents.is_whole_household(state, @home_id, @group.id, @household)
    and residents.has_every_offer(state, @home_id, @group.id, @household)
    and residents.has_every_decline(state, @home_id, @household)
}

pub spec fn Proposal.suits(self, state: State) -> Bool {
  residents.suits_by_saved_requirements(state, @household, @group.animals)
}

// Fails with 404 unless both exist.
pub fn look_up(state: State, tx: Tx, animal_id: Str, home_id: Str) -> Proposal {
  claim if succeeds { result.home_id == home_id and result.is_whole(state) }

  group = rescue.group_of(state, animal_id) else fail error.not_found("there's no such animal")
  household = rescue.household(state, access.as_writer(tx), home_id, without: group.id)
    else fail error.not_found("there's no such home")
  Proposal { group, home_id, household }
}

pub fn Proposal.judge(self, state: State) -> Pairing {
  claim if result.verdict == :suitable { @suits(state) }

  rescue.pairing(state, @household, @group)
}

data Refusal is Json { error: Text, message: Text, pairing: Pairing }

// This gives the reasons, so it's only for coordinators.
pub fn refusal(take pairing: Pairing) -> Response {
  message = "this pairing is {pairing.verdict}"
  http.json(409, json.encode(Refusal { error: "not_suitable", message, pairing }))
}

// This takes the place of any offer or placement that the group had.
pub fn save_placement(edit state: State, edit tx: Tx, proposal: Proposal) -> Placement {
  proved require proposal.is_whole(state), proposal.suits(state)
  claim residents.new_placements_suit_everyone(old state, state)
  claim residents.homes_keep_room(old state, state)
  claim residents.offers_keep_their_places(old state, state)
  claim if residents.declines_hold(old state) { residents.declines_hold(state) }

  spec before = state
  placement = Placement { id: tx.new_id(), home: proposal.home_id, since: tx.now }
  state.placements.put(proposal.group.id, placement)
  state.offers.remove(proposal.group.id)
  proof suits_the_saved_rows(state, proposal)
  proof residents.only_arrivals_add_fosters(before, state)
  placement
}

pub fn save_offer(edit state: State, edit tx: Tx, proposal: Proposal, note: Words?) -> Offer {
  proved require proposal.is_whole(state), proposal.suits(state)
  proved require state.placements.row(proposal.group.id)?.home != some(proposal.home_id)
  claim residents.offers_keep_their_places(old state, state)
  claim if residents.declines_hold(old state) { residents.declines_hold(state) }

  offer = Offer { id: tx.new_id(), home: proposal.home_id, since: tx.now, note }
  state.offers.insert(proposal.group.id, offer)
  proof suits_the_saved_rows(state, proposal)
  offer
}

proof fn suits_the_saved_rows(state: State, proposal: Proposal) {
  require proposal.is_whole(state), proposal.suits(state)
  claim residents.suits_everyone(state, proposal.group.id, proposal.home_id)
  claim residents.has_room_for_its_fosters(state, proposal.home_id)
  claim residents.has_room_for_its_offers(state, proposal.home_id)

  spec (group, home_id, household) = (proposal.group, proposal.home_id, proposal.household)
  residents.a_suitable_pairing_suits_everyone(state, group.id, home_id, household, group.animals)
  residents.a_pairing_with_room_fits(state, group.id, home_id, household, group.animals)
}
