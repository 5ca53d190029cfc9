// What it means for a placement or an offer to suit everyone, for a home to have room, and for a
// decline to hold, in terms of the saved rows alone. None of this uses an index or the code that
// gathers a household, so it would notice anyone that those left out. `State.rules` proves each for
// every change. Nothing here runs.
import ./access
import ./fields { Key, Name, Profile, SharedAnswers }
import ./matching { Household, Party }
import ./requirements { Requirement }
import ./state { Animal, Home, State }
import ./truth { is_met, Scene }

// The animal is placed in this home, and isn't of the group `without`.
pub spec fn is_foster_in(state: State, id: Str, home_id: Str, without: Str?) -> Bool {
  state.animals.row(id) is some(animal)
    and state.placements.row(animal.group) is some(placement)
    and placement.home == home_id
    and without != some(animal.group[..])
}

// The animal is offered to this home, and isn't of the group `without`.
pub spec fn is_offered_to(state: State, id: Str, home_id: Str, without: Str?) -> Bool {
  state.animals.row(id) is some(animal)
    and state.offers.row(animal.group) is some(offer)
    and offer.home == home_id
    and without != some(animal.group[..])
}

spec fn counts_in(state: State, id: Str, home_id: Str) -> Bool {
  is_foster_in(state, id, home_id, none) or is_offered_to(state, id, home_id, none)
}

spec fn of_animal(state: State, animal: Animal) -> Profile {
  Profile {
    answers: animal.answers,
    options_seen: animal.options_seen,
    added: state.added(:animal),
  }
}

spec fn of_home(state: State, home: Home) -> Profile {
  Profile { answers: home.answers, options_seen: home.options_seen, added: state.added(:home) }
}

spec fn of_pet(state: State, home: Home, name: Name, answers: SharedAnswers) -> Profile {
  options_seen = home.options_seen_by_pet.get(name) else Frozen.of(Map<Key, Size>())
  Profile { answers, options_seen, added: state.added(:animal) }
}

spec fn get_along(requirement: Requirement, home: Profile, a: Profile, b: Profile) -> Bool {
  is_met(requirement, Scene { animal: a, home, housemate: b })
    and is_met(requirement, Scene { animal: b, home, housemate: a })
}

spec fn is_met_for(
  state: State,
  requirement: Requirement,
  home_id: Str,
  home: Home,
  id: Str,
  newcomer: Animal,
) -> Bool {
  (animal, household) = (of_animal(state, newcomer), of_home(state, home))
  if requirement.scope == :home {
    return is_met(requirement, Scene { animal, home: household, housemate: none })
  }

  (every name, pet in home.pets {
    get_along(requirement, household, animal, of_pet(state, home, name, pet))
  })
    and every other_id: Text {
      if other_id != id
          and state.animals.row(other_id) is some(other)
          and (if other.group == newcomer.group {
            requirement.applies_within_bond()
          } else {
            counts_in(state, other_id, home_id)
          }) {
        get_along(requirement, household, animal, of_animal(state, other))
      }
    }
}

// Every firm requirement is met for each animal of the group, by answers that were given.
pub spec fn suits_everyone(state: State, group: Str, home_id: Str) -> Bool {
  opaque
  access.saved_home(state, home_id) is some(home) and every key: Text {
    every id: Text {
      if state.requirements.row(key) is some(requirement)
          and requirement.strength == :firm
          and state.animals.row(id) is some(newcomer)
          and newcomer.group == group {
        is_met_for(state, requirement, home_id, home, id, newcomer)
      }
    }
  }
}

pub spec fn new_placements_suit_everyone(before: State, after: State) -> Bool {
  every group: Text {
    if after.placements.row(group) is some(placement)
        and before.placements.row(group)?.home != some(placement.home) {
      suits_everyone(after, group, placement.home)
    }
  }
}

spec fn ids_counting_in(state: State, home_id: Str) -> [Text] {
  opaque

  claim result.all_distinct(id => id)
  claim every id: Text { result.has(id) == counts_in(state, id, home_id) }

  state.animals.contents().filter((id, _) => counts_in(state, id, home_id)).keys()
}

pub spec fn has_room_for_its_offers(state: State, home_id: Str) -> Bool {
  ids_counting_in(state, home_id).size <= capacity_of(state, home_id)
}

spec fn is_newly_in(before: State, after: State, group: Str, home_id: Str) -> Bool {
  (after.placements.row(group)?.home == some(home_id)
      and before.placements.row(group)?.home != some(home_id))
    or (after.offers.row(group)?.home == some(home_id)
      and before.offers.row(group)?.home != some(home_id))
}

// Whoever is placed in a home or offered to it gets along with all who are, and they all fit.
pub spec fn offers_keep_their_places(before: State, after: State) -> Bool {
  every group: Text {
    every home_id: Text {
      if is_newly_in(before, after, group, home_id) {
        suits_everyone(after, group, home_id) and has_room_for_its_offers(after, home_id)
      }
    }
  }
}

// No animal is in a home that has declined it, or offered to one. That rests on no group being
// offered to the home that it's in, since the fosterer could then decline their own foster.
pub spec fn declines_hold(state: State) -> Bool {
  (every home_id: Text {
    every id: Text {
      if state.declines.row((home_id, id)) is not none { not counts_in(state, id, home_id) }
    }
  })
    and every group: Text {
      if state.offers.row(group) is some(offer) and state.placements.row(group) is some(placement) {
        offer.home != placement.home
      }
    }
}

// This covers a new rescue, and all that an earlier version saved.
pub proof fn declines_hold_at_first(state: State) {
  require identical(state.offers, State {}.offers), identical(state.declines, State {}.declines)
  claim declines_hold(state)
}

pub spec fn foster_ids(state: State, home_id: Str) -> [Text] {
  opaque

  claim result.all_distinct(id => id)
  claim every id: Text { result.has(id) == is_foster_in(state, id, home_id, none) }

  state.animals.contents().filter((id, _) => is_foster_in(state, id, home_id, none)).keys()
}

// A home that doesn't exist has no capacity.
pub spec fn capacity_of(state: State, home_id: Str) -> Int {
  access.saved_home(state, home_id)?.capacity else 0
}

pub spec fn has_room_for_its_fosters(state: State, home_id: Str) -> Bool {
  foster_ids(state, home_id).size <= capacity_of(state, home_id)
}

pub spec fn homes_keep_room(before: State, after: State) -> Bool {
  every home_id: Text {
    if has_room_for_its_fosters(before, home_id) { has_room_for_its_fosters(after, home_id) }
  }
}

pub proof fn a_new_rescue_has_room(home_id: Str) {
  claim has_room_for_its_fosters(State {}, home_id)
}

pub proof fn fosters_are_among(state: State, home_id: Str, ids: [Text]) {
  require every id: Text {
    if is_foster_in(state, id, home_id, none) { ids.has(id) }
  }

  claim foster_ids(state, home_id).size <= ids.size

  pigeonhole(foster_ids(state, home_id), id => id, ids)
}

spec fn gains_nobody(before: State, after: State, home_id: Str) -> Bool {
  every id: Text {
    if is_foster_in(after, id, home_id, none) { is_foster_in(before, id, home_id, none) }
  }
}

// This leaves only the changes that place an animal, or that edit or remove a home, to be proved.
pub proof fn only_arrivals_add_fosters(before: State, after: State) {
  claim every home_id: Text {
    if gains_nobody(before, after, home_id) {
      foster_ids(after, home_id).size <= foster_ids(before, home_id).size
    }
  } by {
    // Its fosters are all among those that it had, so there are no more of them.
    if gains_nobody(before, after, home_id) {
      fosters_are_among(after, home_id, foster_ids(before, home_id))
    }
  }
}

// ## What's gathered for matching
// These say that nothing is left out. rescue.tests checks that nothing is added.

pub spec fn stands_for(state: State, party: Party, id: Str, animal: Animal) -> Bool {
  party.who is :animal(named)
    and named.id == id
    and identical(party.profile, of_animal(state, animal))
}

pub spec fn is_whole_group(state: State, group: Str, parties: [Party]) -> Bool {
  every id: Text {
    if state.animals.row(id) is some(animal) and animal.group == group {
      any party in parties { stands_for(state, party, id, animal) }
    }
  }
}

pub spec fn is_whole_household(
  state: State,
  home_id: Str,
  without: Str?,
  household: Household,
) -> Bool {
  access.saved_home(state, home_id) is some(home)
    and household.capacity == home.capacity
    and identical(household.home.profile, of_home(state, home))
    and (every name, answers in home.pets {
      any pet in household.pets { identical(pet.profile, of_pet(state, home, name, answers)) }
    })
    and every id: Text {
      if is_foster_in(state, id, home_id, without) and state.animals.row(id) is some(animal) {
        any party in household.rescue_animals { stands_for(state, party, id, animal) }
      }
    }
}

pub spec fn has_every_offer(
  state: State,
  home_id: Str,
  without: Str?,
  household: Household,
) -> Bool {
  every id: Text {
    if is_offered_to(state, id, home_id, without) and state.animals.row(id) is some(animal) {
      any party in household.rescue_animals { stands_for(state, party, id, animal) }
    }
  }
}

pub spec fn has_every_decline(state: State, home_id: Str, household: Household) -> Bool {
  every id: Text {
    if state.declines.row((home_id, id)) is not none { household.declined.has(id) }
  }
}

// There's room, nobody was declined, and every firm requirement that's saved is met.
pub spec fn suits_by_saved_requirements(
  state: State,
  household: Household,
  newcomers: [Party],
) -> Bool {
  household.suits([], newcomers) and every key: Text {
    if state.requirements.row(key) is some(requirement) and requirement.strength == :firm {
      household.is_met_for_group(requirement, newcomers)
    }
  }
}

pub proof fn a_suitable_pairing_suits_everyone(
  state: State,
  group: Str,
  home_id: Str,
  household: Household,
  newcomers: [Party],
) {
  require is_whole_group(state, group, newcomers)
  require is_whole_household(state, home_id, group, household)
  require has_every_offer(state, home_id, group, household)
  require suits_by_saved_requirements(state, household, newcomers)
  claim suits_everyone(state, group, home_id)
}

spec fn id_of(party: Party) -> Text {
  if party.who is :animal(named) { named.id } else { "" }
}

pub proof fn a_pairing_with_room_fits(
  state: State,
  group: Str,
  home_id: Str,
  household: Household,
  newcomers: [Party],
) {
  require is_whole_group(state, group, newcomers),
    is_whole_household(state, home_id, group, household)
  require has_every_offer(state, home_id, group, household)
  require household.rescue_animals.size + newcomers.size <= household.capacity
  claim has_room_for_its_fosters(state, home_id) and has_room_for_its_offers(state, home_id)

  spec ids =
    household.rescue_animals.map(party => id_of(party)) + newcomers.map(party => id_of(party))
  fosters_are_among(state, home_id, ids)
  pigeonhole(ids_counting_in(state, home_id), id => id, ids)
}
