// Gathers what matching needs from the stored rows.
import ./access { Viewer }
import ./fields { Name, Profile }
import ./findings { Question }
import ./matching { Household, Named, Party, Pet, Verdict }
import ./pairings { Pairing }
import ./residents
import ./state { Home, State }

// Animals that are placed as one.
pub data Group { id: Text, animals: List<Party> }

fn parties(state: State, ids: [Text]) -> List<Party> {
  claim result.size == ids.size
  claim every at, id in ids {
    state.animals.row(id) is some(animal) and residents.stands_for(state, result[at], id, animal)
  }

  added = state.added(:animal)
  ids.map(id => {
    animal = state.animals.get(id) else panic("the ids are from the table's own index")
    Party {
      who: :animal(Named { id, name: animal.name }),
      profile: Profile { answers: animal.answers, options_seen: animal.options_seen, added },
    }
  })
}

// This is all that a fosterer is shown of the rescue's animals.
pub fn names(state: State, ids: [Text]) -> List<Named> {
  state.animals.get_all(ids).map(((id, animal)) => Named { id, name: animal.name })
}

pub fn group(state: State, id: Str) -> Group {
  claim result.id == id and residents.is_whole_group(state, id, result.animals)

  Group { id, animals: parties(state, state.animals_in(id)) }
}

pub fn group_of(state: State, animal_id: Str) -> Group? {
  claim if result is some(found) { residents.is_whole_group(state, found.id, found.animals) }

  group(state, (try state.animals.get(animal_id)).group)
}

// Those that are neither placed nor offered.
pub fn waiting_groups(state: State) -> List<Group> {
  ids = Set.of(state.animals.all().map(row => row.value().group))
  ids.filter_map(id => if state.is_spoken_for(id) { none } else { group(state, id) })
}

// Returns none if there's no such home, or the viewer may not see it. If the group `without` is
// placed or offered there it's left out, so that it can be judged as if it were arriving. Offered
// animals count as already there, which is what holds their places.
pub fn household(
  state: State,
  viewer: Viewer,
  id: Str,
  without: Str? = none,
  counts_offers: Bool = true,
) -> Household? {
  claim if result is some(found) { residents.is_whole_household(state, id, without, found) }
  claim if result is some(found) { residents.has_every_decline(state, id, found) }
  claim if result is some(found) and counts_offers {
    residents.has_every_offer(state, id, without, found)
  }

  home = try access.home(state, viewer, id)
  added = state.added(:animal)
  offered: List<Text> = if counts_offers { state.animals_offered_to(id, without) } else { [] }
  Household {
    home: Party {
      who: :home(Named { id, name: home.name }),
      profile: Profile {
        answers: home.answers,
        options_seen: home.options_seen,
        added: state.added(:home),
      },
    },
    capacity: home.capacity,
    pets: home.pets.map((pet, answers) => Party {
      who: :pet(Pet { home: id, name: pet }),
      profile: Profile { answers, options_seen: home.options_seen_for(pet), added },
    }),
    rescue_animals: parties(state, state.fosters_in(id, without) + offered),
    declined: Map.of(state.declines_by(id), ((animal_id, decline)) => (animal_id, decline.reason)),
  }
}

// This is for an id that's from the store, and a viewer who is known to be allowed.
pub fn known_household(state: State, viewer: Viewer, id: Str, without: Str? = none) -> Household {
  household(state, viewer, id, without) else panic("they're only asked about homes they can see")
}

// What a placed group is judged with. Animals that are only offered to its home don't count.
pub fn around_placement(state: State, viewer: Viewer, home_id: Str, group_id: Str) -> Household {
  household(state, viewer, home_id, without: group_id, counts_offers: false)
    else panic("a home can't be removed while it has fosters")
}

// What an offered group is judged with. Its home's other offers count.
pub fn around_offer(state: State, viewer: Viewer, home_id: Str, group_id: Str) -> Household {
  household(state, viewer, home_id, without: group_id) else panic("an offer goes with its home")
}

// Judges by today's requirements, and says whom each finding concerns and what's missing.
pub fn pairing(state: State, around: Household, newcomers: Group) -> Pairing {
  requirements = state.requirements.all().to_map()
  pairings.in_full(requirements, around, newcomers.animals, (side, key) => state.field(side, key))
}

pub fn new_options(state: State, viewer: Viewer, asked: Question) -> List<Name>? {
  around = match asked.about {
    :animal(named) => parties(state, [named.id])
    :home(Named { id, .. }) | :pet(Pet { home: id, .. }) =>
      known_household(state, viewer, id).everyone()
  }

  asked.new_options(around, (side, key) => state.field(side, key))
}

// Returns none unless both the group and the home exist.
pub fn verdict(state: State, viewer: Viewer, group_id: Str, home_id: Str) -> Verdict? {
  newcomers = group(state, group_id).animals
  if newcomers.is_empty() { return none }

  found = try household(state, viewer, home_id, without: group_id)
  found.verdict(state.requirements.all().values(), newcomers)
}
