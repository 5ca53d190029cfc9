// Gathers what matching needs from the stored rows.
import ./access { Viewer }
import ./matching { Household, Named, Party, Pet }
import ./state { Animal, Home, State }

// Animals that are placed as one.
pub data Group { animals: List<Party> }

fn party(id: Str, animal: Animal) -> Party {
  Party { who: :animal(Named { id, name: animal.name }), answers: animal.answers }
}

pub fn group_of(state: State, animal_id: Str) -> Group? {
  Group { animals: [party(animal_id, try state.animals.get(animal_id))] }
}

pub fn waiting_groups(state: State) -> List<Group> {
  state.animals.all().map(row => Group { animals: [party(row.key(), row.value())] })
}

// Returns none if there's no such home, or the viewer may not see it.
pub fn household(state: State, viewer: Viewer, id: Str) -> Household? {
  Home { name, capacity, answers, pets } = try access.home(state, viewer, id)
  Household {
    home: Party { who: :home(Named { id, name }), answers },
    capacity,
    pets: pets.map((pet, of_pet) => Party {
      who: :pet(Pet { home: id, name: pet }),
      answers: of_pet,
    }),
    fosters: [],
  }
}

pub fn households(state: State, viewer: Viewer) -> List<Household> {
  state.homes.all().keys().filter_map(id => household(state, viewer, id))
}
