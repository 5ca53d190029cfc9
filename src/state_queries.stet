// Looking things up in the stored rows.
part of state

pub fn State.field(self, side: Side, key: Str) -> Field? { @fields.get((side.name, key)) }

pub fn State.added(self, side: Side) -> Added {
  @added_options.get(side.name) else Frozen.of(Map())
}

pub fn State.bad_condition(self, requirement: Requirement) -> BadCondition? {
  claim (result is none) == fit.can_be_saved(self, requirement)

  requirement.bad_condition((side, key) => @field(side, key))
}

pub fn State.is_read(self, side: Side, key: Str) -> Bool {
  claim result == any id: Text {
    @requirements.row(id) is some(found) and found.reads(side, key)
  }

  @requirements.all().values().any(requirement => requirement.reads(side, key))
}

pub fn State.is_spoken_for(self, group: Str) -> Bool {
  @placements.has(group) or @offers.has(group)
}

pub fn State.groups_in(self, home_id: Str) -> List<Text> {
  claim every group: Text {
    result.has(group) == (@placements.row(group) is some(placement) and placement.home == home_id)
  }

  @placements.all_with_key(it => it.home, home_id).keys()
}

pub fn State.groups_offered_to(self, home_id: Str) -> List<Text> {
  claim every group: Text {
    result.has(group) == (@offers.row(group) is some(offer) and offer.home == home_id)
  }

  @offers.all_with_key(it => it.home, home_id).keys()
}

// Returns each with its animal's id.
pub fn State.declines_by(self, home_id: Str) -> List<(Text, Decline)> {
  claim every id: Text {
    if @declines.row((home_id, id)) is not none {
      any each in result { each.0 == id }
    }
  }

  @declines.all().under(home_id).to_list().map(((key, decline)) => (key.1, decline))
}

pub fn State.animals_in(self, group: Str) -> List<Text> {
  claim every id: Text {
    result.has(id) == (@animals.row(id) is some(animal) and animal.group == group)
  }

  @animals.all_with_key(it => it.group, group).keys()
}

// The ids of the animals that are placed in a home, leaving out any of the group `without`.
pub fn State.fosters_in(self, home_id: Str, without: Str? = none) -> List<Text> {
  claim every id: Text {
    result.has(id) == residents.is_foster_in(self, id, home_id, without)
  }

  @animals_of(@groups_in(home_id), without)
}

// The same for those that are offered to it.
pub fn State.animals_offered_to(self, home_id: Str, without: Str?) -> List<Text> {
  claim every id: Text {
    result.has(id) == residents.is_offered_to(self, id, home_id, without)
  }

  @animals_of(@groups_offered_to(home_id), without)
}

fn State.animals_of(self, groups: [Text], without: Str?) -> List<Text> {
  claim every id: Text {
    result.has(id)
      == (@animals.row(id) is some(animal)
        and groups.has(animal.group)
        and without != some(animal.group[..]))
  }

  var ids = List<Text>()
  for group in groups {
    if without != some(group[..]) { ids.append(@animals_in(group)) }
  }

  ids
}

pub fn State.accepts(self, side: Side, answers: Answers) -> Bool {
  claim result == fit.answers_fit(self, side, answers)

  answers.all((key, value) => @field(side, key) is some(field) and field.accepts(value))
}

fn State.accepts_home(self, home: Home) -> Bool {
  claim result == fit.home_fits(self, home)

  @accepts(:home, home.answers) and home.pets.all((_, answers) => @accepts(:animal, answers))
}
