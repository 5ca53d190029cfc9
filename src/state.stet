// The stored data, and the rules that every change to it has to follow.
import json { Json }
import server/private_rows { Private }
import server/saved_state { Tx }
import server/store
import ./access
import ./fields {
  Added, Answers, Field, Key, Name, no_options_seen, OptionsSeen, SharedAnswers, Side, Words,
}
import ./fit
import ./additions
import ./matching { Reason }
import ./requirements { BadCondition, Requirement }
import ./rescue
import ./residents

// These are the roles of server/members. A higher one includes the lower ones.
pub table Role | rank: Int {
  fosterer     | 0
  coordinator  | 1
  admin        | 2
}

pub Role is Json

const max_fields = 500
const max_requirements = 200
const max_animals = 2_000
const max_homes = 2_000

// Bonded animals share a group, and any other has one to itself. It's the group that is placed.
pub data Animal {
  name: Name,
  answers: SharedAnswers,
  group: Text,
  options_seen: OptionsSeen = Frozen.of(Map()),
}

// Saved rows keep the names that these fields had at first, here and in `Home`.
pub Animal is store.Row { options_seen as "offered" }

pub data AnimalIndexes { group: store.Index<Text> }

pub AnimalIndexes is store.Indexes<Text, Animal> {
  fn add_keys(edit self, _id: Text, animal: Animal) { @group.add(animal.group) }
}

// How many foster animals a home can take. Its own pets don't count.
pub type Capacity = Int where 0 <= it <= 30

// A household's own animals, by name. Their answers are to the animal fields.
pub type Pets = Map<Name, SharedAnswers> where it.size <= 30

pub data Home {
  name: Name,
  capacity: Capacity,
  answers: SharedAnswers,
  pets: Pets,
  options_seen: OptionsSeen = Frozen.of(Map()),
  options_seen_by_pet: Map<Name, OptionsSeen> = Map(),
}

pub Home is store.Row {
  options_seen as "offered"
  options_seen_by_pet as "offered_for_pets"
}

pub fn Home.options_seen_for(self, pet: Name) -> OptionsSeen {
  @options_seen_by_pet.get(pet) else no_options_seen()
}

// It has an id of its own, so that a late request to end it can't end the group's next placement.
pub data Placement { id: Text, home: Text, since: Moment }
pub data PlacementIndexes { id: store.Index<Text>, home: store.Index<Text> }

pub PlacementIndexes is store.Indexes<Text, Placement> {
  fn add_keys(edit self, _group: Text, placement: Placement) {
    @id.add_unique(placement.id)
    @home.add(placement.home)
  }
}

// A place that's held for a group while its fosterer decides. Only open offers are kept.
pub data Offer { id: Text, home: Text, since: Moment, note: Words? }
pub data OfferIndexes { id: store.Index<Text>, home: store.Index<Text> }

pub OfferIndexes is store.Indexes<Text, Offer> {
  fn add_keys(edit self, _group: Text, offer: Offer) {
    @id.add_unique(offer.id)
    @home.add(offer.home)
  }
}

// A fosterer's no to one animal. Its id is only used to put it in order.
pub data Decline { id: Text, reason: Reason }
pub data DeclineIndexes { animal: store.Index<Text> }

pub DeclineIndexes is store.Indexes<(Text, Text), Decline> {
  fn add_keys(edit self, key: (Text, Text), _decline: Decline) { @animal.add(key.1) }
}

pub type State {
  pub fields: store.Table<(Text, Text), Field> = store.Table(),  // by side and key
  pub added_options: store.Table<Text, Added> = store.Table(),   // by side
  pub requirements: store.Table<Text, Requirement> = store.Table(),
  pub animals: store.Table<Text, Animal, store.InMemory, AnimalIndexes> = store.Table(),
  pub homes: store.Table<Text, Private<Home>> = store.Table(),  // by the fosterer's id

  // These are by group, so a group can't be split between homes, or be in two.
  pub placements: store.Table<Text, Placement, store.InMemory, PlacementIndexes> = store.Table(),

  // So are these, so a group has one at most.
  pub offers: store.Table<Text, Offer, store.InMemory, OfferIndexes> = store.Table(),

  // These are by home and animal, so they outlast any bond.
  pub declines: store.Table<(Text, Text), Decline, store.InMemory, DeclineIndexes> = store.Table(),
}

pub State is store.Tables

pub const database = saved_state.Database<State>.new()

pub fn State.field(self, side: Side, key: Str) -> Field? { @fields.get((side.name, key)) }

pub fn State.added(self, side: Side) -> Added {
  @added_options.get(side.name) else Frozen.of(Map())
}

// Saves a field, and records any options that the answers to it so far say nothing about.
pub fn State.put_field(edit self, side: Side, key: Key, field: Field) {
  claim additions.additions_are_recorded(old self, self)

  new = if @field(side, key) is some(was) { field.options_beyond(was) } else { [] }
  @fields.put((side.name, key), field)
  if field.kind != :choices or new.is_empty() { return }

  var added = @added(side)
  added.edit_value(by_key => {
    by_key.get_or_insert(key, Frozen.of([])).edit_value(options => options.append(new))
  })

  @added_options.put(side.name, added)
}

pub fn State.bad_condition(self, requirement: Requirement) -> BadCondition? {
  claim (result is none)
    == (fit.requirement_fits(self, requirement)
      and fit.options_agree(self, requirement)
      and fit.never_asks_all_of_one(self, requirement))

  requirement.bad_condition((side, key) => @field(side, key))
}

pub fn State.is_read(self, side: Side, key: Str) -> Bool {
  claim result == any id: Text {
    @requirements.row(id) is some(found) and found.reads(side, key)
  }

  @requirements.all().values().any(requirement => requirement.reads(side, key))
}

pub fn State.is_spoken_for(self, group: Str) -> Bool {
  @placements.has(group) or @offers.has(group)
}

pub fn State.new_group(self, edit tx: Tx) -> Text {
  group = tx.new_id()
  if @is_spoken_for(group) { panic("a new id has never been used") }
  group
}

pub fn State.groups_in(self, home_id: Str) -> List<Text> {
  claim every group: Text {
    result.has(group) == (@placements.row(group) is some(placement) and placement.home == home_id)
  }

  @placements.all_with_key(it => it.home, home_id).keys()
}

pub fn State.groups_offered_to(self, home_id: Str) -> List<Text> {
  claim every group: Text {
    result.has(group) == (@offers.row(group) is some(offer) and offer.home == home_id)
  }

  @offers.all_with_key(it => it.home, home_id).keys()
}

// Returns each with its animal's id.
pub fn State.declines_by(self, home_id: Str) -> List<(Text, Decline)> {
  claim every id: Text {
    if @declines.row((home_id, id)) is not none {
      any each in result { each.0 == id }
    }
  }

  @declines.all().under(home_id).to_list().map(((key, decline)) => (key.1, decline))
}

// Its offers and declines go with it.
pub fn State.remove_home(edit self, id: Str) {
  claim identical(self, State { ..old self, homes: @homes, offers: @offers, declines: @declines })
  claim not @homes.has(id) and @homes.differs_only_at(old @homes, id)
  claim every group: Text {
    @offers.row(group)
      == if (old @offers).row(group)?.home == some(id) { none } else { (old @offers).row(group) }
  }

  claim every key: (Text, Text) {
    @declines.row(key) == if key.0 == id { none } else { (old @declines).row(key) }
  }

  groups = @groups_offered_to(id)
  for at, removed in groups {
    invariant every group: Text {
      @offers.row(group) == if groups[..at].has(group) { none } else { (old @offers).row(group) }
    }

    @offers.remove(removed)
  }

  _ = @declines.remove_range(:under(id))
  @homes.remove(id)
}

// Its declines go with it.
pub fn State.remove_animal(edit self, id: Str) {
  claim identical(self, State { ..old self, animals: @animals, declines: @declines })
  claim not @animals.has(id) and @animals.differs_only_at(old @animals, id)
  claim every key: (Text, Text) {
    @declines.row(key) == if key.1 == id { none } else { (old @declines).row(key) }
  }

  keys = @declines.all_with_key(it => it.animal, id).keys()
  for at, removed in keys {
    invariant every key: (Text, Text) {
      @declines.row(key) == if keys[..at].has(key) { none } else { (old @declines).row(key) }
    }

    @declines.remove(removed)
  }

  @animals.remove(id)
}

pub fn State.animals_in(self, group: Str) -> List<Text> {
  claim every id: Text {
    result.has(id) == (@animals.row(id) is some(animal) and animal.group == group)
  }

  @animals.all_with_key(it => it.group, group).keys()
}

// The ids of the animals that are placed in a home, leaving out any of the group `without`.
pub fn State.fosters_in(self, home_id: Str, without: Str? = none) -> List<Text> {
  claim every id: Text {
    result.has(id) == residents.is_foster_in(self, id, home_id, without)
  }

  @animals_of(@groups_in(home_id), without)
}

// The same for those that are offered to it.
pub fn State.animals_offered_to(self, home_id: Str, without: Str?) -> List<Text> {
  claim every id: Text {
    result.has(id) == residents.is_offered_to(self, id, home_id, without)
  }

  @animals_of(@groups_offered_to(home_id), without)
}

fn State.animals_of(self, groups: [Text], without: Str?) -> List<Text> {
  claim every id: Text {
    result.has(id)
      == (@animals.row(id) is some(animal)
        and groups.has(animal.group)
        and without != some(animal.group[..]))
  }

  var ids = List<Text>()
  for group in groups {
    if without != some(group[..]) { ids.append(@animals_in(group)) }
  }

  ids
}

pub State is saved_state.Stored {
  keeps_members = true

  // Each named rule is checked on every change. Those with a `proved require` are proved as well.
  fn rules(before: State, after: State, edit tx: Tx) {
    // A new table won't compile until it's listed here.
    State {
      fields: _,
      added_options: _,
      requirements: _,
      animals: _,
      homes: _,
      placements: _,
      offers: _,
      declines: _,
    } = after

    kept_roles = tx.keeps_rule(
      "only a coordinator changes fields, requirements and animals",
      is_coordinator(tx) or definitions_and_animals_stay(before, after),
    )
    proved require kept_roles

    kept_placements = tx.keeps_rule(
      "only a coordinator changes placements, though a fosterer may accept their own offer",
      is_coordinator(tx) or only_own_offers_are_placed(before, after, tx),
    )
    proved require kept_placements

    kept_offers = tx.keeps_rule(
      "only a coordinator makes an offer, though its fosterer may close it",
      is_coordinator(tx) or only_own_offers_close(before, after, tx),
    )
    proved require kept_offers

    kept_declines = tx.keeps_rule(
      "only its fosterer changes a home's declines, though they go with the home or the animal",
      declines_change_by_owner(before, after, tx),
    )
    proved require kept_declines

    kept_homes = tx.keeps_rule(
      "only its fosterer changes a home, though a coordinator may remove it",
      homes_change_by_owner(before, after, tx),
    )
    proved require kept_homes

    kept_fields =
      tx.keeps_rule("a field keeps its kind and its options", fields_only_grow(before, after))
    proved require kept_fields

    kept_groups = tx.keeps_rule(
      "no animal joins or leaves a group that's placed or offered",
      groups_stay_whole(before, after),
    )
    proved require kept_groups

    kept_answers = tx.keeps_rule("an answer fits its field", new_answers_fit(before, after, tx))
    proved require kept_answers

    kept_requirements =
      tx.keeps_rule("a requirement fits the fields that it reads", requirements_fit(before, after))
    proved require kept_requirements

    kept_scopes = tx.keeps_rule(
      "a requirement has `any_housemate` exactly if it ignores its housemate",
      new_scopes_are_meant(before, after),
    )
    proved require kept_scopes

    // These two gather the home as the routes do. They're proved below, from the rows alone.
    tx.guard_rule(
      "a home never has more fosters than its capacity",
      homes_have_room(before, after, tx),
    )
    tx.guard_rule("a placement is suitable when it's made", new_placements_suit(before, after, tx))
    tx.guard_rule("an offer is suitable when it's made", new_offers_suit(before, after, tx))
    tx.guard_rule(
      "a declined animal isn't in that home or offered it",
      new_declines_hold(before, after),
    )
    tx.guard_rule(
      "offers and declines go with their home or animal",
      removals_leave_nothing(before, after),
    )
    guard_quotas(after, edit tx)

    // These are about all of the rows, and not just those that changed. They never run.
    if not tx.skips_proof {
      proof fit.answers_go_on_fitting(before, after)
      proved require if fit.every_answer_fits(before) { fit.every_answer_fits(after) }
      proof fit.requirements_go_on_fitting(before, after)
      proved require if fit.every_requirement_fits(before) { fit.every_requirement_fits(after) }
      proved require fit.compared_fields_agree(before, after)
      proved require additions.additions_are_recorded(before, after)
      proof residents.only_arrivals_add_fosters(before, after)
      proved require residents.homes_keep_room(before, after)
      proved require residents.new_placements_suit_everyone(before, after)
      proved require residents.offers_keep_their_places(before, after)
      proved require if residents.declines_hold(before) { residents.declines_hold(after) }
    }
  }
}

fn is_coordinator(tx: Tx) -> Bool { tx.role >= Role.coordinator.rank }

fn definitions_and_animals_stay(before: State, after: State) -> Bool {
  after.fields.all_changes(before.fields, (_, _, _) => false)
    and after.added_options.all_changes(before.added_options, (_, _, _) => false)
    and after.requirements.all_changes(before.requirements, (_, _, _) => false)
    and after.animals.all_changes(before.animals, (_, _, _) => false)
}

fn only_own_offers_are_placed(before: State, after: State, tx: Tx) -> Bool {
  after.placements.all_changes(before.placements, (group, _, saved) => {
    saved is some(placement)
      and placement.home == tx.user_id
      and before.offers.get(group) is some(offer)
      and offer.home == tx.user_id
      and not after.offers.has(group)
  })
}

fn only_own_offers_close(before: State, after: State, tx: Tx) -> Bool {
  after.offers.all_changes(before.offers, (_, old_offer, new_offer) => {
    new_offer is none and old_offer is some(was) and was.home == tx.user_id
  })
}

fn declines_change_by_owner(before: State, after: State, tx: Tx) -> Bool {
  after.declines.all_changes(before.declines, ((home_id, animal_id), _, saved) => {
    home_id == tx.user_id
      or (saved is none and not (after.homes.has(home_id) and after.animals.has(animal_id)))
  })
}

fn homes_change_by_owner(before: State, after: State, tx: Tx) -> Bool {
  after.homes.all_changes(before.homes, (id, _, new_home) => match new_home {
    some(home) => id == tx.user_id and home.owner == id
    none => id == tx.user_id or is_coordinator(tx)
  })
}

fn fields_only_grow(before: State, after: State) -> Bool {
  after.fields.all_changes(before.fields, (_, old_field, new_field) => {
    was = old_field else return true
    new_field is some(field) and was.can_become(field)
  })
}

// Otherwise an animal could enter a home unchecked, or leave without those that it's bonded to.
fn groups_stay_whole(before: State, after: State) -> Bool {
  after.animals.all_changes(before.animals, (_, old_animal, new_animal) => {
    was_fixed = old_animal is some(was) and after.is_spoken_for(was.group)
    is_fixed = new_animal is some(now) and after.is_spoken_for(now.group)
    old_animal?.group == new_animal?.group or not (was_fixed or is_fixed)
  })
}

pub fn State.accepts(self, side: Side, answers: Answers) -> Bool {
  claim result == fit.answers_fit(self, side, answers)

  answers.all((key, value) => @field(side, key) is some(field) and field.accepts(value))
}

fn State.accepts_home(self, home: Home) -> Bool {
  claim result == fit.home_fits(self, home)

  @accepts(:home, home.answers) and home.pets.all((_, answers) => @accepts(:animal, answers))
}

// Fields only grow, so an answer that fits when it's saved always will.
fn new_answers_fit(before: State, after: State, tx: Tx) -> Bool {
  after.animals.all_new_values(
    before.animals,
    animal => animal.answers,
    answers => after.accepts(:animal, answers),
  )
    and after.homes.all_changes(before.homes, (_, _, saved) => {
      access.read_home(access.as_writer(tx), saved else return true) is some(home)
        and after.accepts_home(home)
    })
}

fn requirements_fit(before: State, after: State) -> Bool {
  after.requirements.all_changes(before.requirements, (_, _, saved) => {
    after.bad_condition(saved else return true) is none
  })
    and after.fields.all_changes(before.fields, ((side, key), _, saved) => {
      saved?.retired != true or not after.is_read(Side.from_name(side) else return true, key)
    })
}

// An earlier version saved requirements without this, and those still apply.
fn new_scopes_are_meant(before: State, after: State) -> Bool {
  after.requirements.all_changes(before.requirements, (_, _, saved) => {
    requirement = saved else return true
    requirement.any_housemate == requirement.ignores_its_housemate()
  })
}

// A home that doesn't exist has no capacity.
fn is_within_capacity(state: State, tx: Tx, home_id: Str) -> Bool {
  capacity = access.home(state, access.as_writer(tx), home_id)?.capacity else 0
  state.fosters_in(home_id).size <= capacity
}

fn homes_have_room(before: State, after: State, tx: Tx) -> Bool {
  after.homes.all_changes(before.homes, (id, _, _) => is_within_capacity(after, tx, id))
    and after.placements.all_new_values(
      before.placements,
      placement => placement.home,
      id => is_within_capacity(after, tx, id),
    )
}

fn new_placements_suit(before: State, after: State, tx: Tx) -> Bool {
  after.placements.all_changes(before.placements, (group, _, saved) => {
    placement = saved else return true
    rescue.verdict(after, access.as_writer(tx), group, placement.home) == :suitable
  })
}

fn new_offers_suit(before: State, after: State, tx: Tx) -> Bool {
  after.offers.all_changes(before.offers, (group, _, saved) => {
    offer = saved else return true
    rescue.verdict(after, access.as_writer(tx), group, offer.home) == :suitable
  })
}

fn new_declines_hold(before: State, after: State) -> Bool {
  after.declines.all_changes(before.declines, ((home_id, animal_id), _, saved) => {
    saved is none
      or (after.animals.get(animal_id) is some(animal)
        and after.placements.get(animal.group)?.home != some(home_id)
        and after.offers.get(animal.group)?.home != some(home_id))
  })
}

fn removals_leave_nothing(before: State, after: State) -> Bool {
  after.homes.all_changes(before.homes, (id, _, saved) => {
    saved is not none
      or (after.groups_offered_to(id).is_empty() and after.declines.count_under(id) == 0)
  })
    and after.animals.all_changes(before.animals, (id, _, saved) => {
      saved is not none or after.declines.count_by(it => it.animal, id) == 0
    })
}

// A request can run into these, so each has a message for its 409.
fn guard_quotas(state: State, edit tx: Tx) {
  tx.guard_rule(
    "there are at most 500 fields",
    state.fields.size() <= max_fields,
    message: "The rescue has too many fields.",
  )
  tx.guard_rule(
    "there are at most 200 requirements",
    state.requirements.size() <= max_requirements,
    message: "The rescue has too many requirements.",
  )
  tx.guard_rule(
    "there are at most 2,000 animals",
    state.animals.size() <= max_animals,
    message: "The rescue has too many animals.",
  )
  tx.guard_rule(
    "there are at most 2,000 homes",
    state.homes.size() <= max_homes,
    message: "The rescue has too many homes.",
  )
}
