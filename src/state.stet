// The stored rows and their tables. Its parts have the queries, edits, rules and quotas.
part state_queries, state_edits, state_rules, state_quotas

import json { Json }
import server/private_rows { Private }
import server/saved_state { Tx }
import server/store
import ./access
import ./fields {
  Added, Answers, Field, Key, Name, no_options_seen, OptionsSeen, SharedAnswers, Side, Words,
}
import ./fit
import ./additions
import ./matching { Reason }
import ./requirements { BadCondition, Requirement }
import ./rescue
import ./residents

// These are the roles of server/members. A higher one includes the lower ones.
pub table Role | rank: Int {
  fosterer     | 0
  coordinator  | 1
  admin        | 2
}

pub Role is Json

// Bonded animals share a group, and any other has one to itself. It's the group that is placed.
pub data Animal {
  name: Name,
  answers: SharedAnswers,
  group: Text,
  options_seen: OptionsSeen = Frozen.of(Map()),
}

// Saved rows keep the names that these fields had at first, here and in `Home`.
pub Animal is store.Row { options_seen as "offered" }

pub data AnimalIndexes { group: store.Index<Text> }

pub AnimalIndexes is store.Indexes<Text, Animal> {
  fn add_keys(edit self, _id: Text, animal: Animal) { @group.add(animal.group) }
}

// How many foster animals a home can take. Its own pets don't count.
pub type Capacity = Int where 0 <= it <= 30

// A household's own animals, by name. Their answers are to the animal fields.
pub type Pets = Map<Name, SharedAnswers> where it.size <= 30

pub data Home {
  name: Name,
  capacity: Capacity,
  answers: SharedAnswers,
  pets: Pets,
  options_seen: OptionsSeen = Frozen.of(Map()),
  options_seen_by_pet: Map<Name, OptionsSeen> = Map(),
}

pub Home is store.Row {
  options_seen as "offered"
  options_seen_by_pet as "offered_for_pets"
}

pub fn Home.options_seen_for(self, pet: Name) -> OptionsSeen {
  @options_seen_by_pet.get(pet) else no_options_seen()
}

// It has an id of its own, so that a late request to end it can't end the group's next placement.
pub data Placement { id: Text, home: Text, since: Moment }
pub data PlacementIndexes { id: store.Index<Text>, home: store.Index<Text> }

pub PlacementIndexes is store.Indexes<Text, Placement> {
  fn add_keys(edit self, _group: Text, placement: Placement) {
    @id.add_unique(placement.id)
    @home.add(placement.home)
  }
}

// A place that's held for a group while its fosterer decides. Only open offers are kept.
pub data Offer { id: Text, home: Text, since: Moment, note: Words? }
pub data OfferIndexes { id: store.Index<Text>, home: store.Index<Text> }

pub OfferIndexes is store.Indexes<Text, Offer> {
  fn add_keys(edit self, _group: Text, offer: Offer) {
    @id.add_unique(offer.id)
    @home.add(offer.home)
  }
}

// A fosterer's no to one animal. Its id is only used to put it in order.
pub data Decline { id: Text, reason: Reason }
pub data DeclineIndexes { animal: store.Index<Text> }

pub DeclineIndexes is store.Indexes<(Text, Text), Decline> {
  fn add_keys(edit self, key: (Text, Text), _decline: Decline) { @animal.add(key.1) }
}

pub type State {
  pub fields: store.Table<(Text, Text), Field> = store.Table(),  // by side and key
  pub added_options: store.Table<Text, Added> = store.Table(),   // by side
  pub requirements: store.Table<Text, Requirement> = store.Table(),
  pub animals: store.Table<Text, Animal, store.InMemory, AnimalIndexes> = store.Table(),
  pub homes: store.Table<Text, Private<Home>> = store.Table(),  // by the fosterer's id

  // These are by group, so a group can't be split between homes, or be in two.
  pub placements: store.Table<Text, Placement, store.InMemory, PlacementIndexes> = store.Table(),

  // So are these, so a group has one at most.
  pub offers: store.Table<Text, Offer, store.InMemory, OfferIndexes> = store.Table(),

  // These are by home and animal, so they outlast any bond.
  pub declines: store.Table<(Text, Text), Decline, store.InMemory, DeclineIndexes> = store.Table(),
}

pub State is store.Tables

pub const database = saved_state.Database<State>.new()
