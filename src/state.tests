// These tests break each rule in `State.rules` on purpose. The routes never do, so nothing else
// would notice if a rule were weakened or removed.

import ./fields { Kind }
import ./requirements { Scope }

const coordinators_only = "only a coordinator changes fields, requirements and animals"

const sound_conditions =
  "a new condition fits its fields, compares like options, and asks no `choice` for `all_of`"

const fence = Field { question: "How tall is the fence?", kind: :number }

fn blank() -> SharedAnswers { Frozen.of(Map()) }
fn rex() -> Animal { Animal { name: "Rex", answers: blank(), group: "rex" } }

fn placement_in(home: Str, id: Str = "new") -> Placement {
  Placement { id, home, since: Moment.epoch() }
}

fn offer_to(home: Str, id: Str = "new") -> Offer {
  Offer { id, home, since: Moment.epoch(), note: none }
}

fn bare_home() -> Home {
  Home { name: "Home", capacity: 2, answers: blank(), pets: Map() }
}

fn home_of(owner: Str, capacity: Capacity = 2) -> Private<Home> {
  Private(owner, Home { ..bare_home(), capacity })
}

// Ann has room for two. Kit is with her, and Rex and Pip are waiting.
fn sample_state() -> State {
  var state = State {}
  state.fields.put(("home", "fence_cm"), fence)
  state.homes.put("ann", home_of("ann"))
  state.animals.put("rex", rex())
  for name in ["kit", "pip"] { state.animals.put(name, Animal { ..rex(), group: name }) }
  state.placements.put("kit", placement_in("ann", "first"))
  state
}

// Rex is offered to Ann, and Bo has room for two.
fn with_offer() -> State {
  var state = sample_state()
  state.homes.put("bo", home_of("bo"))
  state.offers.put("rex", offer_to("ann", "first"))
  state
}

// Returns the name or the message of the rule that refuses this edit, or else "".
fn refusal_from(before: State, user_id: Str, role: Role, make_edit: fn(edit State)) -> Text {
  var after = copy before, tx = saved_state.fake_tx(user_id, Moment.epoch(), role.rank)
  make_edit(edit after)
  saved_state.run_rules(before, after, edit tx)
  if tx.broken_rule is some(broken) { "{broken.text()}" } else { "" }
}

fn refusal(user_id: Str, role: Role, make_edit: fn(edit State)) -> Text {
  refusal_from(sample_state(), user_id, role, make_edit)
}

fn by_coordinator(make_edit: fn(edit State)) -> Text { refusal("cy", :coordinator, make_edit) }
fn by_ann(make_edit: fn(edit State)) -> Text { refusal("ann", :fosterer, make_edit) }

test "only a coordinator changes a field" {
  expect by_coordinator(state => state.fields.put(("home", "wall_cm"), fence)) == ""
  expect by_ann(state => state.fields.put(("home", "wall_cm"), fence)) == coordinators_only
}

test "a field keeps its kind and its options" {
  rule = "a field keeps its kind and its options"
  as_text = Field { ..fence, kind: :text }
  expect by_coordinator(state => state.fields.put(("home", "fence_cm"), as_text)) == rule
  expect by_coordinator(state => state.fields.remove(("home", "fence_cm"))) == rule
}

fn fill_fields(edit state: State, total: Int) {
  for i in state.fields.size()..total { state.fields.put(("home", "f{i}"), fence) }
}

test "there are at most 500 fields" {
  expect by_coordinator(state => fill_fields(edit state, 500)) == ""
  expect by_coordinator(state => fill_fields(edit state, 501)) == "The rescue has too many fields."
}

test "only a coordinator changes an animal" {
  expect by_coordinator(state => state.animals.put("max", rex())) == ""
  expect by_ann(state => state.animals.put("max", rex())) == coordinators_only
}

fn fill_animals(edit state: State, total: Int) {
  for i in state.animals.size()..total { state.animals.put("a{i}", rex()) }
}

test "there are at most 2,000 animals" {
  expect by_coordinator(state => fill_animals(edit state, 2_000)) == ""
  expect by_coordinator(state => fill_animals(edit state, 2_001))
    == "The rescue has too many animals."
}

test "only its fosterer changes a home, though a coordinator may remove it" {
  rule = "only its fosterer changes a home, though a coordinator may remove it"
  expect by_ann(state => state.homes.put("ann", home_of("ann", 3))) == ""
  expect by_ann(state => state.homes.put("ann", home_of("bo"))) == rule
  expect by_ann(state => state.homes.put("bo", home_of("bo"))) == rule
  expect by_coordinator(state => state.homes.put("ann", home_of("ann", 3))) == rule
  expect by_coordinator(state => {
    state.placements.remove("kit")
    state.homes.remove("ann")
  }) == ""

  expect refusal("bo", :fosterer, state => state.homes.remove("ann")) == rule
}

test "there are at most 2,000 homes" {
  for (total, expected) in [(2_000, ""), (2_001, "The rescue has too many homes.")] {
    var before = sample_state()
    for i in before.homes.size()..total - 1 { before.homes.put("h{i}", home_of("h{i}")) }
    expect refusal_from(before, "bo", :fosterer, state => state.homes.put("bo", home_of("bo")))
      == expected
  }
}

test "an answer fits its field, whether it's an animal's, a home's or a pet's" {
  species = Field { question: "Species?", kind: :choice, options: ["dog", "cat"] }
  needs = Field { question: "Needs?", kind: :choices, options: ["pills"] }
  var before = sample_state()
  for side in Side.all {
    before.fields.put((side.name, "{side}_species"), species)
    before.fields.put((side.name, "{side}_needs"), needs)
  }

  for (given, fits) in [
    (`{"OWN_species":"dog","OWN_needs":["pills"]}`, true),
    (`{"OWN_needs":[]}`, true),
    (`{"OWN_species":"dog","OWN_needs":["pills","walks"]}`, false),
    (`{"OWN_species":"horse"}`, false),
    (`{"OWN_species":["dog"]}`, false),
    (`{"OWN_species":1}`, false),
    (`{"OWN_needs":true}`, false),
    (`{"OTHER_species":"dog"}`, false),
  ] {
    of_animal = json.decode<SharedAnswers>(given.replace("OWN", "animal").replace("OTHER", "home"))
    of_home = json.decode<SharedAnswers>(given.replace("OWN", "home").replace("OTHER", "animal"))
    expected = if fits { "" } else { "an answer fits its field" }
    expect refusal_from(before, "cy", :coordinator, state => {
      state.animals.put("rex", Animal { ..rex(), answers: of_animal })
    }) == expected

    pets: Pets = Map.of_pairs([(Name("Bob"), blank()), (Name("Tom"), of_animal)])
    for home in [Home { ..bare_home(), answers: of_home }, Home { ..bare_home(), pets }] {
      expect refusal_from(before, "ann", :fosterer, state => {
        state.homes.put("ann", Private("ann", home))
      }) == expected
    }
  }
}

fn needing(key: Str) -> Requirement {
  field = requirements.FieldRef { subject: :home, key }
  needs: requirements.Conditions = [
    requirements.Condition { field, test: :at_least, to: :value(:number(180)) },
  ]
  Requirement { name: "A tall one", strength: :firm, scope: :home, needs }
}

test "only a coordinator changes a requirement, and it has to fit the fields" {
  expect by_coordinator(state => state.requirements.put("r", needing("fence_cm"))) == ""
  expect by_ann(state => state.requirements.put("r", needing("fence_cm"))) == coordinators_only
  expect by_coordinator(state => state.requirements.put("r", needing("wall_cm")))
    == sound_conditions
}

test "a requirement that's skipped in an empty home has to read a housemate, or say that it's meant" {
  rule = "a requirement has `any_housemate` exactly if it ignores its housemate"
  for (scope, any_housemate, expected) in [
    (Scope.housemate, false, rule),
    (Scope.housemate, true, ""),
    (Scope.home, true, rule),
  ] {
    saved = Requirement { ..needing("fence_cm"), scope, any_housemate }
    expect by_coordinator(state => state.requirements.put("r", saved)) == expected
  }
}

fn fill_requirements(edit state: State, total: Int) {
  for i in 0..total { state.requirements.put("r{i}", needing("fence_cm")) }
}

test "there are at most 200 requirements" {
  expect by_coordinator(state => fill_requirements(edit state, 200)) == ""
  expect by_coordinator(state => fill_requirements(edit state, 201))
    == "The rescue has too many requirements."
}

test "a field can't be retired from under a requirement" {
  var before = sample_state()
  before.fields.put(("animal", "fence_cm"), fence)
  before.requirements.put("r", needing("fence_cm"))
  for (side, expected) in [
    ("home", "a field that a requirement reads isn't retired"),
    ("animal", ""),
  ] {
    expect refusal_from(before, "cy", :coordinator, state => {
      state.fields.put((side, "fence_cm"), Field { ..fence, retired: true })
    }) == expected
  }
}

test "only a coordinator changes placements, though a fosterer may accept their own offer" {
  rule = "only a coordinator changes placements, though a fosterer may accept their own offer"
  expect by_coordinator(state => state.placements.put("rex", placement_in("ann"))) == ""
  expect by_ann(state => state.placements.remove("kit")) == rule
  for (user, group, home, closes, expected) in [
    ("ann", "rex", "ann", true, ""),
    ("ann", "rex", "ann", false, rule),
    ("ann", "pip", "ann", true, rule),
    ("ann", "rex", "bo", true, rule),
    ("bo", "rex", "bo", true, rule),
  ] {
    expect refusal_from(with_offer(), user, :fosterer, state => {
      state.placements.put(group, placement_in(home))
      if closes { state.offers.remove("rex") }
    }) == expected
  }
}

test "a home never has more fosters than its capacity" {
  rule = "a home never has more fosters than its capacity"
  expect by_ann(state => state.homes.put("ann", home_of("ann", 1))) == ""
  expect by_ann(state => state.homes.put("ann", home_of("ann", 0))) == rule
  expect by_ann(state => state.homes.remove("ann")) == rule
  expect by_coordinator(state => state.placements.put("rex", placement_in("nowhere"))) == rule
  expect by_coordinator(state => {
    state.placements.put("pip", placement_in("ann", "another"))
    state.placements.put("rex", placement_in("ann"))
  }) == rule
}

test "a placement is suitable when it's made" {
  rule = "a placement is suitable when it's made"
  expect by_coordinator(state => state.placements.put("nobody", placement_in("ann"))) == rule
  expect by_coordinator(state => {
    state.requirements.put("r", needing("fence_cm"))
    state.placements.put("rex", placement_in("ann"))
  }) == rule
}

test "no animal joins or leaves a group that's placed or offered" {
  rule = "no animal joins or leaves a group that's placed or offered"
  expect by_coordinator(state => state.animals.put("rex", Animal { ..rex(), group: "kit" })) == rule
  expect by_coordinator(state => state.animals.put("kit", rex())) == rule
  expect by_coordinator(state => state.animals.remove("kit")) == rule
  for (id, group) in [("pip", "rex"), ("rex", "pip")] {
    expect refusal_from(with_offer(), "cy", :coordinator, state => {
      state.animals.put(id, Animal { ..rex(), group })
    }) == rule
  }
}

test "a requirement can't be saved if it compares fields whose options differ" {
  condition = requirements.Condition {
    field: requirements.FieldRef { subject: :animal, key: "species" },
    test: :none_of,
    to: :field(requirements.FieldRef { subject: :home, key: "refuses" }),
  }

  rule = Requirement { name: "R", strength: :firm, scope: :home, needs: [condition] }
  var before = sample_state()
  before.fields.put(("animal", "species"), Field { question: "?", kind: :choice, options: ["dog"] })
  for (option, expected) in [("dog", ""), ("Dog", sound_conditions)] {
    before.fields.put(("home", "refuses"), Field {
      question: "?",
      kind: :choices,
      options: [option],
    })

    expect refusal_from(before, "cy", :coordinator, state => state.requirements.put("r", rule))
      == expected
  }
}

test "a requirement can't be saved if it asks a single choice for `all_of`" {
  condition = requirements.Condition {
    field: requirements.FieldRef { subject: :animal, key: "species" },
    test: :all_of,
    to: :value(:text("dog")),
  }

  rule = Requirement { name: "R", strength: :firm, scope: :home, needs: [condition] }
  var before = sample_state()
  for (kind, expected) in [(Kind.choices, ""), (Kind.choice, sound_conditions)] {
    before.fields.put(("animal", "species"), Field { question: "?", kind, options: ["dog"] })
    expect refusal_from(before, "cy", :coordinator, state => state.requirements.put("r", rule))
      == expected
  }
}

test "a `choices` field's later options are recorded in the order that they came" {
  var state = State {}
  for options in ["b", "b", "c b", "a d b c"] {
    for kind in [Kind.choice, :choices] {
      field = Field { question: "Well?", kind, options: options.words().map(word => Name(word)) }
      state.put_field(:home, kind.name, field)
    }
  }

  expect json.encode(state.added(:home)) == `{"choices":["c","a","d"]}`
  expect state.added(:animal).is_empty()
  expect refusal_from(state, "ann", :fosterer, after => after.added_options.remove("home"))
    == coordinators_only
}

test "only a coordinator makes an offer, though its fosterer may close it" {
  rule = "only a coordinator makes an offer, though its fosterer may close it"
  expect by_coordinator(state => state.offers.put("rex", offer_to("ann"))) == ""
  expect by_ann(state => state.offers.put("rex", offer_to("ann"))) == rule
  for (user, expected) in [("ann", ""), ("bo", rule)] {
    expect refusal_from(with_offer(), user, :fosterer, state => state.offers.remove("rex"))
      == expected
    expect refusal_from(with_offer(), user, :fosterer, state => {
      state.offers.put("rex", offer_to("bo"))
    }) == rule
  }
}

test "an offer is suitable when it's made" {
  rule = "an offer is suitable when it's made"
  expect by_coordinator(state => state.offers.put("nobody", offer_to("ann"))) == rule
  expect by_coordinator(state => state.offers.put("rex", offer_to("nowhere"))) == rule
  expect by_coordinator(state => {
    state.requirements.put("r", needing("fence_cm"))
    state.offers.put("rex", offer_to("ann"))
  }) == rule
}

fn a_no() -> Decline { Decline { id: "no", reason: none } }

// Bo has also declined Pip.
fn with_decline() -> State {
  var state = with_offer()
  state.declines.put(("bo", "pip"), a_no())
  state
}

test "only its fosterer changes a home's declines" {
  rule = "only its fosterer changes a home's declines, though they go with the home or the animal"
  for (user, expected) in [("bo", ""), ("ann", rule)] {
    role = each(Role.all)
    expect refusal_from(with_decline(), user, role, state => state.declines.remove(("bo", "pip")))
      == expected
    expect refusal_from(with_decline(), user, role, state => {
      state.declines.put(("bo", "rex"), a_no())
    }) == expected
  }
}

test "an animal is never both declined by a home and placed in it or offered to it" {
  expect refusal_from(with_decline(), "cy", :coordinator, state => {
    state.offers.put("pip", offer_to("bo"))
  }) == "an offer is suitable when it's made"

  expect refusal_from(with_decline(), "cy", :coordinator, state => {
    state.placements.put("pip", placement_in("bo"))
  }) == "a placement is suitable when it's made"

  for animal in ["kit", "rex", "nobody"] {
    expect refusal_from(with_offer(), "ann", :fosterer, state => {
      state.declines.put(("ann", animal), a_no())
    }) == "a declined animal isn't in that home or offered it"
  }
}

test "offers and declines go with their home or animal" {
  rule = "offers and declines go with their home or animal"
  expect refusal_from(with_decline(), "cy", :coordinator, state => state.homes.remove("bo")) == rule
  expect refusal_from(with_decline(), "cy", :coordinator, state => state.animals.remove("pip"))
    == rule
  expect refusal_from(with_offer(), "cy", :coordinator, state => {
    state.placements.remove("kit")
    state.homes.remove("ann")
  }) == rule
}
