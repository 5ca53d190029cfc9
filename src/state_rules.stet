// The rules that every change to the stored rows has to follow, and the check for each.
part of state

pub State is saved_state.Stored {
  keeps_members = true

  // Each named rule is checked on every change. Those with a `proved require` are proved as well.
  fn rules(before: State, after: State, edit tx: Tx) {
    // A new table won't compile until it's listed here.
    State {
      fields: _,
      added_options: _,
      requirements: _,
      animals: _,
      homes: _,
      placements: _,
      offers: _,
      declines: _,
    } = after

    kept_roles = tx.keeps_rule(
      "only a coordinator changes fields, requirements and animals",
      is_coordinator(tx) or definitions_and_animals_stay(before, after),
    )
    proved require kept_roles

    kept_placements = tx.keeps_rule(
      "only a coordinator changes placements, though a fosterer may accept their own offer",
      is_coordinator(tx) or only_own_offers_are_placed(before, after, tx),
    )
    proved require kept_placements

    kept_offers = tx.keeps_rule(
      "only a coordinator makes an offer, though its fosterer may close it",
      is_coordinator(tx) or only_own_offers_close(before, after, tx),
    )
    proved require kept_offers

    kept_declines = tx.keeps_rule(
      "only its fosterer changes a home's declines, though they go with the home or the animal",
      declines_change_by_owner(before, after, tx),
    )
    proved require kept_declines

    kept_homes = tx.keeps_rule(
      "only its fosterer changes a home, though a coordinator may remove it",
      homes_change_by_owner(before, after, tx),
    )
    proved require kept_homes

    kept_fields =
      tx.keeps_rule("a field keeps its kind and its options", fields_only_grow(before, after))
    proved require kept_fields

    kept_groups = tx.keeps_rule(
      "no animal joins or leaves a group that's placed or offered",
      groups_stay_whole(before, after),
    )
    proved require kept_groups

    kept_answers = tx.keeps_rule("an answer fits its field", new_answers_fit(before, after, tx))
    proved require kept_answers

    kept_conditions = tx.keeps_rule(
      "a new condition fits its fields, compares like options, and asks no `choice` for `all_of`",
      new_conditions_can_be_saved(before, after),
    )
    proved require kept_conditions

    kept_read_fields = tx.keeps_rule(
      "a field that a requirement reads isn't retired",
      no_read_field_retires(before, after),
    )
    proved require kept_read_fields

    kept_scopes = tx.keeps_rule(
      "a requirement has `any_housemate` exactly if it ignores its housemate",
      new_scopes_are_meant(before, after),
    )
    proved require kept_scopes

    // These four use the routes' own lookups. They're proved below, from the rows alone.
    tx.guard_rule(
      "a home never has more fosters than its capacity",
      homes_have_room(before, after, tx),
    )
    tx.guard_rule("a placement is suitable when it's made", new_placements_suit(before, after, tx))
    tx.guard_rule("an offer is suitable when it's made", new_offers_suit(before, after, tx))
    tx.guard_rule(
      "a declined animal isn't in that home or offered it",
      new_declines_hold(before, after),
    )

    // These are only guarded.
    tx.guard_rule(
      "offers and declines go with their home or animal",
      removals_leave_nothing(before, after),
    )
    guard_quotas(after, edit tx)

    // These are about all of the rows, and not just those that changed. They never run.
    if not tx.skips_proof {
      proof fit.answers_go_on_fitting(before, after)
      proved require if fit.every_answer_fits(before) { fit.every_answer_fits(after) }
      proof fit.requirements_go_on_fitting(before, after)
      proved require if fit.every_requirement_fits(before) { fit.every_requirement_fits(after) }
      proved require fit.compared_fields_agree(before, after)
      proved require additions.additions_are_recorded(before, after)
      proof residents.only_arrivals_add_fosters(before, after)
      proved require residents.homes_keep_room(before, after)
      proved require residents.new_placements_suit_everyone(before, after)
      proved require residents.offers_keep_their_places(before, after)
      proved require if residents.declines_hold(before) { residents.declines_hold(after) }
    }
  }
}

fn is_coordinator(tx: Tx) -> Bool { tx.role >= Role.coordinator.rank }

fn definitions_and_animals_stay(before: State, after: State) -> Bool {
  after.fields.all_changes(before.fields, (_, _, _) => false)
    and after.added_options.all_changes(before.added_options, (_, _, _) => false)
    and after.requirements.all_changes(before.requirements, (_, _, _) => false)
    and after.animals.all_changes(before.animals, (_, _, _) => false)
}

fn only_own_offers_are_placed(before: State, after: State, tx: Tx) -> Bool {
  after.placements.all_changes(before.placements, (group, _, saved) => {
    saved is some(placement)
      and placement.home == tx.user_id
      and before.offers.get(group) is some(offer)
      and offer.home == tx.user_id
      and not after.offers.has(group)
  })
}

fn only_own_offers_close(before: State, after: State, tx: Tx) -> Bool {
  after.offers.all_changes(before.offers, (_, old_offer, new_offer) => {
    new_offer is none and old_offer is some(was) and was.home == tx.user_id
  })
}

fn declines_change_by_owner(before: State, after: State, tx: Tx) -> Bool {
  after.declines.all_changes(before.declines, ((home_id, animal_id), _, saved) => {
    home_id == tx.user_id
      or (saved is none and not (after.homes.has(home_id) and after.animals.has(animal_id)))
  })
}

fn homes_change_by_owner(before: State, after: State, tx: Tx) -> Bool {
  after.homes.all_changes(before.homes, (id, _, new_home) => match new_home {
    some(home) => id == tx.user_id and home.owner == id
    none => id == tx.user_id or is_coordinator(tx)
  })
}

fn fields_only_grow(before: State, after: State) -> Bool {
  after.fields.all_changes(before.fields, (_, old_field, new_field) => {
    was = old_field else return true
    new_field is some(field) and was.can_become(field)
  })
}

// Otherwise an animal could enter a home unchecked, or leave without those that it's bonded to.
fn groups_stay_whole(before: State, after: State) -> Bool {
  after.animals.all_changes(before.animals, (_, old_animal, new_animal) => {
    was_fixed = old_animal is some(was) and after.is_spoken_for(was.group)
    is_fixed = new_animal is some(now) and after.is_spoken_for(now.group)
    old_animal?.group == new_animal?.group or not (was_fixed or is_fixed)
  })
}

// Fields only grow, so an answer that fits when it's saved always will.
fn new_answers_fit(before: State, after: State, tx: Tx) -> Bool {
  after.animals.all_new_values(
    before.animals,
    animal => animal.answers,
    answers => after.accepts(:animal, answers),
  )
    and after.homes.all_changes(before.homes, (_, _, saved) => {
      access.read_home(access.as_writer(tx), saved else return true) is some(home)
        and after.accepts_home(home)
    })
}

fn new_conditions_can_be_saved(before: State, after: State) -> Bool {
  after.requirements.all_changes(before.requirements, (_, _, saved) => {
    after.bad_condition(saved else return true) is none
  })
}

fn no_read_field_retires(before: State, after: State) -> Bool {
  after.fields.all_changes(before.fields, ((side, key), _, saved) => {
    saved?.retired != true or not after.is_read(Side.from_name(side) else return true, key)
  })
}

// An earlier version saved requirements without this, and those still apply.
fn new_scopes_are_meant(before: State, after: State) -> Bool {
  after.requirements.all_changes(before.requirements, (_, _, saved) => {
    requirement = saved else return true
    requirement.any_housemate == requirement.ignores_its_housemate()
  })
}

// A home that doesn't exist has no capacity.
fn is_within_capacity(state: State, tx: Tx, home_id: Str) -> Bool {
  capacity = access.home(state, access.as_writer(tx), home_id)?.capacity else 0
  state.fosters_in(home_id).size <= capacity
}

fn homes_have_room(before: State, after: State, tx: Tx) -> Bool {
  after.homes.all_changes(before.homes, (id, _, _) => is_within_capacity(after, tx, id))
    and after.placements.all_new_values(
      before.placements,
      placement => placement.home,
      id => is_within_capacity(after, tx, id),
    )
}

fn new_placements_suit(before: State, after: State, tx: Tx) -> Bool {
  after.placements.all_changes(before.placements, (group, _, saved) => {
    placement = saved else return true
    rescue.verdict(after, access.as_writer(tx), group, placement.home) == :suitable
  })
}

fn new_offers_suit(before: State, after: State, tx: Tx) -> Bool {
  after.offers.all_changes(before.offers, (group, _, saved) => {
    offer = saved else return true
    rescue.verdict(after, access.as_writer(tx), group, offer.home) == :suitable
  })
}

fn new_declines_hold(before: State, after: State) -> Bool {
  after.declines.all_changes(before.declines, ((home_id, animal_id), _, saved) => {
    saved is none
      or (after.animals.get(animal_id) is some(animal)
        and after.placements.get(animal.group)?.home != some(home_id)
        and after.offers.get(animal.group)?.home != some(home_id))
  })
}

fn removals_leave_nothing(before: State, after: State) -> Bool {
  after.homes.all_changes(before.homes, (id, _, saved) => {
    saved is not none
      or (after.groups_offered_to(id).is_empty() and after.declines.count_under(id) == 0)
  })
    and after.animals.all_changes(before.animals, (id, _, saved) => {
      saved is not none or after.declines.count_by(it => it.animal, id) == 0
    })
}
