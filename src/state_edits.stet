// The edits that have to keep several tables in step, and new groups' ids.
part of state

// Saves a field, and records any options that the answers to it so far say nothing about.
pub fn State.put_field(edit self, side: Side, key: Key, field: Field) {
  claim additions.additions_are_recorded(old self, self)

  new = if @field(side, key) is some(was) { field.options_beyond(was) } else { [] }
  @fields.put((side.name, key), field)
  if field.kind != :choices or new.is_empty() { return }

  var added = @added(side)
  added.edit_value(by_key => {
    by_key.get_or_insert(key, Frozen.of([])).edit_value(options => options.append(new))
  })

  @added_options.put(side.name, added)
}

pub fn State.new_group(self, edit tx: Tx) -> Text {
  group = tx.new_id()
  if @is_spoken_for(group) { panic("a new id has never been used") }
  group
}

// Its offers and declines go with it.
pub fn State.remove_home(edit self, id: Str) {
  claim identical(self, State { ..old self, homes: @homes, offers: @offers, declines: @declines })
  claim not @homes.has(id) and @homes.differs_only_at(old @homes, id)
  claim every group: Text {
    @offers.row(group)
      == if (old @offers).row(group)?.home == some(id) { none } else { (old @offers).row(group) }
  }

  claim every key: (Text, Text) {
    @declines.row(key) == if key.0 == id { none } else { (old @declines).row(key) }
  }

  groups = @groups_offered_to(id)
  for at, removed in groups {
    invariant every group: Text {
      @offers.row(group) == if groups[..at].has(group) { none } else { (old @offers).row(group) }
    }

    @offers.remove(removed)
  }

  _ = @declines.remove_range(:under(id))
  @homes.remove(id)
}

// Its declines go with it.
pub fn State.remove_animal(edit self, id: Str) {
  claim identical(self, State { ..old self, animals: @animals, declines: @declines })
  claim not @animals.has(id) and @animals.differs_only_at(old @animals, id)
  claim every key: (Text, Text) {
    @declines.row(key) == if key.1 == id { none } else { (old @declines).row(key) }
  }

  keys = @declines.all_with_key(it => it.animal, id).keys()
  for at, removed in keys {
    invariant every key: (Text, Text) {
      @declines.row(key) == if keys[..at].has(key) { none } else { (old @declines).row(key) }
    }

    @declines.remove(removed)
  }

  @animals.remove(id)
}
