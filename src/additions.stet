// What it means for nobody to be taken to have answered for an option that they haven't seen.
// `State.rules` proves that every change records the options that it adds. Nothing here runs.
import ./fields { Key, Name, OptionsSeen, Profile, SharedAnswers, Side }
import ./state { State }

spec fn added_to(state: State, side: Side, key: Key) -> [Name] {
  by_key = state.added_options.row(side.name) else return []
  options = by_key.get(key) else return []
  options
}

spec fn is_gained(before: State, after: State, side: Side, key: Key, option: Name) -> Bool {
  before.fields.row((side.name, key)) is some(was)
    and after.fields.row((side.name, key)) is some(now)
    and now.kind == :choices
    and now.options.has(option)
    and not was.options.has(option)
}

// What was recorded stays where it was, and each option that the field has gained comes after that.
spec fn is_recorded(before: State, after: State, side: Side, key: Key) -> Bool {
  (earlier, later) = (added_to(before, side, key), added_to(after, side, key))
  earlier.size <= later.size
    and (every at in 0..earlier.size { later[at] == earlier[at] })
    and every option: Name {
      if is_gained(before, after, side, key, option) {
        any at in earlier.size..later.size { later[at] == option }
      }
    }
}

pub spec fn additions_are_recorded(before: State, after: State) -> Bool {
  every side: Side {
    every key: Key { is_recorded(before, after, side, key) }
  }
}

// Take any `choices` answer that was given before a change. Each option that the change adds is new
// to it, and so is each that already was.
pub proof fn no_answer_covers_a_later_option(
  before: State,
  after: State,
  side: Side,
  key: Key,
  option: Name,
  answers: SharedAnswers,
  options_seen: OptionsSeen,
) {
  require additions_are_recorded(before, after), answers.get(key) is some(:list(_))
  require (options_seen.get(key) else 0) <= added_to(before, side, key).size
  claim if is_gained(before, after, side, key, option)
      or Profile { answers, options_seen, added: before.added(side) }.is_new(key, option) {
    Profile { answers, options_seen, added: after.added(side) }.is_new(key, option)
  }
}
