// How many fields, requirements, animals and homes a rescue may have.
part of state

const max_fields = 500
const max_requirements = 200
const max_animals = 2_000
const max_homes = 2_000

// A request can run into these, so each has a message for its 409.
fn guard_quotas(state: State, edit tx: Tx) {
  tx.guard_rule(
    "there are at most 500 fields",
    state.fields.size() <= max_fields,
    message: "The rescue has too many fields.",
  )
  tx.guard_rule(
    "there are at most 200 requirements",
    state.requirements.size() <= max_requirements,
    message: "The rescue has too many requirements.",
  )
  tx.guard_rule(
    "there are at most 2,000 animals",
    state.animals.size() <= max_animals,
    message: "The rescue has too many animals.",
  )
  tx.guard_rule(
    "there are at most 2,000 homes",
    state.homes.size() <= max_homes,
    message: "The rescue has too many homes.",
  )
}
