// Coordinators define the fields, and every member can read them.
import error
import json { Json }
import server/http { Request, Response, SignedIn, Staff }
import server/verbs { Verbs }
import ./fields { Field, Key, Name, Side }
import ./fit
import ./additions
import ./requirements
import ./state { database, State }

pub fn add_routes(edit router: http.Router<Text>) {
  router.read("GET /fields", list)

  // allow(mass-assignment): a coordinator chooses every part of a field.
  router.write("PUT /fields/:side/:key", define)
}

data FieldsReply is Json { animal: Map<Text, Field>, home: Map<Text, Field> }

fn fields_on(state: State, side: Side) -> Map<Text, Field> {
  Map.of_pairs(state.fields.all().under(side.name).map(row => (row.key().1, row.value())))
}

fn list(_: SignedIn<Text>, request: Request) -> FieldsReply {
  database.read(request, state => {
    FieldsReply { animal: fields_on(state, :animal), home: fields_on(state, :home) }
  })
}

fn define(caller: Staff<Text>, request: Request, side: Side, key: Key, field: Field) -> Response {
  database.write(request, caller, (state, _) => {
    status: u16 = if state.field(side, key) is none { 201 } else { 200 }
    save_field(edit state, side, key, field)
    http.json_of(status, field)
  })
}

fn save_field(edit state: State, side: Side, key: Key, field: Field) {
  claim if succeeds and fit.every_requirement_fits(old state) { fit.every_requirement_fits(state) }
  claim if succeeds { fit.compared_fields_agree(old state, state) }
  claim additions.additions_are_recorded(old state, state)

  saved = state.field(side, key)
  if saved is some(was) and not was.can_become(field) {
    fail error.conflict("a field can't change its kind or lose an option", code: "field_fixed")
  }

  // A requirement would wait forever for a question that's no longer asked.
  if field.retired and state.is_read(side, key) {
    fail error.conflict("a requirement reads this field", code: "field_in_use")
  }

  spec before = state
  state.put_field(side, key, field)
  proof fit.requirements_go_on_fitting(before, state)
  prove if fit.every_requirement_fits(before) { fit.every_requirement_fits(state) }

  new = field.options_beyond(saved else return)
  if new.is_empty() {
    proof fit.gaining_together_keeps_agreement(before, state, Set(), [])
    return
  }

  // Fields that are compared have to keep the same options.
  spec edited = state
  linked = requirements.linked_fields(state.requirements.all().values(), side, key)
  add_options(edit state, linked, new)
  proof fit.requirements_go_on_fitting(edited, state)
  proof fit.gaining_together_keeps_agreement(before, state, linked, new)
}

fn add_options(edit state: State, linked: Set<(Side, Key)>, new: [Name]) {
  claim identical(state, State {
    ..old state,
    fields: state.fields,
    added_options: state.added_options,
  })

  claim fit.only_gain_options(old state, state)
  claim additions.additions_are_recorded(old state, state)
  claim if succeeds {
    every side: Side {
      every key: Key {
        fit.gains(old state, state, side, key, linked.has((side, key)), new)
      }
    }
  }

  for (side, key) in linked {
    invariant additions.additions_are_recorded(old state, state)
    invariant every s: Side {
      every k: Key {
        fit.gains(old state, state, s, k, linked.has((s, k)) and not _rest.has((s, k)), new)
      }
    }

    field = state.field(side, key) else panic("a requirement only reads fields that exist")
    extended = field.with_options(new) else fail error.conflict(
      "a field that's compared with this one would have over 100 options",
      code: "too_many_options",
    )
    if extended == field { continue }
    if field.retired { panic("a requirement never reads a retired field") }
    state.put_field(side, key, extended)
  }
}
