// Coordinators define the fields, and every member can read them.
import error
import json { Json }
import server/http { Request, Response, SignedIn, Staff }
import server/verbs { Verbs }
import ./fields { Field, Key, Name, Side }
import ./fit
import ./requirements
import ./state { database, State }

pub fn add_routes(edit router: http.Router<Text>) {
  router.read("GET /fields", list)

  // allow(mass-assignment): a coordinator chooses every part of a field.
  router.write("PUT /fields/:side/:key", define)
}

data FieldsReply is Json { animal: Map<Text, Field>, home: Map<Text, Field> }

fn fields_on(state: State, side: Side) -> Map<Text, Field> {
  Map.of_pairs(state.fields.all().under(side.name).map(row => (row.key().1, row.value())))
}

fn list(_: SignedIn<Text>, request: Request) -> FieldsReply {
  database.read(request, state => {
    FieldsReply { animal: fields_on(state, :animal), home: fields_on(state, :home) }
  })
}

fn define(caller: Staff<Text>, request: Request, side: Side, key: Key, field: Field) -> Response {
  database.write(request, caller, (state, _) => {
    status: u16 = if state.field(side, key) is none { 201 } else { 200 }
    save(edit state, side, key, field)
    http.json_of(status, field)
  })
}

fn save(edit state: State, side: Side, key: Key, field: Field) {
  claim if succeeds and fit.every_requirement_fits(old state) { fit.every_requirement_fits(state) }

  saved = state.field(side, key)
  if saved is some(was) and not was.can_become(field) {
    fail error.conflict("a field can't change its kind or lose an option", code: "field_fixed")
  }

  // A requirement would wait forever for a question that's no longer asked.
  if field.retired and state.is_read(side, key) {
    fail error.conflict("a requirement reads this field", code: "field_in_use")
  }

  spec before = state
  state.put_field(side, key, field)
  proof fit.requirements_go_on_fitting(before, state)
  prove if fit.every_requirement_fits(before) { fit.every_requirement_fits(state) }

  spec edited = state
  if saved is some(was) {
    share_options(edit state, side, key, field.options_beyond(was))
  }

  proof fit.requirements_go_on_fitting(edited, state)
}

// Fields that are compared have to keep the same options.
fn share_options(edit state: State, side: Side, key: Key, new: [Name]) {
  claim identical(state, State {
    ..old state,
    fields: state.fields,
    added_options: state.added_options,
  })

  claim fit.only_gain_options(old state, state)

  if new.is_empty() { return }

  for (its_side, its_key) in requirements.linked_fields(
    state.requirements.all().values(),
    side,
    key,
  ) {
    if (its_side, its_key) == (side, key) { continue }
    linked = state.field(its_side, its_key) else panic("a requirement only reads fields that exist")
    if linked.retired { panic("a requirement never reads a retired field") }
    extended = linked.with_options(new) else fail error.conflict(
      "a field that's compared with this one would have over 100 options",
      code: "too_many_options",
    )
    state.put_field(its_side, its_key, extended)
  }
}
