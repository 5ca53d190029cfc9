// Coordinators define the fields, and every member can read them.
import error
import json { Json }
import server/http { Request, Response, SignedIn, Staff }
import server/verbs { Verbs }
import ./fields { Field, Key, Name, Side }
import ./requirements
import ./state { database, State }

pub fn add_routes(edit router: http.Router<Text>) {
  router.read("GET /fields", list)

  // allow(mass-assignment): a coordinator chooses every part of a field.
  router.write("PUT /fields/:side/:key", define)
}

data FieldsReply is Json { animal: Map<Text, Field>, home: Map<Text, Field> }

fn fields_on(state: State, side: Side) -> Map<Text, Field> {
  Map.of_pairs(state.fields.all().under(side.name).map(row => (row.key().1, row.value())))
}

fn list(_: SignedIn<Text>, request: Request) -> FieldsReply {
  database.read(request, state => {
    FieldsReply { animal: fields_on(state, :animal), home: fields_on(state, :home) }
  })
}

fn define(caller: Staff<Text>, request: Request, side: Side, key: Key, field: Field) -> Response {
  database.write(request, caller, (state, _) => {
    saved = state.field(side, key)
    if saved is some(was) and not was.can_become(field) {
      fail error.conflict("a field can't change its kind or lose an option", code: "field_fixed")
    }

    // A requirement would wait forever for a question that's no longer asked.
    if field.retired and state.is_read(side, key) {
      fail error.conflict("a requirement reads this field", code: "field_in_use")
    }

    state.put_field(side, key, field)
    if saved is some(was) {
      share_options(edit state, side, key, field.options_beyond(was))
    }

    http.json_of(if saved is none { 201 } else { 200 }, field)
  })
}

// Fields that are compared have to keep the same options.
fn share_options(edit state: State, side: Side, key: Key, new: [Name]) {
  if new.is_empty() { return }

  for (its_side, its_key) in requirements.linked_fields(
    state.requirements.all().values(),
    side,
    key,
  ) {
    linked = state.field(its_side, its_key) else panic("a requirement only reads fields that exist")
    extended = linked.with_options(new) else fail error.conflict(
      "a field that's compared with this one would have over 100 options",
      code: "too_many_options",
    )
    state.put_field(its_side, its_key, extended)
  }
}
