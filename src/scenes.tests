// Helpers for the tests that run the real server on a simulated network, disk and clock.
import json { Json }
import server/scenarios { Reply, TestClient, anonymous, as_user }
import ./main

pub fn with_server(scene: fn()) {
  scenarios.run(main.main, settings: ["ADMIN_NAME=root", "ADMIN_PASSWORD=root password"], scene)
}

fn enter(path: Str, name: Str) -> TestClient {
  as_user(name).with_login(anonymous().post(path, "name={name}&password={name}+password", :form))
}

pub fn sign_up(name: Str) -> TestClient { enter("/join", name) }
pub fn log_in(name: Str) -> TestClient { enter("/login", name) }
pub fn admin() -> TestClient { log_in("root") }

pub fn member_id(name: Str) -> Text {
  listed = admin().get("/members")
  for i in 0..listed.int_at("items.size") {
    if listed.text_at("items.{i}.name") == name { return listed.text_at("items.{i}.id") }
  }

  panic("there's no such member")
}

pub fn define_fields(staff: TestClient) {
  for (path, kind) in [
    ("animal/species", `"choice","options":["dog","cat"]`),
    ("animal/jumper", `"yes_no"`),
    ("animal/cat_safe", `"yes_no"`),
    ("animal/weight_kg", `"number"`),
    ("animal/needs", `"choices","options":["pills","injections"]`),
    ("home/fence_cm", `"number"`),
    ("home/max_kg", `"number"`),
    ("home/skills", `"choices","options":["pills","injections"]`),
    ("home/phone", `"text"`),
  ] {
    expect staff.put("/fields/{path}", `{"question":"Well?","kind":` + kind + `}`).status() < 300
  }
}

pub const fence_rule = `{"name":"A jumper needs a tall fence","strength":"firm","scope":"home",`
  + `"when":[{"field":"animal.jumper","test":"equals","to":{"value":true}}],`
  + `"needs":[{"field":"home.fence_cm","test":"at_least","to":{"value":180}}]}`

const cat_rule = `{"name":"A cat needs safe dogs","strength":"firm","scope":"housemate",`
  + `"when":[{"field":"animal.species","test":"equals","to":{"value":"cat"}},`
  + `{"field":"housemate.species","test":"equals","to":{"value":"dog"}}],`
  + `"needs":[{"field":"housemate.cat_safe","test":"equals","to":{"value":true}}]}`

const size_preference = `{"name":"Not too big","strength":"preferred","scope":"home",`
  + `"needs":[{"field":"animal.weight_kg","test":"at_most","to":{"field":"home.max_kg"}}]}`

pub fn define_requirements(staff: TestClient) {
  for (key, requirement) in [("fence", fence_rule), ("cats", cat_rule), ("size", size_preference)] {
    expect staff.put("/requirements/{key}", requirement).status() < 300
  }
}

// Runs a scene on a server that has those fields and requirements, and passes it the admin.
pub fn with_rescue(scene: fn(TestClient)) {
  with_server(() => {
    root = admin()
    define_fields(root)
    define_requirements(root)
    scene(root)
  })
}

// Returns the animal's id.
pub fn add_animal(staff: TestClient, name: Str, answers: Str) -> Text {
  staff.post("/animals", `{"name":"` + name + `","answers":` + answers + `}`).text_at("id")
}

// Names the home after its fosterer, and returns its id.
pub fn save_home(fosterer: TestClient, capacity: Int, answers: Str, pets: Str = "\{}") -> Text {
  body =
    "\{\"name\":\"{fosterer.name}\",\"capacity\":{capacity},\"answers\":{answers},\"pets\":{pets}}"
  fosterer.put("/home", body).text_at("id")
}

// Returns one field of each item in a reply's list, with spaces between them.
pub fn texts_at(reply: Reply, list: Str, field: Str) -> Text {
  List.filled_by(reply.int_at("{list}.size"), i => reply.text_at("{list}.{i}.{field}")).join(" ")
}

pub fn pairing_of(staff: TestClient, animal: Str, home: Str) -> Reply {
  staff.get("/animals/{animal}/matches/{home}")
}

pub fn verdict_of(staff: TestClient, animal: Str, home: Str) -> Text {
  pairing_of(staff, animal, home).text_at("verdict")
}

data About { name: Text }

data Asked is Json {
  about: About,
  field: Text,
  new_options: List<Text>?,
  holds_up: Int?,
  alone: Int?,
}

// Shows each of a reply's questions as "whose field [new_options] holds_up alone", leaving out the
// parts that it doesn't have.
pub fn questions_in(reply: Reply, list: Str = "questions") -> List<Text> {
  json.decode<List<Asked>>(reply.json_at(list)).map(asked => {
    var shown: Text = "{asked.about.name} {asked.field}"
    if asked.new_options is some(options) { shown += " [{options.join(",")}]" }
    for count in [asked.holds_up, asked.alone] { shown += " {count else continue}" }
    shown
  })
}

pub fn place(staff: TestClient, animal: Str, home: Str) -> Reply {
  staff.post("/placements", json.object().put("animal", animal).put("home", home).finish())
}

pub fn offer(staff: TestClient, animal: Str, home: Str, note: Str? = none) -> Reply {
  var body = json.object().put("animal", animal).put("home", home)
  if note is some(text) { body = body.put("note", text) }
  staff.post("/offers", body.finish())
}

pub fn accept(fosterer: TestClient, offer_id: Str) -> Reply {
  fosterer.post("/home/offers/{offer_id}/accept", "")
}

pub fn decline(fosterer: TestClient, offer_id: Str, body: Str = "\{}") -> Reply {
  fosterer.post("/home/offers/{offer_id}/decline", body)
}

pub fn bond(staff: TestClient, animals: List<Text>) -> Reply {
  staff.post("/bonds", json.object().put("animals", animals).finish())
}

pub const one_dog_rule = `{"name":"One dog at a time","strength":"firm","scope":"housemate",`
  + `"when":[{"field":"animal.species","test":"equals","to":{"value":"dog"}},`
  + `{"field":"housemate.species","test":"equals","to":{"value":"dog"}}],`
  + `"needs":[{"field":"home.two_dogs_ok","test":"equals","to":{"value":true}}]}`

pub const dog = `{"species":"dog"}`

pub fn define_field(staff: TestClient, path: Str, kind: Str) {
  expect staff.put("/fields/{path}", `{"question":"Well?","kind":"` + kind + `"}`).status() == 201
}

// `home` is Ann's, and `dogs` are the ids of Rex and Max.
pub data BondedDogs { root: TestClient, ann: TestClient, home: Text, dogs: List<Text> }

// Runs a scene in which the only requirement is `one_dog`. Rex and Max are bonded and waiting, and
// Ann has room for two, no pets and these answers.
pub fn with_bonded_dogs(answers: Str, scene: fn(BondedDogs)) {
  with_server(() => {
    (root, ann) = (admin(), sign_up("ann"))
    define_fields(root)
    define_field(root, "home/two_dogs_ok", "yes_no")
    expect root.put("/requirements/one_dog", one_dog_rule).status() == 201

    dogs: List<Text> = [add_animal(root, "Rex", dog), add_animal(root, "Max", dog)]
    expect bond(root, dogs).status() == 201
    scene(BondedDogs { root, ann, home: save_home(ann, 2, answers), dogs })
  })
}

// Defines a field whose kind is `choice` or `choices`, or edits its options.
pub fn put_options(staff: TestClient, path: Str, kind: Str, options: List<Text>) -> Reply {
  field = json.object().put("question", "Well?").put("kind", kind).put("options", options)
  staff.put("/fields/{path}", field.finish())
}

// `path` is as in "home/refuses".
pub fn options_of(staff: TestClient, path: Str) -> List<Text> {
  json.decode<List<Text>>(staff.get("/fields").json_at("{path.replace("/", ".")}.options"))
}

// A firm requirement that needs one field to pass a test against another.
pub fn comparing(left: Str, test: Str, right: Str) -> Text {
  `{"name":"R","strength":"firm","scope":"home","needs":[`
    + "\{\"field\":\"{left}\",\"test\":\"{test}\",\"to\":\{\"field\":\"{right}\"}}]}"
}

pub const no_chasers = `{"name":"No chasers with a cat","strength":"firm","scope":"housemate",`
  + `"when":[{"field":"housemate.species","test":"equals","to":{"value":"cat"}},`
  + `{"field":"animal.chases_cats","test":"equals","to":{"value":true}}],"rules_out":true}`

// `anns` and `bens` are the ids of their homes, and the rest are animals' ids.
pub data Cast {
  root: TestClient,
  ann: TestClient,
  ben: TestClient,
  anns: Text,
  bens: Text,
  rex: Text,
  bo: Text,
  pip: Text,
  tom: Text,
}

// Runs a scene in which the only requirement is `no_chasers`. Tom is a cat and the others are dogs,
// of whom only Rex chases cats. Ann and Ben each have room for two, and no pets.
pub fn with_cast(scene: fn(Cast)) {
  with_server(() => {
    (root, ann, ben) = (admin(), sign_up("ann"), sign_up("ben"))
    _ = put_options(root, "animal/species", "choice", ["dog", "cat"])
    define_field(root, "animal/chases_cats", "yes_no")
    expect root.put("/requirements/no_chasers", no_chasers).status() == 201

    scene(Cast {
      root,
      ann,
      ben,
      anns: save_home(ann, 2, `{}`),
      bens: save_home(ben, 2, `{}`),
      rex: add_animal(root, "Rex", `{"species":"dog","chases_cats":true}`),
      bo: add_animal(root, "Bo", `{"species":"dog","chases_cats":false}`),
      pip: add_animal(root, "Pip", `{"species":"dog","chases_cats":false}`),
      tom: add_animal(root, "Tom", `{"species":"cat","chases_cats":false}`),
    })
  })
}

// Returns an animal's `home` and its `offered_to`, each as "ann", "ben" or "nowhere".
pub fn Cast.whereabouts(self, animal: Str) -> (Text, Text) {
  reply = @root.get("/animals/{animal}")
  names = Map<Text, Text>.of_pairs([
    (json.quote(@anns), "ann"),
    (json.quote(@bens), "ben"),
    ("null", "nowhere"),
  ])
  (names[reply.json_at("home")], names[reply.json_at("offered_to")])
}
