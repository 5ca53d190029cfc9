// Entering a litter by copying one of its animals.
import json { Json }
import random
import tasks
import server/scenarios { kill, Reply, start, TestClient }
import ./scenes {
  add_animal, admin, bond, decline, define_field, dog, no_chasers, offer, pairing_of, place,
  put_options, save_home, sign_up, texts_at, verdict_of, with_server,
}

with scenarios

// `anns` and `bens` are the ids of their homes, and `kit` and `rex` are animals' ids.
data Given {
  root: TestClient,
  ann: TestClient,
  ben: TestClient,
  anns: Text,
  bens: Text,
  kit: Text,
  rex: Text,
}

const kits_answers = `{"species":"cat","chases_cats":false,"care":["bottle"]}`

// Runs a scene in which the only requirement is `no_chasers`. Kit is a cat, and Rex chases cats.
// Ann has room for three and no pets, and Ben has room for two and a cat.
fn with_kit(scene: fn(Given)) {
  with_server(() => {
    (root, ann, ben) = (admin(), sign_up("ann"), sign_up("ben"))
    _ = put_options(root, "animal/species", "choice", ["dog", "cat"])
    define_field(root, "animal/chases_cats", "yes_no")
    _ = put_options(root, "animal/care", "choices", ["meds", "bottle"])
    expect root.put("/requirements/no_chasers", no_chasers).status() == 201

    scene(Given {
      root,
      ann,
      ben,
      anns: save_home(ann, 3, `{}`),
      bens: save_home(ben, 2, `{}`, `{"Tom":{"species":"cat","chases_cats":false}}`),
      kit: add_animal(root, "Kit", kits_answers),
      rex: add_animal(root, "Rex", `{"species":"dog","chases_cats":true}`),
    })
  })
}

fn copy_as(staff: TestClient, animal: Str, names: List<Text>) -> Reply {
  staff.post("/animals/{animal}/copies", json.object().put("names", names).finish())
}

fn copy_bonded(staff: TestClient, animal: Str, names: List<Text>) -> Reply {
  body = json.object().put("names", names).put("bonded", true)
  staff.post("/animals/{animal}/copies", body.finish())
}

// Returns the copies' ids, once it has checked that the reply shows each as a GET does.
fn Given.made(self, reply: Reply) -> List<Text> {
  expect reply.status() == 201
  List.filled_by(reply.int_at("animals.size"), i => {
    id = reply.text_at("animals.{i}.id")
    expect reply.json_at("animals.{i}") == @animal(id).body
    id
  })
}

fn Given.animal(self, id: Str) -> Reply { @root.get("/animals/{id}") }
fn Given.everyone(self) -> Reply { @root.get("/animals?limit=200") }

fn Given.partners(self, id: Str) -> List<Text> {
  json.decode<List<Text>>(@animal(id).json_at("bonded_with"))
}

fn kittens(count: Size) -> List<Text> { List.filled(count, "Kitten") }

test "a copy has its original's answers, and is an animal of its own" {
  with_kit(given => {
    Given { root, kit, rex, .. } = given
    reply = copy_as(root, kit, ["Bea", "Ash"])
    [bea, ash] = given.made(reply) else panic("two copies")
    expect texts_at(reply, "animals", "name") == "Bea Ash"
    expect Set.of([kit, rex, bea, ash]).size == 4
    for id in [bea, ash] {
      expect ["answers", "bonded_with", "home", "offered_to"].map(
        field => given.animal(id).json_at(field)
      ) == [kits_answers, "[]", "null", "null"]
    }

    before = [kit, bea].map(id => given.animal(id).body)
    patched = root.patch("/animals/{ash}", `{"answers":{"care":[]}}`)
    expect patched.json_at("answers.care") == "[]"
    expect [kit, bea].map(id => given.animal(id).body) == before

    expect root.patch("/animals/{kit}", `{"name":"Kat","answers":{"care":null}}`).status() == 200
    expect root.delete("/animals/{kit}").status() == 204
    kill()
    start([])
    expect given.animal(bea).body == before[1] and given.animal(ash).body == patched.body
  })
}

test "what the original hasn't answered is asked of the copy too" {
  with_kit(given => {
    dot = add_animal(given.root, "Dot", dog)
    eve = given.made(copy_as(given.root, dot, ["Eve"]))[0]
    expect verdict_of(given.root, eve, given.bens) == "unknown"
    expect verdict_of(given.root, eve, given.anns) == "suitable"

    questions = given.root.get("/questions")
    expect texts_at(questions, "questions", "about.name") == "Dot Eve"
    expect texts_at(questions, "questions", "field") == "chases_cats chases_cats"
    expect [0, 1].map(i => questions.int_at("questions.{i}.holds_up")) == [1, 1]
  })
}

const no_splints = `{"name":"R","strength":"firm","scope":"home","rules_out":true,`
  + `"when":[{"field":"animal.care","test":"any_of","to":{"value":["splint"]}}]}`

test "a copy's answer is only given for the options that its original's was" {
  with_kit(given => {
    Given { root, kit, anns, .. } = given
    _ = put_options(root, "animal/care", "choices", ["meds", "bottle", "splint"])
    expect root.put("/requirements/no_splints", no_splints).status() == 201
    ash = given.made(copy_as(root, kit, ["Ash"]))[0]
    expect pairing_of(root, ash, anns).json_at("findings.0.missing.0.new_options") == `["splint"]`
    expect place(root, ash, anns).text_at("pairing.verdict") == "unknown"

    // Answering for Kit settles its later copies, and not the one that was already made.
    _ = root.patch("/animals/{kit}", `{"answers":{"care":["bottle"]}}`)
    bea = given.made(copy_as(root, kit, ["Bea"]))[0]
    expect [kit, ash, bea].map(id => verdict_of(root, id, anns))
      == ["suitable", "unknown", "suitable"]
  })
}

test "an answer to a retired field is copied" {
  with_kit(given => {
    retired = `{"question":"Well?","kind":"choices","options":["meds","bottle"],"retired":true}`
    expect given.root.put("/fields/animal/care", retired).status() == 200
    expect copy_as(given.root, given.kit, ["Ash"]).json_at("animals.0.answers") == kits_answers
  })
}

test "a copy has none of its original's home, offer or declines" {
  with_kit(given => {
    Given { root, ann, ben, anns, bens, kit, .. } = given
    id = offer(root, kit, bens).text_at("id")
    expect copy_as(root, kit, ["Bea"]).json_at("animals.0.offered_to") == "null"
    expect decline(ben, id).status() == 204 and place(root, kit, anns).status() == 201

    ash = given.made(copy_as(root, kit, ["Ash"]))[0]
    expect given.animal(ash).json_at("home") == "null" and verdict_of(root, ash, bens) == "suitable"
    expect texts_at(ben.get("/home/offers"), "declined", "id") == kit
    expect texts_at(ann.get("/home"), "fosters", "id") == kit
  })
}

test "a bad list or name, an unknown original and a fosterer are refused" {
  with_kit(given => {
    Given { root, ann, kit, .. } = given
    before = given.everyone().body
    for names in [kittens(0), kittens(30), ["Ash", ""], ["Ash", " "], ["Ash", "a".repeat(101)]] {
      expect copy_as(root, kit, names).status() == 400
    }

    for body in [`{}`, `{"names":"Ash"}`, `{"names":[null]}`, `{"names":["Ash"],"bonded":1}`] {
      expect root.post("/animals/{kit}/copies", body).status() == 400
    }

    expect copy_as(root, "nobody", ["Ash"]).status() == 404
    expect copy_bonded(root, "nobody", ["Ash"]).status() == 404
    expect copy_as(ann, kit, ["Ash"]).status() == 403
    expect given.everyone().body == before
  })
}

test "no copy is made if one name would take its profile over 64 KiB" {
  set_time_limit(120s)
  with_kit(given => {
    root = given.root
    full = add_animal(root, "Max", `{}`)
    for i in 0..33 {
      define_field(root, "animal/n{i}", "text")
      note = "a".repeat(if i < 32 { 2_000 } else { 1_223 })
      expect root.patch("/animals/{full}", "\{\"answers\":\{\"n{i}\":\"{note}\"}}").status() == 200
    }

    expect root.patch("/animals/{full}", `{"name":"Maxi"}`).status() == 413
    for (first, second) in [("Ash", "Maxi"), ("Maxi", "Ash"), ("Ash", "Zoë")] {
      expect copy_as(root, full, [first, second]).status() == 413
      expect copy_bonded(root, full, [first, second]).status() == 413
    }

    expect given.everyone().int_at("items.size") == 3
    expect given.made(copy_as(root, full, ["Ash", "Bo"])).size == 2
  })
}

test "bonded copies are placed with their original" {
  with_kit(given => {
    Given { root, ann, anns, bens, kit, .. } = given
    [bea, ash] = given.made(copy_bonded(root, kit, ["Bea", "Ash"])) else panic("two copies")
    expect given.partners(kit) == [bea, ash]
    expect given.partners(bea) == [kit, ash] and given.partners(ash) == [kit, bea]
    expect pairing_of(root, kit, bens).json_at("has_room") == "false"

    expect place(root, ash, anns).status() == 201
    expect texts_at(ann.get("/home"), "fosters", "name") == "Kit Bea Ash"
  })
}

test "a copy only joins its original's bond if that's asked for" {
  with_kit(given => {
    Given { root, kit, rex, .. } = given
    expect bond(root, [kit, rex]).status() == 201
    ash = given.made(copy_bonded(root, kit, ["Ash"]))[0]
    expect given.partners(ash) == [kit, rex]

    expect copy_as(root, kit, ["Bea"]).json_at("animals.0.bonded_with") == "[]"
    unbonded = root.post("/animals/{kit}/copies", `{"names":["Bea"],"bonded":false}`)
    expect unbonded.json_at("animals.0.bonded_with") == "[]"
    expect given.partners(kit) == [rex, ash]
  })
}

test "a bonded copy is taken to get along with its bond, however it's then patched" {
  with_kit(given => {
    Given { root, anns, kit, rex, .. } = given
    expect root.patch("/animals/{rex}", `{"answers":{"chases_cats":false}}`).status() == 200
    expect bond(root, [kit, rex]).status() == 201
    chaser = given.made(copy_bonded(root, rex, ["Max"]))[0]
    expect root.patch("/animals/{chaser}", `{"answers":{"chases_cats":true}}`).status() == 200
    expect pairing_of(root, chaser, anns).int_at("animals.size") == 3
    expect verdict_of(root, chaser, anns) == "suitable"

    expect root.delete("/animals/{chaser}/bond").status() == 204
    expect place(root, kit, anns).status() == 201 and verdict_of(root, chaser, anns) == "unsuitable"
  })
}

test "a copy isn't bonded to an animal that's offered or placed" {
  with_kit(given => {
    Given { root, anns, kit, .. } = given
    for code in ["offered", "placed"] {
      taken = if code == "offered" { offer(root, kit, anns) } else { place(root, kit, anns) }
      expect taken.status() == 201
      (before, refused) = (given.everyone().body, copy_bonded(root, kit, ["Ash"]))
      expect refused.status() == 409 and refused.text_at("error") == code
      expect given.everyone().body == before
    }
  })
}

test "a decline of the original holds for its bond, and doesn't pass to a copy that leaves it" {
  with_kit(given => {
    Given { root, ben, bens, kit, .. } = given
    expect decline(ben, offer(root, kit, bens).text_at("id")).status() == 204
    ash = given.made(copy_bonded(root, kit, ["Ash"]))[0]
    expect texts_at(pairing_of(root, ash, bens), "declined", "id") == kit
    expect place(root, ash, bens).status() == 409

    expect root.delete("/animals/{ash}/bond").status() == 204
    expect place(root, ash, bens).status() == 201
  })
}

test "copies don't take a bond over 30" {
  with_kit(given => {
    Given { root, kit, .. } = given
    expect given.made(copy_bonded(root, kit, kittens(29))).size == 29
    refused = copy_bonded(root, kit, ["Ash"])
    expect refused.status() == 409 and refused.text_at("error") == "bond_too_large"
    expect copy_as(root, kit, ["Ash"]).status() == 201
    expect given.everyone().int_at("items.size") == 32
  })
}

fn Given.count(self) -> Int {
  var page = @everyone(), total = 0
  loop {
    total += page.int_at("items.size")
    if page.json_at("next") == "null" { return total }
    page = @root.get("/animals?limit=200&from={page.text_at("next")}")
  }
}

test "no copy is made unless the rescue has room for all of them" {
  set_time_limit(120s)
  with_kit(given => {
    Given { root, kit, rex, .. } = given
    for made in 2..1_999 by 29 {
      expect copy_as(root, rex, List.filled(min(29, 1_999 - made), "Pup")).status() == 201
    }

    expect copy_bonded(root, kit, ["Bea", "Ash"]).status() == 409
    expect given.count() == 1_999 and given.partners(kit).is_empty()
    expect copy_bonded(root, kit, ["Ash"]).status() == 201
    expect given.count() == 2_000
  })
}

test "of two litters at once that don't both fit in a bond, only one is made" {
  with_kit(given => {
    Given { root, kit, .. } = given
    statuses = simulate(only: [], () => {
      tasks.map_index(2, _ => copy_bonded(root, kit, kittens(15)).status())
    })

    expect statuses.sorted() == [201, 409]
    expect given.partners(kit).size == 15 and given.count() == 17
  })
}

test "copies that are bonded during a placement are either placed too, or not made" {
  with_kit(given => {
    Given { root, ann, anns, kit, .. } = given
    statuses = simulate(only: [], () => tasks.map_index(2, i => {
      reply = if i == 0 { copy_bonded(root, kit, ["Bea", "Ash"]) } else { place(root, kit, anns) }
      reply.status()
    }))

    is_copied = statuses[0] == 201
    expect statuses == [if is_copied { 201 } else { 409 }, 201]
    expect given.count() == if is_copied { 4 } else { 2 }
    expect texts_at(ann.get("/home"), "fosters", "name")
      == if is_copied { "Kit Bea Ash" } else { "Kit" }
  })
}

test "whatever fails, all of the copies are made or none, and a retry doesn't repeat them" {
  with_kit(given => {
    staff = given.root.with_header("idempotency-key", "k")
    reply = simulate(() => copy_bonded(staff, given.kit, ["Bea", "Ash"]))
    names = texts_at(given.everyone(), "items", "name")
    expect names == "Kit Rex Bea Ash" or (names == "Kit Rex" and reply.end is not :status(201))

    copies = given.made(copy_bonded(staff, given.kit, ["Bea", "Ash"]))
    expect given.partners(given.kit) == copies and given.count() == 4
  })
}

// ## A plain model

data Listed is Json {
  id: Text,
  name: Text,
  answers: Map<Text, json.Tree>,
  bonded_with: List<Text> = [],
  home: Text? = none,
}

fn listed(reply: Reply, path: Str) -> List<Listed> {
  json.decode<List<Listed>>(reply.json_at(path))
}

// It's just what `GET /animals` should list, oldest first.
data Model { animals: List<Listed> }

fn Model.set_bond(edit self, ids: [Text]) {
  for edit animal in @animals {
    if ids.has(animal.id) {
      animal.bonded_with = ids.filter(id => id != animal.id).sorted()
    }
  }
}

fn Model.copy_one(edit self, given: Given, at: Size, names: List<Text>, bonded: Bool) {
  original = copy @animals[at]
  body = json.object().put("names", names).put("bonded", bonded).finish()
  reply = given.root.post("/animals/{original.id}/copies", body)
  if bonded and (original.home is not none or 1 + original.bonded_with.size + names.size > 30) {
    expect reply.status() == 409
    return
  }

  ids = listed(reply, "animals").map(animal => animal.id)
  expect reply.status() == 201 and ids.size == names.size
  for i, id in ids {
    @animals.push(Listed { id, name: names[i], answers: original.answers })
  }

  if bonded { @set_bond([original.id] + original.bonded_with + ids) }
  expect listed(reply, "animals") == @animals.last_items(names.size)
}

fn Model.edit_one(edit self, given: Given, at: Size, name: Str, care: Str) {
  patch = "\{\"name\":\"{name}\",\"answers\":\{\"care\":{care}}}"
  expect given.root.patch("/animals/{@animals[at].id}", patch).status() == 200
  @animals[at].name = name
  @animals[at].answers["care"] = json.decode<json.Tree>(care)
  if care == "null" { _ = @animals[at].answers.swap_remove("care") }
}

fn Model.delete_one(edit self, given: Given, at: Size) {
  gone = copy @animals[at]
  expect given.root.delete("/animals/{gone.id}").status()
    == if gone.home is none { 204 } else { 409 }
  if gone.home is not none { return }
  _ = @animals.remove(at)
  @set_bond(gone.bonded_with)
}

fn Model.place_one(edit self, given: Given, at: Size) {
  coming = [@animals[at].id] + @animals[at].bonded_with
  fits = @animals[at].home is none
    and coming.size + @animals.count(animal => animal.home is not none) <= 30
  expect place(given.root, coming[0], given.anns).status() == if fits { 201 } else { 409 }
  for edit animal in @animals {
    if fits and coming.has(animal.id) { animal.home = given.anns }
  }
}

test "copies, edits, deletions and placements agree with a plain model" (seed: u64) {
  set_time_limit(120s)
  with_kit(given => {
    // Now only its capacity keeps a group out of Ann's home.
    expect given.root.delete("/requirements/no_chasers").status() == 204
    expect given.ann.patch("/home", `{"capacity":30}`).status() == 200

    var rng = random.new(seed), model = Model { animals: listed(given.everyone(), "items") }
    for step in 0..12 {
      if model.animals.is_empty() { return }
      at = rng.below(model.animals.size)
      match rng.below(8) {
        0..=3 => {
          names = List.filled_by([1, 2, 15][rng.below(3)], _ => "Kitten {rng.below(3)}")
          model.copy_one(given, at, names, bonded: rng.below(3) > 0)
        }
        4 | 5 => model.edit_one(given, at, "Cat {step}", ["null", "[]", `["meds"]`][rng.below(3)])
        6 => model.delete_one(given, at)
        else => model.place_one(given, at)
      }

      expect listed(given.everyone(), "items") == model.animals
    }
  })
}
