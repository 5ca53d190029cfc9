// Entering a litter by copying one of its animals.
import json { Json }
import random
import tasks
import server/scenarios { kill, Reply, start, TestClient }
import ./scenes {
  add_animal, bond, Cast, decline, define_field, dog, offer, pairing_of, place, put_options,
  save_home, texts_at, verdict_of, with_cast,
}

with scenarios

const toms_answers = `{"species":"cat","chases_cats":false,"care":["bottle"]}`

// In these scenes, Tom also has a `choices` answer, Ann has room for three, and Ben has a cat.
fn with_litter_cast(scene: fn(Cast)) {
  with_cast(cast => {
    _ = put_options(cast.root, "animal/care", "choices", ["meds", "bottle"])
    expect cast.root.patch("/animals/{cast.tom}", `{"answers":` + toms_answers + `}`).status()
      == 200
    _ = save_home(cast.ann, 3, `{}`)
    _ = save_home(cast.ben, 2, `{}`, `{"Mog":{"species":"cat","chases_cats":false}}`)
    scene(cast)
  })
}

fn copy_as(staff: TestClient, animal: Str, names: List<Text>) -> Reply {
  staff.post("/animals/{animal}/copies", json.object().put("names", names).finish())
}

fn copy_bonded(staff: TestClient, animal: Str, names: List<Text>) -> Reply {
  body = json.object().put("names", names).put("bonded", true)
  staff.post("/animals/{animal}/copies", body.finish())
}

// Returns the copies' ids, once it has checked that the reply shows each as a GET does.
fn Cast.made(self, reply: Reply) -> List<Text> {
  expect reply.status() == 201
  List.filled_by(reply.int_at("animals.size"), i => {
    id = reply.text_at("animals.{i}.id")
    expect reply.json_at("animals.{i}") == @animal(id).body
    id
  })
}

fn Cast.animal(self, id: Str) -> Reply { @root.get("/animals/{id}") }
fn Cast.everyone(self) -> Reply { @root.get("/animals?limit=200") }

fn Cast.partners(self, id: Str) -> List<Text> {
  json.decode<List<Text>>(@animal(id).json_at("bonded_with"))
}

fn kittens(count: Size) -> List<Text> { List.filled(count, "Kitten") }

test "a copy has its original's answers, and is an animal of its own" {
  with_litter_cast(cast => {
    Cast { root, tom, rex, .. } = cast
    reply = copy_as(root, tom, ["Bea", "Ash"])
    [bea, ash] = cast.made(reply) else panic("two copies")
    expect texts_at(reply, "animals", "name") == "Bea Ash"
    expect Set.of([tom, rex, bea, ash]).size == 4
    for id in [bea, ash] {
      expect ["answers", "bonded_with", "home", "offered_to"].map(
        field => cast.animal(id).json_at(field)
      ) == [toms_answers, "[]", "null", "null"]
    }

    before = [tom, bea].map(id => cast.animal(id).body)
    patched = root.patch("/animals/{ash}", `{"answers":{"care":[]}}`)
    expect patched.json_at("answers.care") == "[]"
    expect [tom, bea].map(id => cast.animal(id).body) == before

    expect root.patch("/animals/{tom}", `{"name":"Kat","answers":{"care":null}}`).status() == 200
    expect root.delete("/animals/{tom}").status() == 204
    kill()
    start([])
    expect cast.animal(bea).body == before[1] and cast.animal(ash).body == patched.body
  })
}

test "what the original hasn't answered is asked of the copy too" {
  with_litter_cast(cast => {
    dot = add_animal(cast.root, "Dot", dog)
    eve = cast.made(copy_as(cast.root, dot, ["Eve"]))[0]
    expect verdict_of(cast.root, eve, cast.bens) == "unknown"
    expect verdict_of(cast.root, eve, cast.anns) == "suitable"

    questions = cast.root.get("/questions")
    expect texts_at(questions, "questions", "about.name") == "Dot Eve"
    expect texts_at(questions, "questions", "field") == "chases_cats chases_cats"
    expect [0, 1].map(i => questions.int_at("questions.{i}.holds_up")) == [1, 1]
  })
}

const no_splints = `{"name":"R","strength":"firm","scope":"home","rules_out":true,`
  + `"when":[{"field":"animal.care","test":"any_of","to":{"value":["splint"]}}]}`

test "a copy's answer is only given for the options that its original's was" {
  with_litter_cast(cast => {
    Cast { root, tom, anns, .. } = cast
    _ = put_options(root, "animal/care", "choices", ["meds", "bottle", "splint"])
    expect root.put("/requirements/no_splints", no_splints).status() == 201
    ash = cast.made(copy_as(root, tom, ["Ash"]))[0]
    expect pairing_of(root, ash, anns).json_at("findings.0.missing.0.new_options") == `["splint"]`
    expect place(root, ash, anns).text_at("pairing.verdict") == "unknown"

    // Answering for Tom settles its later copies, and not the one that was already made.
    _ = root.patch("/animals/{tom}", `{"answers":{"care":["bottle"]}}`)
    bea = cast.made(copy_as(root, tom, ["Bea"]))[0]
    expect [tom, ash, bea].map(id => verdict_of(root, id, anns))
      == ["suitable", "unknown", "suitable"]
  })
}

test "an answer to a retired field is copied" {
  with_litter_cast(cast => {
    retired = `{"question":"Well?","kind":"choices","options":["meds","bottle"],"retired":true}`
    expect cast.root.put("/fields/animal/care", retired).status() == 200
    expect copy_as(cast.root, cast.tom, ["Ash"]).json_at("animals.0.answers") == toms_answers
  })
}

test "a copy has none of its original's home, offer or declines" {
  with_litter_cast(cast => {
    Cast { root, ann, ben, anns, bens, tom, .. } = cast
    id = offer(root, tom, bens).text_at("id")
    expect copy_as(root, tom, ["Bea"]).json_at("animals.0.offered_to") == "null"
    expect decline(ben, id).status() == 204 and place(root, tom, anns).status() == 201

    ash = cast.made(copy_as(root, tom, ["Ash"]))[0]
    expect cast.animal(ash).json_at("home") == "null" and verdict_of(root, ash, bens) == "suitable"
    expect texts_at(ben.get("/home/offers"), "declined", "id") == tom
    expect texts_at(ann.get("/home"), "fosters", "id") == tom
  })
}

test "a bad list or name, an unknown original and a fosterer are refused" {
  with_litter_cast(cast => {
    Cast { root, ann, tom, .. } = cast
    before = cast.everyone().body
    for names in [kittens(0), kittens(30), ["Ash", ""], ["Ash", " "], ["Ash", "a".repeat(101)]] {
      expect copy_as(root, tom, names).status() == 400
    }

    for body in [`{}`, `{"names":"Ash"}`, `{"names":[null]}`, `{"names":["Ash"],"bonded":1}`] {
      expect root.post("/animals/{tom}/copies", body).status() == 400
    }

    expect copy_as(root, "nobody", ["Ash"]).status() == 404
    expect copy_bonded(root, "nobody", ["Ash"]).status() == 404
    expect copy_as(ann, tom, ["Ash"]).status() == 403
    expect cast.everyone().body == before
  })
}

test "no copy is made if one name would take its profile over 64 KiB" {
  set_time_limit(120s)
  with_litter_cast(cast => {
    root = cast.root
    full = add_animal(root, "Max", `{}`)
    for i in 0..33 {
      define_field(root, "animal/n{i}", "text")
      note = "a".repeat(if i < 32 { 2_000 } else { 1_223 })
      expect root.patch("/animals/{full}", "\{\"answers\":\{\"n{i}\":\"{note}\"}}").status() == 200
    }

    expect root.patch("/animals/{full}", `{"name":"Maxi"}`).status() == 413
    for (first, second) in [("Ash", "Maxi"), ("Maxi", "Ash"), ("Ash", "Zoë")] {
      expect copy_as(root, full, [first, second]).status() == 413
      expect copy_bonded(root, full, [first, second]).status() == 413
    }

    expect cast.everyone().int_at("items.size") == 5
    expect cast.made(copy_as(root, full, ["Ash", "Bo"])).size == 2
  })
}

test "bonded copies are placed with their original" {
  with_litter_cast(cast => {
    Cast { root, ann, anns, bens, tom, .. } = cast
    [bea, ash] = cast.made(copy_bonded(root, tom, ["Bea", "Ash"])) else panic("two copies")
    expect cast.partners(tom) == [bea, ash]
    expect cast.partners(bea) == [tom, ash] and cast.partners(ash) == [tom, bea]
    expect pairing_of(root, tom, bens).json_at("has_room") == "false"

    expect place(root, ash, anns).status() == 201
    expect texts_at(ann.get("/home"), "fosters", "name") == "Tom Bea Ash"
  })
}

test "a copy only joins its original's bond if that's asked for" {
  with_litter_cast(cast => {
    Cast { root, tom, rex, .. } = cast
    expect bond(root, [tom, rex]).status() == 201
    ash = cast.made(copy_bonded(root, tom, ["Ash"]))[0]
    expect cast.partners(ash) == [rex, tom]

    expect copy_as(root, tom, ["Bea"]).json_at("animals.0.bonded_with") == "[]"
    unbonded = root.post("/animals/{tom}/copies", `{"names":["Bea"],"bonded":false}`)
    expect unbonded.json_at("animals.0.bonded_with") == "[]"
    expect cast.partners(tom) == [rex, ash]
  })
}

test "a bonded copy is taken to get along with its bond, however it's then patched" {
  with_litter_cast(cast => {
    Cast { root, anns, tom, rex, .. } = cast
    expect root.patch("/animals/{rex}", `{"answers":{"chases_cats":false}}`).status() == 200
    expect bond(root, [tom, rex]).status() == 201
    chaser = cast.made(copy_bonded(root, rex, ["Max"]))[0]
    expect root.patch("/animals/{chaser}", `{"answers":{"chases_cats":true}}`).status() == 200
    expect pairing_of(root, chaser, anns).int_at("animals.size") == 3
    expect verdict_of(root, chaser, anns) == "suitable"

    expect root.delete("/animals/{chaser}/bond").status() == 204
    expect place(root, tom, anns).status() == 201 and verdict_of(root, chaser, anns) == "unsuitable"
  })
}

test "a copy isn't bonded to an animal that's offered or placed" {
  with_litter_cast(cast => {
    Cast { root, anns, tom, .. } = cast
    for code in ["offered", "placed"] {
      taken = if code == "offered" { offer(root, tom, anns) } else { place(root, tom, anns) }
      expect taken.status() == 201
      (before, refused) = (cast.everyone().body, copy_bonded(root, tom, ["Ash"]))
      expect refused.status() == 409 and refused.text_at("error") == code
      expect cast.everyone().body == before
    }
  })
}

test "a decline of the original holds for its bond, and doesn't pass to a copy that leaves it" {
  with_litter_cast(cast => {
    Cast { root, ben, bens, tom, .. } = cast
    expect decline(ben, offer(root, tom, bens).text_at("id")).status() == 204
    ash = cast.made(copy_bonded(root, tom, ["Ash"]))[0]
    expect texts_at(pairing_of(root, ash, bens), "declined", "id") == tom
    expect place(root, ash, bens).status() == 409

    expect root.delete("/animals/{ash}/bond").status() == 204
    expect place(root, ash, bens).status() == 201
  })
}

test "copies don't take a bond over 30" {
  with_litter_cast(cast => {
    Cast { root, tom, .. } = cast
    expect cast.made(copy_bonded(root, tom, kittens(29))).size == 29
    refused = copy_bonded(root, tom, ["Ash"])
    expect refused.status() == 409 and refused.text_at("error") == "bond_too_large"
    expect copy_as(root, tom, ["Ash"]).status() == 201
    expect cast.everyone().int_at("items.size") == 34
  })
}

fn Cast.count(self) -> Int {
  var page = @everyone(), total = 0
  loop {
    total += page.int_at("items.size")
    if page.json_at("next") == "null" { return total }
    page = @root.get("/animals?limit=200&from={page.text_at("next")}")
  }
}

test "no copy is made unless the rescue has room for all of them" {
  set_time_limit(120s)
  with_litter_cast(cast => {
    Cast { root, tom, rex, .. } = cast
    for made in 4..1_999 by 29 {
      expect copy_as(root, rex, List.filled(min(29, 1_999 - made), "Pup")).status() == 201
    }

    expect copy_bonded(root, tom, ["Bea", "Ash"]).status() == 409
    expect cast.count() == 1_999 and cast.partners(tom).is_empty()
    expect copy_bonded(root, tom, ["Ash"]).status() == 201
    expect cast.count() == 2_000
  })
}

test "of two litters at once that don't both fit in a bond, only one is made" {
  with_litter_cast(cast => {
    Cast { root, tom, .. } = cast
    statuses = simulate(only: [], () => {
      tasks.map_index(2, _ => copy_bonded(root, tom, kittens(15)).status())
    })

    expect statuses.sorted() == [201, 409]
    expect cast.partners(tom).size == 15 and cast.count() == 19
  })
}

test "copies that are bonded during a placement are either placed too, or not made" {
  with_litter_cast(cast => {
    Cast { root, ann, anns, tom, .. } = cast
    statuses = simulate(only: [], () => tasks.map_index(2, i => {
      reply = if i == 0 { copy_bonded(root, tom, ["Bea", "Ash"]) } else { place(root, tom, anns) }
      reply.status()
    }))

    is_copied = statuses[0] == 201
    expect statuses == [if is_copied { 201 } else { 409 }, 201]
    expect cast.count() == if is_copied { 6 } else { 4 }
    expect texts_at(ann.get("/home"), "fosters", "name")
      == if is_copied { "Tom Bea Ash" } else { "Tom" }
  })
}

test "whatever fails, all of the copies are made or none, and a retry doesn't repeat them" {
  with_litter_cast(cast => {
    staff = cast.root.with_header("idempotency-key", "k")
    reply = simulate(() => copy_bonded(staff, cast.tom, ["Bea", "Ash"]))
    names = texts_at(cast.everyone(), "items", "name")
    expect names == "Rex Bo Pip Tom Bea Ash"
      or (names == "Rex Bo Pip Tom" and reply.end is not :status(201))

    copies = cast.made(copy_bonded(staff, cast.tom, ["Bea", "Ash"]))
    expect cast.partners(cast.tom) == copies and cast.count() == 6
  })
}

// ## A plain model

data Listed is Json {
  id: Text,
  name: Text,
  answers: Map<Text, json.Tree>,
  bonded_with: List<Text> = [],
  home: Text? = none,
}

fn listed(reply: Reply, path: Str) -> List<Listed> {
  json.decode<List<Listed>>(reply.json_at(path))
}

// It's just what `GET /animals` should list, oldest first.
data Model { animals: List<Listed> }

fn Model.set_bond(edit self, ids: [Text]) {
  for edit animal in @animals {
    if ids.has(animal.id) {
      animal.bonded_with = ids.filter(id => id != animal.id).sorted()
    }
  }
}

fn Model.copy_one(edit self, cast: Cast, at: Size, names: List<Text>, bonded: Bool) {
  original = copy @animals[at]
  body = json.object().put("names", names).put("bonded", bonded).finish()
  reply = cast.root.post("/animals/{original.id}/copies", body)
  if bonded and (original.home is not none or 1 + original.bonded_with.size + names.size > 30) {
    expect reply.status() == 409
    return
  }

  ids = listed(reply, "animals").map(animal => animal.id)
  expect reply.status() == 201 and ids.size == names.size
  for i, id in ids {
    @animals.push(Listed { id, name: names[i], answers: original.answers })
  }

  if bonded { @set_bond([original.id] + original.bonded_with + ids) }
  expect listed(reply, "animals") == @animals.last_items(names.size)
}

fn Model.edit_one(edit self, cast: Cast, at: Size, name: Str, care: Str) {
  patch = "\{\"name\":\"{name}\",\"answers\":\{\"care\":{care}}}"
  expect cast.root.patch("/animals/{@animals[at].id}", patch).status() == 200
  @animals[at].name = name
  @animals[at].answers["care"] = json.decode<json.Tree>(care)
  if care == "null" { _ = @animals[at].answers.swap_remove("care") }
}

fn Model.delete_one(edit self, cast: Cast, at: Size) {
  gone = copy @animals[at]
  expect cast.root.delete("/animals/{gone.id}").status()
    == if gone.home is none { 204 } else { 409 }
  if gone.home is not none { return }
  _ = @animals.remove(at)
  @set_bond(gone.bonded_with)
}

fn Model.place_one(edit self, cast: Cast, at: Size) {
  coming = [@animals[at].id] + @animals[at].bonded_with
  fits = @animals[at].home is none
    and coming.size + @animals.count(animal => animal.home is not none) <= 30
  expect place(cast.root, coming[0], cast.anns).status() == if fits { 201 } else { 409 }
  for edit animal in @animals {
    if fits and coming.has(animal.id) { animal.home = cast.anns }
  }
}

test "copies, edits, deletions and placements agree with a plain model" (seed: u64) {
  set_time_limit(120s)
  with_litter_cast(cast => {
    // Now only its capacity keeps a group out of Ann's home.
    expect cast.root.delete("/requirements/no_chasers").status() == 204
    expect cast.ann.patch("/home", `{"capacity":30}`).status() == 200

    // With just two to begin with, more of the steps meet an earlier step's copies.
    for dog_id in [cast.bo, cast.pip] {
      expect cast.root.delete("/animals/{dog_id}").status() == 204
    }

    var rng = random.new(seed), model = Model { animals: listed(cast.everyone(), "items") }
    for step in 0..12 {
      if model.animals.is_empty() { return }
      at = rng.below(model.animals.size)
      match rng.below(8) {
        0..=3 => {
          names = List.filled_by([1, 2, 15][rng.below(3)], _ => "Kitten {rng.below(3)}")
          model.copy_one(cast, at, names, bonded: rng.below(3) > 0)
        }
        4 | 5 => model.edit_one(cast, at, "Cat {step}", ["null", "[]", `["meds"]`][rng.below(3)])
        6 => model.delete_one(cast, at)
        else => model.place_one(cast, at)
      }

      expect listed(cast.everyone(), "items") == model.animals
    }
  })
}
