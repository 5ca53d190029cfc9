// A `choices` answer says nothing about an option that was added after it was given.
import tasks
import server/scenarios { kill, Reply, start, TestClient }
import ./scenes {
  add_animal, admin, comparing, dog, options_of, pairing_of, place, put_options, questions_in,
  save_home, sign_up, texts_at, verdict_of, with_server,
}

with scenarios

fn missing(root: TestClient, animal: Str, home: Str) -> List<Text> {
  questions_in(pairing_of(root, animal, home), "findings.0.missing")
}

test "a snake waits until the home has been asked about snakes, and the dogs don't" {
  with_server(() => {
    (root, ann) = (admin(), sign_up("ann"))
    _ = put_options(root, "animal/species", "choice", ["dog", "cat"])
    _ = put_options(root, "home/refuses", "choices", ["dog", "cat"])
    _ = root.put("/requirements/r", comparing("animal.species", "none_of", "home.refuses"))
    home = save_home(ann, 3, `{"refuses":["cat"]}`)
    (rex, tom) = (add_animal(root, "Rex", dog), add_animal(root, "Tom", `{"species":"cat"}`))
    profile = ann.get("/home").body

    expect put_options(root, "animal/species", "choice", ["dog", "cat", "snake"]).status() == 200
    for path in ["animal/species", "home/refuses"] {
      expect options_of(root, path) == ["dog", "cat", "snake"]
    }

    sid = add_animal(root, "Sid", `{"species":"snake"}`)
    expect [rex, tom, sid].map(animal => verdict_of(root, animal, home))
      == ["suitable", "unsuitable", "unknown"]
    expect ann.get("/home").body == profile

    (refusal, questions) = (place(root, sid, home), root.get("/questions"))
    expect refusal.status() == 409
    expect questions_in(refusal, "pairing.findings.0.missing") == ["ann refuses [snake]"]
    expect questions_in(questions) == ["ann refuses [snake] 1 1"]
    expect questions_in(ann.get("/home/questions")) == ["ann refuses [snake]"]

    expect ann.patch("/home", `{"capacity":2}`).status() == 200
    kill()
    start([])
    expect verdict_of(root, sid, home) == "unknown"

    _ = ann.patch("/home", `{"answers":{"refuses":["cat"]}}`)
    expect verdict_of(root, sid, home) == "suitable"
    expect root.get("/questions").json_at("questions") == "[]"
    _ = ann.patch("/home", `{"answers":{"refuses":["cat","snake"]}}`)
    expect verdict_of(root, sid, home) == "unsuitable"
  })
}

fn no_carriers(illnesses: Str) -> Text {
  `{"name":"R","strength":"firm","scope":"housemate","rules_out":true,`
    + `"when":[{"field":"housemate.carries","test":"any_of","to":{"value":`
    + illnesses
    + `}}]}`
}

test "a pet's answer is open until that answer of that pet is sent again" {
  with_server(() => {
    (root, ann) = (admin(), sign_up("ann"))
    scenes.define_field(root, "animal/calm", "yes_no")
    _ = put_options(root, "animal/carries", "choices", ["flu"])
    _ = root.put("/requirements/r", no_carriers(`["flu"]`))
    home = save_home(ann, 1, `{}`, `{"Bo":{"carries":[]}}`)
    _ = put_options(root, "animal/carries", "choices", ["flu", "ringworm"])
    rex = add_animal(root, "Rex", `{"carries":[]}`)
    expect verdict_of(root, rex, home) == "suitable"

    expect root.put("/requirements/r", no_carriers(`["flu","ringworm"]`)).status() == 200
    for patch in [`{}`, `{"Bo":{"calm":true}}`, `{"Kit":{"carries":[]}}`] {
      expect ann.patch("/home", `{"pets":` + patch + `}`).status() == 200
      expect verdict_of(root, rex, home) == "unknown"
      expect missing(root, rex, home) == ["Bo carries [ringworm]"]
    }

    _ = ann.patch("/home", `{"pets":{"Bo":{"carries":[]}}}`)
    expect verdict_of(root, rex, home) == "suitable"
  })
}

test "a placement stays when both of its answers are opened, and either may settle it" {
  with_server(() => {
    root = admin()
    for path in ["home/skills", "animal/care"] { _ = put_options(root, path, "choices", ["meds"]) }
    _ = root.put("/requirements/r", comparing("home.skills", "all_of", "animal.care"))
    rex = add_animal(root, "Rex", `{"care":["meds"]}`)
    ann = save_home(sign_up("ann"), 1, `{"skills":["meds"]}`)
    ben = save_home(sign_up("ben"), 1, `{"skills":[]}`)
    expect place(root, rex, ann).status() == 201
    expect verdict_of(root, rex, ben) == "unsuitable"

    _ = put_options(root, "animal/care", "choices", ["meds", "bottle"])
    for (answers, expected, gaps) in [
      (`{}`, "unknown", "ann skills [bottle], Rex care [bottle]"),
      (`{"care":["meds","bottle"]}`, "unknown", "ann skills [bottle]"),
      (`{"care":["meds"]}`, "suitable", ""),
    ] {
      expect root.patch("/animals/{rex}", `{"answers":` + answers + `}`).status() == 200
      expect texts_at(root.get("/placements"), "items", "verdict") == expected
      if gaps != "" { expect missing(root, rex, ann).join(", ") == gaps }
      expect verdict_of(root, rex, ben) == "unsuitable"
    }
  })
}

test "a whole profile answers for every option, and an answer that's taken back is just missing" {
  with_server(() => {
    (root, ann) = (admin(), sign_up("ann"))
    for path in ["home/skills", "animal/care"] { _ = put_options(root, path, "choices", ["meds"]) }
    _ = root.put("/requirements/r", comparing("home.skills", "all_of", "animal.care"))
    home = save_home(ann, 1, `{"skills":[]}`)
    _ = put_options(root, "home/skills", "choices", ["meds", "bottle"])
    rex = add_animal(root, "Rex", `{"care":["bottle"]}`)

    // A refused edit gives nothing, and the options are listed as the field now has them.
    expect ann.patch("/home", `{"answers":{"skills":[],"nothing":1}}`).status() == 400
    _ = put_options(root, "home/skills", "choices", ["splint", "meds", "bottle"])
    expect missing(root, rex, home) == ["ann skills [splint,bottle]", "Rex care [splint]"]

    _ = ann.patch("/home", `{"answers":{"skills":null}}`)
    gaps = pairing_of(root, rex, home)
    expect texts_at(gaps, "findings.0.missing", "field") == "skills care"
    expect gaps.body.count("new_options") == 1

    _ = save_home(ann, 1, `{"skills":[]}`)
    expect verdict_of(root, rex, home) == "unsuitable"
  })
}

test "an option that's added while a comparison and a home are being saved is still asked about" {
  with_server(() => {
    (root, ann) = (admin(), sign_up("ann"))
    _ = put_options(root, "animal/species", "choice", ["dog"])
    _ = put_options(root, "home/refuses", "choices", ["dog"])
    home = save_home(ann, 1, `{"refuses":[]}`)
    statuses = simulate(only: [], () => tasks.map_index(3, i => {
      reply = match i {
        0 => put_options(root, "animal/species", "choice", ["dog", "snake"])
        1 => root.put("/requirements/r", comparing("animal.species", "none_of", "home.refuses"))
        else => ann.patch("/home", `{"capacity":2}`)
      }

      reply.status()
    }))

    is_compared = statuses[1] == 201
    expect statuses == [200, if is_compared { 201 } else { 400 }, 200]
    expect options_of(root, "home/refuses").has("snake") == is_compared
    sid = add_animal(root, "Sid", `{"species":"snake"}`)
    if is_compared { expect missing(root, sid, home) == ["ann refuses [snake]"] }
  })
}

test "a single `choice` answer isn't reopened by a new option" {
  with_server(() => {
    root = admin()
    for path in ["animal/species", "home/refuses"] {
      _ = put_options(root, path, "choice", ["dog", "cat"])
    }

    rule = comparing("animal.species", "not_equals", "home.refuses")
    expect root.put("/requirements/r", rule).status() == 201
    home = save_home(sign_up("ann"), 1, `{"refuses":"dog"}`)
    _ = put_options(root, "animal/species", "choice", ["dog", "cat", "snake"])
    expect options_of(root, "home/refuses") == ["dog", "cat", "snake"]

    expect verdict_of(root, add_animal(root, "Sid", `{"species":"snake"}`), home) == "suitable"
    expect root.get("/questions").json_at("questions") == "[]"
  })
}
