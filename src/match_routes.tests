import server/scenarios { Reply }
import ./scenes { add_animal, save_home, sign_up, texts_at, with_rescue }

with scenarios

const jumping_dog = `{"species":"dog","jumper":true,"weight_kg":30}`

fn counts(matches: Reply) -> (Int, Int, Int) {
  (matches.int_at("suitable"), matches.int_at("unknown"), matches.int_at("unsuitable"))
}

test "homes are sorted by verdict, and then by preferences" {
  with_rescue(root => {
    rex = add_animal(root, "Rex", jumping_dog)
    _ = save_home(sign_up("low"), 1, `{"fence_cm":90,"max_kg":40}`)
    _ = save_home(sign_up("blank"), 1, `{"max_kg":40}`)
    _ = save_home(sign_up("small"), 1, `{"fence_cm":180,"max_kg":10}`)
    _ = save_home(sign_up("vague"), 1, `{"fence_cm":180}`)
    _ = save_home(sign_up("ideal"), 1, `{"fence_cm":180,"max_kg":40}`)

    matches = root.get("/animals/{rex}/matches")
    expect counts(matches) == (3, 1, 1)
    for (query, homes) in [
      ("", "ideal vague small blank low"),
      ("verdict=unknown", "blank"),
      ("verdict=suitable&offset=1&limit=1", "vague"),
      ("offset=9", ""),
    ] {
      expect texts_at(root.get("/animals/{rex}/matches?" + query), "items", "home.name") == homes
    }

    expect texts_at(matches, "items.4.findings", "requirement") == "fence"
    expect matches.json_at("items.0.findings") == "[]"
  })
}

test "a home's matches take its pets and its capacity into account" {
  with_rescue(root => {
    ann = sign_up("ann")
    home = save_home(ann, 1, `{"fence_cm":200}`, `{"Tom":{"species":"cat"}}`)
    _ = add_animal(root, "Chaser", `{"species":"dog","cat_safe":false}`)
    _ = add_animal(root, "Untested", `{"species":"dog"}`)
    _ = add_animal(root, "Gentle", `{"species":"dog","cat_safe":true}`)
    matches = root.get("/homes/{home}/matches")
    expect counts(matches) == (1, 1, 1)
    expect texts_at(matches, "items", "animals.0.name") == "Gentle Untested Chaser"

    _ = ann.patch("/home", `{"capacity":0}`)
    full = root.get("/homes/{home}/matches")
    expect counts(full) == (0, 0, 3) and full.json_at("items.0.has_room") == "false"
  })
}

test "a pairing says whom each requirement concerns, and what's unanswered" {
  with_rescue(root => {
    pets = `{"Tom":{"species":"cat"},"Bob":{"species":"dog"}}`
    home = save_home(sign_up("ann"), 1, `{"fence_cm":90,"max_kg":40}`, pets)
    rex = add_animal(root, "Rex", jumping_dog)
    pairing = root.get("/animals/{rex}/matches/{home}")

    expect pairing.text_at("verdict") == "unsuitable"
    expect texts_at(pairing, "findings", "requirement") == "cats fence"
    expect texts_at(pairing, "findings", "outcome") == "unknown broken"
    expect texts_at(pairing, "findings.0.concerns", "name") == "Tom Rex"
    expect texts_at(pairing, "findings.0.missing", "about.name") == "Rex"
    expect texts_at(pairing, "findings.0.missing", "field") == "cat_safe"
    expect pairing.json_at("findings.1.missing") == "[]"

    expect root.get("/animals/{rex}/matches/nowhere").status() == 404
    expect root.get("/animals/nobody/matches").status() == 404
  })
}
