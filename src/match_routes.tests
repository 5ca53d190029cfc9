import server/scenarios { Reply }
import ./scenes {
  add_animal, bond, BondedDogs, define_field, dog, one_dog_rule, pairing_of, save_home, sign_up,
  texts_at, verdict_of, with_bonded_dogs, with_rescue,
}

with scenarios

const jumping_dog = `{"species":"dog","jumper":true,"weight_kg":30}`

fn counts(matches: Reply) -> (Int, Int, Int) {
  (matches.int_at("suitable"), matches.int_at("unknown"), matches.int_at("unsuitable"))
}

test "homes are sorted by verdict, and then by preferences" {
  with_rescue(root => {
    rex = add_animal(root, "Rex", jumping_dog)
    _ = save_home(sign_up("low"), 1, `{"fence_cm":90,"max_kg":40}`)
    _ = save_home(sign_up("blank"), 1, `{"max_kg":40}`)
    _ = save_home(sign_up("small"), 1, `{"fence_cm":180,"max_kg":10}`)
    _ = save_home(sign_up("vague"), 1, `{"fence_cm":180}`)
    _ = save_home(sign_up("ideal"), 1, `{"fence_cm":180,"max_kg":40}`)

    matches = root.get("/animals/{rex}/matches")
    expect counts(matches) == (3, 1, 1)
    for (query, homes) in [
      ("", "ideal vague small blank low"),
      ("verdict=unknown", "blank"),
      ("verdict=suitable&offset=1&limit=1", "vague"),
      ("offset=9", ""),
    ] {
      expect texts_at(root.get("/animals/{rex}/matches?" + query), "items", "home.name") == homes
    }

    expect texts_at(matches, "items.4.findings", "requirement") == "fence"
    expect matches.json_at("items.0.findings") == "[]"
  })
}

test "a home's matches take its pets and its capacity into account" {
  with_rescue(root => {
    ann = sign_up("ann")
    home = save_home(ann, 1, `{"fence_cm":200}`, `{"Tom":{"species":"cat"}}`)
    _ = add_animal(root, "Chaser", `{"species":"dog","cat_safe":false}`)
    _ = add_animal(root, "Untested", `{"species":"dog"}`)
    _ = add_animal(root, "Gentle", `{"species":"dog","cat_safe":true}`)
    matches = root.get("/homes/{home}/matches")
    expect counts(matches) == (1, 1, 1)
    expect texts_at(matches, "items", "animals.0.name") == "Gentle Untested Chaser"

    _ = ann.patch("/home", `{"capacity":0}`)
    full = root.get("/homes/{home}/matches")
    expect counts(full) == (0, 0, 3) and full.json_at("items.0.has_room") == "false"
  })
}

test "a pairing says whom each requirement concerns, and what's unanswered" {
  with_rescue(root => {
    pets = `{"Tom":{"species":"cat"},"Bob":{"species":"dog"}}`
    home = save_home(sign_up("ann"), 1, `{"fence_cm":90,"max_kg":40}`, pets)
    rex = add_animal(root, "Rex", jumping_dog)
    pairing = pairing_of(root, rex, home)

    expect pairing.text_at("verdict") == "unsuitable"
    expect texts_at(pairing, "findings", "requirement") == "cats fence"
    expect texts_at(pairing, "findings", "outcome") == "unknown broken"
    expect texts_at(pairing, "findings.0.concerns", "name") == "Tom Rex"
    expect texts_at(pairing, "findings.0.missing", "about.name") == "Rex"
    expect texts_at(pairing, "findings.0.missing", "field") == "cat_safe"
    expect pairing.json_at("findings.1.missing") == "[]"

    expect root.get("/animals/{rex}/matches/nowhere").status() == 404
    expect root.get("/animals/nobody/matches").status() == 404
  })
}

test "a one-dog home suits a lone dog, and a dog that's bonded with a cat" {
  with_bonded_dogs(`{"two_dogs_ok":false}`, given => {
    root = given.root
    expect verdict_of(root, add_animal(root, "Lone", dog), given.home) == "suitable"

    pip = add_animal(root, "Pip", dog)
    expect bond(root, [pip, add_animal(root, "Kit", `{"species":"cat"}`)]).status() == 201
    expect verdict_of(root, pip, given.home) == "suitable"
  })
}

const dog_safe_rule = `{"name":"Safe with dogs","strength":"firm","scope":"housemate",`
  + `"when":[{"field":"housemate.species","test":"equals","to":{"value":"dog"}}],`
  + `"needs":[{"field":"animal.dog_safe","test":"equals","to":{"value":true}}]}`

test "a requirement that reads nothing of the home isn't checked within a bond" {
  with_bonded_dogs(`{"two_dogs_ok":true}`, given => {
    BondedDogs { root, ann, dogs, .. } = given
    define_field(root, "animal/dog_safe", "yes_no")
    expect root.put("/requirements/dog_safe", dog_safe_rule).status() == 201
    for id in dogs {
      expect root.patch("/animals/{id}", `{"answers":{"dog_safe":false}}`).status() == 200
    }

    expect verdict_of(root, dogs[0], given.home) == "suitable"

    _ = ann.patch("/home", `{"pets":{"Bob":{"species":"dog","dog_safe":true}}}`)
    expect verdict_of(root, dogs[0], given.home) == "unsuitable"
  })
}

const small_with_cat_rule = `{"name":"Small with a cat","strength":"firm","scope":"housemate",`
  + `"when":[{"field":"animal.species","test":"equals","to":{"value":"cat"}}],`
  + `"needs":[{"field":"housemate.kg","test":"at_most","to":{"field":"home.max_kg_with_cat"}}]}`

test "every two of a bond are held to the home's limit, in whichever order they came" {
  with_bonded_dogs(`{"two_dogs_ok":false}`, given => {
    BondedDogs { root, ann, .. } = given
    define_field(root, "animal/kg", "number")
    define_field(root, "home/max_kg_with_cat", "number")
    expect root.put("/requirements/small_with_cat", small_with_cat_rule).status() == 201

    dog_at = each(0..3)
    ids = List.filled_by(3, at => {
      answers = if at == dog_at { `{"species":"dog","kg":30}` } else { `{"species":"cat","kg":4}` }
      add_animal(root, "Animal {at}", answers)
    })

    for order in [[0, 1, 2], [0, 2, 1], [1, 0, 2], [1, 2, 0], [2, 0, 1], [2, 1, 0]] {
      expect bond(root, order.map(at => ids[at])).status() == 201
      for (limit, verdict) in [("29.99", "unsuitable"), ("30", "suitable")] {
        _ = ann.patch("/home", `{"capacity":3,"answers":{"max_kg_with_cat":` + limit + `}}`)
        expect verdict_of(root, ids[0], given.home) == verdict
      }
    }
  })
}

test "a household's preference about two dogs ranks a bonded pair's matches" {
  with_bonded_dogs(`{"two_dogs_ok":false}`, given => {
    BondedDogs { root, dogs, .. } = given
    preference = one_dog_rule.replace("firm", "preferred")
    expect root.put("/requirements/one_dog", preference).status() == 200
    _ = save_home(sign_up("bo"), 2, `{}`)
    _ = save_home(sign_up("cy"), 2, `{"two_dogs_ok":true}`)

    matches = root.get("/animals/{dogs[0]}/matches")
    expect counts(matches) == (3, 0, 0) and texts_at(matches, "items", "home.name") == "cy bo ann"
  })
}
