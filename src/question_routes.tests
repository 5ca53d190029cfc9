import server/scenarios { Reply, TestClient }
import ./scenes {
  add_animal, bond, BondedDogs, Cast, log_in, offer, pairing_of, place, questions_in, save_home,
  sign_up, texts_at, verdict_of, with_bonded_dogs, with_cast, with_rescue,
}

with scenarios

test "questions are ranked by the placements that they hold up, until they're answered" {
  with_rescue(root => {
    ann = sign_up("ann")
    _ = save_home(ann, 1, `{}`)
    _ = save_home(sign_up("low"), 1, `{"fence_cm":90}`)
    _ = save_home(sign_up("full"), 0, `{}`)
    for name in ["Hop", "Skip"] { _ = add_animal(root, name, `{"jumper":true}`) }
    _ = add_animal(root, "Rex", `{}`)
    _ = add_animal(root, "Calm", `{"jumper":false}`)

    reply = root.get("/questions")
    expect questions_in(reply) == ["ann fence_cm 3 2", "Rex jumper 2 1"]
      and reply.int_at("unknown") == 4
    expect reply.json_at("fields.0")
      == `{"side":"home","field":"fence_cm","question":"Well?","holds_up":3}`
    expect questions_in(root.get("/questions?limit=1")) == ["ann fence_cm 3 2"]

    _ = ann.patch("/home", `{"answers":{"fence_cm":180}}`)
    expect questions_in(root.get("/questions")) == ["Rex jumper 1 1"]
  })
}

test "a bonded pair is one placement, and an animal that's placed is waiting for none" {
  with_rescue(root => {
    _ = save_home(sign_up("low"), 2, `{"fence_cm":90}`)
    tall = save_home(sign_up("tall"), 2, `{"fence_cm":180}`)
    pair = [add_animal(root, "Rex", `{}`), add_animal(root, "Max", `{}`)]
    _ = bond(root, pair)
    reply = root.get("/questions")
    expect questions_in(reply) == ["Rex jumper 1 0", "Max jumper 1 0"]
    expect reply.int_at("unknown") == 1 and reply.int_at("fields.0.holds_up") == 1

    _ = place(root, pair[0], tall)
    expect questions_in(root.get("/questions")) == []
  })
}

test "residents are asked about too, and a fosterer sees only what's theirs to answer" {
  with_rescue(root => {
    (ann, bo) = (sign_up("ann"), sign_up("bo"))
    home = save_home(ann, 2, `{"fence_cm":180}`, `{"Bob":{"species":"dog"}}`)
    _ = place(root, add_animal(root, "Rex", `{"species":"dog"}`), home)
    _ = add_animal(root, "Kit", `{"species":"cat"}`)

    expect questions_in(root.get("/questions")) == ["Bob cat_safe 1 0", "Rex cat_safe 1 0"]
    bob = json.object().put("kind", "pet").put("home", home).put("name", "Bob").finish()
    expect ann.get("/home/questions").json_at("questions")
      == `[{"about":` + bob + `,"field":"cat_safe","question":"Well?"}]`
    expect ann.get("/questions").status() == 403 and bo.get("/home/questions").status() == 404
  })
}

test "bonded dogs wait until the household says whether it takes two" {
  with_bonded_dogs(`{}`, given => {
    BondedDogs { root, ann, home, dogs } = given
    pairing = pairing_of(root, dogs[0], home)
    expect pairing.text_at("verdict") == "unknown" and pairing.int_at("findings.size") == 1
    expect texts_at(pairing, "findings.0.missing", "about.name") == "ann"
    expect texts_at(pairing, "findings.0.missing", "field") == "two_dogs_ok"
    expect place(root, dogs[0], home).status() == 409

    reply = root.get("/questions")
    expect questions_in(reply) == ["ann two_dogs_ok 1 1"] and reply.int_at("unknown") == 1
    expect texts_at(ann.get("/home/questions"), "questions", "field") == "two_dogs_ok"
  })
}

test "questions are counted and ranked across more homes than are tallied at once" {
  set_time_limit(120s)
  with_rescue(root => {
    homes = 2 * homes_at_once + 1
    for i in 0..homes {
      _ = save_home(sign_up("home{i}"), if i == homes - 1 { 2 } else { 1 }, `{}`)
    }

    _ = add_animal(root, "Rex", `{}`)
    _ = bond(root, ["Hop", "Skip"].map(name => add_animal(root, name, `{"jumper":true}`)))

    reply = root.get("/questions?limit=200")
    expect reply.int_at("unknown") == homes + 1 and reply.int_at("questions.size") == homes + 1
    expect questions_in(reply)[..2] == ["Rex jumper {homes} 0", "home{homes - 1} fence_cm 2 1"]
    expect questions_in(root.get("/questions?limit=3")) == questions_in(reply)[..3]
  })
}

test "a moving animal's question is counted once, from both its homes, however far apart they are" {
  set_time_limit(120s)
  with_rescue(root => {
    homes = List.filled_by(homes_at_once + 1, i => save_home(sign_up("home{i}"), 0, `{}`))
    (from, to) = each((0, homes_at_once), (homes_at_once, 0))
    for at in [from, to] { _ = log_in("home{at}").patch("/home", `{"capacity":2}`) }
    rex = add_animal(root, "Rex", `{"species":"dog","jumper":false}`)
    expect place(root, rex, homes[from]).status() == 201
    expect offer(root, rex, homes[to]).status() == 201

    // Kit waits for it in each of those homes, and so does Rex's own offer.
    _ = add_animal(root, "Kit", `{"species":"cat","jumper":false}`)
    _ = log_in("home{to}").patch("/home", `{"pets":{"Tom":{"species":"cat"}}}`)
    expect questions_in(root.get("/questions")) == ["Rex cat_safe 3 3"]
  })
}

// Places Rex, who chases cats, with Ben, who then adds the pet Mog with no answers.
fn Cast.place_chaser_beside_mog(self) {
  for animal in [@bo, @pip, @tom] { expect @root.delete("/animals/{animal}").status() == 204 }
  expect place(@root, @rex, @bens).status() == 201
  expect @ben.patch("/home", `{"pets":{"Mog":{}}}`).status() == 200
}

const mog_is_a_cat = `{"pets":{"Mog":{"species":"cat"}}}`

test "a new pet that lives with a cat chaser is asked about, until that's answered" {
  with_cast(cast => {
    cast.place_chaser_beside_mog()
    reply = cast.root.get("/questions")
    expect questions_in(reply) == ["Mog species 1 1"] and reply.int_at("unknown") == 1
    expect questions_in(cast.ben.get("/home/questions")) == ["Mog species"]
      and questions_in(cast.ann.get("/home/questions")) == []

    _ = cast.ben.patch("/home", mog_is_a_cat)
    expect texts_at(cast.root.get("/placements"), "items", "verdict") == "unsuitable"
    expect cast.root.get("/questions").body == `{"unknown":0,"questions":[],"fields":[]}`
    expect questions_in(cast.ben.get("/home/questions")) == []
  })
}

test "only coordinators are asked about a placed animal" {
  with_cast(cast => {
    cast.place_chaser_beside_mog()
    _ = cast.ben.patch("/home", mog_is_a_cat)
    _ = cast.root.patch("/animals/{cast.rex}", `{"answers":{"chases_cats":null}}`)
    reply = cast.root.get("/questions")
    expect questions_in(reply) == ["Rex chases_cats 1 1"] and reply.int_at("unknown") == 1
    expect questions_in(cast.ben.get("/home/questions")) == []
  })
}

test "a group that's moving counts for its placement and for its offer" {
  with_cast(cast => {
    cast.place_chaser_beside_mog()
    expect offer(cast.root, cast.rex, cast.anns).status() == 201
    _ = cast.ann.patch("/home", `{"capacity":1,"pets":{"Tib":{}}}`)
    _ = add_animal(cast.root, "Max", `{"species":"dog","chases_cats":true}`)

    reply = cast.root.get("/questions")
    expect questions_in(reply) == ["Mog species 2 2", "Tib species 1 1"]
      and reply.int_at("unknown") == 3
    expect questions_in(cast.ben.get("/home/questions")) == ["Mog species"]
      and questions_in(cast.ann.get("/home/questions")) == ["Tib species"]
  })
}

// With Kit counted, Rex's placement would be unsuitable, or would wait for Kit's species too. Only
// Kit's own offer waits for that, and for whether Mog chases cats.
test "an animal that's only offered to a home doesn't change what a placement there waits for" {
  (species, expected) = each(
    (`"cat"`, "Mog species 1 1"),
    (`null`, "Mog species 1 1, Mog chases_cats 1 0, Kit species 1 0"),
  )
  with_cast(cast => {
    cast.place_chaser_beside_mog()
    kit = add_animal(cast.root, "Kit", `{"species":"dog","chases_cats":false}`)
    expect offer(cast.root, kit, cast.bens).status() == 201
    _ = cast.root.patch("/animals/{kit}", `{"answers":{"species":` + species + `}}`)
    expect questions_in(cast.root.get("/questions")).join(", ") == expected
  })
}

test "an old answer stands for a reworded question" {
  with_rescue(root => {
    ben = sign_up("ben")
    (rex, home) =
      (add_animal(root, "Rex", `{"jumper":true}`), save_home(ben, 1, `{"fence_cm":100}`))
    expect verdict_of(root, rex, home) == "unsuitable"

    in_inches = `{"question":"How tall is your fence, in inches?","kind":"number"}`
    expect root.put("/fields/home/fence_cm", in_inches).status() == 200
    expect root.put("/requirements/fence", scenes.fence_rule.replace("180", "71")).status() == 200
    expect verdict_of(root, rex, home) == "suitable"
    expect questions_in(root.get("/questions")) == []
      and questions_in(ben.get("/home/questions")) == []
  })
}
