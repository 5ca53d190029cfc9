// What a fosterer can and can't tell about the rescue's animals and requirements.
import server/scenarios { anonymous, TestClient }
import server/two_worlds
import ./scenes {
  accept, add_animal, admin, define_field, offer, place, questions_in, save_home, sign_up,
  with_server,
}

with scenarios

const size_and_garden = `{"name":"Small, with a garden","strength":"firm","scope":"home",`
  + `"needs":[{"field":"animal.kg","test":"at_most","to":{"field":"home.max_kg"}},`
  + `{"field":"home.garden","test":"equals","to":{"value":true}}]}`

const small_dog = `{"kg":23.5}`

data Given { root: TestClient, ann: TestClient, waiting: Text, placed: Text }

// Ann takes up to 30 kg, and hasn't said whether she has a garden. One dog of 23.5 kg was placed
// with her before that was needed, and another is waiting.
fn set_up() -> Given {
  (root, ann) = (admin(), sign_up("ann"))
  define_field(root, "animal/kg", "number")
  define_field(root, "home/max_kg", "number")
  define_field(root, "home/garden", "yes_no")
  (waiting, placed) = (add_animal(root, "Rex", small_dog), add_animal(root, "Max", small_dog))
  expect place(root, placed, save_home(ann, 2, `{"max_kg":30}`)).status() == 201
  expect root.put("/requirements/size", size_and_garden).status() == 201
  Given { root, ann, waiting, placed }
}

fn Given.weigh(self, animal: Str, kg: Str) {
  expect @root.patch("/animals/{animal}", `{"answers":{"kg":` + kg + `}}`).status() == 200
}

// Reads, edits and refusals, none of which leaves anything changed.
fn Given.other_replies(self) -> List<(Int, Text)> {
  [
    @ann.get("/fields"),
    @ann.get("/home"),
    @ann.patch("/home", `{"answers":{"garden":true,"max_kg":1}}`),
    @ann.put("/home", `{"name":"ann","capacity":2,"answers":{"max_kg":30},"pets":{}}`),
    @ann.patch("/home", `{"capacity":0}`),
    @ann.patch("/home", `{"pets":{"Max":{"kg":true}}}`),
    @ann.delete("/me"),
  ].map(reply => (reply.status(), reply.body))
}

test "a fosterer's own questions can give away a waiting animal's weight, as README.md says" {
  with_server(() => {
    given = set_up()
    for (max_kg, asked) in [("23.5", "ann garden"), ("23.49", "")] {
      expect given.ann.patch("/home", `{"answers":{"max_kg":` + max_kg + `}}`).status() == 200
      expect questions_in(given.ann.get("/home/questions")).join(", ") == asked
    }
  })
}

// two_worlds can't leave out one GET, so it can't try a secret that changes those questions.
test "when a weight changes a fosterer's questions, it changes none of their other replies" {
  with_server(() => {
    given = set_up()
    before = given.other_replies()
    expect before.map(((status, _)) => status) == [200, 200, 200, 200, 409, 400, 409]
    expect questions_in(given.ann.get("/home/questions")) == ["ann garden"]

    for animal in [given.waiting, given.placed] { given.weigh(animal, "40") }
    expect questions_in(given.ann.get("/home/questions")) == []
    expect given.other_replies() == before
  })
}

// In one world only, two dogs turn out too heavy for Ann, one loses its weight, and there's another
// requirement. A third small dog is waiting in both, so she has the same questions to answer,
// though they hold up different numbers of placements.
test "no route tells a fosterer of answers or requirements that leave their questions alone" {
  set_time_limit(5m)
  has_garden = each(false, true)
  two_worlds.run(with_server, worlds => {
    given = set_up()
    root = given.root
    unweighed = add_animal(root, "Pip", `{"kg":0}`)
    _ = add_animal(root, "Kit", `{"kg":0}`)
    if has_garden { _ = given.ann.patch("/home", `{"answers":{"garden":true}}`) }

    _ = worlds.secretly(owner: root, outsiders: [given.ann, anonymous()], () => {
      for animal in [given.waiting, given.placed] { given.weigh(animal, "40") }
      given.weigh(unweighed, "null")
      root.put("/requirements/wish", size_and_garden.replace("firm", "preferred"))
    })

    _ = given.other_replies()
  })
}

// Ann has a garden, and is offered the waiting dog. Returns the offer's id.
fn Given.make_offer(self) -> Text {
  home = @ann.patch("/home", `{"answers":{"garden":true}}`).text_at("id")
  offer(@root, @waiting, home).text_at("id")
}

test "whether an accept works can give away an offered animal's weight, as README.md says" {
  with_server(() => {
    given = set_up()
    id = given.make_offer()
    for (max_kg, status) in [("23.49", 409), ("23.5", 204)] {
      expect given.ann.patch("/home", `{"answers":{"max_kg":` + max_kg + `}}`).status() == 200
      expect accept(given.ann, id).status() == status
    }
  })
}

test "a fosterer's offers don't show their verdicts, and every refused accept looks the same" {
  with_server(() => {
    given = set_up()
    id = given.make_offer()
    listed = given.ann.get("/home/offers").body
    var refusals = Set<(Int, Text)>()
    for (kg, capacity) in [("40", 2), ("null", 2), ("1", 1)] {
      given.weigh(given.waiting, kg)
      expect given.ann.patch("/home", "\{\"capacity\":{capacity}}").status() == 200
      refused = accept(given.ann, id)
      refusals.add((refused.status(), refused.body))
      expect given.ann.get("/home/offers").body == listed
    }

    expect refusals.map(((status, _)) => status) == [409]
  })
}
