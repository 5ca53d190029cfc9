import server/scenarios
import ./scenes { add_animal, with_rescue }

with scenarios

test "a PATCH changes only the answers that it names, and a null takes one back" {
  with_rescue(root => {
    rex = add_animal(root, "Rex", `{"species":"dog","jumper":true,"needs":["pills"]}`)
    _ = root.patch("/animals/{rex}", `{"answers":{"jumper":null,"weight_kg":12.5,"needs":[]}}`)
    expect root.get("/animals/{rex}").json_at("answers")
      == `{"species":"dog","needs":[],"weight_kg":12.50}`
  })
}

test "an answer has to fit its field" {
  with_rescue(root => {
    rex = add_animal(root, "Rex", `{}`)
    for (key, value) in [
      ("species", `"horse"`),
      ("species", `["dog"]`),
      ("jumper", `"yes"`),
      ("weight_kg", `true`),
      ("weight_kg", `1.234`),
      ("weight_kg", `1e30`),
      ("needs", `"pills"`),
      ("needs", `["pills","walks"]`),
      ("fence_cm", `180`),
    ] {
      body = `{"name":"Rex","answers":{"` + key + `":` + value + `}}`
      for reply in [root.post("/animals", body), root.patch("/animals/{rex}", body)] {
        expect reply.status() == 400 and reply.text_at("field") == "answers.{key}"
      }
    }
  })
}

test "a profile can't be grown without end, one PATCH at a time" {
  with_rescue(root => {
    rex = add_animal(root, "Rex", `{}`)
    for i in 0..33 {
      _ = root.put("/fields/animal/note_{i}", `{"question":"Notes?","kind":"text"}`)
      body = `{"answers":{"note_` + "{i}" + `":"` + "a".repeat(2_000) + `"}}`
      expect root.patch("/animals/{rex}", body).status() == if i < 32 { 200 } else { 413 }
    }
  })
}

test "animals are listed in pages, until they're removed" {
  with_rescue(root => {
    ids = ["Rex", "Max", "Tom"].map(name => add_animal(root, name, `{}`))
    first = root.get("/animals?limit=2")
    rest = root.get("/animals?limit=2&from={first.text_at("next")}")
    expect first.int_at("items.size") == 2 and rest.text_at("items.0.name") == "Tom"
    expect rest.json_at("next") == "null"

    expect root.delete("/animals/{ids[0]}").status() == 204
    expect root.get("/animals/{ids[0]}").status() == 404
    expect root.get("/animals").int_at("items.size") == 2
  })
}
