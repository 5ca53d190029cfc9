import server/scenarios { kill, start }
import ./scenes {
  add_animal, comparing, define_field, fence_rule, no_chasers, put_options, verdict_of, with_cast,
  with_rescue,
}

with scenarios

test "a requirement can be replaced and removed, and outlasts a crash" {
  with_rescue(root => {
    expect root.put("/requirements/fence", fence_rule.replace("180", "200")).status() == 200
    expect root.delete("/requirements/size").status() == 204
    expect root.delete("/requirements/size").status() == 404

    kill()
    start([])
    listed = root.get("/requirements")
    expect listed.json_at("requirements.fence.needs.0")
      == `{"field":"home.fence_cm","test":"at_least","to":{"value":200.00}}`
    expect not listed.contains("Not too big")
  })
}

test "a condition has to make sense for its fields" {
  with_rescue(root => {
    for (field, test, to, status) in [
      ("home.skills", "all_of", `{"field":"animal.needs"}`, 201),
      ("animal.species", "none_of", `{"value":["cat"]}`, 200),
      ("home.moat_cm", "at_least", `{"value":1}`, 400),
      ("home.max_kg", "at_least", `{"field":"animal.height"}`, 400),
      ("home.max_kg", "at_least", `{"field":"animal.jumper"}`, 400),
      ("home.max_kg", "at_least", `{"field":"housemate.weight_kg"}`, 400),
      ("housemate.jumper", "equals", `{"value":true}`, 400),
      ("animal.jumper", "at_least", `{"value":true}`, 400),
      ("animal.jumper", "equals", `{"value":1}`, 400),
      ("animal.species", "equals", `{"value":"Dog"}`, 400),
      ("animal.species", "any_of", `{"value":["dog","horse"]}`, 400),
      ("animal.species", "none_of", `{"value":[]}`, 400),
      ("home.phone", "equals", `{"value":"555"}`, 400),
    ] {
      condition = "\{\"field\":\"{field}\",\"test\":\"{test}\",\"to\":{to}}"
      body = `{"name":"R","strength":"firm","scope":"home","needs":[` + condition + `]}`
      reply = root.put("/requirements/r", body)
      expect reply.status() == status
      if status == 400 { expect reply.text_at("field") == "needs[0]" }
    }
  })
}

test "a requirement either needs something or rules something out" {
  with_rescue(root => {
    alone = `{"name":"Nobody shares a home","strength":"firm","scope":"housemate",`
      + `"any_housemate":true`
    expect root.put("/requirements/r", alone + `}`).status() == 400
    expect root.put("/requirements/r", alone + `,"rules_out":true}`).status() == 201
    both = fence_rule.replace(`"when"`, `"rules_out":true,"when"`)
    expect root.put("/requirements/r", both).status() == 400
  })
}

test "no requirement reads a retired field" {
  with_rescue(root => {
    retired = `{"question":"Well?","kind":"yes_no","retired":true}`
    for key in ["jumper", "cat_safe"] {
      expect root.put("/fields/animal/{key}", retired).text_at("error") == "field_in_use"
    }

    _ = root.delete("/requirements/fence")
    expect root.put("/fields/animal/jumper", retired).status() == 200
    expect root.put("/requirements/fence", fence_rule).text_at("field") == "when[0]"
  })
}

test "`when` and `needs` each have at most 10 conditions" {
  with_rescue(root => {
    condition = `{"field":"animal.jumper","test":"equals","to":{"value":true}}`
    for (in_when, in_needs, status) in [(11, 1, 400), (1, 11, 400), (10, 10, 201)] {
      [when, needs] = [in_when, in_needs].map(
        count => List.filled(count, Text(condition)).join(",")
      ) else panic("two")
      body = `{"name":"R","strength":"firm","scope":"home","when":[`
        + when
        + `],"needs":[`
        + needs
        + `]}`
      expect root.put("/requirements/r", body).status() == status
    }
  })
}

test "two fields can only be compared if they have the same options, in any order" {
  strength = each("firm", "preferred")
  with_rescue(root => {
    saved = root.get("/requirements").body
    rule = comparing("animal.species", "none_of", "home.KEY").replace("firm", strength)
    for (key, options, lone) in [
      ("spelled", "Dog cat", "dog"),
      ("more", "dog cat rabbit", "rabbit"),
      ("fewer", "dog", "cat"),
    ] {
      _ = put_options(root, "home/{key}", "choices", options.words().map(word => Text(word)))
      reply = root.put("/requirements/r", rule.replace("KEY", key))
      expect reply.status() == 400 and reply.text_at("field") == "needs[0]"
      expect reply.text_at("message").contains("\"{lone}\"")
      expect root.get("/requirements").body == saved
    }

    _ = put_options(root, "home/same", "choices", ["cat", "dog"])
    expect root.put("/requirements/r", rule.replace("KEY", "same")).status() == 201
  })
}

fn with_any_housemate(requirement: Str, value: Bool = true) -> Text {
  requirement.replace(`"scope"`, "\"any_housemate\":{value},\"scope\"")
}

test "a `housemate` requirement that reads no housemate is refused, and is told both ways out" {
  strength = each("firm", "preferred")
  with_rescue(root => {
    saved = root.get("/requirements").body
    mistaken = fence_rule.replace(`"scope":"home"`, `"scope":"housemate"`).replace("firm", strength)
    for (key, body) in [("new", mistaken), ("fence", with_any_housemate(mistaken, false))] {
      reply = root.put("/requirements/{key}", body)
      expect reply.status() == 400 and reply.text_at("field") == "scope"
      expect ["the scope home", "any_housemate"].all(way => reply.text_at("message").contains(way))
      expect root.get("/requirements").body == saved
    }
  })
}

test "on any other requirement, `any_housemate` has to be false, as it is if it's left out" {
  with_cast(cast => {
    define_field(cast.root, "animal/jumper", "yes_no")
    define_field(cast.root, "home/fence_cm", "number")
    on_the_right = comparing("animal.jumper", "equals", "housemate.jumper")
      .replace(`"scope":"home"`, `"scope":"housemate"`)
    for body in [fence_rule, no_chasers, on_the_right] {
      reply = cast.root.put("/requirements/r", with_any_housemate(body))
      expect reply.status() == 400 and reply.text_at("field") == "any_housemate"
      for sent in [Text(body), with_any_housemate(body, false)] {
        expect cast.root.put("/requirements/r", sent).json_at("any_housemate") == "false"
      }
    }
  })
}

const only_pet = `{"name":"Must be the only animal","strength":"firm","scope":"housemate",`
  + `"when":[{"field":"animal.only_pet","test":"equals","to":{"value":true}}],"rules_out":true}`

test "with `any_housemate`, an animal can be kept to a home of its own" {
  with_cast(cast => {
    root = cast.root
    define_field(root, "animal/only_pet", "yes_no")
    expect root.put("/requirements/alone", only_pet).status() == 400
    reply = root.put("/requirements/alone", with_any_housemate(only_pet))
    expect reply.status() == 201 and reply.json_at("any_housemate") == "true"

    solo = add_animal(root, "Solo", `{"species":"dog","chases_cats":false,"only_pet":true}`)
    _ = cast.ben.patch("/home", `{"pets":{"Bob":{"species":"dog","only_pet":false}}}`)
    expect verdict_of(root, solo, cast.anns) == "suitable"
    expect verdict_of(root, solo, cast.bens) == "unsuitable"

    shown = root.get("/requirements").json_at("requirements.alone")
    expect root.put("/requirements/alone", shown).status() == 200
  })
}

test "`all_of` on a single choice is refused, and `any_of` is suggested" {
  list = each("when", "needs")
  with_rescue(root => {
    _ = put_options(root, "home/accepts", "choices", ["dog", "cat"])
    for (field, test, to, status) in [
      ("animal.species", "all_of", `{"value":["dog","cat"]}`, 400),
      ("animal.species", "all_of", `{"value":["dog"]}`, 400),
      ("animal.species", "all_of", `{"value":"dog"}`, 400),
      ("animal.species", "all_of", `{"field":"home.accepts"}`, 400),
      ("animal.species", "all_of", `{"field":"home.skills"}`, 400),
      ("animal.species", "any_of", `{"value":["dog","cat"]}`, 201),
      ("home.accepts", "all_of", `{"field":"animal.species"}`, 200),
    ] {
      conditions = `[{"field":"animal.jumper","test":"equals","to":{"value":true}},`
        + "\{\"field\":\"{field}\",\"test\":\"{test}\",\"to\":{to}}]"
      body = `{"name":"R","strength":"firm","scope":"home",`
        + "\"{list}\":{conditions},\"rules_out\":{list == "when"}}"
      reply = root.put("/requirements/r", body)
      expect reply.status() == status
      if status == 400 {
        expect reply.text_at("field") == "{list}[1]" and reply.text_at("message").contains("any_of")
      }
    }
  })
}

test "a bad condition is reported before a mistaken scope" {
  with_rescue(root => {
    mistaken = fence_rule.replace(`"scope":"home"`, `"scope":"housemate"`)
    reply = root.put("/requirements/r", mistaken.replace("home.fence_cm", "home.wall_cm"))
    expect reply.status() == 400 and reply.text_at("field") == "needs[0]"
  })
}
