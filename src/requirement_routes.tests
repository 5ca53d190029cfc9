import server/scenarios { kill, start }
import ./scenes { comparing, fence_rule, put_options, with_rescue }

with scenarios

test "a requirement can be replaced and removed, and outlasts a crash" {
  with_rescue(root => {
    expect root.put("/requirements/fence", fence_rule.replace("180", "200")).status() == 200
    expect root.delete("/requirements/size").status() == 204
    expect root.delete("/requirements/size").status() == 404

    kill()
    start([])
    listed = root.get("/requirements")
    expect listed.json_at("requirements.fence.needs.0")
      == `{"field":"home.fence_cm","test":"at_least","to":{"value":200.00}}`
    expect not listed.contains("Not too big")
  })
}

test "a condition has to make sense for its fields" {
  with_rescue(root => {
    for (field, test, to, status) in [
      ("home.skills", "all_of", `{"field":"animal.needs"}`, 201),
      ("animal.species", "none_of", `{"value":["cat"]}`, 200),
      ("home.moat_cm", "at_least", `{"value":1}`, 400),
      ("home.max_kg", "at_least", `{"field":"animal.height"}`, 400),
      ("home.max_kg", "at_least", `{"field":"animal.jumper"}`, 400),
      ("home.max_kg", "at_least", `{"field":"housemate.weight_kg"}`, 400),
      ("housemate.jumper", "equals", `{"value":true}`, 400),
      ("animal.jumper", "at_least", `{"value":true}`, 400),
      ("animal.jumper", "equals", `{"value":1}`, 400),
      ("animal.species", "equals", `{"value":"Dog"}`, 400),
      ("animal.species", "any_of", `{"value":["dog","horse"]}`, 400),
      ("animal.species", "none_of", `{"value":[]}`, 400),
      ("home.phone", "equals", `{"value":"555"}`, 400),
    ] {
      condition = "\{\"field\":\"{field}\",\"test\":\"{test}\",\"to\":{to}}"
      body = `{"name":"R","strength":"firm","scope":"home","needs":[` + condition + `]}`
      reply = root.put("/requirements/r", body)
      expect reply.status() == status
      if status == 400 { expect reply.text_at("field") == "needs[0]" }
    }
  })
}

test "a requirement either needs something or rules something out" {
  with_rescue(root => {
    alone = `{"name":"Nobody shares a home","strength":"firm","scope":"housemate"`
    expect root.put("/requirements/r", alone + `}`).status() == 400
    expect root.put("/requirements/r", alone + `,"rules_out":true}`).status() == 201
    both = fence_rule.replace(`"when"`, `"rules_out":true,"when"`)
    expect root.put("/requirements/r", both).status() == 400
  })
}

test "no requirement reads a retired field" {
  with_rescue(root => {
    retired = `{"question":"Well?","kind":"yes_no","retired":true}`
    for key in ["jumper", "cat_safe"] {
      expect root.put("/fields/animal/{key}", retired).text_at("error") == "field_in_use"
    }

    _ = root.delete("/requirements/fence")
    expect root.put("/fields/animal/jumper", retired).status() == 200
    expect root.put("/requirements/fence", fence_rule).text_at("field") == "when[0]"
  })
}

test "`when` and `needs` each have at most 10 conditions" {
  with_rescue(root => {
    condition = `{"field":"animal.jumper","test":"equals","to":{"value":true}}`
    for (in_when, in_needs, status) in [(11, 1, 400), (1, 11, 400), (10, 10, 201)] {
      [when, needs] = [in_when, in_needs].map(
        count => List.filled(count, Text(condition)).join(",")
      ) else panic("two")
      body = `{"name":"R","strength":"firm","scope":"home","when":[`
        + when
        + `],"needs":[`
        + needs
        + `]}`
      expect root.put("/requirements/r", body).status() == status
    }
  })
}

test "two fields can only be compared if they have the same options, in any order" {
  strength = each("firm", "preferred")
  with_rescue(root => {
    saved = root.get("/requirements").body
    rule = comparing("animal.species", "none_of", "home.KEY").replace("firm", strength)
    for (key, options, lone) in [
      ("spelled", "Dog cat", "dog"),
      ("more", "dog cat rabbit", "rabbit"),
      ("fewer", "dog", "cat"),
    ] {
      _ = put_options(root, "home/{key}", "choices", options.words().map(word => Text(word)))
      reply = root.put("/requirements/r", rule.replace("KEY", key))
      expect reply.status() == 400 and reply.text_at("field") == "needs[0]"
      expect reply.text_at("message").contains("\"{lone}\"")
      expect root.get("/requirements").body == saved
    }

    _ = put_options(root, "home/same", "choices", ["cat", "dog"])
    expect root.put("/requirements/r", rule.replace("KEY", "same")).status() == 201
  })
}
