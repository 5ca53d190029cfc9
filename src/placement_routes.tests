import tasks
import server/scenarios
import ./scenes { add_animal, bond, place, save_home, sign_up, texts_at, with_rescue }

with scenarios

const cat = `{"species":"cat","jumper":false}`
const chaser = `{"species":"dog","jumper":false,"cat_safe":false}`

test "only a suitable pairing is placed, and a refusal says why" {
  with_rescue(root => {
    ann = sign_up("ann")
    (rex, home) = (add_animal(root, "Rex", `{"jumper":true}`), save_home(ann, 1, `{}`))
    refused = place(root, rex, home)
    expect refused.status() == 409 and refused.text_at("pairing.verdict") == "unknown"
    expect refused.text_at("pairing.findings.0.missing.0.field") == "fence_cm"

    _ = ann.patch("/home", `{"answers":{"fence_cm":179}}`)
    expect place(root, rex, home).text_at("pairing.verdict") == "unsuitable"

    _ = ann.patch("/home", `{"answers":{"fence_cm":180}}`)
    expect place(ann, rex, home).status() == 403 and place(root, rex, "nowhere").status() == 404
    expect place(root, rex, home).status() == 201
    expect root.get("/animals/{rex}").text_at("home") == home
    expect texts_at(ann.get("/home"), "fosters", "name") == "Rex"
  })
}

test "a foster counts as already there until its placement ends" {
  with_rescue(root => {
    home = save_home(sign_up("ann"), 2, `{}`)
    (kit, rex) = (add_animal(root, "Kit", cat), add_animal(root, "Rex", chaser))
    first = place(root, kit, home).text_at("id")
    expect place(root, rex, home).status() == 409
    expect texts_at(root.get("/homes/{home}/matches"), "items", "animals.0.name") == "Rex"

    expect root.delete("/placements/{first}").status() == 204
    expect place(root, rex, home).status() == 201 and place(root, kit, home).status() == 409
    expect root.delete("/placements/{first}").status() == 404
  })
}

test "a placement that stops being suitable stays, and is shown as it is now" {
  with_rescue(root => {
    ann = sign_up("ann")
    _ = place(root, add_animal(root, "Rex", chaser), save_home(ann, 1, `{}`))
    expect root.get("/placements").text_at("items.0.verdict") == "suitable"
    expect root.get("/placements?verdict=unsuitable").int_at("items.size") == 0

    expect ann.patch("/home", `{"pets":{"Tom":{"species":"cat"}}}`).status() == 200
    expect root.get("/placements?verdict=unsuitable").text_at("items.0.findings.0.requirement")
      == "cats"
  })
}

test "while an animal is placed, neither it nor its place can be taken away" {
  with_rescue(root => {
    ann = sign_up("ann")
    (kit, home) = (add_animal(root, "Kit", cat), save_home(ann, 2, `{}`))
    _ = place(root, kit, home)
    expect root.delete("/animals/{kit}").text_at("error") == "placed"
    expect ann.patch("/home", `{"capacity":1}`).status() == 200
    for refused in [
      ann.patch("/home", `{"capacity":0}`),
      ann.delete("/me"),
      root.delete("/members/{home}"),
    ] {
      expect refused.text_at("error") == "has_fosters"
    }

    expect ann.get("/home").int_at("capacity") == 1
  })
}

test "of two placements at once that can't both stand, only one is made" {
  with_rescue(root => {
    (small, large) = (save_home(sign_up("ann"), 1, `{}`), save_home(sign_up("bo"), 2, `{}`))
    (kit, tom) = (add_animal(root, "Kit", cat), add_animal(root, "Tom", cat))
    rex = add_animal(root, "Rex", chaser)
    rivals =
      each([(kit, small), (tom, small)], [(kit, small), (kit, large)], [(kit, large), (rex, large)])
    statuses = simulate(only: [], () => {
      tasks.map_index(2, i => place(root, rivals[i].0, rivals[i].1).status())
    })

    expect statuses.has(201) and statuses.has(409)
    expect root.get("/placements").int_at("items.size") == 1
  })
}

test "whatever fails, a placement that was acknowledged is kept, and a retry doesn't repeat it" {
  with_rescue(root => {
    (kit, home) = (add_animal(root, "Kit", cat), save_home(sign_up("ann"), 2, `{}`))
    staff = root.with_header("idempotency-key", "k")
    reply = simulate(() => place(staff, kit, home))
    if reply.end is :status(201) { expect root.get("/placements").contains(reply.text_at("id")) }

    expect place(staff, kit, home).status() == 201
    expect root.get("/placements").int_at("items.size") == 1
  })
}

test "bonded animals arrive and leave together, and need room and a match for all of them" {
  with_rescue(root => {
    ann = sign_up("ann")
    home = save_home(ann, 1, `{"fence_cm":180}`)
    (kit, rex) = (add_animal(root, "Kit", cat), add_animal(root, "Rex", `{"jumper":true}`))
    expect bond(root, [kit, rex]).status() == 201
    expect root.get("/homes/{home}/matches").int_at("items.size") == 1
    expect place(root, kit, home).json_at("pairing.has_room") == "false"

    _ = ann.patch("/home", `{"capacity":2,"answers":{"fence_cm":90}}`)
    expect place(root, kit, home).text_at("pairing.verdict") == "unsuitable"
    expect ann.get("/home").int_at("fosters.size") == 0

    _ = ann.patch("/home", `{"answers":{"fence_cm":180}}`)
    placement = place(root, kit, home).text_at("id")
    expect texts_at(ann.get("/home"), "fosters", "name") == "Kit Rex"
    expect root.delete("/animals/{rex}/bond").text_at("error") == "placed"
    expect bond(root, [kit, rex, add_animal(root, "Tom", cat)]).text_at("error") == "placed"

    _ = root.delete("/placements/{placement}")
    expect ann.get("/home").int_at("fosters.size") == 0
  })
}

test "a bond made during a placement doesn't split the pair" {
  with_rescue(root => {
    home = save_home(sign_up("ann"), 1, `{}`)
    (kit, tom) = (add_animal(root, "Kit", cat), add_animal(root, "Tom", cat))
    statuses = simulate(only: [], () => tasks.map_index(2, i => {
      if i == 0 { bond(root, [kit, tom]).status() } else { place(root, kit, home).status() }
    }))

    expect statuses.has(201) and statuses.has(409)
  })
}
