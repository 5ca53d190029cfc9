import server/scenarios
import ./scenes { save_home, sign_up, with_rescue }

with scenarios

test "a fosterer keeps their own profile, which only they and coordinators can read" {
  with_rescue(root => {
    (ann, bo) = (sign_up("ann"), sign_up("bo"))
    expect ann.get("/home").status() == 404 and ann.patch("/home", `{}`).status() == 404
    id = save_home(ann, 2, `{"phone":"555 0100"}`)

    expect ann.get("/home").text_at("answers.phone") == "555 0100"
    expect root.get("/homes/{id}").body == ann.get("/home").body
    expect root.get("/homes").text_at("items.0.id") == id
    expect bo.get("/home").status() == 404 and bo.get("/homes/{id}").status() == 403
  })
}

test "a PATCH can answer for one pet, add one or remove one" {
  with_rescue(_ => {
    ann = sign_up("ann")
    _ = save_home(ann, 2, `{"fence_cm":90}`, `{"Tom":{"species":"cat"},"Old Bob":{},"Pip":{}}`)
    _ = ann.patch("/home", `{"pets":{"Tom":{"weight_kg":4},"Old Bob":null,"Kit":{}}}`)
    home = ann.get("/home")
    expect home.json_at("pets") == `{"Tom":{"species":"cat","weight_kg":4.00},"Pip":{},"Kit":{}}`
    expect home.json_at("answers") == `{"fence_cm":90.00}` and home.int_at("capacity") == 2
  })
}

test "a profile has to give its capacity and each of its pets, with answers that fit" {
  with_rescue(_ => {
    ann = sign_up("ann")
    crowd = List.filled_by(31, i => "\"Pet {i}\":\{}").join(",")
    for rest in [
      `"capacity":1`,
      `"capacity":1,"pets":null`,
      `"capacity":1,"pets":{"Tom":null}`,
      `"capacity":1,"pets":{"Tom":{"species":"cat"},"Tom":{"species":"dog"}}`,
      `"capacity":1,"pets":{"Tom":{"fence_cm":1}}`,
      `"capacity":1,"pets":{},"answers":{"jumper":true}`,
      `"capacity":1,"pets":{` + crowd + `}`,
      `"capacity":-1,"pets":{}`,
      `"pets":{}`,
    ] {
      expect ann.put("/home", `{"name":"Ann",` + rest + `}`).status() == 400
    }

    _ = save_home(ann, 1, `{}`)
    for patch in [`{"pets":null}`, `{"pets":{"Tom":{"species":"cat"},"Tom":{"species":"dog"}}}`] {
      expect ann.patch("/home", patch).status() == 400
    }
  })
}

test "a capacity, pets, a text and a number are taken up to their limits, and no further" {
  with_rescue(_ => {
    ann = sign_up("ann")
    _ = save_home(ann, 1, `{}`)
    for (past, status) in [(1, 400), (0, 200)] {
      pets = List.filled_by(30 + past, i => "\"Pet {i}\":\{}").join(",")
      for patch in [
        `{"capacity":` + "{30 + past}" + `}`,
        `{"pets":{` + pets + `}}`,
        `{"answers":{"phone":"` + "é".repeat(2_000 + past) + `"}}`,
        `{"answers":{"max_kg":1000000000.0` + "{past}" + `}}`,
        `{"answers":{"max_kg":-1000000000.0` + "{past}" + `}}`,
      ] {
        expect ann.patch("/home", patch).status() == status
      }
    }
  })
}

test "a home goes when its fosterer leaves or is removed" {
  with_rescue(root => {
    ann = sign_up("ann")
    _ = save_home(ann, 1, `{}`)
    bo_id = save_home(sign_up("bo"), 1, `{}`)
    expect ann.delete("/me").status() == 204 and root.delete("/members/{bo_id}").status() == 204
    expect root.get("/homes").int_at("items.size") == 0
  })
}
