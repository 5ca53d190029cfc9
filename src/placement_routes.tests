import tasks
import server/scenarios { kill, start }
import ./scenes {
  add_animal, bond, BondedDogs, pairing_of, place, save_home, sign_up, texts_at, with_bonded_dogs,
  with_rescue,
}

with scenarios

const cat = `{"species":"cat","jumper":false}`
const chaser = `{"species":"dog","jumper":false,"cat_safe":false}`

test "only a suitable pairing is placed, and a refusal says why" {
  with_rescue(root => {
    ann = sign_up("ann")
    (rex, home) = (add_animal(root, "Rex", `{"jumper":true}`), save_home(ann, 1, `{}`))
    refused = place(root, rex, home)
    expect refused.status() == 409 and refused.text_at("pairing.verdict") == "unknown"
    expect refused.text_at("pairing.findings.0.missing.0.field") == "fence_cm"

    _ = ann.patch("/home", `{"answers":{"fence_cm":179}}`)
    expect place(root, rex, home).text_at("pairing.verdict") == "unsuitable"

    _ = ann.patch("/home", `{"answers":{"fence_cm":180}}`)
    expect place(ann, rex, home).status() == 403 and place(root, rex, "nowhere").status() == 404
    expect place(root, rex, home).status() == 201
    expect root.get("/animals/{rex}").text_at("home") == home
    expect texts_at(ann.get("/home"), "fosters", "name") == "Rex"
  })
}

test "a foster counts as already there until its placement ends" {
  with_rescue(root => {
    home = save_home(sign_up("ann"), 2, `{}`)
    (kit, rex) = (add_animal(root, "Kit", cat), add_animal(root, "Rex", chaser))
    first = place(root, kit, home).text_at("id")
    expect place(root, rex, home).status() == 409
    expect texts_at(root.get("/homes/{home}/matches"), "items", "animals.0.name") == "Rex"

    expect root.delete("/placements/{first}").status() == 204
    expect place(root, rex, home).status() == 201 and place(root, kit, home).status() == 409
    expect root.delete("/placements/{first}").status() == 404
  })
}

test "a placement that stops being suitable stays, and is shown as it is now" {
  with_rescue(root => {
    ann = sign_up("ann")
    _ = place(root, add_animal(root, "Rex", chaser), save_home(ann, 1, `{}`))
    expect root.get("/placements").text_at("items.0.verdict") == "suitable"
    expect root.get("/placements?verdict=unsuitable").int_at("items.size") == 0

    expect ann.patch("/home", `{"pets":{"Tom":{"species":"cat"}}}`).status() == 200
    expect root.get("/placements?verdict=unsuitable").text_at("items.0.findings.0.requirement")
      == "cats"
  })
}

test "while an animal is placed, neither it nor its place can be taken away" {
  with_rescue(root => {
    ann = sign_up("ann")
    (kit, home) = (add_animal(root, "Kit", cat), save_home(ann, 2, `{}`))
    _ = place(root, kit, home)
    expect root.delete("/animals/{kit}").text_at("error") == "placed"
    expect ann.patch("/home", `{"capacity":1}`).status() == 200
    for refused in [
      ann.patch("/home", `{"capacity":0}`),
      ann.delete("/me"),
      root.delete("/members/{home}"),
    ] {
      expect refused.text_at("error") == "has_fosters"
    }

    expect ann.get("/home").int_at("capacity") == 1
  })
}

test "of two placements at once that can't both stand, only one is made" {
  with_rescue(root => {
    (small, large) = (save_home(sign_up("ann"), 1, `{}`), save_home(sign_up("bo"), 2, `{}`))
    (kit, tom) = (add_animal(root, "Kit", cat), add_animal(root, "Tom", cat))
    rex = add_animal(root, "Rex", chaser)
    rivals =
      each([(kit, small), (tom, small)], [(kit, small), (kit, large)], [(kit, large), (rex, large)])
    statuses = simulate(only: [], () => {
      tasks.map_index(2, i => place(root, rivals[i].0, rivals[i].1).status())
    })

    expect statuses.has(201) and statuses.has(409)
    expect root.get("/placements").int_at("items.size") == 1
  })
}

test "whatever fails, a placement that was acknowledged is kept, and a retry doesn't repeat it" {
  with_rescue(root => {
    (kit, home) = (add_animal(root, "Kit", cat), save_home(sign_up("ann"), 2, `{}`))
    staff = root.with_header("idempotency-key", "k")
    reply = simulate(() => place(staff, kit, home))
    if reply.end is :status(201) { expect root.get("/placements").contains(reply.text_at("id")) }

    expect place(staff, kit, home).status() == 201
    expect root.get("/placements").int_at("items.size") == 1
  })
}

test "bonded animals arrive and leave together, and need room and a match for all of them" {
  with_rescue(root => {
    ann = sign_up("ann")
    home = save_home(ann, 1, `{"fence_cm":180}`)
    (kit, rex) = (add_animal(root, "Kit", cat), add_animal(root, "Rex", `{"jumper":true}`))
    expect bond(root, [kit, rex]).status() == 201
    expect root.get("/homes/{home}/matches").int_at("items.size") == 1
    expect place(root, kit, home).json_at("pairing.has_room") == "false"

    _ = ann.patch("/home", `{"capacity":2,"answers":{"fence_cm":90}}`)
    expect place(root, kit, home).text_at("pairing.verdict") == "unsuitable"
    expect ann.get("/home").int_at("fosters.size") == 0

    _ = ann.patch("/home", `{"answers":{"fence_cm":180}}`)
    placement = place(root, kit, home).text_at("id")
    expect texts_at(ann.get("/home"), "fosters", "name") == "Kit Rex"
    expect root.delete("/animals/{rex}/bond").text_at("error") == "placed"
    expect bond(root, [kit, rex, add_animal(root, "Tom", cat)]).text_at("error") == "placed"

    _ = root.delete("/placements/{placement}")
    expect ann.get("/home").int_at("fosters.size") == 0
  })
}

test "bonded dogs aren't placed in a one-dog home" {
  with_bonded_dogs(`{"two_dogs_ok":false}`, given => {
    BondedDogs { root, home, dogs, .. } = given
    for id in dogs {
      pairing = pairing_of(root, id, home)
      expect pairing.text_at("verdict") == "unsuitable" and pairing.json_at("has_room") == "true"
      expect texts_at(pairing, "findings", "requirement") == "one_dog"
      expect pairing.text_at("findings.0.outcome") == "broken"
      expect texts_at(pairing, "findings.0.concerns", "name") == "Rex Max"
      expect place(root, id, home).status() == 409
    }

    for id in dogs { expect root.get("/animals/{id}").json_at("home") == "null" }
    expect root.get("/homes/{home}/matches").int_at("unsuitable") == 1
  })
}

test "bonded dogs stay in a home that stops taking two, and the placement is flagged" {
  with_bonded_dogs(`{"two_dogs_ok":true}`, given => {
    BondedDogs { root, ann, home, dogs } = given
    placed = place(root, dogs[0], home)
    expect placed.status() == 201

    expect ann.patch("/home", `{"answers":{"two_dogs_ok":false}}`).status() == 200
    expect texts_at(ann.get("/home"), "fosters", "name") == "Rex Max"
    expect texts_at(root.get("/placements?verdict=unsuitable"), "items", "id")
      == placed.text_at("id")
  })
}

test "a bond made during a placement doesn't split the pair" {
  with_rescue(root => {
    home = save_home(sign_up("ann"), 1, `{}`)
    (kit, tom) = (add_animal(root, "Kit", cat), add_animal(root, "Tom", cat))
    statuses = simulate(only: [], () => tasks.map_index(2, i => {
      if i == 0 { bond(root, [kit, tom]).status() } else { place(root, kit, home).status() }
    }))

    expect statuses.has(201) and statuses.has(409)
  })
}

type Who = kit | tom | rex  // Rex chases cats, and the other two are cats.
type Where = ann | bo
type Room = Int where 0 <= it <= 3

type Action =
  | place(Who, Where)
  | end(Who)
  | bond(Who, Who)
  | unbond(Who)
  | resize(Where, Room)
  | crash

type Actions = List<Action> where it.size <= 20

test "placements agree with a plain model" (actions: Actions) {
  set_time_limit(120s)
  with_rescue(root => {
    fosterers = [sign_up("ann"), sign_up("bo")]
    homes = fosterers.map(fosterer => save_home(fosterer, 2, `{}`))
    ids = Who.all.map(who => add_animal(root, who.name, if who == :rex { chaser } else { cat }))
    var room = [2, 2], partners = Map.of(Who.all, who => (who, Set.of([who])))
    var placed = Map<Who, (Where, Text)>()
    for action in actions {
      match action {
        :place(who, home) => {
          (coming, there) =
            (copy partners[who], Who.all.filter(each => placed.get(each)?.0 == home))
          clash = coming.any(new => there.any(resident => (new == :rex) != (resident == :rex)))
          fits = not placed.has(who) and not clash and coming.size + there.size <= room[Int(home)]
          reply = place(root, ids[Int(who)], homes[Int(home)])
          expect reply.status() == if fits { 201 } else { 409 }
          if fits {
            for new in coming { placed[new] = (home, reply.text_at("id")) }
          }
        }
        :end(who) => if placed.get(who) is some((_, id)) {
          expect root.delete("/placements/{id}").status() == 204
          for partner in partners[who] { _ = placed.swap_remove(partner) }
        }
        :bond(a, b) => {
          joined = partners[a].union(partners[b])
          is_free = not placed.has(a) and not placed.has(b)
          status = bond(root, joined.map(who => ids[Int(who)])).status()
          expect status == if joined.size == 1 { 400 } else if is_free { 201 } else { 409 }
          if status == 201 {
            for who in joined { partners[who] = joined }
          }
        }
        :unbond(who) => {
          status = root.delete("/animals/{ids[Int(who)]}/bond").status()
          expect status == if placed.has(who) { 409 } else { 204 }
          if status == 204 {
            for other in Who.all {
              partners[other].retain(each => (each == who) == (other == who))
            }
          }
        }
        :resize(home, size) => {
          status = fosterers[Int(home)].patch("/home", "\{\"capacity\":{size}}").status()
          expect status == if placed.count((_, at) => at.0 == home) <= size { 200 } else { 409 }
          if status == 200 { room[Int(home)] = size }
        }
        :crash => {
          kill()
          start([])
        }
      }

      for who in Who.all {
        expected = if placed.get(who) is some((home, _)) {
          json.quote(homes[Int(home)])
        } else {
          "null"
        }

        expect root.get("/animals/{ids[Int(who)]}").json_at("home") == expected
      }
    }
  })
}
