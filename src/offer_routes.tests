import tasks
import server/scenarios
import ./scenes {
  accept, bond, Cast, decline, offer, pairing_of, place, texts_at, verdict_of, with_cast,
}

with scenarios

test "an offer is shown as a placement is, with its note, until it's withdrawn" {
  with_cast(cast => {
    Cast { root, ann, anns, rex, bo, .. } = cast
    made = offer(root, rex, anns, note: "Two weeks")
    expect made.status() == 201 and made.text_at("note") == "Two weeks"
    expect made.text_at("home.id") == anns and texts_at(made, "animals", "id") == rex
    expect root.get("/offers").json_at("items") == "[{made.body}]"
    expect cast.whereabouts(rex) == ("nowhere", "ann")
    expect ann.get("/home").json_at("fosters") == "[]"
    expect offer(root, bo, anns).json_at("note") == "null"

    id = made.text_at("id")
    expect ann.delete("/offers/{id}").status() == 403 and ann.get("/offers").status() == 403
    expect root.delete("/offers/{id}").status() == 204
    expect root.delete("/offers/{id}").status() == 404
    expect cast.whereabouts(rex) == ("nowhere", "nowhere")

    // A late withdrawal doesn't close the next offer.
    expect offer(root, rex, anns).status() == 201 and root.delete("/offers/{id}").status() == 404
  })
}

test "an offer is refused just as a placement would be" {
  with_cast(cast => {
    Cast { root, ann, anns, rex, .. } = cast
    for (animal, home) in [(rex[..], "nowhere"), ("nobody", anns[..])] {
      expect offer(root, animal, home).status() == 404
    }

    for (pet, verdict) in [(`{}`, "unknown"), (`{"species":"cat"}`, "unsuitable")] {
      _ = ann.patch("/home", `{"pets":{"Mog":` + pet + `}}`)
      refused = offer(root, rex, anns)
      expect refused.status() == 409 and refused.text_at("pairing.verdict") == verdict
      expect refused.body == place(root, rex, anns).body
    }

    expect offer(root, cast.bo, anns, note: "é".repeat(2_001)).status() == 400
    expect root.get("/offers").int_at("items.size") == 0
    expect offer(root, cast.bo, anns, note: "é".repeat(2_000)).status() == 201
  })
}

test "offers are paged, and filtered by their verdicts as they are now" {
  with_cast(cast => {
    Cast { root, ann, anns, bens, rex, bo, .. } = cast
    for (animal, home) in [(rex, anns), (bo, bens)] { _ = offer(root, animal, home) }
    first = root.get("/offers?limit=1")
    second = root.get("/offers?limit=1&from={first.text_at("next")}")
    expect [first, second].map(page => texts_at(page, "items", "animals.0.name")) == ["Rex", "Bo"]

    _ = ann.patch("/home", `{"pets":{"Mog":{"species":"cat"}}}`)
    for (verdict, name) in [("suitable", "Bo"), ("unknown", ""), ("unsuitable", "Rex")] {
      expect texts_at(root.get("/offers?verdict={verdict}"), "items", "animals.0.name") == name
    }

    expect root.get("/offers").json_at("items.0.findings")
      == root.get("/animals/{rex}/matches?verdict=unsuitable").json_at("items.0.findings")
  })
}

test "an offered group can only be placed in the offered home, and that closes its offer" {
  with_cast(cast => {
    Cast { root, ben, anns, bens, bo, pip, tom, .. } = cast
    _ = bond(root, [bo, pip])
    id = offer(root, bo, anns).text_at("id")
    _ = ben.patch("/home", each(`{"capacity":2}`, `{"capacity":0}`))
    for refused in [
      offer(root, pip, anns),
      offer(root, pip, bens),
      place(root, pip, bens),
      root.delete("/animals/{pip}"),
      root.delete("/animals/{pip}/bond"),
      bond(root, [tom, bo, pip]),
    ] {
      expect refused.status() == 409 and refused.text_at("error") == "offered"
    }

    expect root.patch("/animals/{pip}", `{"name":"Pippa"}`).status() == 200
    expect place(root, pip, anns).status() == 201 and root.delete("/offers/{id}").status() == 404
    for animal in [bo, pip] { expect cast.whereabouts(animal) == ("ann", "nowhere") }
  })
}

test "an offer goes with its home, whoever removes that" {
  with_cast(cast => {
    Cast { root, ben, anns, bens, rex, bo, pip, .. } = cast
    for (animal, home) in [(rex, anns), (bo, bens), (pip, bens)] { _ = offer(root, animal, home) }
    removed = if each(true, false) { ben.delete("/me") } else { root.delete("/members/{bens}") }
    expect removed.status() == 204
    expect texts_at(root.get("/offers"), "items", "animals.0.name") == "Rex"
    expect cast.whereabouts(bo) == ("nowhere", "nowhere")
  })
}

test "an offer holds its room, and keeps out those that it can't live with, until it's withdrawn" {
  with_cast(cast => {
    Cast { root, anns, rex, bo, pip, tom, .. } = cast
    id = offer(root, rex, anns).text_at("id")
    expect verdict_of(root, tom, anns) == "unsuitable"
    expect texts_at(pairing_of(root, tom, anns), "findings.0.concerns", "name") == "Rex Tom"
    for refused in [offer(root, tom, anns), place(root, tom, anns)] {
      expect refused.status() == 409 and refused.text_at("error") == "not_suitable"
    }

    expect place(root, bo, anns).status() == 201
    expect pairing_of(root, pip, anns).json_at("has_room") == "false"

    expect root.delete("/offers/{id}").status() == 204
    for animal in [rex, tom, pip] { expect verdict_of(root, animal, anns) == "suitable" }
  })
}

test "of an offer and a rival at once that can't both stand, only one is made" {
  with_cast(cast => {
    Cast { root, ann, anns, bens, rex, bo, pip, tom, .. } = cast
    _ = ann.patch("/home", `{"capacity":1}`)
    rivals = each([(bo, anns), (pip, anns)], [(bo, anns), (bo, bens)], [(rex, bens), (tom, bens)])
    paths = ["/offers", each("/offers", "/placements")]
    statuses = simulate(only: [], () => tasks.map_index(2, i => {
      body = json.object().put("animal", rivals[i].0).put("home", rivals[i].1)
      root.post(paths[i], body.finish()).status()
    }))

    // If Bo's placement comes first, then his offer is a move, and both can stand.
    if rivals[1] == (bo, bens) and cast.whereabouts(bo).0 == "ben" {
      expect statuses == [201, 201] and cast.whereabouts(bo) == ("ben", "ann")
      return
    }

    expect statuses.has(201) and statuses.has(409)
    expect root.get("/offers").int_at("items.size") + root.get("/placements").int_at("items.size")
      == 1
  })
}

test "a moving animal stays where it is, and counts in both homes, until the new one accepts" {
  with_cast(cast => {
    Cast { root, ann, ben, anns, bens, rex, tom, .. } = cast
    first = place(root, rex, anns).text_at("id")
    refused = offer(root, rex, anns)
    expect refused.status() == 409 and refused.text_at("error") == "placed"
    expect place(root, rex, bens).text_at("error") == "placed"

    id = offer(root, rex, bens).text_at("id")
    expect cast.whereabouts(rex) == ("ann", "ben")
    for home in [anns, bens] { expect verdict_of(root, tom, home) == "unsuitable" }
    for each in [offer(root, rex, anns), place(root, rex, anns)] {
      expect each.text_at("error") == "offered"
    }

    expect accept(ann, id).status() == 404 and decline(ben, id).status() == 204
    expect cast.whereabouts(rex) == ("ann", "nowhere")
    expect texts_at(root.get("/placements"), "items", "id") == first

    expect ben.delete("/home/declined/{rex}").status() == 204
    expect accept(ben, offer(root, rex, bens).text_at("id")).status() == 204
    expect texts_at(root.get("/placements"), "items", "home.id") == bens
    expect root.delete("/placements/{first}").status() == 404
    expect verdict_of(root, tom, anns) == "suitable"
  })
}

test "a move that's refused, withdrawn or loses its new home leaves the placement as it was" {
  with_cast(cast => {
    Cast { root, ben, anns, bens, rex, .. } = cast
    placed = place(root, rex, anns)
    id = offer(root, rex, bens).text_at("id")
    _ = ben.patch("/home", `{"capacity":0}`)
    expect accept(ben, id).status() == 409 and place(root, rex, bens).status() == 409

    closed = if each(true, false) { ben.delete("/me") } else { root.delete("/offers/{id}") }
    expect closed.status() == 204 and root.get("/offers").int_at("items.size") == 0
    expect cast.whereabouts(rex) == ("ann", "nowhere")
    expect root.get("/placements").json_at("items") == "[{placed.body}]"
  })
}

test "a coordinator can finish a move, whether or not the old placement has ended" {
  with_cast(cast => {
    Cast { root, anns, bens, rex, .. } = cast
    first = place(root, rex, anns).text_at("id")
    _ = offer(root, rex, bens)
    if each(true, false) {
      expect root.delete("/placements/{first}").status() == 204
      expect cast.whereabouts(rex) == ("nowhere", "ben")
    }

    expect place(root, rex, bens).status() == 201
    expect root.delete("/placements/{first}").status() == 404
    expect cast.whereabouts(rex) == ("ben", "nowhere")
  })
}

test "whatever fails, a move is made whole or not at all, and a retry doesn't repeat it" {
  with_cast(cast => {
    Cast { root, anns, bens, rex, .. } = cast
    _ = place(root, rex, anns)
    id = offer(root, rex, bens).text_at("id")
    ben = cast.ben.with_header("idempotency-key", "k")
    reply = simulate(() => accept(ben, id))
    after = cast.whereabouts(rex)
    expect after == ("ben", "nowhere")
      or (after == ("ann", "ben") and reply.end is not :status(204))

    expect accept(ben, id).status() == 204 and cast.whereabouts(rex) == ("ben", "nowhere")
  })
}

test "two full homes can't swap by offers until a placement ends" {
  with_cast(cast => {
    Cast { root, ann, ben, anns, bens, rex, pip, .. } = cast
    expect root.delete("/requirements/no_chasers").status() == 204
    for fosterer in [ann, ben] {
      expect fosterer.patch("/home", `{"capacity":1}`).status() == 200
    }

    with_ann = place(root, rex, anns).text_at("id")
    expect place(root, pip, bens).status() == 201
    for refused in [offer(root, rex, bens), offer(root, pip, anns)] {
      expect refused.status() == 409 and refused.text_at("error") == "not_suitable"
      expect refused.json_at("pairing.has_room") == "false"
    }

    expect root.delete("/placements/{with_ann}").status() == 204
    to_ann = offer(root, pip, anns).text_at("id")
    expect offer(root, rex, bens).status() == 409
    expect accept(ann, to_ann).status() == 204 and offer(root, rex, bens).status() == 201
  })
}

test "an unknown animal is reported before an unknown home, and that before an open offer" {
  with_cast(cast => {
    Cast { root, anns, rex, .. } = cast
    expect offer(root, rex, anns).status() == 201
    for (animal, unknown) in [("nobody", "animal"), (rex[..], "home")] {
      for refused in [offer(root, animal, "nowhere"), place(root, animal, "nowhere")] {
        expect refused.status() == 404 and refused.text_at("message") == "there's no such {unknown}"
      }
    }
  })
}
