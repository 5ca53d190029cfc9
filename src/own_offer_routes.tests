import json
import tasks
import server/scenarios { kill, Reply, start }
import ./scenes {
  accept, bond, Cast, decline, offer, pairing_of, place, questions_in, sign_up, texts_at,
  verdict_of, with_cast,
}

with scenarios

test "a fosterer is shown just their own offer, and accepts it after a restart" {
  with_cast(cast => {
    Cast { root, ann, ben, anns, bens, rex, .. } = cast
    made = offer(root, rex, anns, note: "Two weeks")
    id = made.text_at("id")
    expect ann.get("/home/offers").json_at("offers")
      == "[\{\"id\":\"{id}\",\"since\":{made.json_at("since")},\"note\":\"Two weeks\","
        + "\"animals\":[\{\"id\":\"{rex}\",\"name\":\"Rex\"}]}]"
    expect ann.get("/home").json_at("fosters") == "[]"
    expect ben.get("/home/offers").json_at("offers") == "[]"
    expect sign_up("cy").get("/home/offers").status() == 404
    expect cast.whereabouts(rex) == ("nowhere", "ann")
    for home in [anns, bens] {
      expect texts_at(root.get("/homes/{home}/matches"), "items", "animals.0.name") == "Bo Pip Tom"
    }

    for refused in [offer(root, rex, bens), place(root, rex, bens)] {
      expect refused.status() == 409 and refused.text_at("error") == "offered"
    }

    expect offer(ben, rex, bens).status() == 403
    for outsider in [ben, root] {
      refused = accept(outsider, id)
      expect refused.status() == 404 and refused.body == accept(outsider, "nothing").body
    }

    kill()
    start([])
    expect accept(ann, id).status() == 204
    expect cast.whereabouts(rex) == ("ann", "nowhere")
    expect root.get("/offers").int_at("items.size") == 0 and accept(ann, id).status() == 404
  })
}

test "a fosterer's offers are listed oldest first" {
  with_cast(cast => {
    for animal in [cast.pip, cast.rex] { _ = offer(cast.root, animal, cast.anns) }
    listed = cast.ann.get("/home/offers")
    expect texts_at(listed, "offers", "animals.0.name") == "Pip Rex"
    expect listed.json_at("offers.0.note") == "null"
  })
}

test "an offer that's become unknown waits for an answer, and its refusal gives no reason" {
  with_cast(cast => {
    Cast { root, ann, ben, anns, rex, .. } = cast
    id = offer(root, rex, anns).text_at("id")
    _ = ann.patch("/home", `{"pets":{"Mog":{}}}`)
    _ = ben.patch("/home", `{"pets":{"Zed":{}}}`)
    expect texts_at(root.get("/offers?verdict=unknown"), "items", "id") == id

    refused = accept(ann, id)
    expect refused.status() == 409 and refused.text_at("error") == "not_suitable"
    expect json.decode<Map<Text, Text>>(refused.body).keys() == ["error", "message"]
    expect cast.whereabouts(rex) == ("nowhere", "ann")

    expect questions_in(root.get("/questions")) == ["Mog species 1 1", "Zed chases_cats 1 1"]
    expect questions_in(ann.get("/home/questions")) == ["Mog species"]

    _ = ann.patch("/home", `{"pets":{"Mog":{"species":"cat"}}}`)
    expect accept(ann, id).body == refused.body

    _ = ann.patch("/home", `{"pets":{"Mog":{"species":"dog"}}}`)
    expect accept(ann, id).status() == 204
  })
}

test "an offer doesn't stop a fosterer lowering their capacity, and then can't be accepted" {
  with_cast(cast => {
    Cast { root, ann, anns, bo, pip, .. } = cast
    _ = place(root, bo, anns)
    id = offer(root, pip, anns).text_at("id")
    expect ann.patch("/home", `{"capacity":0}`).status() == 409
    expect ann.patch("/home", `{"capacity":1}`).status() == 200
    expect root.get("/placements").text_at("items.0.verdict") == "suitable"

    listed = root.get("/offers")
    expect listed.text_at("items.0.verdict") == "unsuitable"
    expect listed.json_at("items.0.has_room") == "false"
    expect accept(ann, id).status() == 409 and place(root, pip, anns).status() == 409

    expect ann.patch("/home", `{"capacity":2}`).status() == 200
    expect place(root, pip, anns).status() == 201
    expect root.get("/offers").int_at("items.size") == 0 and accept(ann, id).status() == 404
  })
}

test "of two offers for one place only one is made, and it's either accepted or withdrawn" {
  with_cast(cast => {
    Cast { root, ann, anns, bo, pip, .. } = cast
    _ = ann.patch("/home", `{"capacity":1}`)
    dogs = [bo, pip]
    simulate(only: [], () => {
      made = tasks.map_index(2, i => offer(root, dogs[i], anns).status())
      expect made.sorted() == [201, 409]

      id = ann.get("/home/offers").text_at("offers.0.id")
      closed = tasks.map_index(2, i => {
        if i == 0 { accept(ann, id).status() } else { root.delete("/offers/{id}").status() }
      })

      expect closed.sorted() == [204, 404]
      for at, dog in dogs {
        is_placed = made[at] == 201 and closed[0] == 204
        expect cast.whereabouts(dog) == (if is_placed { "ann" } else { "nowhere" }, "nowhere")
      }
    })
  })
}

test "a decline stands for each animal, however they're bonded, until it's taken back" {
  with_cast(cast => {
    Cast { root, ann, ben, anns, bens, bo, pip, tom, .. } = cast
    _ = bond(root, [bo, pip])
    made = offer(root, bo, anns)
    expect texts_at(made, "animals", "name") == "Bo Pip" and not made.contains("declined")
    for dog in [bo, pip] {
      for path in ["/animals/{dog}", "/animals/{dog}/bond"] {
        expect root.delete(path).status() == 409
      }
    }

    id = made.text_at("id")
    expect decline(ben, id).status() == 404 and decline(root, id).status() == 404
    expect decline(ann, id, `{"reason":"Too big"}`).status() == 204
    expect decline(ann, id).status() == 404 and accept(ann, id).status() == 404

    both = "[\{\"id\":\"{bo}\",\"name\":\"Bo\",\"reason\":\"Too big\"},"
      + "\{\"id\":\"{pip}\",\"name\":\"Pip\",\"reason\":\"Too big\"}]"
    expect verdict_of(root, bo, anns) == "unsuitable" and verdict_of(root, bo, bens) == "suitable"
    expect pairing_of(root, bo, anns).json_at("declined") == both
    expect ann.get("/home/offers").body == "\{\"offers\":[],\"declined\":{both}}"
    expect ben.get("/home/offers").body == `{"offers":[],"declined":[]}`
    for refused in [offer(root, bo, anns), place(root, pip, anns)] {
      expect refused.status() == 409 and refused.json_at("pairing.declined") == both
    }

    _ = root.delete("/animals/{bo}/bond")
    for dog in [bo, pip] { expect verdict_of(root, dog, anns) == "unsuitable" }
    for outsider in [ben, root] {
      expect outsider.delete("/home/declined/{bo}").status() == 404
    }

    expect ann.delete("/home/declined/{bo}").status() == 204
    expect ann.delete("/home/declined/{bo}").status() == 404
    expect verdict_of(root, bo, anns) == "suitable" and verdict_of(root, pip, anns) == "unsuitable"

    _ = bond(root, [tom, pip])
    expect texts_at(place(root, tom, anns), "pairing.declined", "name") == "Pip"

    expect root.delete("/animals/{pip}").status() == 204
    expect ann.get("/home/offers").json_at("declined") == "[]"
    expect verdict_of(root, tom, anns) == "suitable"
  })
}

test "declines need no reason, are listed oldest first, and go with their home" {
  with_cast(cast => {
    Cast { root, ann, anns, rex, pip, .. } = cast
    ids = [rex, pip].map(animal => offer(root, animal, anns).text_at("id"))
    for bad in [`{"reason":1}`, `{"reason":"` + "é".repeat(2_001) + `"}`] {
      expect decline(ann, ids[0], bad).status() == 400
    }

    body = each("", `{}`, `{"reason":null}`)
    for id in ids.reversed() { expect decline(ann, id, body).status() == 204 }
    listed = ann.get("/home/offers")
    expect texts_at(listed, "declined", "name") == "Pip Rex"
    expect listed.json_at("declined.0.reason") == "null"

    expect ann.delete("/me").status() == 204 and root.delete("/animals/{rex}").status() == 204
  })
}
