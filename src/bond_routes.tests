import server/scenarios
import ./scenes { add_animal, with_rescue }

with scenarios

test "a bond grows only if all of its animals are named, and one can leave it" {
  with_rescue(root => {
    [a, b, c] = ["A", "B", "C"].map(name => add_animal(root, name, `{}`)) else panic("three")
    expect scenes.bond(root, [a]).status() == 400 and scenes.bond(root, [a, a]).status() == 400
    expect scenes.bond(root, [a, "nobody"]).status() == 404

    expect scenes.bond(root, [a, b]).status() == 201
    expect scenes.bond(root, [b, c]).text_at("error") == "bonded"
    expect scenes.bond(root, [a, b, c]).status() == 201
    expect root.get("/animals/{c}").int_at("bonded_with.size") == 2

    expect root.delete("/animals/{a}/bond").status() == 204
    expect root.get("/animals/{a}").json_at("bonded_with") == "[]"
    expect root.get("/animals/{b}").json_at("bonded_with") == json.encode([c])
  })
}

test "a bond has at most 30 animals" {
  with_rescue(root => {
    ids = List.filled_by(31, i => add_animal(root, "Pup {i}", `{}`))
    expect scenes.bond(root, ids).status() == 400 and scenes.bond(root, ids[..30]).status() == 201
  })
}
