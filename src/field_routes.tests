import server/scenarios { anonymous, kill, start }
import ./scenes { admin, comparing, options_of, put_options, save_home, sign_up, with_server }

with scenarios

const species = `{"question":"Species?","kind":"choice","options":["dog","cat"]}`

test "a coordinator defines a field, which members can read after a crash" {
  with_server(() => {
    (root, ann) = (admin(), sign_up("ann"))
    expect ann.put("/fields/animal/species", species).status() == 403
    expect root.put("/fields/animal/species", species).status() == 201

    kill()
    start([])
    expect ann.get("/fields").text_at("animal.species.options.1") == "cat"
    expect ann.get("/fields").json_at("home") == `{}`
    expect anonymous().get("/fields").status() == 401
  })
}

test "a field can be reworded, extended and retired, but keeps its kind and options" {
  with_server(() => {
    root = admin()
    _ = root.put("/fields/animal/species", species)
    for (edited, status) in [
      (`{"question":"Species?","kind":"choices","options":["dog","cat"]}`, 409),
      (`{"question":"Species?","kind":"choice","options":["dog"]}`, 409),
      (`{"question":"What is it?","kind":"choice","options":["cat","dog","rat"]}`, 200),
      (`{"question":"Species?","kind":"choice","options":["cat","dog","rat"],"retired":true}`, 200),
    ] {
      expect root.put("/fields/animal/species", edited).status() == status
    }
  })
}

test "a malformed field is refused" {
  with_server(() => {
    root = admin()
    for field in [
      `{"question":"Species?","kind":"choice"}`,
      `{"question":"Species?","kind":"choice","options":["dog","dog"]}`,
      `{"question":"Weight?","kind":"number","options":["light"]}`,
      `{"question":" ","kind":"number"}`,
      `{"question":"Born?","kind":"date"}`,
    ] {
      expect root.put("/fields/animal/x", field).status() == 400
    }

    expect root.put("/fields/barn/species", species).status() == 404
    expect root.put("/fields/animal/Species", species).status() == 404
  })
}

test "a field has at most 100 options" {
  with_server(() => {
    root = admin()
    for (count, status) in [(101, 400), (100, 201)] {
      options = List.filled_by(count, i => "Breed {i}")
      field = json.object().put("question", "Breed?").put("kind", "choice").put("options", options)
      expect root.put("/fields/animal/breed", field.finish()).status() == status
    }
  })
}

test "a retired field is still listed, and can still be answered" {
  with_server(() => {
    (root, ann) = (admin(), sign_up("ann"))
    retired = `{"question":"Garden?","kind":"yes_no","retired":true}`
    expect root.put("/fields/home/garden", retired.replace("true", "false")).status() == 201
    _ = save_home(ann, 1, `{"garden":true}`)
    expect root.put("/fields/home/garden", retired).status() == 200

    expect ann.get("/fields").json_at("home.garden.retired") == "true"
    expect ann.get("/home").json_at("answers") == `{"garden":true}`
    expect ann.patch("/home", `{"answers":{"garden":false}}`).json_at("answers")
      == `{"garden":false}`
  })
}

test "a new option is added to every field that's linked by comparisons, while they last" {
  with_server(() => {
    root = admin()
    _ = root.put("/fields/animal/species", species)
    for key in ["refuses", "takes", "has_kept"] {
      _ = put_options(root, "home/{key}", "choices", ["dog", "cat"])
    }

    for (key, test) in [("refuses", "none_of"), ("takes", "any_of")] {
      _ = root.put("/requirements/{key}", comparing("animal.species", test, "home.{key}"))
    }

    expect put_options(root, "home/takes", "choices", ["dog", "cat", "ferret"]).status() == 200
    for path in ["animal/species", "home/refuses"] {
      expect options_of(root, path) == ["dog", "cat", "ferret"]
    }

    expect options_of(root, "home/has_kept") == ["dog", "cat"]

    expect root.delete("/requirements/takes").status() == 204
    before = root.get("/fields").body
    _ = put_options(root, "home/takes", "choices", ["dog", "cat", "ferret", "rat"])
    expect options_of(root, "home/takes") == ["dog", "cat", "ferret", "rat"]
    expect root.get("/fields").body.replace(`,"rat"`, "") == before
    expect root.get("/fields").body.count(`"rat"`) == 1
  })
}

table Drawn | side: Str | kind: Str {
  a         | "animal"  | "choice"
  b         | "animal"  | "choices"
  c         | "home"    | "choice"
  d         | "home"    | "choices"
}

type Color = red | green | blue
type Slot = first | second | third

data Comparison { left: Drawn, right: Drawn, is_firm: Bool, is_in_when: Bool, of_housemate: Bool }

// A field's new options are put before its old ones, so it's reordered too.
type Edit = add(Drawn, Color, Color) | compare(Slot, Comparison) | forget(Slot)
type Edits = List<Edit> where it.size <= 20

fn Drawn.path(self) -> Text { "{@side}/{@name}" }

fn Comparison.body(self) -> Text {
  subject = if @of_housemate and @right.side == "animal" { "housemate" } else { @right.side }
  var body = comparing("{@left.side}.{@left.name}", "any_of", "{subject}.{@right.name}")
  if subject == "housemate" { body = body.replace(`"scope":"home"`, `"scope":"housemate"`) }
  if @is_in_when { body = body.replace(`"needs"`, `"rules_out":true,"when"`) }
  if @is_firm { body } else { body.replace("firm", "preferred") }
}

test "compared fields always have the same options, and no others gain one" (edits: Edits) {
  set_time_limit(120s)
  with_server(() => {
    root = admin()
    var options = Map<Drawn, List<Text>>(), saved = Map<Slot, Comparison>()
    for field in Drawn.all {
      options[field] = ["white"]
      expect put_options(root, field.path(), field.kind, options[field]).status() == 201
    }

    for step in edits {
      match step {
        :add(field, one, another) => {
          new = Set.of([one, another].map(color => Text(color.name)))
            .filter(option => not options[field].has(option))
            .keys()
          options[field] = new + options[field]
          expect put_options(root, field.path(), field.kind, options[field]).status() == 200
          for _ in Drawn.all {
            for _, pair in saved {
              for (from, to) in [(pair.left, pair.right), (pair.right, pair.left)] {
                for option in new {
                  if options[from].has(option) { options[to].push_unique(option) }
                }
              }
            }
          }
        }
        :compare(slot, pair) => {
          reply = root.put("/requirements/{slot.name}", pair.body())
          if Set.of(options[pair.left]) == Set.of(options[pair.right]) {
            expect reply.status() == if saved.has(slot) { 200 } else { 201 }
            saved[slot] = pair
          } else {
            expect reply.status() == 400
            expect reply.text_at("field") == if pair.is_in_when { "when[0]" } else { "needs[0]" }
          }
        }
        :forget(slot) => {
          expected = if saved.swap_remove(slot) is none { 404 } else { 204 }
          expect root.delete("/requirements/{slot.name}").status() == expected
        }
      }

      listed = Map.of(Drawn.all, field => (field, options_of(root, field.path())))
      expect saved.all((_, pair) => Set.of(listed[pair.left]) == Set.of(listed[pair.right]))
      expect listed == options
    }
  })
}
