// Sets up a drawn rescue on the real server, and compares its replies with model.tests.
import json { Json }
import sim
import server/scenarios { Reply, TestClient }
import ./model
import ./scenes { add_animal, admin, bond, decline, offer, place, sign_up, with_server }

with scenarios

// ## Sending a world

fn value_json(kind: model.Kind, value: Int) -> Text {
  chosen = model.options_in(value)
  match kind {
    :yes_no => "{value == 1}"
    :number => "{value / 100}.{(value.abs() % 100).zero_pad(2)}"
    :choice => json.quote(chosen[0])
    :choices => json.encode(chosen)
  }
}

// They send their `choices` answer at each stage up to their own, and all the others at the last.
fn answers_json(someone: model.Someone, stage: Int) -> Text {
  sent = someone.answers.filter_map((kind, value) => {
    is_due = if kind == :choices { stage <= someone.stage } else { stage == model.last_stage }
    if not is_due { return none }
    so_far = if kind == :choices { value & model.options_at[stage] } else { value }
    "\"{kind.name}\":{value_json(kind, so_far)}"
  })

  "\{" + sent.join(",") + "}"
}

fn checks_json(checks: [model.Check]) -> Text {
  "["
    + checks
      .map(check => {
        to = match check.right {
          :value(kind, value) => "\"value\":{value_json(kind, value)}"
          :field(other) => "\"field\":\"{other.subject.name}.{other.kind.name}\""
        }

        field = "{check.left.subject.name}.{check.left.kind.name}"
        "\{\"field\":\"{field}\",\"test\":\"{check.test.name}\",\"to\":\{{to}}}"
      })
      .join(",")
    + "]"
}

fn rule_json(rule: model.Rule, any_housemate: Bool) -> Text {
  strength = if rule.is_firm { "firm" } else { "preferred" }
  scope = if rule.is_shared { "housemate" } else { "home" }
  "\{\"name\":\"R\",\"strength\":\"{strength}\",\"scope\":\"{scope}\",\"when\":{checks_json(rule.when)},"
    + "\"needs\":{checks_json(rule.needs)},\"rules_out\":{rule.needs.is_empty()},"
    + "\"any_housemate\":{any_housemate}}"
}

fn home_json(home: model.Home, stage: Int) -> Text {
  pets = List.filled_by(home.pets.size, at => "\"pet{at}\":{answers_json(home.pets[at], stage)}")
  "\{\"name\":\"Home\",\"capacity\":{home.capacity},\"answers\":{answers_json(home.own, stage)},"
    + "\"pets\":\{{pets.join(",")}}}"
}

fn define_fields(root: TestClient, stage: Int) {
  for kind in model.Kind.all {
    has_options = kind is :choice | :choices
    if stage > 0 and not has_options { continue }
    for side in ["animal", "home"] {
      field = json.object()
        .put("question", "{side} {kind.name}?")
        .put("kind", kind.name)
        .put("options", model.options_in(if has_options { model.options_at[stage] } else { 0 }))
      expect root.put("/fields/{side}/{kind.name}", field.finish()).status()
        == if stage == 0 { 201 } else { 200 }
    }
  }
}

// `ids` and `fosterers` are by label.
data Served { root: TestClient, fosterers: Map<Text, TestClient>, ids: Map<Text, Text> }

// Names repeat, so that nobody can be told apart by one. The requirements come last, so that a
// placement or an offer may already be unsuitable.
fn serve(world: model.World) -> Served {
  (root, animals) = (admin(), world.groups.flat_map(group => group.animals))
  define_fields(root, 0)

  var fosterers = Map<Text, TestClient>(), ids = Map<Text, Text>()
  for home in world.homes {
    fosterer = sign_up(home.own.label)
    ids[home.own.label] = fosterer.put("/home", home_json(home, 0)).text_at("id")
    fosterers[home.own.label] = fosterer
  }

  for animal in animals {
    ids[animal.label] = add_animal(root, "Rex", answers_json(animal, 0))
  }

  for stage in 1..=model.last_stage {
    define_fields(root, stage)
    for home in world.homes {
      expect fosterers[home.own.label].patch("/home", home_json(home, stage)).status() == 200
    }

    for animal in animals {
      patch = "\{\"answers\":{answers_json(animal, stage)}}"
      expect root.patch("/animals/{ids[animal.label]}", patch).status() == 200
    }
  }

  for home in world.homes {
    for label in home.declined {
      id = offer(root, ids[label], ids[home.own.label]).text_at("id")
      reason = json.object().put("reason", label).finish()
      expect decline(fosterers[home.own.label], id, reason).status() == 204
    }
  }

  for group in world.groups {
    members = group.animals.map(animal => ids[animal.label])
    if members.size > 1 { expect bond(root, members).status() == 201 }
    if group.home is some(home) { expect place(root, members[0], ids[home]).status() == 201 }
  }

  for group in world.groups {
    home = group.offered_to else continue
    expect offer(root, ids[group.animals[0].label], ids[home]).status() == 201
  }

  for rule in world.rules {
    meant = rule.is_for_any_housemate()
    expect root.put("/requirements/{rule.key}", rule_json(rule, not meant)).status() == 400
    expect root.put("/requirements/{rule.key}", rule_json(rule, meant)).status() == 201
  }

  Served { root, fosterers, ids }
}

// ## Reading the replies

data SentWho { kind: Text, name: Text, id: Text = "", home: Text = "" }
data SentGap { about: SentWho, field: Text, new_options: List<Text>? }

data SentFinding {
  requirement: Text,
  strength: Text,
  outcome: Text,
  concerns: List<SentWho> = [],
  missing: List<SentGap> = [],
}

data SentDecline { id: Text, reason: Text }

data SentPairing is Json {
  home: SentWho,
  animals: List<SentWho>,
  verdict: Text,
  has_room: Bool,
  findings: List<SentFinding>,
  declined: List<SentDecline> = [],
}

fn Served.label(self, who: SentWho) -> Text {
  id = if who.kind == "pet" { who.home } else { who.id }
  label = @ids.keys().first_where(label => @ids[label] == id) else panic("nobody has this id")
  if who.kind == "pet" { "{label}/{who.name}" } else { label }
}

fn set_of_distinct<T: Key + Copy>(items: [T]) -> Set<T> {
  set = Set.of(items)
  expect set.size == items.size
  set
}

fn Served.pairing(self, sent: SentPairing) -> model.Pairing {
  _ = set_of_distinct(sent.findings.map(found => found.requirement))
  expect sent.declined.all(each => @ids[each.reason] == each.id)
  model.Pairing {
    home: @label(sent.home),
    animals: set_of_distinct(sent.animals.map(who => @label(who))),
    verdict: sent.verdict,
    has_room: sent.has_room,
    declined: set_of_distinct(sent.declined.map(each => each.reason)),
    findings: Map.of(
      sent.findings,
      found => (
        found.requirement,
        model.Finding {
          is_firm: found.strength == "firm",
          is_broken: found.outcome == "broken",
          concerns: set_of_distinct(found.concerns.map(who => @label(who))),
          missing: set_of_distinct(found.missing.map(gap => model.Question {
            label: @label(gap.about),
            field: gap.field,
            new_options: gap.new_options,
          })),
        },
      ),
    ),
  }
}

// ## The comparisons

test "a pairing's verdict, and whom each finding concerns, agree with the model" (seed: u64) {
  set_time_limit(120s)
  world = model.draw(seed)
  with_server(() => {
    served = serve(world)
    for group in world.groups {
      for at, home in world.homes {
        animal = served.ids[group.animals[at % group.animals.size].label]
        reply = served.root.get("/animals/{animal}/matches/{served.ids[home.own.label]}")
        expect served.pairing(json.decode<SentPairing>(reply.body)) == world.pairing(home, group)
      }
    }
  })
}

data SentPairings is Json { items: List<SentPairing> }

fn Served.listed(self, reply: Reply) -> List<model.Pairing> {
  json.decode<SentPairings>(reply.body).items.map(sent => @pairing(sent))
}

// Nothing says how ties are ordered, so this takes them in any order.
fn are_same(listed: [model.Pairing], expected: [model.Pairing]) -> Bool {
  listed.size == expected.size and expected.all(pairing => listed.has(pairing.in_brief()))
}

fn Served.check_matches(self, path: Str, expected: [model.Pairing]) {
  listed = @listed(@root.get(path))
  expect are_same(listed, expected)
  expect listed.map(pairing => pairing.rank()).is_sorted()

  verdict = sim.one_of(model.verdicts)
  (offset, limit) = (Sim.below(3), 1 + Sim.below(2))
  for (query, wanted) in [
    ("", listed),
    ("&verdict={verdict}", listed.filter(pairing => pairing.verdict == verdict)),
  ] {
    page = @root.get("{path}?offset={offset}&limit={limit}" + query)
    expect @listed(page) == wanted[min(offset, wanted.size)..].first_items(limit)
    for each in model.verdicts {
      expect page.int_at(each) == expected.count(pairing => pairing.verdict == each)
    }
  }
}

test "matches are listed in the model's order, and counted whichever are asked for" (seed: u64) {
  set_time_limit(120s)
  world = model.draw(seed)
  with_server(() => {
    served = serve(world)
    for group in world.groups {
      served.check_matches(
        "/animals/{served.ids[group.animals[0].label]}/matches",
        world.homes.map(home => world.pairing(home, group)),
      )
    }

    for home in world.homes {
      served.check_matches(
        "/homes/{served.ids[home.own.label]}/matches",
        world.waiting().map(group => world.pairing(home, group)),
      )
    }
  })
}

fn Served.check_lists(self, world: model.World) {
  placed = world.homes.flat_map(home => world.placements_in(home))
  offered =
    world.homes.flat_map(home => world.offered_to(home).map(group => world.pairing(home, group)))
  for (path, expected) in [("/placements", placed), ("/offers", offered)] {
    expect are_same(@listed(@root.get(path)), expected)
    for verdict in model.verdicts {
      expect are_same(
        @listed(@root.get("{path}?verdict={verdict}")),
        expected.filter(pairing => pairing.verdict == verdict),
      )
    }
  }
}

type Step = place | offer

// The error for a group that's already placed or offered, whatever its verdict would be.
fn conflict(step: Step, group: model.Group, home: Str) -> Text? {
  match step {
    :place => if group.offered_to is some(other) {
      if other == home { none } else { "offered" }
    } else {
      if group.home is none { none } else { "placed" }
    }
    :offer => if group.offered_to is not none {
      "offered"
    } else {
      if group.home == some(home) { "placed" } else { none }
    }
  }
}

// Tries the step for each group with each home in turn, and then compares both lists.
fn check_every_pairing(step: Step, seed: u64) {
  with_server(() => {
    var world = model.draw(seed)
    served = serve(world)
    for at in 0..world.groups.size {
      for home in world.homes {
        (group, label) = (copy world.groups[at], home.own.label)
        expected = world.pairing(home, group)
        animal = served.ids[sim.one_of(group.animals).label]
        (reply, once_made) = match step {
          :place => (
            place(served.root, animal, served.ids[label]),
            model.Group { ..group, home: label, offered_to: none },
          )
          :offer => (
            offer(served.root, animal, served.ids[label]),
            model.Group { ..group, offered_to: label },
          )
        }

        if conflict(step, group, label) is some(code) {
          expect reply.status() == 409 and reply.text_at("error") == code
        } else if expected.verdict == "suitable" {
          expect reply.status() == 201
          world.groups[at] = once_made
        } else {
          expect reply.status() == 409
          expect served.pairing(json.decode<SentPairing>(reply.json_at("pairing"))) == expected
        }
      }
    }

    served.check_lists(world)
  })
}

test "just the model's suitable pairings are placed, and each is listed as it is now" (seed: u64) {
  set_time_limit(120s)
  check_every_pairing(:place, seed)
}

test "just the model's suitable pairings are offered, and each is listed as it is now" (seed: u64) {
  set_time_limit(120s)
  check_every_pairing(:offer, seed)
}

data SentQuestion {
  about: SentWho,
  field: Text,
  question: Text,
  new_options: List<Text>?,
  holds_up: Int = 0,
  alone: Int = 0,
}

data SentField { side: Text, field: Text, question: Text, holds_up: Int }

data SentBacklog is Json {
  unknown: Int = 0,
  questions: List<SentQuestion>,
  fields: List<SentField> = [],
}

// Also checks that a small `limit` gives the top of the same lists.
fn get_backlog(client: TestClient, path: Str) -> SentBacklog {
  whole = json.decode<SentBacklog>(client.get("{path}?limit=200").body)
  expect json.decode<SentBacklog>(client.get("{path}?limit=2").body) == SentBacklog {
    unknown: whole.unknown,
    questions: whole.questions.first_items(2),
    fields: whole.fields.first_items(2),
  }

  whole
}

fn Served.question(self, world: model.World, sent: SentQuestion) -> model.Question {
  asked = model.Question {
    label: @label(sent.about),
    field: sent.field,
    new_options: sent.new_options,
  }

  expect sent.question == "{world.side_of(asked)} {asked.field}?"
  asked
}

test "the rescue's questions, their counts and their order agree with the model" (seed: u64) {
  set_time_limit(120s)
  world = model.draw(seed)
  with_server(() => {
    served = serve(world)
    (sent, held_up) = (get_backlog(served.root, "/questions"), world.held_up(world.homes))
    expect sent.unknown == held_up.size

    questions =
      sent.questions.map(each => (served.question(world, each), (each.holds_up, each.alone)))
    expected = model.tallies(held_up)
    expect Map.of_pairs(questions) == expected and questions.size == expected.size
    expect questions.map(((_, tally)) => tally).reversed().is_sorted()

    fields = sent.fields.map(each => ((each.side, each.field), each.holds_up))
    expected_fields = world.field_tallies(held_up)
    expect Map.of_pairs(fields) == expected_fields and fields.size == expected_fields.size
    expect fields.map(((_, count)) => count).reversed().is_sorted()
    expect sent.fields.all(each => each.question == "{each.side} {each.field}?")
  })
}

test "a fosterer is asked what the model's pairings with their home wait for, in order" (
  seed: u64,
) {
  set_time_limit(120s)
  world = model.draw(seed)
  with_server(() => {
    served = serve(world)
    for home in world.homes {
      sent = get_backlog(served.fosterers[home.own.label], "/home/questions")
      expect sent.unknown == 0
        and sent.questions.all(each => each.holds_up == 0 and each.alone == 0)

      own = [home.own.label] + home.pets.map(pet => pet.label)
      var expected = model.tallies(world.held_up([home]))
      expected.retain((question, _) => own.has(question.label))
      questions = sent.questions.map(each => served.question(world, each))
      expect set_of_distinct(questions) == Set.of(expected.keys())
      expect questions.map(question => expected[question]).reversed().is_sorted()
    }
  })
}

// Sends a drawn answer to a question, as whoever may answer it.
fn Served.answer(self, asked: SentQuestion) {
  kind = model.Kind.from_name(asked.field) else panic("each field is named for its kind")
  answers = "\{\"{kind.name}\":{value_json(kind, 1 << Sim.below(2))}}"
  reply = match asked.about.kind {
    "animal" => @root.patch("/animals/{asked.about.id}", "\{\"answers\":{answers}}")
    "home" => @fosterers[@label(asked.about)].patch("/home", "\{\"answers\":{answers}}")
    else => @fosterers[@label(asked.about).cut('/').0].patch(
      "/home",
      "\{\"pets\":\{\"{asked.about.name}\":{answers}}}",
    )
  }

  expect reply.status() == 200
}

// This takes no view of which pairings count, so it doesn't share the model's mistakes.
test "answering every question that's asked leaves nothing unknown in any list" (seed: u64) {
  set_time_limit(120s)
  world = model.draw(seed)
  with_server(() => {
    served = serve(world)
    for asked in get_backlog(served.root, "/questions").questions { served.answer(asked) }

    matches = world.homes.map(home => "/homes/{served.ids[home.own.label]}/matches")
    for path in matches + ["/offers", "/placements"] {
      expect served.listed(served.root.get("{path}?verdict=unknown")) == []
    }
  })
}

// The tests above would also pass if the worlds were too dull to disagree about.
test "the drawn worlds have plenty of each verdict, and of questions to rank" {
  set_time_limit(120s)
  worlds = List.filled_by(40, seed => model.draw(u64(seed)))
  pairings = worlds.flat_map(
    world => world.homes.flat_map(home => world.groups.map(group => world.pairing(home, group)))
  )
  for verdict in model.verdicts {
    expect pairings.count(pairing => pairing.has_room and pairing.verdict == verdict) >= 50
  }

  expect pairings.count(pairing => 0 < pairing.declined.size < pairing.animals.size) >= 10

  offered = worlds.flat_map(world => {
    world.homes.flat_map(home => world.offered_to(home).map(group => world.pairing(home, group)))
  })

  placed = worlds.flat_map(world => world.homes.flat_map(home => world.placements_in(home)))
  for verdict in model.verdicts {
    expect offered.count(pairing => pairing.verdict == verdict) >= 5
    expect placed.count(pairing => pairing.verdict == verdict) >= 5
  }

  tallies = worlds.flat_map(world => model.tallies(world.held_up(world.homes)).values())
  expect tallies.count(((holds_up, alone)) => 0 < alone < holds_up) >= 10

  gaps =
    pairings.flat_map(pairing => pairing.findings.values().flat_map(found => found.missing.keys()))
  for count in [1, 2] {
    expect gaps.count(gap => gap.new_options?.size == count) >= 50
  }
}
