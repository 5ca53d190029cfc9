import ./samples { animal, cat_needs_safe_housemates, empty_home, firm, jumper_needs_fence, pet }

const cat = `{"species":"cat","cat_safe":true}`

test "a cat and a dog are judged alike, whichever of them is already there and whoever's it is" {
  rules = [cat_needs_safe_housemates()]
  for (dog, verdict) in [
    (`{"species":"dog","cat_safe":true}`, Verdict.suitable),
    (`{"species":"dog","cat_safe":false}`, Verdict.unsuitable),
    (`{"species":"dog"}`, Verdict.unknown),
  ] {
    for (there, coming) in [(cat, dog), (dog, cat)] {
      with_pet = Household { ..empty_home(2, `{}`), pets: [pet("Tom", there)] }
      with_foster = Household { ..empty_home(2, `{}`), rescue_animals: [animal("Tom", there)] }
      for household in [with_pet, with_foster] {
        expect household.verdict(rules, [animal("Rex", coming)]) == verdict
      }
    }
  }
}

test "an animal that has to be alone keeps others out, and is kept out by them" {
  rules = [
    firm(
      "housemate",
      `"when":[{"field":"animal.loner","test":"equals","to":{"value":true}}],"rules_out":true`,
    ),
  ]
  (loner, friendly) = (animal("Rex", `{"loner":true}`), animal("Max", `{"loner":false}`))
  home = empty_home(2, `{}`)
  expect home.verdict(rules, [loner]) == :suitable
  expect Household { ..home, rescue_animals: [loner] }.verdict(rules, [friendly]) == :unsuitable
  expect Household { ..home, rescue_animals: [friendly] }.verdict(rules, [loner]) == :unsuitable

  // This reads nothing of the home, so it isn't checked between bonded animals.
  expect home.verdict(rules, [loner, friendly]) == :suitable
}

test "foster animals use up capacity, and pets don't" {
  rex = animal("Rex", `{}`)
  home = Household {
    ..empty_home(2, `{}`),
    pets: [pet("Tom", cat), pet("Kit", cat)],
    rescue_animals: [rex],
  }

  expect home.verdict([], [rex]) == :suitable
  expect home.verdict([], [rex, rex]) == :unsuitable
  expect empty_home(0, `{}`).verdict([], [rex]) == :unsuitable
}

test "a bonded group gets the verdict of its hardest member" {
  (rules, home) = ([jumper_needs_fence()], empty_home(3, `{"fence":90}`))
  (calm, jumper) = (animal("Max", `{"jumper":false}`), animal("Rex", `{"jumper":true}`))
  expect home.verdict(rules, [calm, calm]) == :suitable
  expect home.verdict(rules, [calm, animal("Pip", `{}`)]) == :unknown
  expect home.verdict(rules, [animal("Pip", `{}`), jumper, calm]) == :unsuitable
}

test "an animal is never its own housemate, though its twin is" {
  rules = [
    firm(
      "housemate",
      `"when":[{"field":"home.one_only","test":"equals","to":{"value":true}}],"rules_out":true`,
    ),
  ]
  rex = animal("Rex", `{}`)
  for (answers, verdict) in [
    (`{"one_only":false}`, Verdict.suitable),
    (`{"one_only":true}`, Verdict.unsuitable),
    (`{}`, Verdict.unknown),
  ] {
    expect empty_home(2, answers).verdict(rules, [rex]) == :suitable
    expect empty_home(2, answers).verdict(rules, [rex, rex]) == verdict
  }
}

test "a requirement that reads the home is checked in full within a bond" {
  rules = [
    firm(
      "housemate",
      `"needs":[{"field":"home.ok","test":"equals","to":{"value":true}},`
        + `{"field":"housemate.calm","test":"equals","to":{"value":true}}]`,
    ),
  ]
  (home, calm) = (empty_home(2, `{"ok":true}`), animal("Max", `{"calm":true}`))
  for (answers, verdict) in [
    (`{"calm":true}`, Verdict.suitable),
    (`{"calm":false}`, Verdict.unsuitable),
    (`{}`, Verdict.unknown),
  ] {
    rex = animal("Rex", answers)
    expect home.verdict(rules, each([rex, calm], [calm, rex])) == verdict
  }
}

test "a preference never decides a verdict" {
  wish = Requirement { ..jumper_needs_fence(), strength: :preferred }
  rex = animal("Rex", `{"jumper":true}`)
  expect empty_home(1, each(`{"fence":90}`, `{}`)).verdict([wish], [rex]) == :suitable
}

test "what a resident needs of its own home doesn't count against a newcomer" {
  home = Household { ..empty_home(1, `{"fence":90}`), pets: [pet("Hop", `{"jumper":true}`)] }
  expect home.verdict([jumper_needs_fence()], [animal("Max", `{"jumper":false}`)]) == :suitable
}
