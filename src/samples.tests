// Small values for the tests of matching, written as JSON.
import json
import ./fields { Profile, SharedAnswers }
import ./matching { Household, Named, Party, Pet }
import ./requirements { Requirement }

fn profile(answers: Str) -> Profile {
  Profile { ..Profile.blank(), answers: json.decode<SharedAnswers>(answers) }
}

pub fn animal(name: Str, answers: Str) -> Party {
  Party { who: :animal(Named { id: name, name }), profile: profile(answers) }
}

pub fn pet(name: Str, answers: Str) -> Party {
  Party { who: :pet(Pet { home: "home", name }), profile: profile(answers) }
}

pub fn empty_home(capacity: Size, answers: Str, name: Str = "home") -> Household {
  home = Party { who: :home(Named { id: name, name }), profile: profile(answers) }

  Household { home, capacity, pets: [], rescue_animals: [] }
}

pub fn firm(scope: Str, conditions: Str) -> Requirement {
  json.decode<Requirement>(
    `{"name":"R","strength":"firm","scope":"` + scope + `",` + conditions + `}`
  )
}

pub fn jumper_needs_fence() -> Requirement {
  firm(
    "home",
    `"when":[{"field":"animal.jumper","test":"equals","to":{"value":true}}],`
      + `"needs":[{"field":"home.fence","test":"at_least","to":{"value":180}}]`,
  )
}

pub fn cat_needs_safe_housemates() -> Requirement {
  firm(
    "housemate",
    `"when":[{"field":"animal.species","test":"equals","to":{"value":"cat"}}],`
      + `"needs":[{"field":"housemate.cat_safe","test":"equals","to":{"value":true}}]`,
  )
}
