import json
import ./fields { Added, OptionsSeen, SharedAnswers }
import ./samples

fn value(text: Str) -> Value { json.decode<Value>(text) }

test "each test compares as its name says" {
  for (test, left, right, holds) in [
    (Test.equals, `true`, `true`, true),
    (Test.equals, `"cat"`, `"dog"`, false),
    (Test.equals, `1.5`, `1.50`, true),
    (Test.not_equals, `true`, `false`, true),
    (Test.not_equals, `"cat"`, `"cat"`, false),
    (Test.at_least, `180`, `180`, true),
    (Test.at_least, `179.99`, `180`, false),
    (Test.at_most, `180`, `180`, true),
    (Test.at_most, `180.01`, `180`, false),
    (Test.more_than, `180`, `180`, false),
    (Test.more_than, `0`, `-1`, true),
    (Test.less_than, `180`, `180`, false),
    (Test.less_than, `-1`, `0`, true),
    (Test.any_of, `"cat"`, `["dog","cat"]`, true),
    (Test.any_of, `["a","b"]`, `["b","c"]`, true),
    (Test.any_of, `["a"]`, `"b"`, false),
    (Test.any_of, `["a"]`, `[]`, false),
    (Test.none_of, `["a"]`, `["b","c"]`, true),
    (Test.none_of, `["a","b"]`, `["b","c"]`, false),
    (Test.none_of, `["a"]`, `"a"`, false),
    (Test.none_of, `[]`, `"a"`, true),
    (Test.all_of, `["a","b"]`, `["b","a"]`, true),
    (Test.all_of, `["a","b"]`, `["b","c"]`, false),
    (Test.all_of, `["a","b"]`, `"b"`, true),
    (Test.all_of, `[]`, `[]`, true),
  ] {
    expect compare(test, value(left), value(right)) == holds
  }
}

fn truth_for(conditions: Str, animal: Str, home: Str) -> Truth {
  (household, newcomer) = (samples.empty_home(1, home), samples.animal("Rex", animal))
  household.scene(newcomer).truth(samples.firm("home", conditions))
}

const if_jumper = `"when":[{"field":"animal.jumper","test":"equals","to":{"value":true}}],`
const tall_fence = `"needs":[{"field":"home.fence","test":"at_least","to":{"value":180}}]`

test "a jumper needs a tall fence, with every mix of missing answers" {
  for (animal, by_fence) in [
    (`{"jumper":true}`, [Truth.yes, :no, :unknown]),
    (`{"jumper":false}`, [Truth.yes, :yes, :yes]),
    (`{}`, [Truth.yes, :unknown, :unknown]),
  ] {
    for at, home in [`{"fence":180}`, `{"fence":90}`, `{}`] {
      expect truth_for(if_jumper + tall_fence, animal, home) == by_fence[at]
    }
  }
}

test "a missing answer doesn't escape being ruled out" {
  no_jumpers = if_jumper + `"rules_out":true`
  expect truth_for(no_jumpers, `{"jumper":true}`, `{}`) == :no
  expect truth_for(no_jumpers, `{"jumper":false}`, `{}`) == :yes
  expect truth_for(no_jumpers, `{}`, `{}`) == :unknown
}

test "a missing answer on either side passes no test, even a negative one" {
  needs =
    `"needs":[{"field":"animal.a","test":"` + each(Test.all).name + `","to":{"field":"home.b"}}]`
  for (animal, home) in [(`{}`, `{}`), (`{"a":1}`, `{}`), (`{}`, `{"b":1}`)] {
    expect truth_for(needs, animal, home) == :unknown
  }
}

test "a condition with a gap stays undecided, even if no answer could fail it" {
  has_skills = `"needs":[{"field":"home.skills","test":"all_of","to":{"field":"animal.needs"}}]`
  expect truth_for(has_skills, `{"needs":[]}`, `{"skills":[]}`) == :yes
  expect truth_for(has_skills, `{"needs":[]}`, `{}`) == :unknown

  if_needy = `"when":[{"field":"animal.needs","test":"any_of","to":{"value":["pills","diet"]}}],`
  expect truth_for(if_needy + has_skills, `{"needs":[]}`, `{}`) == :yes

  // README.md gives this form, which needs no list of the options.
  if_any = `"when":[{"field":"animal.needs","test":"any_of","to":{"field":"animal.needs"}}],`
  expect truth_for(if_any + has_skills, `{"needs":[]}`, `{}`) == :yes
  expect truth_for(if_any + has_skills, `{"needs":["splint"]}`, `{}`) == :unknown
  expect truth_for(if_any + has_skills, `{"needs":["splint"]}`, `{"skills":[]}`) == :no
}

const letters: List<Text> = ["a", "b", "c"]

fn ticked(bits: Int) -> Text {
  json.encode(List
    .filled_by(3, at => at)
    .filter_map(at => if ((bits >> at) & 1) == 1 { letters[at] } else { none }))
}

// An answer to `x` that has a bit for each letter, and was given for the first `seen` of
// `order`.
fn profile_with(bits: Int, order: Str, seen: Int) -> Profile {
  Profile {
    answers: json.decode<SharedAnswers>("\{\"x\":{ticked(bits)}}"),
    options_seen: json.decode<OptionsSeen>("\{\"x\":{seen}}"),
    added: json.decode<Added>("\{\"x\":{order}}"),
  }
}

// The two fields gained their options in opposite orders, as they may have before they were
// compared.
test "a condition is undecided exactly when two ways of ticking its new options disagree" {
  (test, other) = (each(Test.any_of, :none_of, :all_of), each(Subject.home, :animal))
  field = FieldRef { subject: :animal, key: "x" }
  condition = Condition { field, test, to: :field(FieldRef { ..field, subject: other }) }
  for left_seen, left_mask in [0b000, 0b001, 0b011, 0b111] {
    for right_seen, right_mask in [0b000, 0b100, 0b110, 0b111] {
      var outcomes = Map<(Int, Int), Set<Bool>>()
      for left in 0..8 {
        for right in 0..8 {
          wanted = if other == :animal { left } else { right }
          holds = compare(test, value(ticked(left)), value(ticked(wanted))) == true
          outcomes.get_or_insert((left & left_mask, right & right_mask), Set()).add(holds)
        }
      }

      for (left, right), possible in outcomes {
        animal = profile_with(left, `["a","b","c"]`, left_seen)
        home = profile_with(right, `["c","b","a"]`, right_seen)
        expected: Truth = if possible.size == 2 {
          :unknown
        } else if possible.has(true) {
          :yes
        } else {
          :no
        }

        expect Scene { animal, home, housemate: none }.condition_truth(condition) == expected
      }
    }
  }
}
