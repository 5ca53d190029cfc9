import json
import ./samples

// README.md's table. A test that can't fail, such as `none_of` on a number, would pass everyone.
table tests_for(kind: Kind) -> Str {
  :yes_no  => "equals not_equals"
  :number  => "equals not_equals at_least at_most more_than less_than"
  :choice  => "equals not_equals any_of none_of"
  :choices => "any_of none_of all_of"
  :text    => ""
}

table sample_of(kind: Kind) -> Str {
  :yes_no          => `true`
  :number          => `1`
  :choice or :text => `"a"`
  :choices         => `["a"]`
}

fn needing(test: Test, left: Kind, to: Operand) -> Requirement {
  condition = Condition { field: FieldRef { subject: :animal, key: left.name }, test, to }
  Requirement { name: "R", strength: :firm, scope: :home, needs: [condition] }
}

fn is_accepted(test: Test, left: Kind, to: Operand) -> Bool {
  needing(test, left, to).bad_condition((_, key) => {
    kind = try Kind.from_name(key)
    Field {
      question: "Well?",
      kind,
      options: if kind.has_options() { ["a", "b", "c"] } else { [] },
    }
  }) is none
}

test "just the tests that README.md lists are allowed, between answers of the same sort" {
  for test in Test.all {
    for left in Kind.all {
      for right in Kind.all {
        is_same_sort = if test is :any_of | :none_of | :all_of {
          right is :choice | :choices
        } else {
          left == right
        }

        is_allowed = tests_for(left).words().has(test.name) and is_same_sort
        expect is_accepted(test, left, :field(FieldRef { subject: :home, key: right.name }))
          == is_allowed

        // A value that's text is taken as a choice.
        if right == :text { continue }
        expect is_accepted(test, left, :value(json.decode<Value>(sample_of(right)))) == is_allowed
      }
    }
  }
}

// No value names "c" or lies outside 0 to 2, so there's an answer on each side of every one.
table values_of(kind: Kind) -> Str {
  :yes_no          => `true false`
  :number          => `1`
  :choice or :text => `"a" "b"`
  :choices         => `["a"] ["b"] ["a","b"]`
}

table answers_to(kind: Kind) -> Str {
  :yes_no          => `true false`
  :number          => `0 1 2`
  :choice or :text => `"a" "b" "c"`
  :choices         => `[] ["a"] ["b"] ["c"] ["a","b"] ["a","b","c"]`
}

// In `when`, one that can't hold would switch its requirement off, and so would one in `needs` that
// can't fail.
test "whatever is accepted against a value holds for one answer, and fails for another" {
  (test, left, right) = (each(Test.all), each(Kind.all), each(Kind.all))
  home = samples.empty_home(1, `{}`)
  for value in values_of(right).words() {
    to: Operand = :value(json.decode<Value>(value))
    if not is_accepted(test, left, to) { continue }

    truths = answers_to(left).words().map(answer => {
      animal = samples.animal("Rex", "\{\"{left.name}\":{answer}}")
      home.scene(animal).truth(needing(test, left, to))
    })

    expect truths.has(:yes) and truths.has(:no)
  }
}
