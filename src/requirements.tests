import json

// README.md's table. A test that can't fail, such as `none_of` on a number, would pass everyone.
table tests_for(kind: Kind) -> Str {
  :yes_no  => "equals not_equals"
  :number  => "equals not_equals at_least at_most more_than less_than"
  :choice  => "equals not_equals any_of none_of all_of"
  :choices => "any_of none_of all_of"
  :text    => ""
}

table sample_of(kind: Kind) -> Str {
  :yes_no          => `true`
  :number          => `1`
  :choice or :text => `"a"`
  :choices         => `["a"]`
}

fn is_accepted(test: Test, left: Kind, to: Operand) -> Bool {
  condition = Condition { field: FieldRef { subject: :animal, key: left.name }, test, to }
  requirement = Requirement { name: "R", strength: :firm, scope: :home, needs: [condition] }
  requirement.bad_condition((_, key) => {
    kind = try Kind.from_name(key)
    Field { question: "Well?", kind, options: if kind.has_options() { ["a"] } else { [] } }
  }) is none
}

test "just the tests that README.md lists are allowed, between answers of the same sort" {
  for test in Test.all {
    for left in Kind.all {
      for right in Kind.all {
        is_listed = [left, right].all(kind => tests_for(kind).words().has(test.name))
        is_allowed = is_listed and (left == right or test is :any_of | :none_of | :all_of)
        expect is_accepted(test, left, :field(FieldRef { subject: :home, key: right.name }))
          == is_allowed

        // A value that's text is taken as a choice.
        if right == :text { continue }
        expect is_accepted(test, left, :value(json.decode<Value>(sample_of(right)))) == is_allowed
      }
    }
  }
}
