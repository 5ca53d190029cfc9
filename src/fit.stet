// What it means for the saved answers and requirements to fit their fields. `State.rules` proves
// that every change keeps this true. Nothing here runs.
import ./access
import ./fields { Answers, Field, Key, Name, Side, Value }
import ./requirements { Condition, FieldRef, Requirement, Scope }
import ./state { Home, State }
import ./truth { Scene }

spec fn is_answer_to(field: Field, value: Value) -> Bool {
  match value {
    :yes_no(_) => field.kind == :yes_no
    :number(_) => field.kind == :number
    :text(text) => field.kind == :text
      or (field.kind == :choice and any option in field.options { option == text })
    :list(chosen) => field.kind == :choices and every option in chosen { field.options.has(option) }
  }
}

pub spec fn answers_fit(state: State, side: Side, answers: Answers) -> Bool {
  every key, value in answers {
    state.fields.row((side.name, key)) is some(field) and is_answer_to(field, value)
  }
}

pub spec fn home_fits(state: State, home: Home) -> Bool {
  answers_fit(state, :home, home.answers)
    and every _, answers in home.pets { answers_fit(state, :animal, answers) }
}

pub spec fn every_answer_fits(state: State) -> Bool {
  (every id: Text {
    if state.animals.row(id) is some(animal) { answers_fit(state, :animal, animal.answers) }
  })
    and every id: Text {
      if access.saved_home(state, id) is some(home) { home_fits(state, home) }
    }
}

spec fn fields_have_grown(before: State, after: State) -> Bool {
  every key: (Text, Text) {
    if before.fields.row(key) is some(was) {
      after.fields.row(key) is some(now) and was.can_become(now)
    }
  }
}

pub spec fn only_gain_options(before: State, after: State) -> Bool {
  every key: (Text, Text) {
    match (before.fields.row(key), after.fields.row(key)) {
      (some(was), some(now)) =>
        now == was or (was.can_become(now) and not was.retired and not now.retired)
      (none, none) => true
      else => false
    }
  }
}

// This is why an edit of a field needn't look at the answers that were given to it.
pub proof fn answers_go_on_fitting(before: State, after: State) {
  claim if fields_have_grown(before, after) {
    every side: Side {
      every answers: Answers {
        if answers_fit(before, side, answers) { answers_fit(after, side, answers) }
      }
    }
  }
}

// The field, unless there's no such field or it's retired.
spec fn asked(state: State, named: FieldRef) -> Field? {
  field = try state.fields.row((named.subject.side.name, named.key))
  if field.retired { none } else { field }
}

spec fn condition_fits(state: State, scope: Scope, condition: Condition) -> Bool {
  condition.fits(scope, (side, key) => state.fields.row((side.name, key)))
}

spec fn every_condition(requirement: Requirement, holds: fn(Condition) -> Bool) -> Bool {
  (every condition in requirement.when { holds(condition) })
    and every condition in requirement.needs { holds(condition) }
}

// This is all that judging needs, and it's true of what earlier versions saved too.
pub spec fn requirement_fits(state: State, requirement: Requirement) -> Bool {
  every_condition(requirement, condition => condition_fits(state, requirement.scope, condition))
}

// One that's saved now also has to compare fields with the same options, and ask no single choice
// for `all_of`.
pub spec fn can_be_saved(state: State, requirement: Requirement) -> Bool {
  every_condition(requirement, condition => {
    condition_fits(state, requirement.scope, condition)
      and condition.agrees((side, key) => state.fields.row((side.name, key)))
      and not condition.asks_all_of_one((side, key) => state.fields.row((side.name, key)))
  })
}

pub spec fn every_requirement_fits(state: State) -> Bool {
  every key: Text {
    if state.requirements.row(key) is some(requirement) { requirement_fits(state, requirement) }
  }
}

spec fn retires_none_that_are_read(before: State, after: State, requirement: Requirement) -> Bool {
  every named: FieldRef {
    if requirement.names(named) and asked(before, named) is not none {
      asked(after, named) is not none
    }
  }
}

proof fn condition_goes_on_fitting(
  before: State,
  after: State,
  scope: Scope,
  condition: Condition,
) {
  require fields_have_grown(before, after), condition_fits(before, scope, condition)
  require every named: FieldRef {
    if condition.names(named) { asked(after, named) is not none }
  }

  claim condition_fits(after, scope, condition)

  prove condition.names(condition.field)
  prove if condition.to is :field(other) { condition.names(other) }
}

proof fn requirement_goes_on_fitting(before: State, after: State, requirement: Requirement) {
  require fields_have_grown(before, after), requirement_fits(before, requirement)
  require retires_none_that_are_read(before, after, requirement)
  claim requirement_fits(after, requirement)

  prove every condition in requirement.when {
    condition_fits(after, requirement.scope, condition)
  } by {
    condition_goes_on_fitting(before, after, requirement.scope, condition)
  }

  prove every condition in requirement.needs {
    condition_fits(after, requirement.scope, condition)
  } by {
    // The same goes for its needs.
    condition_goes_on_fitting(before, after, requirement.scope, condition)
  }
}

// A field's edit only has to look at whether it retires one that's read.
pub proof fn requirements_go_on_fitting(before: State, after: State) {
  claim if fields_have_grown(before, after) {
    every requirement: Requirement {
      if requirement_fits(before, requirement)
          and retires_none_that_are_read(before, after, requirement) {
        requirement_fits(after, requirement)
      }
    }
  }

  if fields_have_grown(before, after) {
    prove every requirement: Requirement {
      if requirement_fits(before, requirement)
          and retires_none_that_are_read(before, after, requirement) {
        requirement_fits(after, requirement)
      }
    } by {
      requirement_goes_on_fitting(before, after, requirement)
    }
  }
}

spec fn have_same_options(state: State, a: FieldRef, b: FieldRef) -> Bool {
  state.fields.row((a.subject.side.name, a.key)) is some(left)
    and state.fields.row((b.subject.side.name, b.key)) is some(right)
    and left.has_same_options(right)
}

// Two fields that a requirement compares have the same options when it's saved, and keep them.
pub spec fn compared_fields_agree(before: State, after: State) -> Bool {
  every key: Text {
    every a: FieldRef {
      every b: FieldRef {
        if after.requirements.row(key) is some(requirement)
            and requirement.compares(a, b)
            and (before.requirements.row(key) != some(requirement)
              or have_same_options(before, a, b)) {
          have_same_options(after, a, b)
        }
      }
    }
  }
}

// The field has just the options that it had, and if it's `linked`, those of `new`.
pub spec fn gains(
  before: State,
  after: State,
  side: Side,
  key: Key,
  is_linked: Bool,
  new: [Name],
) -> Bool {
  if before.fields.row((side.name, key)) is some(was) {
    after.fields.row((side.name, key)) is some(now) and every option: Name {
      now.options.has(option) == (was.options.has(option) or (is_linked and new.has(option)))
    }
  }
}

pub proof fn gaining_together_keeps_agreement(
  before: State,
  after: State,
  linked: Set<(Side, Key)>,
  new: [Name],
) {
  require identical(after.requirements, before.requirements)
  require every side: Side {
    every key: Key {
      gains(before, after, side, key, linked.has((side, key)), new)
    }
  }

  require every key: Text {
    every a: FieldRef {
      every b: FieldRef {
        if before.requirements.row(key) is some(requirement) and requirement.compares(a, b) {
          linked.has(a.id()) == linked.has(b.id())
        }
      }
    }
  }

  claim compared_fields_agree(before, after)

  prove every a: FieldRef {
    every b: FieldRef {
      if linked.has(a.id()) == linked.has(b.id()) and have_same_options(before, a, b) {
        have_same_options(after, a, b)
      }
    }
  } by {
    // They start with the same options, and either both gain the new ones or neither does.
    prove gains(before, after, a.subject.side, a.key, linked.has(a.id()), new)
    prove gains(before, after, b.subject.side, b.key, linked.has(b.id()), new)
  }
}

pub proof fn a_new_rescue_fits() {
  claim every_answer_fits(State {}) and every_requirement_fits(State {})
}

// Judging panics if it meets two answers that its test can't compare. With these, it never does.
pub proof fn answers_that_fit_can_be_compared(
  state: State,
  requirement: Requirement,
  scene: Scene,
) {
  require requirement_fits(state, requirement), answers_fit(state, :home, scene.home.answers)
  require answers_fit(state, :animal, scene.animal.answers)
  require if scene.housemate is some(housemate) { answers_fit(state, :animal, housemate.answers) }
  claim every condition in requirement.when { truth.can_judge(condition, scene) }
  claim every condition in requirement.needs { truth.can_judge(condition, scene) }
}
