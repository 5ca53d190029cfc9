// What it means for all of the saved answers to fit their fields. `State.rules` proves that every
// change keeps this true. Nothing here runs.
import ./access
import ./fields { Answers, Field, Side, Value }
import ./state { Home, State }

spec fn is_answer_to(field: Field, value: Value) -> Bool {
  match value {
    :yes_no(_) => field.kind == :yes_no
    :number(_) => field.kind == :number
    :text(text) => field.kind == :text
      or (field.kind == :choice and any option in field.options { option == text })
    :list(chosen) => field.kind == :choices and every option in chosen { field.options.has(option) }
  }
}

pub spec fn answers_fit(state: State, side: Side, answers: Answers) -> Bool {
  every key, value in answers {
    state.fields.row((side.name, key)) is some(field) and is_answer_to(field, value)
  }
}

pub spec fn home_fits(state: State, home: Home) -> Bool {
  answers_fit(state, :home, home.answers)
    and every _, answers in home.pets { answers_fit(state, :animal, answers) }
}

pub spec fn every_answer_fits(state: State) -> Bool {
  (every id: Text {
    if state.animals.row(id) is some(animal) { answers_fit(state, :animal, animal.answers) }
  })
    and every id: Text {
      if access.saved_home(state, id) is some(home) { home_fits(state, home) }
    }
}

spec fn fields_have_grown(before: State, after: State) -> Bool {
  every key: (Text, Text) {
    if before.fields.row(key) is some(was) {
      after.fields.row(key) is some(now) and was.can_become(now)
    }
  }
}

// This is why an edit of a field needn't look at the answers that were given to it.
pub proof fn answers_go_on_fitting(before: State, after: State) {
  claim if fields_have_grown(before, after) {
    every side: Side {
      every answers: Answers {
        if answers_fit(before, side, answers) { answers_fit(after, side, answers) }
      }
    }
  }
}

pub proof fn a_new_rescue_fits() { claim every_answer_fits(State {}) }
