// Whether one requirement holds for one animal, when some of the answers may be missing.
import ./fields { Answers, Value }
import ./requirements { Condition, FieldRef, Requirement, Test }

pub type Truth = yes | no | unknown

// The answers that a requirement reads. With no housemate, that part is empty.
pub data Scene { animal: read Answers, home: read Answers, housemate: read Answers }

// The specs say what's read and how it compares in their own words, and never by calling the code.
pub spec fn Scene.given(self, field: FieldRef) -> Value? {
  whose = if field.subject == :home {
    @home
  } else if field.subject == :housemate {
    @housemate
  } else {
    @animal
  }

  whose.get(field.key)
}

spec fn Scene.wanted(self, condition: Condition) -> Value? {
  match condition.to {
    :value(value) => value
    :field(other) => @given(other)
  }
}

// A single choice is a set of one.
spec fn chosen(value: Value) -> [Text] {
  match value {
    :text(option) => [option]
    :list(options) => options
    :yes_no(_) | :number(_) => []
  }
}

spec fn are_comparable(test: Test, left: Value, right: Value) -> Bool {
  match test {
    :equals | :not_equals => true
    :at_least | :at_most | :more_than | :less_than => left is :number(_) and right is :number(_)
    :any_of | :none_of | :all_of => right is :text(_) | :list(_)
  }
}

spec fn is_below(low: Value, high: Value) -> Bool {
  low is :number(a) and high is :number(b) and a < b
}

spec fn passes(test: Test, left: Value, right: Value) -> Bool {
  match test {
    :equals => left == right
    :not_equals => left != right
    :at_least => not is_below(left, right)
    :at_most => not is_below(right, left)
    :more_than => is_below(right, left)
    :less_than => is_below(left, right)
    :any_of => any option in chosen(right) { chosen(left).has(option) }
    :none_of => every option in chosen(right) { not chosen(left).has(option) }
    :all_of => every option in chosen(right) { chosen(left).has(option) }
  }
}

pub fn Scene.answer(self, field: FieldRef) -> read Value? {
  claim identical(result, @given(field))

  match field.subject {
    :animal => @animal.get(field.key)
    :home => @home.get(field.key)
    :housemate => @housemate.get(field.key)
  }
}

fn Scene.operand(self, condition: Condition) -> read Value? {
  claim identical(result, @wanted(condition))

  match condition.to {
    :value(value) => value
    :field(other) => @answer(other)
  }
}

fn has_option(value: Value, option: Str) -> Bool {
  match value {
    :text(one) => one == option
    :list(several) => several.any(each => each == option)
    :yes_no(_) | :number(_) => false
  }
}

// Returns none if the test can't compare such values.
fn compare(test: Test, left: Value, right: Value) -> Bool? {
  claim (result is not none) == are_comparable(test, left, right)
  claim if result is some(holds) { holds == passes(test, left, right) }

  match (test, left, right) {
    (:equals, _, _) => left == right
    (:not_equals, _, _) => left != right
    (:at_least, :number(a), :number(b)) => a >= b
    (:at_most, :number(a), :number(b)) => a <= b
    (:more_than, :number(a), :number(b)) => a > b
    (:less_than, :number(a), :number(b)) => a < b
    (:any_of | :all_of, _, :text(option)) => has_option(left, option)
    (:none_of, _, :text(option)) => not has_option(left, option)
    (:any_of, _, :list(options)) => options.any(option => has_option(left, option))
    (:none_of, _, :list(options)) => not options.any(option => has_option(left, option))
    (:all_of, _, :list(options)) => options.all(option => has_option(left, option))
    else => none
  }
}

// No answer gets past both a test and its opposite, or is stopped by both, even at a tie or with an
// empty list.
pub proof fn opposite_tests_disagree(left: Value, right: Value) {
  claim compare(:equals, left, right) == compare(:not_equals, left, right).map(holds => not holds)
  claim compare(:at_least, left, right) == compare(:less_than, left, right).map(holds => not holds)
  claim compare(:at_most, left, right) == compare(:more_than, left, right).map(holds => not holds)
  claim compare(:any_of, left, right) == compare(:none_of, left, right).map(holds => not holds)
}

// Both sides of the condition have been answered, and comparing them gives `expected`.
pub spec fn is_known(condition: Condition, scene: Scene, expected: Bool) -> Bool {
  scene.given(condition.field) is some(left)
    and scene.wanted(condition) is some(right)
    and are_comparable(condition.test, left, right)
    and passes(condition.test, left, right) == expected
}

// The answers show that the requirement doesn't apply, or that all that it needs is there.
pub spec fn is_met(requirement: Requirement, scene: Scene) -> Bool {
  (any condition in requirement.when { is_known(condition, scene, false) })
    or (not requirement.rules_out
      and every condition in requirement.needs { is_known(condition, scene, true) })
}

// The answers show that the requirement applies, and that something that it needs isn't there.
pub spec fn is_broken(requirement: Requirement, scene: Scene) -> Bool {
  (every condition in requirement.when { is_known(condition, scene, true) })
    and (requirement.rules_out
      or any condition in requirement.needs { is_known(condition, scene, false) })
}

spec fn is_answered(condition: Condition, scene: Scene) -> Bool {
  scene.given(condition.field) is not none and scene.wanted(condition) is not none
}

// If both sides of the condition have been answered, its test can compare them.
pub spec fn can_judge(condition: Condition, scene: Scene) -> Bool {
  if scene.given(condition.field) is some(left) and scene.wanted(condition) is some(right) {
    are_comparable(condition.test, left, right)
  }
}

fn Scene.condition_truth(self, condition: Condition) -> Truth {
  claim (result == :yes) == is_known(condition, self, true)
  claim (result == :no) == is_known(condition, self, false)
  claim (result == :unknown) == not is_answered(condition, self)

  left = @answer(condition.field) else return :unknown
  right = @operand(condition) else return :unknown
  holds = compare(condition.test, left, right)
    else panic("answers and requirements are checked against the fields before they're saved")
  if holds { :yes } else { :no }
}

fn Scene.truth_of_all(self, conditions: [Condition]) -> Truth {
  claim (result == :yes) == every condition in conditions { is_known(condition, self, true) }
  claim (result == :no) == any condition in conditions { is_known(condition, self, false) }
  claim if result != :no {
    (result == :yes) == every condition in conditions { is_answered(condition, self) }
  }

  var truth = Truth.yes
  for condition in conditions {
    match @condition_truth(condition) {
      :no => return :no
      :unknown => truth = :unknown
      :yes => {}
    }
  }

  truth
}

fn Scene.truth_of_needs(self, requirement: Requirement) -> Truth {
  if requirement.rules_out { :no } else { @truth_of_all(requirement.needs) }
}

pub fn Scene.truth(self, requirement: Requirement) -> Truth {
  claim (result == :yes) == is_met(requirement, self)
  claim (result == :no) == is_broken(requirement, self)

  applies = @truth_of_all(requirement.when)
  if applies == :no { return :yes }
  match @truth_of_needs(requirement) {
    :yes => :yes
    :no => if applies == :yes { :no } else { :unknown }
    :unknown => :unknown
  }
}

// `fuller` has each of these answers unchanged, and may have any others.
pub spec fn is_filled_in(answers: Answers, fuller: Answers) -> Bool {
  every key, value in answers { fuller.get(key) == some(value) }
}

// A missing answer is never what settles a requirement: whatever it turns out to be, one that was
// met is still met, and one that was broken is still broken.
pub proof fn missing_answers_settle_nothing(requirement: Requirement, scene: Scene, later: Scene) {
  require is_filled_in(scene.animal, later.animal)
  require is_filled_in(scene.home, later.home)
  require is_filled_in(scene.housemate, later.housemate)
  claim if is_met(requirement, scene) { is_met(requirement, later) }
  claim if is_broken(requirement, scene) { is_broken(requirement, later) }
}

// The requirement is undecided, and reads this unanswered field where it can still count.
pub spec fn waits_for(requirement: Requirement, scene: Scene, field: FieldRef) -> Bool {
  has_failed_need = any condition in requirement.needs { is_known(condition, scene, false) }
  scene.given(field) is none
    and not is_met(requirement, scene)
    and not is_broken(requirement, scene)
    and ((any condition in requirement.when { condition.names(field) })
      or (not has_failed_need and any condition in requirement.needs { condition.names(field) }))
}

// Returns the unanswered fields that leave a requirement undecided, perhaps more than once. If one
// of its needs has already failed, the others no longer matter, so they aren't asked about.
pub fn Scene.missing(self, requirement: Requirement) -> List<FieldRef> {
  claim every field in result { @given(field) is none }
  claim every field: FieldRef { result.has(field) == waits_for(requirement, self, field) }
  claim result.is_empty() == (is_met(requirement, self) or is_broken(requirement, self))

  if @truth_of_all(requirement.when) == :no { return [] }

  match @truth_of_needs(requirement) {
    :yes => []
    :no => @unanswered(requirement.when)
    :unknown => @unanswered(requirement.when) + @unanswered(requirement.needs)
  }
}

fn Scene.unanswered(self, conditions: [Condition]) -> List<FieldRef> {
  claim every field in result { @given(field) is none }
  claim every field: FieldRef {
    result.has(field)
      == (@given(field) is none and any condition in conditions { condition.names(field) })
  }

  claim result.is_empty() == every condition in conditions { is_answered(condition, self) }

  var fields = List<FieldRef>()
  for condition in conditions {
    if @answer(condition.field) is none { fields.push(condition.field) }
    if condition.to is :field(other) and @answer(other) is none { fields.push(other) }
  }

  fields
}
