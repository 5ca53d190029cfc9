// Whether one requirement holds for one animal, when some of the answers may be missing, or may say
// nothing about options that were added later.
import ./fields { Key, Name, Profile, Value }
import ./requirements { Condition, FieldRef, Requirement, Subject, Test }

pub type Truth = yes | no | unknown

// The profiles that a requirement reads.
pub data Scene { animal: read Profile, home: read Profile, housemate: read Profile? }

// The specs say what's read and how it compares in their own words, and never by calling the code.
spec fn Scene.whose(self, field: FieldRef) -> Profile? {
  if field.subject == :home {
    @home
  } else if field.subject == :housemate {
    @housemate
  } else {
    @animal
  }
}

pub spec fn Scene.given(self, field: FieldRef) -> Value? {
  (try @whose(field)).answers.get(field.key)
}

spec fn Scene.is_new(self, field: FieldRef, option: Text) -> Bool {
  @whose(field) is some(profile) and profile.is_new(field.key, option)
}

// The answer is missing, or has new options.
spec fn Scene.is_open(self, field: FieldRef) -> Bool {
  @given(field) is none or any option: Text { @is_new(field, option) }
}

spec fn Scene.wanted(self, condition: Condition) -> Value? {
  match condition.to {
    :value(value) => value
    :field(other) => @given(other)
  }
}

// A single choice is a set of one.
spec fn chosen(value: Value) -> [Text] {
  match value {
    :text(option) => [option]
    :list(options) => options
    :yes_no(_) | :number(_) => []
  }
}

spec fn are_comparable(test: Test, left: Value, right: Value) -> Bool {
  match test {
    :equals | :not_equals => left is not :list(_) and right is not :list(_)
    :at_least | :at_most | :more_than | :less_than => left is :number(_) and right is :number(_)
    :any_of | :none_of | :all_of => right is :text(_) | :list(_)
  }
}

spec fn is_below(low: Value, high: Value) -> Bool {
  low is :number(a) and high is :number(b) and a < b
}

spec fn passes(test: Test, left: Value, right: Value) -> Bool {
  match test {
    :equals => left == right
    :not_equals => left != right
    :at_least => not is_below(left, right)
    :at_most => not is_below(right, left)
    :more_than => is_below(right, left)
    :less_than => is_below(left, right)
    :any_of => any option in chosen(right) { chosen(left).has(option) }
    :none_of => every option in chosen(right) { not chosen(left).has(option) }
    :all_of => every option in chosen(right) { chosen(left).has(option) }
  }
}

// Ticking the new options one way would make the condition hold, and another way would make it
// fail.
spec fn Scene.is_in_doubt(self, condition: Condition, left: Value, right: Value) -> Bool {
  match condition.test {
    :any_of | :none_of => not passes(:any_of, left, right) and any option: Text {
      @left_may_have(condition, left, option) and @right_may_have(condition, right, option)
    }
    // However an answer is ticked, it has all of its own options.
    :all_of => condition.to != :field(condition.field)
      and (every option in chosen(right) { @left_may_have(condition, left, option) })
      and any option: Text {
        @right_may_have(condition, right, option) and not chosen(left).has(option)
      }
    else => false
  }
}

spec fn Scene.left_may_have(self, condition: Condition, left: Value, option: Text) -> Bool {
  chosen(left).has(option) or @is_new(condition.field, option)
}

spec fn Scene.right_may_have(self, condition: Condition, right: Value, option: Text) -> Bool {
  chosen(right).has(option) or (condition.to is :field(other) and @is_new(other, option))
}

fn Scene.profile(self, subject: Subject) -> read Profile? {
  match subject {
    :animal => @animal
    :home => @home
    :housemate => @housemate
  }
}

pub fn Scene.answer(self, field: FieldRef) -> read Value? {
  claim identical(result, @given(field))

  (try @profile(field.subject)).answers.get(field.key)
}

fn Scene.new_options(self, field: FieldRef) -> [Name] {
  claim every option: Text { is_among(option, result) == @is_new(field, option) }

  profile = @profile(field.subject) else return []
  profile.new_options(field.key)
}

fn Scene.operand(self, condition: Condition) -> read Value? {
  claim identical(result, @wanted(condition))

  match condition.to {
    :value(value) => value
    :field(other) => @answer(other)
  }
}

fn is_among(option: Str, options: [Name]) -> Bool { options.any(each => each == option) }

fn has_option(value: Value, option: Str) -> Bool {
  match value {
    :text(one) => one == option
    :list(several) => is_among(option, several)
    :yes_no(_) | :number(_) => false
  }
}

// Returns none if the test can't compare such values.
inline fn compare(test: Test, left: Value, right: Value) -> Bool? {
  claim (result is not none) == are_comparable(test, left, right)
  claim if result is some(holds) { holds == passes(test, left, right) }

  match (test, left, right) {
    (:equals | :not_equals, :list(_), _) | (:equals | :not_equals, _, :list(_)) => none
    (:equals, _, _) => left == right
    (:not_equals, _, _) => left != right
    (:at_least, :number(a), :number(b)) => a >= b
    (:at_most, :number(a), :number(b)) => a <= b
    (:more_than, :number(a), :number(b)) => a > b
    (:less_than, :number(a), :number(b)) => a < b
    (:any_of | :all_of, _, :text(option)) => has_option(left, option)
    (:none_of, _, :text(option)) => not has_option(left, option)
    (:any_of, _, :list(options)) => options.any(option => has_option(left, option))
    (:none_of, _, :list(options)) => not options.any(option => has_option(left, option))
    (:all_of, _, :list(options)) => options.all(option => has_option(left, option))
    else => none
  }
}

// No answer gets past both a test and its opposite, or is stopped by both, even at a tie or with an
// empty list.
pub proof fn opposite_tests_disagree(left: Value, right: Value) {
  claim compare(:equals, left, right) == compare(:not_equals, left, right).map(holds => not holds)
  claim compare(:at_least, left, right) == compare(:less_than, left, right).map(holds => not holds)
  claim compare(:at_most, left, right) == compare(:more_than, left, right).map(holds => not holds)
  claim compare(:any_of, left, right) == compare(:none_of, left, right).map(holds => not holds)
}

// `holds` is what the condition comes to with no new option ticked. Returns whether ticking some
// would turn that round.
fn Scene.could_turn(self, condition: Condition, left: Value, right: Value, holds: Bool) -> Bool {
  proved require @given(condition.field) == some(left), @wanted(condition) == some(right)
  proved require are_comparable(condition.test, left, right)
  proved require holds == passes(condition.test, left, right)
  claim result == @is_in_doubt(condition, left, right)

  left_new = @new_options(condition.field)
  right_new: [Name] = if condition.to is :field(other) { @new_options(other) } else { [] }

  // In the spec's terms, these two lists are all that either side could gain.
  prove every option: Text {
    @left_may_have(condition, left, option)
      == (has_option(left, option) or is_among(option, left_new))
  }

  prove every option: Text {
    @right_may_have(condition, right, option)
      == (has_option(right, option) or is_among(option, right_new))
  }

  if left_new.is_empty() and right_new.is_empty() { return false }

  match (condition.test, holds, right) {
    (:any_of, false, _) | (:none_of, true, _) => left_new.any(
      option => has_option(right, option) or is_among(option, right_new)
    ) or right_new.any(option => has_option(left, option))
    (:all_of, true, _) => condition.to != :field(condition.field)
      and right_new.any(option => not has_option(left, option))
    (:all_of, false, :text(option)) => is_among(option, left_new)
    (:all_of, false, :list(options)) =>
      options.all(option => has_option(left, option) or is_among(option, left_new))
    else => false
  }
}

// Both sides of the condition have been answered, and comparing them gives `expected`, however any
// new options are ticked.
pub spec fn is_known(condition: Condition, scene: Scene, expected: Bool) -> Bool {
  scene.given(condition.field) is some(left)
    and scene.wanted(condition) is some(right)
    and are_comparable(condition.test, left, right)
    and passes(condition.test, left, right) == expected
    and not scene.is_in_doubt(condition, left, right)
}

// The answers show that the requirement doesn't apply, or that all that it needs is there.
pub spec fn is_met(requirement: Requirement, scene: Scene) -> Bool {
  (any condition in requirement.when { is_known(condition, scene, false) })
    or (not requirement.rules_out
      and every condition in requirement.needs { is_known(condition, scene, true) })
}

// The answers show that the requirement applies, and that something that it needs isn't there.
pub spec fn is_broken(requirement: Requirement, scene: Scene) -> Bool {
  (every condition in requirement.when { is_known(condition, scene, true) })
    and (requirement.rules_out
      or any condition in requirement.needs { is_known(condition, scene, false) })
}

spec fn is_decided(condition: Condition, scene: Scene) -> Bool {
  scene.given(condition.field) is some(left)
    and scene.wanted(condition) is some(right)
    and not scene.is_in_doubt(condition, left, right)
}

// If both sides of the condition have been answered, its test can compare them.
pub spec fn can_judge(condition: Condition, scene: Scene) -> Bool {
  if scene.given(condition.field) is some(left) and scene.wanted(condition) is some(right) {
    are_comparable(condition.test, left, right)
  }
}

inline fn Scene.condition_truth(self, condition: Condition) -> Truth {
  claim (result == :yes) == is_known(condition, self, true)
  claim (result == :no) == is_known(condition, self, false)
  claim (result == :unknown) == not is_decided(condition, self)

  left = @answer(condition.field) else return :unknown
  right = @operand(condition) else return :unknown
  holds = compare(condition.test, left, right)
    else panic("answers and requirements are checked against the fields before they're saved")
  reads_list = left is :list(_) or right is :list(_)
  if reads_list and @could_turn(condition, left, right, holds) { return :unknown }
  if holds { :yes } else { :no }
}

fn Scene.truth_of_all(self, conditions: [Condition]) -> Truth {
  claim (result == :yes) == every condition in conditions { is_known(condition, self, true) }
  claim (result == :no) == any condition in conditions { is_known(condition, self, false) }
  claim if result != :no {
    (result == :yes) == every condition in conditions { is_decided(condition, self) }
  }

  var truth = Truth.yes
  for condition in conditions {
    match @condition_truth(condition) {
      :no => return :no
      :unknown => truth = :unknown
      :yes => {}
    }
  }

  truth
}

fn Scene.truth_of_needs(self, requirement: Requirement) -> Truth {
  if requirement.rules_out { :no } else { @truth_of_all(requirement.needs) }
}

pub fn Scene.truth(self, requirement: Requirement) -> Truth {
  claim (result == :yes) == is_met(requirement, self)
  claim (result == :no) == is_broken(requirement, self)

  applies = @truth_of_all(requirement.when)
  if applies == :no { return :yes }
  match @truth_of_needs(requirement) {
    :yes => :yes
    :no => if applies == :yes { :no } else { :unknown }
    :unknown => :unknown
  }
}

// `later` is the same answer, except that some of its new options may have been ticked.
spec fn is_ticked_further(profile: Profile, key: Key, value: Value, later: Value) -> Bool {
  later == value
    or (value is :list(_)
      and later is :list(_)
      and (every option in chosen(value) { chosen(later).has(option) })
      and every option in chosen(later) {
        chosen(value).has(option) or profile.is_new(key, option)
      })
}

// `fuller` has each of these answers, and may have any others. It may also have settled any of
// their new options, either way.
pub spec fn is_filled_in(profile: Profile, fuller: Profile) -> Bool {
  every key, value in profile.answers {
    fuller.answers.get(key) is some(later)
      and is_ticked_further(profile, key, value, later)
      and every option: Text {
        if fuller.is_new(key, option) { profile.is_new(key, option) }
      }
  }
}

pub spec fn Scene.is_filled_in(self, later: Scene) -> Bool {
  is_filled_in(@animal, later.animal)
    and is_filled_in(@home, later.home)
    and if @housemate is some(housemate) {
      later.housemate is some(fuller) and is_filled_in(housemate, fuller)
    }
}

proof fn stays_filled_in(field: FieldRef, scene: Scene, later: Scene) {
  require scene.is_filled_in(later)
  claim if scene.given(field) is some(value) {
    later.given(field) is some(now)
      and (now == value or (value is :list(_) and now is :list(_)))
      and every option: Text {
        (if chosen(value).has(option) { chosen(now).has(option) })
          and if chosen(now).has(option) or later.is_new(field, option) {
            chosen(value).has(option) or scene.is_new(field, option)
          }
      }
  }
}

proof fn stays_known(condition: Condition, scene: Scene, later: Scene) {
  require scene.is_filled_in(later)
  claim if is_known(condition, scene, true) { is_known(condition, later, true) }
  claim if is_known(condition, scene, false) { is_known(condition, later, false) }

  stays_filled_in(condition.field, scene, later)
  if condition.to is :field(other) { stays_filled_in(other, scene, later) }

  // An `all_of` is only known to fail if a wanted option is neither ticked nor new.
  if condition.test == :all_of
      and is_known(condition, scene, false)
      and scene.given(condition.field) is some(left)
      and scene.wanted(condition) is some(right) {
    prove condition.to != :field(condition.field)
    prove any option in chosen(right) { not scene.left_may_have(condition, left, option) }
    prove later.given(condition.field) is some(left_now)
      and later.wanted(condition) is some(right_now)
      and any option in chosen(right_now) { not later.left_may_have(condition, left_now, option) }
  }
}

// A missing answer or a new option is never what settles a requirement: whatever it turns out to
// be, one that was met is still met, and one that was broken is still broken.
pub proof fn missing_answers_settle_nothing(requirement: Requirement, scene: Scene, later: Scene) {
  require scene.is_filled_in(later)
  claim if is_met(requirement, scene) { is_met(requirement, later) }
  claim if is_broken(requirement, scene) { is_broken(requirement, later) }

  prove every condition: Condition {
    (if is_known(condition, scene, true) { is_known(condition, later, true) })
      and if is_known(condition, scene, false) { is_known(condition, later, false) }
  } by {
    stays_known(condition, scene, later)
  }
}

// One of these conditions is undecided, and reads this field, whose answer is open.
spec fn Scene.any_waits_for(self, conditions: [Condition], field: FieldRef) -> Bool {
  @is_open(field)
    and any condition in conditions { condition.names(field) and not is_decided(condition, self) }
}

// The requirement is undecided, and waits for this answer where it can still count.
pub spec fn waits_for(requirement: Requirement, scene: Scene, field: FieldRef) -> Bool {
  has_failed_need = any condition in requirement.needs { is_known(condition, scene, false) }
  not is_met(requirement, scene)
    and not is_broken(requirement, scene)
    and (scene.any_waits_for(requirement.when, field)
      or (not has_failed_need and scene.any_waits_for(requirement.needs, field)))
}

// Returns the fields whose open answers leave a requirement undecided, perhaps more than once. If
// one of its needs has already failed, the others no longer matter, so they aren't asked about.
pub fn Scene.missing(self, requirement: Requirement) -> List<FieldRef> {
  claim every field in result { @is_open(field) }
  claim every field: FieldRef { result.has(field) == waits_for(requirement, self, field) }
  claim result.is_empty() == (is_met(requirement, self) or is_broken(requirement, self))

  if @truth_of_all(requirement.when) == :no { return [] }

  match @truth_of_needs(requirement) {
    :yes => []
    :no => @unanswered(requirement.when)
    :unknown => @unanswered(requirement.when) + @unanswered(requirement.needs)
  }
}

fn Scene.unanswered(self, conditions: [Condition]) -> List<FieldRef> {
  claim every field in result { @is_open(field) }
  claim every field: FieldRef { result.has(field) == @any_waits_for(conditions, field) }
  claim result.is_empty() == every condition in conditions { is_decided(condition, self) }

  var fields = List<FieldRef>()
  for condition in conditions {
    if @holds_up(condition, condition.field) { fields.push(condition.field) }
    if condition.to is :field(other) and @holds_up(condition, other) { fields.push(other) }
  }

  fields
}

fn Scene.holds_up(self, condition: Condition, field: FieldRef) -> Bool {
  proved require condition.names(field)
  claim result == (@is_open(field) and not is_decided(condition, self))

  answer = @answer(field) else return true
  answer is :list(_)
    and not @new_options(field).is_empty()
    and @condition_truth(condition) == :unknown
}
