// The conditions that link animals, homes and the animals that share a home.
import json { Json }
import ./fields { Field, Key, Kind, Name, Side, Value, Wording }

// Whose answer a condition reads. A housemate is another animal in the same home.
pub table Subject | side: Side {
  animal          | :animal
  home            | :home
  housemate       | :animal
}

// This is written as "home.fence_cm".
pub data FieldRef { subject: Subject, key: Key }

pub FieldRef is Shown, FromText {
  fn text(self) -> Text { "{@subject.name}.{@key}" }

  fn read(text: Str) -> FieldRef? {
    (subject, key) = text.cut('.')
    FieldRef { subject: try Subject.from_name(subject), key: try Key.of(try key) }
  }
}

// The last three compare sets of options, and take a single choice as a set of one.
pub type Test =
  | equals
  | not_equals
  | at_least
  | at_most
  | more_than
  | less_than
  | any_of
  | none_of
  | all_of

// An answer is compared with a fixed value or with another answer.
pub type Operand = value(Value) | field(FieldRef)

pub data Condition { field: FieldRef, test: Test, to: Operand }

pub type Conditions = List<Condition> where it.size <= 10, "must be at most 10 conditions"

// Only a firm requirement decides a verdict. Preferred ones rank the matches.
pub type Strength = firm | preferred
pub Strength is Json

// A `home` requirement is checked once for each newcomer. A `housemate` one is checked twice for
// each newcomer and each animal that's already there, once with either of them as the `animal`.
// If it reads the home, it's checked in the same way for every two newcomers.
pub type Scope = home | housemate

// If all of `when` hold, then all of `needs` must. With `rules_out`, they must not all hold.
// `any_housemate` says that `ignores_its_housemate` is meant. It plays no part in judging.
pub data Requirement {
  name: Wording,
  strength: Strength,
  scope: Scope,
  when: Conditions = [],
  needs: Conditions = [],
  rules_out: Bool = false,
  any_housemate: Bool = false,
} where rules_out == (needs.size == 0), "must have either `needs` or `rules_out`"

pub Requirement is Json

// A lone option is one that only one of two compared fields has.
pub type Flaw = no_housemate | no_field | wrong_kind | no_option | all_of_one | lone_option(Name)

pub fn Flaw.reason(self) -> Text {
  match self {
    :no_housemate => "only a requirement whose scope is housemate can read a housemate"
    :no_field => "reads a field that doesn't exist, or is retired"
    :wrong_kind => "its test can't compare these kinds of answer"
    :no_option => "needs one or more of its field's options"
    :all_of_one => "all_of needs a field with several choices, so for a single choice use any_of"
    :lone_option(option) => "only one of the fields that it compares has the option \"{option}\""
  }
}

// `path` names the condition, as in "needs[0]".
pub data BadCondition { path: Text, flaw: Flaw }

table can_compare(test: Test, left: Kind, right: Kind) -> Bool {
  :equals or :not_equals         | :yes_no                    | :yes_no             => true
  :equals or :not_equals         | :number                    | :number             => true
  :equals or :not_equals         | :choice                    | :choice             => true
  :at_least or :at_most or :more_than or :less_than | :number | :number             => true
  :any_of or :none_of or :all_of | :choice or :choices        | :choice or :choices => true
  _                              | _                          | _                   => false
}

fn flaw_with_value(test: Test, field: Field, value: Value) -> Flaw? {
  (kind, is_listed) = match value {
    :yes_no(_) => (Kind.yes_no, true)
    :number(_) => (Kind.number, true)
    :text(named) => (Kind.choice, field.options.any(option => option == named))
    :list(named) => (Kind.choices, named.size > 0 and named.all(name => field.options.has(name)))
  }

  if not can_compare(test, field.kind, kind) { return :wrong_kind }
  if is_listed { none } else { :no_option }
}

fn flaw_with_field(test: Test, left: Field, right: Field) -> Flaw? {
  claim (result is none)
    == (can_compare(test, left.kind, right.kind) and left.has_same_options(right))

  if not can_compare(test, left.kind, right.kind) { return :wrong_kind }
  :lone_option(try (left.options_beyond(right) + right.options_beyond(left)).first())
}

fn Condition.fields(self) -> List<FieldRef> {
  if @to is :field(other) { [@field, other] } else { [@field] }
}

// The field, if a requirement of this scope may read it.
pub spec fn FieldRef.readable(self, scope: Scope, find: fn(Side, Key) -> Field?) -> Field? {
  field = try find(@subject.side, @key)
  if field.retired or (@subject == :housemate and scope == :home) { none } else { field }
}

pub spec fn Condition.fits(self, scope: Scope, find: fn(Side, Key) -> Field?) -> Bool {
  @field.readable(scope, find) is some(left) and match @to {
    :value(value) => flaw_with_value(@test, left, value) is none
    :field(other) =>
      other.readable(scope, find) is some(right) and can_compare(@test, left.kind, right.kind)
  }
}

// If it compares two fields, they have the same options. This isn't part of `fits`, because an
// earlier version saved requirements without it, and those still apply.
pub spec fn Condition.agrees(self, find: fn(Side, Key) -> Field?) -> Bool {
  if @to is :field(other) {
    find(@field.subject.side, @field.key) is some(left)
      and find(other.subject.side, other.key) is some(right)
      and left.has_same_options(right)
  }
}

// A single choice is never all of two options. An earlier version saved these too.
pub spec fn Condition.asks_all_of_one(self, find: fn(Side, Key) -> Field?) -> Bool {
  @test == :all_of and find(@field.subject.side, @field.key) is some(left) and left.kind == :choice
}

spec fn Condition.can_be_saved(self, scope: Scope, find: fn(Side, Key) -> Field?) -> Bool {
  @fits(scope, find) and @agrees(find) and not @asks_all_of_one(find)
}

fn Condition.flaw(self, scope: Scope, find: pure fn(Side, Key) -> Field?) -> Flaw? {
  claim (result is none) == @can_be_saved(scope, find)

  var found = List<Field>()
  for named in @fields() {
    if named.subject == :housemate and scope != :housemate { return :no_housemate }
    field = find(named.subject.side, named.key) else return :no_field
    if field.retired { return :no_field }
    found.push(field)
  }

  if @test == :all_of and found[0].kind == :choice { return :all_of_one }

  match @to {
    :value(value) => flaw_with_value(@test, found[0], value)
    :field(_) => flaw_with_field(@test, found[0], found[1])
  }
}

// Returns the first condition that doesn't make sense for the fields that `find` looks up.
pub fn Requirement.bad_condition(self, find: pure fn(Side, Key) -> Field?) -> BadCondition? {
  first_bad("when", @when, @scope, find) else first_bad("needs", @needs, @scope, find)
}

fn first_bad(
  list_name: Str,
  conditions: [Condition],
  scope: Scope,
  find: pure fn(Side, Key) -> Field?,
) -> BadCondition? {
  claim (result is none) == every condition in conditions { condition.can_be_saved(scope, find) }

  for at, condition in conditions {
    flaw = condition.flaw(scope, find) else continue
    return BadCondition { path: "{list_name}[{at}]", flaw }
  }

  none
}

pub spec fn Condition.names(self, field: FieldRef) -> Bool {
  @field == field or (@to is :field(other) and other == field)
}

pub spec fn Requirement.names(self, field: FieldRef) -> Bool {
  (any condition in @when { condition.names(field) })
    or any condition in @needs { condition.names(field) }
}

pub fn Requirement.reads(self, side: Side, key: Str) -> Bool {
  claim result == any field: FieldRef {
    @names(field) and field.subject.side == side and field.key == key
  }

  (@when + @needs).any(condition => {
    condition.fields().any(named => named.subject.side == side and named.key == key)
  })
}

pub spec fn Requirement.compares(self, a: FieldRef, b: FieldRef) -> Bool {
  (any condition in @when { condition.field == a and condition.to == :field(b) })
    or any condition in @needs { condition.field == a and condition.to == :field(b) }
}

fn Requirement.compared_pairs(self) -> List<(FieldRef, FieldRef)> {
  claim every a: FieldRef {
    every b: FieldRef {
      if @compares(a, b) { result.has((a, b)) }
    }
  }

  (@when + @needs).filter_map(condition => {
    if condition.to is :field(other) { (condition.field, other) } else { none }
  })
}

// An animal and a housemate answer the same fields.
pub fn FieldRef.id(self) -> (Side, Key) { (@subject.side, @key) }

// Returns this field, those that the requirements compare it with, those that they compare any of
// these with, and so on.
pub fn linked_fields(requirements: [Requirement], side: Side, key: Key) -> Set<(Side, Key)> {
  claim result.has((side, key))
  claim every requirement in requirements {
    every a: FieldRef {
      every b: FieldRef {
        if requirement.compares(a, b) { result.has(a.id()) == result.has(b.id()) }
      }
    }
  }

  pairs = requirements.flat_map(requirement => requirement.compared_pairs())
  var linked = Set.of([(side, key)])
  while pairs.first_where(((a, b)) => linked.has(a.id()) != linked.has(b.id()))
      is some((left, right)) {
    linked.add(left.id())
    linked.add(right.id())
  }

  linked
}

fn Condition.reads_from(self, subject: Subject) -> Bool {
  @field.subject == subject or (@to is :field(other) and other.subject == subject)
}

fn Requirement.reads_from(self, subject: Subject) -> Bool {
  claim result == any field: FieldRef { @names(field) and field.subject == subject }

  @when.any(condition => condition.reads_from(subject))
    or @needs.any(condition => condition.reads_from(subject))
}

// It's skipped in a home with no other animals, though it reads nothing about them. That's right
// for "must be the only animal", but lets a jumper through if it's about a fence.
pub fn Requirement.ignores_its_housemate(self) -> Bool {
  claim result
    == (@scope == :housemate
      and not any field: FieldRef { @names(field) and field.subject == :housemate })

  @scope == :housemate and not @reads_from(:housemate)
}

// A bond is the rescue's word that its animals get along, but it can't speak for the household.
pub fn Requirement.applies_within_bond(self) -> Bool {
  claim result
    == (@scope == :housemate and any field: FieldRef { @names(field) and field.subject == :home })

  @scope == :housemate and @reads_from(:home)
}
