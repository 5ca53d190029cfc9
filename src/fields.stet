// The questions that a rescue asks about its animals and its homes.
import json { Json }

const key_letters = ascii_set_where(c => c is 'a'..='z' | '0'..='9' | '_')

pub type Key = Text
  where 1 <= it.size <= 40 and it.bytes.all(c => key_letters.has(c)),
    "must be 1 to 40 lower-case letters, digits or underscores"

pub type Name = Text
  where not it.is_blank() and it.char_count() <= 100, "must be 1 to 100 characters"

pub type Wording = Text
  where not it.is_blank() and it.char_count() <= 300, "must be 1 to 300 characters"

// Animal fields describe both the rescue's animals and fosterers' own pets.
pub type Side = animal | home
pub Side is Json

// `choice` takes one of the field's options, and `choices` takes any number of them.
pub type Kind = yes_no | number | choice | choices | text

pub fn Kind.has_options(self) -> Bool { self is :choice | :choices }

pub type Options = List<Name>
  where it.size <= 100 and Set.of(it).size == it.size, "must be at most 100 different options"

// A retired field is no longer asked, but the answers that were given to it are kept.
pub data Field { question: Wording, kind: Kind, options: Options = [], retired: Bool = false }
  where kind.has_options() == (options.size > 0),
    "choice and choices need options, and no other kind has them"

pub Field is Json

// Saved answers and requirements depend on a field's kind and options, so those can't be taken
// away.
pub fn Field.can_become(self, edited: Field) -> Bool {
  // The stored rule and the route both call this, so only this claim would notice a mistake in it.
  claim result == (edited.kind == @kind and every option in @options { edited.options.has(option) })

  edited.kind == @kind and @options.all(option => edited.options.has(option))
}

pub spec fn Field.has_same_options(self, other: Field) -> Bool {
  (every option in @options { other.options.has(option) })
    and every option in other.options { @options.has(option) }
}

// Returns the options that `other` doesn't have, in this field's order.
pub fn Field.options_beyond(self, other: Field) -> List<Name> {
  claim every option: Name {
    result.has(option) == (@options.has(option) and not other.options.has(option))
  }

  theirs = Set.of(other.options)
  @options.filter(option => not theirs.has(option))
}

// Adds to the end those that it lacks. Returns none if it would then have too many.
pub fn Field.with_options(self, new: [Name]) -> Field? {
  claim if result is some(extended) {
    every option: Name {
      extended.options.has(option) == (@options.has(option) or new.has(option))
    }
  }

  options = @options + new.filter(option => not @options.has(option))
  Field { ..self, options: try Options.of(options) }
}

pub type Number = Decimal(2) where -1_000_000_000 <= it <= 1_000_000_000
pub type Words = Text where it.char_count() <= 2_000, "must be at most 2,000 characters"

// A `choice` is answered with text, and `choices` with a list, in which empty means "none of them".
pub type Value = yes_no(Bool) | number(Number) | text(Words) | list(Options)
pub Value is Json { tag = :untagged }

// A question that hasn't been answered has no entry.
pub type Answers = Map<Key, Value>

// A request may gather every profile in the rescue, and hasn't the memory to copy their answers.
pub type SharedAnswers = Frozen<Answers>

// The options that one side's `choices` fields have gained, by key, in the order that they came.
pub type Added = Frozen<Map<Key, Frozen<List<Name>>>>

// How many of its field's added options there were when each of someone's answers was given. An
// answer has no entry if there were none, as with all those that an earlier version saved. This
// way, adding an option doesn't have to edit any profile.
pub type OptionsSeen = Frozen<Map<Key, Size>>

pub fn no_options_seen() -> OptionsSeen { Frozen.of(Map()) }

// The answers of one animal, home or pet, and what it takes to tell which options they're for.
pub data Profile { answers: SharedAnswers, options_seen: OptionsSeen, added: Added }

pub fn Profile.blank() -> Profile {
  Profile { answers: Frozen.of(Map()), options_seen: no_options_seen(), added: Frozen.of(Map()) }
}

// The option was added after this `choices` answer was given, so the answer says nothing about it.
pub spec fn Profile.is_new(self, key: Key, option: Text) -> Bool {
  @answers.get(key) is some(:list(_))
    and @added.get(key) is some(added)
    and any at in 0..added.size {
      at >= (@options_seen.get(key) else 0) and added[at] == option
    }
}

// These are in the order that they were added.
pub fn Profile.new_options(self, key: Key) -> [Name] {
  claim every option: Text { result.any(each => each == option) == @is_new(key, option) }

  added = @added.get(key) else return []
  if @answers.get(key) is some(:list(_)) { added[(@options_seen.get(key) else 0)..] } else { [] }
}

pub fn Field.accepts(self, value: Value) -> Bool {
  match @kind {
    :yes_no => value is :yes_no(_)
    :number => value is :number(_)
    :choice => value is :text(chosen) and @options.any(option => option == chosen)
    :choices => value is :list(chosen) and chosen.all(option => @options.has(option))
    :text => value is :text(_)
  }
}
