// Checks the profiles that are sent for animals and homes against the rescue's fields.
import error
import json { Json }
import ./fields { Added, Answers, Key, OptionsSeen, SharedAnswers, Side, Value }
import ./fit
import ./state { State }

const max_profile_bytes = 65_536

// A null means that the question isn't answered, so in a PATCH it takes an answer back.
pub type SentAnswers = Map<Key, Value?>

pub fn as_sent(answers: Answers) -> SentAnswers {
  var sent = SentAnswers()
  for key, value in answers { sent[key] = some(value) }
  sent
}

// Fails with 400 unless each answer fits its field. `path` is where they are in the request's body.
pub fn checked_answers(state: State, side: Side, sent: SentAnswers, path: Str) -> SharedAnswers {
  claim if succeeds { fit.answers_fit(state, side, result) }

  var answers = Answers()
  for key, given in sent {
    field = state.field(side, key)
      else fail error.with_field(error.bad_request("isn't a field"), "{path}.{key}")
    value = given else continue
    if not field.accepts(value) {
      problem = error.bad_request("doesn't fit this {field.kind} field")
      fail error.with_field(problem, "{path}.{key}")
    }

    answers[key] = value
  }

  Frozen.of(answers)
}

// Each answer that's in `named` is given for all of its field's options, and the rest stay as they
// were `before`.
pub fn options_seen(
  added: Added,
  answers: Answers,
  named: SentAnswers,
  before: OptionsSeen,
) -> OptionsSeen {
  var counts = Map<Key, Size>()
  for key, _ in answers {
    count = if named.has(key) { added.get(key)?.size } else { before.get(key) }
    counts[key] = count else continue
  }

  Frozen.of(counts)
}

// The limit on a request's body isn't enough, since each PATCH can add to a profile. Pass what
// will be saved, since what was sent may also have nulls.
pub fn check_size<T: Json>(profile: T) {
  if json.encode(profile).size > max_profile_bytes {
    fail error.new(413, "a profile can't be over 64 KiB", code: "profile_too_large")
  }
}
